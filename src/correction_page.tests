// A customer corrects her replies through the page.
import test_tabs { BrowserTab, css }
import server/scenarios { wait }
import ./account { joined }
import ./by_call { case_with, counts, shown }
import ./knowledge { CheckDetails }
import ./lamp { click, plug, rattle, three_check_lamp }
import ./main { play }
import ./on_page { card_title, is_stopped, suspects }

fn tried(tab: BrowserTab) -> List<Text> { tab.texts(css(".tried li span, .tried li small")) }

test "both screens show a corrected reply with its earlier ones, and she carries on"
    with scenarios, test_tabs {
  play(() => {
    (guide, ann) = (three_check_lamp(), joined("ann"))
    id = case_with(ann, guide.id, [])
    home = ann.open_tab("/cases/{id}")
    on_page.answer(home, "No")
    home.click("That didn't help")
    on_page.correct(home, plug, "Yes")
    expect home.count(css("dialog")) == 0 and home.texts(css("#question")) == [rattle]

    office = guide.tom.open_tab("/desk/{id}")
    for tab in [home, office] {
      expect suspects(tab) == ["Dead bulb", "33%", "Blown fuse", "33%", "Broken switch", "33%"]
      expect tab.is_visible("3 of 4 suspects left") and tab.is_visible("Needs a technician")
      expect tried(tab) == [
        plug, "Ruled out: Unplugged", "Earlier: No", "Yes",
        "The fix for Unplugged", "The fix for Unplugged.", "Didn't help",
      ]
    }

    expect office.count(css(".tried button")) == 0
    on_page.answer(home, "I'd rather not")
    on_page.correct(home, plug, "Withdraw my answer")
    on_page.correct(home, rattle, "Yes")
    expect tried(home)[..7] == [
      plug,
      "Earlier: No, Yes",
      "Declined",
      rattle,
      "Ruled out: Unplugged, Blown fuse, Broken switch",
      "Earlier: Declined",
      "Yes",
    ]
    expect home.is_visible("About 3 minutes of checks")
    home.click("That fixed it")
    expect shown(ann, id).working_fix?.name == "Dead bulb"
  })
}

test "withdrawn answers aren't asked again, and the desk's warning names the answer that stands"
    with scenarios, test_tabs {
  play(() => {
    (guide, ann) = (three_check_lamp(), joined("ann"))
    id = case_with(ann, guide.id, [:yes, :no, :no])
    home = ann.open_tab("/cases/{id}")
    on_page.correct(home, plug, "Withdraw my answer")
    office = guide.tom.open_tab("/desk/{id}")
    office.type("Real fault", "Unplugged")
    expect office.has_text(css(".alert"), "“{click}” ruled this out")

    on_page.correct(home, click, "Withdraw my answer")
    expect card_title(home) == ["Unplugged"] and home.is_visible("In progress")
    wait(15s)
    expect office.count(css(".alert")) == 0
      and office.value("Real fault") == guide.fault_ids["Unplugged"]
  })
}

test "both screens and both lists say when no fault fits, and either side can go on"
    with scenarios, test_tabs {
  play(() => {
    (guide, ann) = (three_check_lamp(), joined("ann"))
    id = case_with(ann, guide.id, [:yes, :yes])
    home = ann.open_tab("/cases/{id}")
    on_page.correct(home, plug, "No")
    expect card_title(home) == ["No fault fits your answers"]
    expect home.count(css(".spotlight button, .suspects button")) == 0
    office = guide.tom.open_tab("/desk/{id}")
    for tab in [home, office] {
      expect tab.texts(css(".suspects hgroup > *"))
        == ["0 of 4 suspects left", "No fault fits the answers."]
      expect tab.is_visible("Needs a technician")
    }

    for list in [ann.open_tab("/"), guide.tom.open_tab("/desk")] {
      expect list.is_visible("No fault fits the answers")
    }

    if each(true, false) {
      on_page.correct(home, rattle, "No")
      expect suspects(home) == ["Unplugged", "100%"] and home.is_visible("The fix for Unplugged.")
      expect home.is_visible("Needs a technician")
    } else {
      office.type("Real fault", "Dead bulb")
      on_page.end_case(office, is_confirming: true)
      expect counts(guide) == [0, 1, 0, 0]
    }
  })
}

test "she corrects a retired check in the words that she was asked" with scenarios, test_tabs {
  play(() => {
    (guide, ann) = (three_check_lamp(), joined("ann"))
    check = guide.listed_check(guide.check_ids[plug])
    guide.edit_check(check.id, CheckDetails { ..check.details, instructions: "Look." })
    home = ann.open_tab("/cases/{case_with(ann, guide.id, [:no])}")
    reworded = CheckDetails { ..check.details, question: "Is it unplugged?" }
    guide.edit_check(check.id, reworded, :swap)
    guide.set_check_retired(check.id, true)
    wait(15s)

    on_page.begin_correction(home, plug)
    expect home.texts(css("dialog h2, dialog p")) == [plug, "Look."]
    on_page.finish_correction(home, "Yes")
    expect home.texts(css("#question")) == [rattle]
  })
}

test "a screen that has missed a correction and its undoing is stopped once"
    with scenarios, test_tabs {
  play(() => {
    (guide, ann) = (three_check_lamp(), joined("ann"))
    id = case_with(ann, guide.id, [:yes])
    (second, office) = (ann.open_tab("/cases/{id}"), guide.tom.open_tab("/desk/{id}"))
    on_page.begin_correction(second, plug)
    office.type("Real fault", "Dead bulb")
    on_page.begin_ending(office, is_confirming: true)
    by_call.correct(ann, id, 0, :no)
    by_call.correct(ann, id, 0, :yes)
    wait(each(0s, 1m))  // The screens may have heard by now.

    on_page.finish_ending(office, is_confirming: true)
    on_page.finish_correction(second, "Withdraw my answer")
    expect counts(guide) == [0, 0, 0, 0] and shown(ann, id).tried[0].earlier_replies == [:yes, :no]
    expect second.count(css("dialog [role=alert]")) == 1

    wait(15s)
    second.click("Change my reply")
    expect shown(ann, id).tried[0].reply is :declined
  })
}

test "her other presses don't take her past a correction that she made on another screen"
    with scenarios, test_tabs {
  play(() => {
    (guide, ann) = (three_check_lamp(), joined("ann"))
    id = case_with(ann, guide.id, [:yes])
    home = ann.open_tab("/cases/{id}")
    home.set_network(:offline)
    by_call.correct(ann, id, 0, :no)
    home.click("Ask a technician")
    home.set_network(:ok)
    wait(15s)
    on_page.correct(home, plug, "Withdraw my answer")
    expect shown(ann, id).tried[0].reply is :no and home.screen().contains("wasn't saved")

    home.click("Change my reply")
    expect shown(ann, id).tried[0].reply is :declined
  })
}

test "after a correction in an outage, she's stopped just if someone else replaced her check"
    with scenarios, test_tabs {
  play(() => {
    var guide = three_check_lamp()
    (ann, is_retired) = (joined("ann"), each(true, false))
    id = case_with(ann, guide.id, [:declined, :declined])
    guide.add_check("Any hum?", 1, [:yes, :no, :no, :no])
    home = ann.open_tab("/cases/{id}")
    expect home.texts(css("#question")) == ["Any hum?"]

    // Ruling out Unplugged makes the hum useless, and ruling out Dead bulb doesn't.
    home.set_network(:offline)
    if is_retired { guide.set_check_retired(guide.check_ids["Any hum?"], true) }
    if is_retired {
      on_page.correct(home, rattle, "No")
    } else {
      on_page.correct(home, plug, "Yes")
    }

    home.set_network(:ok)
    wait(15s)
    expect home.texts(css("#question")) == [click]
    on_page.answer(home, "Yes")
    expect shown(ann, id).tried.size == if is_retired { 2 } else { 3 }
  })
}

test "she isn't stopped for two moves of her own that were saved together"
    with scenarios, test_tabs {
  play(() => {
    (guide, ann, is_on_fix) = (three_check_lamp(), joined("ann"), each(true, false))
    id = case_with(
      ann,
      guide.id,
      if is_on_fix { [:declined, :declined, :declined] } else { [:declined] },
    )
    home = ann.open_tab("/cases/{id}")
    home.set_network(:offline)
    if is_on_fix { home.click("That didn't help") } else { on_page.answer(home, "No") }
    on_page.correct(home, plug, "Yes")
    home.set_network(:ok)
    wait(15s)
    if is_on_fix { home.click("That didn't help") } else { on_page.answer(home, "No") }
    case = shown(ann, id)
    expect (case.tried.size, case.failed_fixes.size) == (3, if is_on_fix { 2 } else { 0 })
  })
}

test "a correction is saved once, whatever the network does" with scenarios, test_tabs {
  play(() => {
    (guide, ann) = (three_check_lamp(), joined("ann"))
    home = ann.open_tab("/cases/{case_with(ann, guide.id, [:no])}")
    home.set_network(each(:lost_request(1), :lost_reply(1), :repeat(5s)))
    on_page.correct(home, plug, "Yes")
    wait(45s)
    expect tried(home) == [plug, "Ruled out: Unplugged", "Earlier: No", "Yes"]
    expect home.count(css("dialog")) == 0
  })
}

test "she needn't look again for her own correction, though she never heard that it was saved"
    with scenarios, test_tabs {
  play(() => {
    (guide, ann) = (three_check_lamp(), joined("ann"))
    id = case_with(ann, guide.id, [:yes, :declined])
    home = ann.open_tab("/cases/{id}")
    home.set_network(:lost_reply(1_000), only: id)
    on_page.correct(home, rattle, "Yes")
    wait(2m)
    home.set_network(:ok)
    wait(15s)

    // Stet itself stops this, to tell her that the first was saved.
    on_page.finish_correction(home, "No")
    expect not is_stopped(home)
    home.click("Change my reply")
    expect shown(ann, id).tried[1].earlier_replies == [:declined, :yes]
    on_page.answer(home, "Yes")
    expect shown(ann, id).tried.size == 3
  })
}

test "a correction's answer is sent again if it's lost, even with the longest check"
    with scenarios, test_tabs {
  play(() => {
    (guide, ann) = (three_check_lamp(), joined("ann"))
    longest = CheckDetails {
      question: "🔌".repeat(200),
      instructions: "🔌".repeat(2_000),
      minutes: 1,
    }

    id = case_with(ann, guide.id, [:yes])
    guide.edit_check(guide.check_ids[rattle], longest, :keep)
    home = ann.open_tab("/cases/{id}")
    home.set_network(:lost_reply(1))
    on_page.correct(home, plug, "Withdraw my answer")
    wait(45s)
    expect shown(ann, id).tried[0].reply is :declined
    expect home.count(css("dialog, [role=alert]")) == 0
  })
}

test "she's told why a correction is refused, and an ended case offers none"
    with scenarios, test_tabs {
  play(() => {
    (guide, ann) = (three_check_lamp(), joined("ann"))
    home = ann.open_tab("/cases/{case_with(ann, guide.id, [:no])}")
    on_page.correct(home, plug, "No")
    expect home.has_text(css("dialog"), "That's already your reply.")
    home.click("Cancel")

    home.click("That fixed it")
    on_page.correct(home, plug, "Yes")
    expect home.has_text(css("dialog"), "You've said that a fix worked.")
    home.click("Cancel")

    home.click("The problem is back")
    on_page.correct(home, plug, "Yes")
    home.click("Close case")
    home.click("Close it")
    expect home.is_visible("Earlier: No") and home.count(css(".tried button")) == 0
  })
}
