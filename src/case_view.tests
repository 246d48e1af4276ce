// These read a case back from its page.
import calls { Seen }
import test_tabs { css, open_tab }
import server/scenarios { becomes_true, wait }
import ./account { join_by_form, joined }
import ./by_call { asked, case_with, shown }
import ./cases
import ./lamp { four_check_lamp, plug, rattle }
import ./main { play }
import ./on_page { card_title, is_stopped }
import ./sample

test "a customer joins, and sees the suspects shrink as she answers" with scenarios, test_tabs {
  play(() => {
    (_, tab) = (four_check_lamp(), open_tab("/"))
    join_by_form(tab, "ann")
    tab.click("Find the fault: Lamp")
    expect tab.texts(css("#question")) == [plug] and tab.is_visible("About 2 minutes")
    expect tab.is_visible("Of 4 suspects, a yes rules out 1 and a no rules out 3.")
    expect tab.texts(css(".suspect .number")) == ["25%", "25%", "25%", "25%"]

    on_page.answer(tab, "Yes")
    expect tab.is_visible("Check 2") and tab.is_visible("3 of 4 suspects left")
    expect tab.is_disabled("Continue")
    on_page.answer(tab, "I'd rather not")
    on_page.answer(tab, "No")
    expect tab.count(css("#question")) == 0
    expect tab.texts(css(".suspect strong")) == ["Broken switch"]
    expect tab.texts(css(".ruled-out li")) == ["Unplugged", "Dead bulb", "Blown fuse"]
    expect tab.texts(css(".tried .badge")) == ["Yes", "Declined", "No"]
    expect tab.texts(css(".tried small"))
      == ["Ruled out: Unplugged", "Ruled out: Dead bulb, Blown fuse"]
    expect tab.is_visible("About 7 minutes of checks")
  })
}

test "the first screen lists published guides, and just her own cases, newest first"
    with scenarios, test_tabs {
  play(() => {
    ann = joined("ann")
    tab = ann.open_tab("/")
    expect tab.is_visible("The help desk hasn't published any guides yet.")

    guide = four_check_lamp()
    _ = guide.tom.send(Server.sample.add())
    _ = case_with(ann, guide.id, [:no])
    _ = case_with(ann, guide.id, [:yes])
    _ = case_with(joined("bo"), guide.id, [])
    tab.reload()
    expect tab.texts(css(".tile h2")) == ["Lamp"]
    expect tab.texts(css(".finding")) == ["3 suspects left", "Probably: Unplugged"]
  })
}

test "an answer is saved once, whatever the network does" with scenarios, test_tabs {
  play(() => {
    (guide, ann) = (four_check_lamp(), joined("ann"))
    id = case_with(ann, guide.id, [])
    tab = ann.open_tab("/cases/{id}")
    tab.set_network(each(:lost_request(1), :lost_reply(1), :repeat(5s)))
    on_page.answer(tab, "Yes")
    wait(45s)
    expect shown(ann, id).tried.size == 1
    expect tab.texts(css("#question")) == [rattle]
    on_page.answer(tab, "No")
    expect shown(ann, id).tried.size == 2
  })
}

test "a choice isn't carried over to a check that takes its place" with scenarios, test_tabs {
  play(() => {
    var guide = four_check_lamp()
    ann = joined("ann")
    tab = ann.open_tab("/cases/{case_with(ann, guide.id, [])}")
    tab.click(css("label", text: "Yes"))
    guide.add_check("Is it warm?", 1, [:yes, :yes, :no, :no])
    expect becomes_true(15s, () => tab.is_visible("Is it warm?"))
    expect tab.is_disabled("Continue")
  })
}

test "a customer who was away doing a check doesn't answer the one that took its place"
    with scenarios, test_tabs {
  play(() => {
    var guide = four_check_lamp()
    ann = joined("ann")
    id = case_with(ann, guide.id, [])
    tab = ann.open_tab("/cases/{id}")
    expect tab.is_visible(plug)
    guide.add_check("Is it warm?", 1, [:yes, :yes, :no, :no])
    wait(2m)
    on_page.answer(tab, "Yes")
    expect shown(ann, id).tried.is_empty() and tab.screen().contains("That wasn't saved")

    on_page.answer(tab, "No")
    expect tab.texts(css(".tried li span")) == ["Is it warm?", "No"]
  })
}

test "a double click or tap doesn't get past a stop, even if the check was changed back"
    with scenarios, test_tabs {
  play(() => {
    (guide, ann) = (four_check_lamp(), joined("ann"))
    id = case_with(ann, guide.id, [])
    tab = ann.open_tab("/cases/{id}")
    for question in ["Is it unplugged?", plug] {
      guide.reword(guide.check_ids[plug], question, :swap)
      wait(3s)
    }

    tab.click(css("label", text: "No"))
    if each(true, false) {
      tab.double_click("Continue")
    } else {
      for _ in 0..2 { tab.tap("Continue") }
    }

    expect shown(ann, id).tried.is_empty() and is_stopped(tab)
    wait(1s)
    tab.tap("Continue")
    expect shown(ann, id).tried.size == 1
  })
}

test "she isn't stopped for her own answer, though her screen only shows it later"
    with scenarios, test_tabs {
  play(() => {
    (guide, ann) = (four_check_lamp(), joined("ann"))
    id = case_with(ann, guide.id, [])
    tab = ann.open_tab("/cases/{id}")

    // The page gives up on hearing whether it was saved.
    tab.set_network(:lost_reply(1_000), only: id)
    on_page.answer(tab, "Yes")
    wait(2m)
    expect tab.is_visible("Check 1")
    tab.set_network(:ok)
    wait(15s)
    on_page.answer(tab, "No")
    expect shown(ann, id).tried.size == 2
  })
}

type Meanwhile = reworded | slowed | result_changed | replaced | answered_elsewhere

test "an answer is stopped just when the check on offer isn't the one that she first read"
    with scenarios, test_tabs {
  set_time_limit(5m)
  play(() => {
    var guide = four_check_lamp()
    ann = joined("ann")

    // She's at the first useful check or the last, which leaves her with none if it goes.
    id = case_with(ann, guide.id, List.filled(each(0, 2), Reply.declined))
    (tab, first_read) = (ann.open_tab("/cases/{id}"), asked(ann, id))
    Asked { check_id, details } = first_read
    match Meanwhile.all[each(0..Meanwhile.all.size)] {
      :reworded => guide.reword(check_id, "Is it warm?", :keep)
      :slowed => guide.edit_check(check_id, CheckDetails { ..details, minutes: 60 })
      :result_changed => guide.set_result(check_id, "Unplugged", :either)
      :replaced => {
        guide.set_check_retired(check_id, true)
        wait(1m)
      }
      :answered_elsewhere => ann.send(Server.cases.reply(id, Seen.of(first_read), :declined))
    }

    guide.add_check("Any hum?", 30, [:yes, :yes, :no, :no])  // so that she still has one to answer
    wait(1m)
    (is_same, steps) = (asked(ann, id) == first_read, shown(ann, id).tried.size)
    on_page.answer(tab, "Yes")
    expect shown(ann, id).tried.size == if is_same { steps + 1 } else { steps }
  })
}

test "a customer whose problem comes back goes straight on with the checks"
    with scenarios, test_tabs {
  play(() => {
    (guide, ann) = (four_check_lamp(), joined("ann"))
    tab = ann.open_tab("/cases/{case_with(ann, guide.id, [])}")
    tab.click("See the fix for Blown fuse")
    tab.click("That fixed it")
    tab.click("The problem is back")
    on_page.answer(tab, "Yes")
    expect tab.is_visible("Check 2") and tab.is_focused(css("#question"))
  })
}

test "fixes are offered in turn, and a case that runs out of them goes to a technician"
    with scenarios, test_tabs {
  play(() => {
    (guide, ann) = (four_check_lamp(), joined("ann"))
    tab = ann.open_tab("/cases/{case_with(ann, guide.id, [:yes, :no, :declined])}")
    expect tab.is_visible("The fix for Blown fuse.")
    tab.double_click("That didn't help")
    expect tab.is_visible("The fix for Broken switch.") and tab.is_visible("In progress")
    tab.click("That fixed it")
    expect tab.texts(css(".suspect .badge")) == ["Fix didn't help", "Fix worked"]
    expect tab.is_visible("Fixed, to be confirmed")
    tab.click("The problem is back")
    expect tab.is_visible("A technician will take it from here")
      and tab.is_visible("Needs a technician")
  })
}

test "a customer asks for help, goes on checking, tries a hunch and closes her case"
    with scenarios, test_tabs {
  play(() => {
    (guide, ann) = (four_check_lamp(), joined("ann"))
    tab = ann.open_tab("/cases/{case_with(ann, guide.id, [])}")
    tab.click("Ask a technician")
    on_page.answer(tab, "Yes")
    expect tab.is_visible("Needs a technician") and tab.is_visible(rattle)
    tab.click("See the fix for Blown fuse")
    tab.click("That fixed it")
    expect card_title(tab) == ["Blown fuse"]
    tab.click("Close case")
    tab.click("Close it")
    expect tab.has_text(css(".spotlight"), "Closed by ann")
  })
}
