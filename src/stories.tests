// Stories in which several rules meet, worked out by hand on `three_check_lamp`.
import test_tabs { css }
import server/scenarios { kill, start, wait }
import ./account { joined }
import ./by_call { case_with, counts, offered, shown }
import ./cases
import ./knowledge { CheckDetails }
import ./lamp { Lamp, click, plug, rattle, three_check_lamp }
import ./main { play }
import ./messages
import ./on_page { card_title, is_stopped, suspects, tried_fixes }
import ./people { invited }

test "two messages of his own don't stop him, but the same words from Una between them do"
    with scenarios, test_tabs {
  play(() => {
    (guide, (una, _)) = (three_check_lamp(), invited("una", :technician))
    (id, has_una_written) = (case_with(joined("ann"), guide.id, []), each(false, true))
    office = guide.tom.open_tab("/desk/{id}")
    on_page.write(office, "Any news?")
    if has_una_written { una.send(Server.messages.send_to_customer(id, "Any news?")) }
    wait(15s)
    on_page.write(office, "Any news?")
    office.type("Real fault", "Blown fuse")
    if has_una_written {
      on_page.end_case(office, is_confirming: true)
      expect is_stopped(office) and counts(guide) == [0, 0, 0, 0]
    }

    on_page.end_case(office, is_confirming: true)
    expect counts(guide) == [0, 0, 1, 0]
  })
}

test "a correction on another screen stops her for that reply, and for no other"
    with scenarios, test_tabs {
  play(() => {
    (guide, ann) = (three_check_lamp(), joined("ann"))
    id = case_with(ann, guide.id, [:declined, :declined, :declined])
    home = ann.open_tab("/cases/{id}")
    on_page.correct(ann.open_tab("/cases/{id}"), rattle, "No")
    wait(15s)
    for choice in ["No", "Yes"] { on_page.correct(home, plug, choice) }
    expect shown(ann, id).tried[0].earlier_replies == [:declined, :no]

    on_page.correct(home, rattle, "Yes")
    expect is_stopped(home) and suspects(home) == ["Blown fuse", "50%", "Broken switch", "50%"]
    home.click("Change my reply")
    expect suspects(home) == ["Dead bulb", "100%"]
  })
}

test "a change of capitals in a question stops his result, but new instructions and minutes don't"
    with scenarios, test_tabs {
  play(() => {
    (guide, (una, _)) = (three_check_lamp(), invited("una", :technician))
    (grid, unas) =
      (guide.tom.open_tab("/guides/{guide.id}?tab=results"), Lamp { ..guide, tom: una })
    questions: List<Text> = ["Is it unplugged?", "Does the BULB rattle?", click]
    unas.reword(guide.check_ids[plug], questions[0], :swap)
    unas.reword(guide.check_ids[rattle], questions[1], none)
    retimed = CheckDetails { question: click, instructions: "Listen.", minutes: 4 }
    unas.edit_check(guide.check_ids[click], retimed)
    wait(15s)

    cells = questions.map(question => "Unplugged: {question}")
    for cell in cells { grid.type(cell, "either") }
    expect cells.map(cell => grid.value(cell)) == ["yes", "no", "either"]
    expect guide.check_ids.values().map(id => guide.results(id)[0]) == [:yes, :no, :either]
    for cell in cells[..2] { grid.type(cell, "either") }
    expect guide.check_ids.values().all(id => guide.results(id)[0] is :either)
  })
}

test "a fix that's only under “Already tried” has been shown to her, until she reloads"
    with scenarios, test_tabs {
  play(() => {
    (guide, ann, has_reloaded) = (three_check_lamp(), joined("ann"), each(false, true))
    id = case_with(ann, guide.id, [])
    ann.send(Server.cases.report_fix(id, guide.fix("Dead bulb"), false))
    home = ann.open_tab("/cases/{id}")
    guide.rewrite_fix("Dead bulb", "Replace the bulb.")
    wait(15s)
    if has_reloaded { home.reload() }
    home.click("See the fix for Dead bulb")
    if not has_reloaded {
      home.click("That fixed it")
      expect is_stopped(home) and home.is_visible("In progress")
    }

    home.click("That fixed it")
    expect tried_fixes(home)
      == ["The fix for Dead bulb.", "Didn't help", "Replace the bulb.", "Worked"]
  })
}

test "after a correction in an outage, she's stopped just if a rewrite replaced her card's fix"
    with scenarios, test_tabs {
  play(() => {
    (guide, ann, is_rewritten) = (three_check_lamp(), joined("ann"), each(false, true))
    for _ in 0..2 {
      by_call.confirm(guide, case_with(ann, guide.id, []), "Broken switch")
    }

    home = ann.open_tab("/cases/{case_with(ann, guide.id, [:declined, :declined, :declined])}")
    home.click("That didn't help")
    expect card_title(home) == ["Unplugged"]

    home.set_network(:offline)
    if is_rewritten { guide.rewrite_fix("Broken switch", "Fit a new switch.") }
    on_page.correct(home, plug, "Yes")
    home.set_network(:ok)
    wait(15s)
    expect suspects(home) == ["Broken switch", "60%", "Dead bulb", "20%", "Blown fuse", "20%"]
    expect card_title(home) == [if is_rewritten { "Broken switch" } else { "Dead bulb" }]
    if is_rewritten {
      home.click("That didn't help")
      expect is_stopped(home) and card_title(home) == ["Broken switch"]
    }

    home.click("That didn't help")
    expect card_title(home) == [if is_rewritten { "Dead bulb" } else { "Blown fuse" }]
  })
}

test "a message between two fixes that worked still calls for help after a restart"
    with scenarios, test_tabs {
  play(() => {
    (guide, ann, has_written) = (three_check_lamp(), joined("ann"), each(true, false))
    home = ann.open_tab("/cases/{case_with(ann, guide.id, [])}")
    home.click("See the fix for Dead bulb")
    home.click("That fixed it")
    if has_written { on_page.write(home, "It flickers") }
    home.click("See the fix for Blown fuse")
    home.click("That fixed it")
    expect home.is_visible("Fixed, to be confirmed")

    kill()
    start([])
    wait(15s)
    home.click("The problem is back")
    expect home.is_visible(if has_written { "Needs a technician" } else { "In progress" })
    expect tried_fixes(home)
      == ["The fix for Dead bulb.", "Didn't help", "The fix for Blown fuse.", "Didn't help"]
  })
}

test "a fix that failed and then worked is listed twice, until the problem is back"
    with scenarios, test_tabs {
  play(() => {
    (guide, ann, words) = (three_check_lamp(), joined("ann"), "The fix for Dead bulb.")
    home = ann.open_tab("/cases/{case_with(ann, guide.id, [])}")
    for button in ["That didn't help", "That fixed it"] {
      home.click("See the fix for Dead bulb")
      home.click(button)
    }

    expect tried_fixes(home) == [words, "Didn't help", words, "Worked"]
    expect home.texts(css(".suspect .badge")) == ["Fix worked"]
    home.click("The problem is back")
    expect tried_fixes(home) == [words, "Didn't help"]
    expect home.is_visible("In progress") and card_title(home) == [plug]
  })
}

test "a pick that has several obstacles is refused for the first of them" with scenarios {
  play(() => {
    var guide = three_check_lamp()
    (ann, tried) = (joined("ann"), "The customer has already answered or declined that.")
    id = case_with(ann, guide.id, [:yes])
    expect by_call.pick(guide, id, plug) fails e and e.message == tried
    guide.reword(guide.check_ids[plug], "Is the plug in?", :keep)
    guide.set_check_retired(guide.check_ids[plug], true)
    expect by_call.pick(guide, id, plug) fails e and e.message == "That check is retired."

    guide.add_check(plug, 1, [:no, :yes, :yes, :yes])  // From here on, `plug` is this new check.
    expect by_call.pick(guide, id, plug) fails e
      and e.message == "That check can't tell the remaining suspects apart."
    guide.set_result(guide.check_ids[plug], "Dead bulb", :no)
    expect by_call.pick(guide, id, plug) fails e and e.message == tried
    expect offered(ann, id) == "{rattle} (nobody)"
  })
}
