// A technician changes how a question reads, while customers are using its guide.
import calls { Seen }
import test_tabs { BrowserTab, css }
import server/scenarios { TestClient, wait }
import ./account { joined }
import ./by_call { asked, case_with, chances, shown }
import ./cases
import ./faults
import ./knowledge { CheckDetails }
import ./lamp { Lamp, plug, rattle, three_check_lamp, three_fault_lamp }
import ./main { play }
import ./on_page { is_stopped, suspects }
import ./people { invited }

fn open_form(technician: TestClient, guide: Lamp, question: Str) -> BrowserTab {
  tab = technician.open_tab("/guides/{guide.id}?tab=checks")
  tab.click("Actions for {question}")
  tab.click("Edit")
  tab
}

test "a true answer keeps the real fault, though its question has just been turned around"
    with scenarios, test_tabs {
  play(() => {
    (guide, ann) = (three_fault_lamp(), joined("ann"))
    office = open_form(guide.tom, guide, plug)
    office.type("Yes-or-no question", "Is it unplugged?")
    office.click("Save")

    // Her lamp is unplugged.
    id = case_with(ann, guide.id, [])
    seen = asked(ann, id)
    is_turned = seen.details.question == "Is it unplugged?"
    ann.send(Server.cases.reply(id, Seen.of(seen), if is_turned { :yes } else { :no }))
    expect shown(ann, id).suspects.map(it => it.name) == ["Unplugged"]
  })
}

test "a swap comes with the new words, covers a retired fault, and leaves earlier answers alone"
    with scenarios, test_tabs {
  play(() => {
    (guide, ann, bo) = (three_fault_lamp(), joined("ann"), joined("bo"))
    (hers, his) = (case_with(ann, guide.id, []), case_with(bo, guide.id, [:yes]))
    guide.tom.send(Server.faults.set_retired(guide.id, guide.fault_ids["Blown fuse"], true))
    office = open_form(guide.tom, guide, plug)
    office.type("Yes-or-no question", "Is it unplugged?")
    office.click("Swap Yes and No")
    office.click("Save")
    expect guide.results(guide.check_ids[plug]) == [:yes, :no, :no]

    home = ann.open_tab("/cases/{hers}")
    expect home.texts(css("#question")) == ["Is it unplugged?"]
    on_page.answer(home, "Yes")
    expect suspects(home) == ["Unplugged", "100%"]

    expect shown(bo, his).suspects.map(it => it.name) == ["Dead bulb", "Blown fuse"]
    expect shown(bo, his).tried[0].asked.question == plug
    expect asked(bo, his).details.question == rattle
  })
}

test "new words aren't saved until there's a choice, and none is made beforehand"
    with scenarios, test_tabs {
  play(() => {
    (guide, ann) = (three_fault_lamp(), joined("ann"))
    listed = guide.listed_check(guide.check_ids[plug])
    office = open_form(guide.tom, guide, plug)
    office.type("Yes-or-no question", "Is it unplugged?")
    office.click("Swap Yes and No")
    office.reload()
    office.click("Actions for {plug}")
    office.click("Edit")
    office.type("Yes-or-no question", "Is the socket live?")
    office.click("Save")
    expect office.is_visible("Choose what becomes of its results.")
    expect guide.listed_check(listed.id) == listed

    office.click("Clear them all to Either")
    office.click("Save")
    expect guide.listed_check(listed.id).details.question == "Is the socket live?"
    expect guide.results(listed.id) == [:either, :either, :either]
    expect asked(ann, case_with(ann, guide.id, [])).details.question == rattle
  })
}

test "changing only capitals, spaces, instructions or minutes asks nothing, and keeps the results"
    with scenarios, test_tabs {
  play(() => {
    guide = three_fault_lamp()
    rattle_id = guide.check_ids[rattle]
    office = open_form(guide.tom, guide, rattle)
    office.type("Yes-or-no question", "Does the  BULB rattle?")
    office.type("How to find out", "Shake it.")
    office.type("Minutes it takes", "4")
    expect not office.is_visible("Keep them")
    office.click("Save")
    expect guide.listed_check(rattle_id).details
      == CheckDetails { question: "Does the  BULB rattle?", instructions: "Shake it.", minutes: 4 }
    expect guide.results(rattle_id) == [:no, :yes, :no]
  })
}

test "of two technicians who turn a question around, the second is refused"
    with scenarios, test_tabs {
  play(() => {
    (guide, (una, _)) = (three_fault_lamp(), invited("una", :technician))
    (his, hers) = (open_form(guide.tom, guide, plug), open_form(una, guide, plug))
    for office in [his, hers] {
      office.type("Yes-or-no question", "Is it unplugged?")
      office.click("Swap Yes and No")
    }

    his.click("Save")
    wait(each(0s, 1m))  // Her page may have heard of his edit.

    // The form stops one of the first two presses itself, in its own words.
    for _ in 0..3 {
      hers.click("Save")
      wait(5s)
      expect hers.is_visible("Edit this check")
    }

    expect hers.screen().contains("Someone has changed this question")
    expect guide.results(guide.check_ids[plug]) == [:yes, :no, :no]
  })
}

test "a choice isn't applied to results that were set for a question that she never opened"
    with scenarios, test_tabs {
  play(() => {
    (guide, (una, _)) = (three_fault_lamp(), invited("una", :technician))
    plug_id = guide.check_ids[plug]
    office = open_form(una, guide, plug)
    guide.reword(plug_id, "Is it unplugged?", :swap)
    if each(false, true) { guide.reword(plug_id, plug, :keep) }
    wait(1m)
    office.type("Yes-or-no question", "Is the plug out?")
    office.click("Swap Yes and No")
    office.click("Save")
    expect guide.results(plug_id) == [:yes, :no, :no]
    expect office.screen().contains("Someone has changed this question")

    office.click("Cancel")
    office.click("Actions for {guide.listed_check(plug_id).details.question}")
    office.click("Edit")
    office.type("Yes-or-no question", "Is the plug out?")
    office.click("Keep them")
    office.click("Save")
    expect guide.listed_check(plug_id).details.question == "Is the plug out?"
  })
}

type Meanwhile = reports_later | asks_offline | writes_offline

test "her other presses don't carry her answer over to the opposite question"
    with scenarios, test_tabs {
  set_time_limit(5m)
  play(() => {
    (guide, ann) = (three_check_lamp(), joined("ann"))
    (id, meanwhile) = (case_with(ann, guide.id, []), Meanwhile.all[each(0..3)])
    home = ann.open_tab("/cases/{id}")
    home.click(css("label", text: "No"))
    if meanwhile is not :reports_later { home.set_network(:offline) }
    guide.reword(guide.check_ids[plug], "Is it unplugged?", :swap)
    match meanwhile {
      :reports_later => {
        wait(11m)
        home.click("See the fix for Dead bulb")
        home.click("That didn't help")
        expect shown(ann, id).failed_fixes.size == 1
      }
      :asks_offline => home.click("Ask a technician")
      :writes_offline => { on_page.write(home, "It's dark.") }
    }

    home.set_network(:ok)
    wait(15s)
    home.click("Continue")
    expect shown(ann, id).tried.is_empty() and is_stopped(home)
    expect home.texts(css(".suspect .number")) == ["25%", "25%", "25%", "25%"]
    on_page.answer(home, "Yes")
    expect chances(ann, id) == ["Unplugged 100%"]
  })
}

test "correcting an earlier reply doesn't carry her answer over to the opposite question"
    with scenarios, test_tabs {
  play(() => {
    (guide, ann) = (three_check_lamp(), joined("ann"))
    id = case_with(ann, guide.id, [])
    home = ann.open_tab("/cases/{id}")
    on_page.answer(home, "I'd rather not")
    home.click(css("label", text: "No"))
    guide.reword(guide.check_ids[rattle], "Is the bulb silent when shaken?", :swap)
    wait(11m)
    on_page.correct(home, plug, "Yes")
    home.click("Continue")
    expect chances(ann, id) == ["Dead bulb 33%", "Blown fuse 33%", "Broken switch 33%"]
    expect is_stopped(home)
    on_page.answer(home, "Yes")
    expect chances(ann, id) == ["Blown fuse 50%", "Broken switch 50%"]
  })
}

test "going Back brings her choice back only for the question that she made it for"
    with scenarios, test_tabs {
  play(() => {
    (guide, ann) = (three_check_lamp(), joined("ann"))
    (plug_id, when) = (guide.check_ids[plug], each("before", "while away", "never"))
    id = case_with(ann, guide.id, [])
    home = ann.open_tab("/cases/{id}")
    home.click(css("label", text: "No"))
    if when == "before" { guide.reword(plug_id, "Is it unplugged?", :swap) }
    wait(15s)
    home.click("Your cases")
    if when == "while away" { guide.reword(plug_id, "Is it unplugged?", :swap) }
    wait(each(15s, 6m))  // After five minutes, Back doesn't start with what the screen last had.
    home.back()
    wait(5s)
    if home.is_enabled("Continue") { home.click("Continue") }
    expect shown(ann, id).tried.size == if when == "never" { 1 } else { 0 }
  })
}

test "a result that was chosen for the old words doesn't land on the new ones"
    with scenarios, test_tabs {
  play(() => {
    (guide, (una, _)) = (three_fault_lamp(), invited("una", :technician))
    plug_id = guide.check_ids[plug]
    grid = una.open_tab("/guides/{guide.id}?tab=results")
    grid.set_network(:late_request(5s))
    grid.type("Blown fuse: {plug}", "no")
    guide.reword(plug_id, "Is the fuse black?", :clear)
    wait(10s)
    expect guide.results(plug_id) == [:either, :either, :either]
    expect grid.screen().contains("Someone has changed this question")
  })
}

test "a result isn't saved for a question that was turned around beside its open list"
    with scenarios, test_tabs {
  set_time_limit(5m)
  play(() => {
    (guide, ann, (una, _)) = (three_check_lamp(), joined("ann"), invited("una", :technician))
    (plug_id, rattle_id) = (guide.check_ids[plug], guide.check_ids[rattle])
    (delay, is_rattle_first) = (each(15s, 11m), each(false, true))
    guide.set_result(plug_id, "Dead bulb", :either)
    grid = guide.tom.open_tab("/guides/{guide.id}?tab=results")
    if not is_rattle_first {
      grid.press_in("Dead bulb: {plug}", "space")
      grid.press("home")
    }

    Lamp { ..guide, tom: una }.reword(plug_id, "Is it unplugged?", :swap)
    wait(delay)
    if is_rattle_first {
      grid.type("Unplugged: {rattle}", "either")
      grid.type("Dead bulb: Is it unplugged?", "yes")
    } else {
      grid.press("enter")
    }

    expect guide.results(plug_id) == [:yes, :either, :no, :no]
    expect grid.screen().contains("Someone has changed this question")
    expect grid.value("Dead bulb: Is it unplugged?") == "either"
    expect chances(ann, case_with(ann, guide.id, [:no]))
      == ["Dead bulb 33%", "Blown fuse 33%", "Broken switch 33%"]

    if not is_rattle_first { grid.type("Unplugged: {rattle}", "either") }
    grid.type("Dead bulb: Is it unplugged?", "no")
    expect guide.results(plug_id) == [:yes, :no, :no, :no]
    expect guide.results(rattle_id) == [:either, :yes, :no, :no]
  })
}

test "he's told of a result that was stopped, though another was saved just after it"
    with scenarios, test_tabs {
  play(() => {
    (guide, (una, _)) = (three_check_lamp(), invited("una", :technician))
    (plug_id, rattle_id) = (guide.check_ids[plug], guide.check_ids[rattle])
    grid = una.open_tab("/guides/{guide.id}?tab=results")
    grid.set_network(:offline)
    guide.reword(plug_id, "Is it unplugged?", :swap)
    grid.type("Dead bulb: {plug}", "either")
    grid.type("Dead bulb: {rattle}", "either")
    grid.set_network(:late_request(1500ms), only: rattle_id)
    wait(10s)
    expect guide.results(rattle_id) == [:no, :either, :no, :no]
    expect guide.results(plug_id) == [:yes, :no, :no, :no]
    expect grid.screen().contains("Someone has changed this question")
    expect grid.value("Dead bulb: Is it unplugged?") == "no"

    grid.type("Dead bulb: Is it unplugged?", "either")
    expect guide.results(plug_id) == [:yes, :either, :no, :no]
    expect not grid.screen().contains("Someone has changed this question")
  })
}
