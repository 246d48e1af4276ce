import test_tabs { css }
import server/scenarios { TestClient, wait }
import ./faults
import ./guides
import ./knowledge { FaultDetails, GuideDetails }
import ./lamp { four_check_lamp, rattle }
import ./main { play }
import ./people { invited }

const is_it_lit = CheckDetails { question: "Is it lit?", instructions: "", minutes: 2 }

// Adds a guide that has one fault and one check.
fn one_cell(tom: TestClient, machine: Str = "Lamp") -> Cell {
  guide_id = tom.send(Server.guides.add(GuideDetails { machine, summary: "" }))
  fault_id = tom.send(Server.faults.add(guide_id, FaultDetails { name: "Dead bulb", fix: "" }))
  Cell { guide_id, fault_id, check_id: tom.send(Server.checks.add(guide_id, is_it_lit)) }
}

test "a technician adds, edits and retires a check" with scenarios, test_tabs {
  play(() => {
    (tom, _) = invited("tom", :technician)
    tab = tom.open_tab("/guides/{one_cell(tom).guide_id}")
    tab.click("Checks")
    tab.click("Add a check")
    tab.type("Yes-or-no question", "is it lit?")
    tab.type("Minutes it takes", "0")
    tab.click("Add")
    expect tab.is_visible("Enter whole minutes, from 1 to 1,440.")
    tab.type("Minutes it takes", "3")
    tab.click("Add")
    expect tab.is_visible("This guide already asks that.")
    tab.type("Yes-or-no question", "Is it warm?")
    tab.click("Add")

    tab.click("Actions for Is it warm?")
    tab.click("Edit")
    tab.type("How to find out", "Touch it.")
    tab.click("Save")
    tab.click("Actions for Is it lit?")
    tab.click("Retire")
    expect tab.texts(css(".two-lines > *"))
      == ["Is it lit? Retired", "", "Is it warm?", "Touch it."]
    expect tab.texts(css("td:nth-child(2)")) == ["2", "3"]
  })
}

test "a result is either until it's chosen, and goes back if it can't be saved"
    with scenarios, test_tabs {
  play(() => {
    (tom, _) = invited("tom", :technician)
    tab = tom.open_tab("/guides/{one_cell(tom).guide_id}?tab=results")
    expect tab.value("Dead bulb: Is it lit?") == "either"
    tab.type("Dead bulb: Is it lit?", "no")
    tab.reload()
    expect tab.value("Dead bulb: Is it lit?") == "no"

    tab.set_network(:offline)
    tab.type("Dead bulb: Is it lit?", "yes")
    expect tab.value("Dead bulb: Is it lit?") == "yes"
    wait(1m)
    expect tab.value("Dead bulb: Is it lit?") == "no"
  })
}

test "a check can't have a result for another machine's fault" with scenarios {
  play(() => {
    (tom, _) = invited("tom", :technician)
    mixed = Cell { ..one_cell(tom), fault_id: one_cell(tom, "Torch").fault_id }
    expect tom.send(Server.checks.set_outcome(mixed, 0, :yes)) fails e and e.kind is :not_found
  })
}

test "a check that has just been rewritten isn't retired unread" with scenarios {
  play(() => {
    (tom, _) = invited("tom", :technician)
    Cell { guide_id, check_id, .. } = one_cell(tom)
    rewrite = Edit.of(is_it_lit, CheckDetails { ..is_it_lit, minutes: 5 })
    _ = tom.send(Server.checks.update(guide_id, check_id, 0, rewrite, none))
    expect tom.send(Server.checks.set_retired(guide_id, check_id, Seen.of(is_it_lit), true)) fails e
      and e.code == "changed_elsewhere"
  })
}

test "the grid shows each fault's own result" with scenarios, test_tabs {
  play(() => {
    guide = four_check_lamp()
    tab = guide.tom.open_tab("/guides/{guide.id}?tab=results")
    row = guide.fault_ids.keys().map(name => tab.value("{name}: {rattle}"))
    expect row == ["no", "yes", "no", "no"]
  })
}
