// A technician takes a check out of a guide, and puts it back.
import test_tabs { css }
import server/scenarios
import ./account { joined }
import ./by_call { asked, case_with }
import ./lamp { plug, rattle, three_fault_lamp }
import ./main { play }
import ./publishing

test "a declined check doesn't return by being reworded, taken out and added again" with scenarios {
  play(() => {
    var guide = three_fault_lamp()
    (ann, plug_id) = (joined("ann"), copy guide.check_ids[plug])
    id = case_with(ann, guide.id, [:declined])
    guide.reword(plug_id, "Is the plug in?", :keep)
    guide.set_check_retired(plug_id, true)
    guide.add_check("Is the plug in?", 1, [:no, :yes, :yes]) catch e { expect e.kind is :invalid }
    expect asked(ann, id).details.question == rattle
  })
}

test "a retired check is offered to nobody, keeps its question, and is the same one once restored"
    with scenarios, test_tabs {
  play(() => {
    (guide, ann, bo) = (three_fault_lamp(), joined("ann"), joined("bo"))
    hers = case_with(ann, guide.id, [:declined])
    guide.reword(guide.check_ids[plug], "Is the plug in?", :keep)
    listed = guide.listed_check(guide.check_ids[plug])
    office = guide.tom.open_tab("/guides/{guide.id}?tab=checks")
    office.click("Actions for Is the plug in?")
    office.click("Retire")
    expect office.texts(css(".two-lines > .row")) == ["Is the plug in? Retired", rattle]
    his = case_with(bo, guide.id, [])
    expect asked(bo, his).details.question == rattle

    office.click("Add a check")
    office.type("Yes-or-no question", "is the plug  in?")
    office.type("Minutes it takes", "1")
    office.click("Add")
    expect office.is_visible("A retired check already asks that. Restore it instead.")
    office.click("Cancel")
    office.click("Actions for Is the plug in?")
    office.click("Restore")
    expect not office.is_visible("Retired") and guide.listed_check(listed.id) == listed
    expect asked(bo, his).details.question == "Is the plug in?"
    expect asked(ann, hers).details.question == rattle
  })
}

test "a check leaves an open case when it's retired, and gets back its place in ties"
    with scenarios {
  play(() => {
    var guide = three_fault_lamp()
    guide.add_check("Any hum?", 1, [:no, :no, :yes])
    ann = joined("ann")
    id = case_with(ann, guide.id, [])
    guide.set_check_retired(guide.check_ids[plug], true)
    expect asked(ann, id).details.question == "Any hum?"
    guide.set_check_retired(guide.check_ids[plug], false)
    expect asked(ann, id).details.question == plug
  })
}

test "a retired check counts for nothing in telling faults apart, or in publishing"
    with scenarios, test_tabs {
  play(() => {
    guide = three_fault_lamp()
    guide.set_check_retired(guide.check_ids[plug], true)
    office = guide.tom.open_tab("/guides/{guide.id}?tab=results")
    expect office.texts(css(".alert li")) == ["Unplugged and Blown fuse"]
    expect office.texts(css(".stats dd")) == ["3", "1", "0", rattle]
    expect office.count(css("select.outcome")) == 3

    guide.set_check_retired(guide.check_ids[rattle], true)
    guide.tom.send(Server.publishing.set_published(guide.id, false))
    expect guide.tom.send(Server.publishing.set_published(guide.id, true)) fails e
      and e.message.starts_with("First add a check")
  })
}
