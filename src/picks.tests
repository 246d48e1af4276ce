// A technician picks a customer's next check.
import server/scenarios { kill, start }
import ./account { joined }
import ./by_call { asked, case_with, chances, counts, offered, pick_call, shown }
import ./cases
import ./checks
import ./desk
import ./lamp { click, plug, rattle, three_check_lamp }
import ./main { play }
import ./messages
import ./people { invited }
import ./sample
import ./case_view

test "a pick is offered next, changes nothing else, and is used up by her answer" with scenarios {
  play(() => {
    (guide, ann, bo) = (three_check_lamp(), joined("ann"), joined("bo"))
    (id, other) = (case_with(ann, guide.id, []), case_with(bo, guide.id, []))
    (hers, his) = (shown(ann, id), shown(bo, other))
    by_call.pick(guide, id, click)
    expect offered(ann, id) == "{click} (tom)" and offered(bo, other) == "{plug} (nobody)"
    expect case_view.CaseView { ..shown(ann, id), card: hers.card, offer: hers.offer } == hers
    expect shown(bo, other) == his and counts(guide) == [0, 0, 0, 0]

    by_call.reply(ann, id, :yes)
    expect chances(ann, id) == ["Unplugged 33%", "Dead bulb 33%", "Blown fuse 33%"]
    expect offered(ann, id) == "{plug} (nobody)"
  })
}

test "a later pick replaces it, any technician takes it back, and she may decline it"
    with scenarios {
  play(() => {
    (guide, ann, (una, una_id)) = (three_check_lamp(), joined("ann"), invited("una", :technician))
    id = case_with(ann, guide.id, [])
    unas = Seen.of(Pick { check_id: guide.check_ids[click], by: una_id })
    by_call.pick(guide, id, rattle)
    expect una.send(Server.picks.take_back(id, unas)) fails e and e.code == "changed_elsewhere"
    una.send(pick_call(guide, id, click))
    expect offered(ann, id) == "{click} (una)"
    guide.tom.send(Server.picks.take_back(id, unas))
    expect offered(ann, id) == "{plug} (nobody)"
    expect una.send(Server.picks.take_back(id, unas)) fails e
      and e.message == "That pick has already been used up or taken back."

    by_call.pick(guide, id, click)
    by_call.reply(ann, id, :declined)
    case = shown(ann, id)
    expect case.tried.map(it => (Text(it.asked.question), it.reply)) == [(click, :declined)]
    expect case.suspects.size == 4 and offered(ann, id) == "{plug} (nobody)"
  })
}

test "her answer to the check that a pick replaced isn't saved, and that check comes back"
    with scenarios {
  play(() => {
    (guide, ann) = (three_check_lamp(), joined("ann"))
    id = case_with(ann, guide.id, [])
    late = Server.cases.reply(id, Seen.of(asked(ann, id)), :yes)
    by_call.pick(guide, id, rattle)
    expect ann.send(late) fails e and e.message.ends_with("wasn't saved. Have another look.")
    expect shown(ann, id).tried.is_empty()

    by_call.reply(ann, id, :no)
    expect shown(ann, id).tried[0].ruled_out == ["Dead bulb"]
    expect offered(ann, id) == "{plug} (nobody)"
    by_call.reply(ann, id, :yes)
    expect chances(ann, id) == ["Blown fuse 50%", "Broken switch 50%"]
    expect offered(ann, id) == "{click} (nobody)"
  })
}

test "a pick outlasts a correction, a restart and a rewording, and waits while it's retired"
    with scenarios {
  play(() => {
    (guide, ann) = (three_check_lamp(), joined("ann"))
    (id, click_id) = (case_with(ann, guide.id, [:yes]), copy guide.check_ids[click])
    by_call.pick(guide, id, click)
    by_call.correct(ann, id, 0, :declined)
    expect shown(ann, id).suspects.size == 4
    kill()
    start([])
    guide.reword(click_id, "Can you hear the switch click?", :keep)
    expect offered(ann, id) == "Can you hear the switch click? (tom)"

    guide.set_check_retired(click_id, true)
    expect offered(ann, id) == "{rattle} (nobody)"
    if each(false, true) { by_call.reply(ann, id, :no) }
    guide.set_check_retired(click_id, false)
    expect offered(ann, id) == "Can you hear the switch click? (tom)"
  })
}

test "a pick waits while a fix is working, and is neither a message nor help" with scenarios {
  play(() => {
    (guide, ann, is_picked_first) = (three_check_lamp(), joined("ann"), each(true, false))
    id = case_with(ann, guide.id, [:yes])
    ann.send(Server.cases.ask_for_help(id))
    if is_picked_first { by_call.pick(guide, id, click) }
    expect shown(ann, id).status is :needs_help

    ann.send(Server.cases.report_fix(id, guide.fix("Dead bulb"), true))
    if not is_picked_first { by_call.pick(guide, id, click) }
    expect offered(ann, id) == "nothing"
    ann.send(Server.cases.report_relapse(id, guide.fix("Dead bulb").value))
    expect offered(ann, id) == "{click} (tom)" and shown(ann, id).status is :needs_help
    expect ann.send(Server.messages.list(id)).is_empty()
  })
}

test "only technicians pick, from the guide's current checks, until the case ends" with scenarios {
  play(() => {
    (guide, ann, bo) = (three_check_lamp(), joined("ann"), joined("bo"))
    (una, una_id) = invited("una", :technician)
    id = case_with(ann, guide.id, [])
    opened = Seen.of(shown(una, id).standing)
    guide.set_check_retired(guide.check_ids[rattle], true)
    expect by_call.pick(guide, id, rattle) fails e and e.message == "That check is retired."
    printer_checks = guide.tom.send(Server.checks.list(guide.tom.send(Server.sample.add())))
    expect guide.tom.send(Server.picks.make(id, printer_checks[0].id)) fails e
      and e.message == "That check isn't in this guide."

    una.send(pick_call(guide, id, click))
    taking_back =
      Server.picks.take_back(id, Seen.of(Pick { check_id: guide.check_ids[click], by: una_id }))
    calls = [pick_call(guide, id, plug), taking_back]
    for customer in [ann, bo] {
      for call in calls { expect customer.send(call) fails e and e.kind is :forbidden }
    }

    by_call.pick(guide, id, click)
    una.send(Server.desk.confirm(opened, guide.fault_ids["Blown fuse"]))
    expect counts(guide) == [0, 0, 1, 0] and offered(ann, id) == "nothing"
    for call in calls {
      expect guide.tom.send(call) fails e
        and e.message == "una has already confirmed this case as “Blown fuse”."
    }
  })
}

// ## Where a pick would break SPEC.md

test "a check that she has tried can't be picked, and nor can its question in another check"
    with scenarios {
  play(() => {
    var guide = three_check_lamp()
    ann = joined("ann")
    id = case_with(ann, guide.id, [each(:yes, :declined)])
    by_call.pick(guide, id, click)
    guide.reword(guide.check_ids[plug], "Is the plug in?", :keep)
    guide.add_check("is it  plugged in?", 1, [:no, :no, :yes, :yes])
    for question in [plug, "is it  plugged in?"] {
      expect by_call.pick(guide, id, question) fails e
        and e.message == "The customer has already answered or declined that."
    }

    expect offered(ann, id) == "{click} (tom)"
  })
}

test "a check that separates no suspects can't be picked, and a pick waits while it's one"
    with scenarios {
  play(() => {
    (guide, ann) = (three_check_lamp(), joined("ann"))
    id = case_with(ann, guide.id, [:yes])
    by_call.pick(guide, id, click)
    by_call.correct(ann, id, 0, :no)
    expect offered(ann, id) == "nothing"
    expect by_call.pick(guide, id, rattle) fails e
      and e.message == "That check can't tell the remaining suspects apart."
    by_call.correct(ann, id, 0, :yes)
    expect offered(ann, id) == "{click} (tom)"

    guide.set_result(guide.check_ids[click], "Broken switch", :either)
    expect offered(ann, id) == "{rattle} (nobody)"
    guide.set_result(guide.check_ids[click], "Broken switch", :no)
    expect offered(ann, id) == "{click} (tom)"
  })
}
