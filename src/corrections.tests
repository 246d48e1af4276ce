// A customer corrects her replies.
import server/scenarios { kill, start }
import ./account { joined }
import ./by_call { asked, case_with, chances, confirmation_call, correction_call, counts, shown }
import ./cases
import ./desk
import ./faults
import ./lamp { click, plug, rattle, three_check_lamp }
import ./main { play }

test "a correction brings suspects back, and the case keeps its fix and its call for help"
    with scenarios {
  play(() => {
    (guide, ann) = (three_check_lamp(), joined("ann"))
    id = case_with(ann, guide.id, [:no])
    ann.send(Server.cases.report_fix(id, guide.fix("Unplugged"), false))
    expect shown(ann, id).status is :needs_help

    by_call.correct(ann, id, 0, :yes)
    expect chances(ann, id) == ["Dead bulb 33%", "Blown fuse 33%", "Broken switch 33%"]
    expect asked(ann, id).details.question == rattle
    for case in [shown(ann, id), shown(guide.tom, id)] {
      expect case.tried.map(it => (it.reply, it.earlier_replies, it.ruled_out))
        == [(:yes, [:no], ["Unplugged"])]
      expect case.failed_fixes.map(it => it.name) == ["Unplugged"] and case.status is :needs_help
    }
  })
}

test "a withdrawn answer's faults pass to the next answer that contradicts them" with scenarios {
  play(() => {
    (guide, ann) = (three_check_lamp(), joined("ann"))
    id = case_with(ann, guide.id, [:yes, :no, :no])
    by_call.correct(ann, id, 0, :declined)
    expect chances(ann, id) == ["Broken switch 100%"]
    expect shown(ann, id).tried.map(it => it.ruled_out.join(", "))
      == ["", "Dead bulb", "Unplugged, Blown fuse"]
    expect guide.tom.send(Server.desk.briefing(id)).choices[0].ruled_out_by == click

    by_call.correct(ann, id, 2, :declined)
    expect chances(ann, id) == ["Unplugged 33%", "Blown fuse 33%", "Broken switch 33%"]
    expect shown(ann, id).offer is none and shown(ann, id).status is :checking
  })
}

test "a correction may leave no suspects, and the case can go on from there" with scenarios {
  play(() => {
    (guide, ann, bo) = (three_check_lamp(), joined("ann"), joined("bo"))
    (hers, his) = (case_with(ann, guide.id, [:yes, :yes]), case_with(bo, guide.id, [:yes, :yes]))
    by_call.correct(ann, hers, 0, :no)
    by_call.correct(bo, his, 0, :no)
    for case in [shown(ann, hers), shown(bo, his)] {
      expect case.suspects.is_empty() and case.offer is none and case.status is :needs_help
    }

    by_call.correct(ann, hers, 1, :no)
    expect chances(ann, hers) == ["Unplugged 100%"] and shown(ann, hers).status is :needs_help
    by_call.confirm(guide, his, "Dead bulb")
    expect counts(guide) == [0, 1, 0, 0]
  })
}

test "a correction that leaves only a fault whose fix has failed brings a technician"
    with scenarios {
  play(() => {
    (guide, ann) = (three_check_lamp(), joined("ann"))
    id = case_with(ann, guide.id, [:declined])
    ann.send(Server.cases.report_fix(id, guide.fix("Unplugged"), false))
    expect shown(ann, id).status is :checking
    by_call.correct(ann, id, 0, :no)
    expect shown(ann, id).status is :needs_help
  })
}

test "later edits to the guide make no difference to a correction" with scenarios {
  play(() => {
    var guide = three_check_lamp()
    (ann, plug_id) = (joined("ann"), copy guide.check_ids[plug])
    id = case_with(ann, guide.id, [:no])
    guide.reword(plug_id, "Is it unplugged?", :swap)
    guide.set_check_retired(plug_id, true)
    guide.add_fault("Loose shade")
    guide.tom.send(Server.faults.set_retired(guide.id, guide.fault_ids["Blown fuse"], true))
    by_call.confirm(guide, case_with(joined("bo"), guide.id, []), "Broken switch")
    expect shown(ann, id).tried[0].asked.question == plug

    by_call.correct(ann, id, 0, :yes)
    expect chances(ann, id) == ["Dead bulb 33%", "Blown fuse 33%", "Broken switch 33%"]
    expect asked(ann, id).details.question == rattle
  })
}

test "suspects come back at their starting weights, and a declined check can be answered"
    with scenarios {
  play(() => {
    (guide, ann) = (three_check_lamp(), joined("ann"))
    for _ in 0..2 {
      by_call.confirm(guide, case_with(ann, guide.id, []), "Broken switch")
    }

    id = case_with(ann, guide.id, [:no])
    by_call.correct(ann, id, 0, :yes)
    expect chances(ann, id) == ["Broken switch 60%", "Dead bulb 20%", "Blown fuse 20%"]

    expect asked(ann, id).details.question == rattle
    by_call.reply(ann, id, :declined)
    expect asked(ann, id).details.question == click
    by_call.correct(ann, id, 1, :no)
    expect chances(ann, id) == ["Broken switch 75%", "Blown fuse 25%"]
    expect asked(ann, id).details.question == click
  })
}

test "whoever missed a correction is stopped, even if it was changed back" with scenarios {
  play(() => {
    (guide, ann) = (three_check_lamp(), joined("ann"))
    id = case_with(ann, guide.id, [:yes, :declined])
    closing = Server.desk.close(Seen.of(shown(guide.tom, id).standing))
    endings = [confirmation_call(guide, id, "Dead bulb"), closing]
    (to_plug, to_rattle) =
      (correction_call(ann, id, 0, :declined), correction_call(ann, id, 1, :yes))
    for answer in [Reply.no, :yes] { by_call.correct(ann, id, 0, answer) }
    for call in endings {
      expect guide.tom.send(call) fails e and e.message.starts_with("More has happened")
    }

    expect ann.send(to_plug) fails e and e.message.starts_with("That reply has been corrected")
    _ = ann.send(to_rattle)  // That reply is still as her screen showed it.
    by_call.confirm(guide, id, "Dead bulb")
    expect counts(guide) == [0, 1, 0, 0]
  })
}

test "a correction is refused with the reason, and all of her replies outlast a restart"
    with scenarios {
  play(() => {
    (guide, ann, bo) = (three_check_lamp(), joined("ann"), joined("bo"))
    id = case_with(ann, guide.id, [:no])
    to_yes = correction_call(ann, id, 0, :yes)
    expect bo.send(to_yes) fails e and e.kind is :not_found
    expect guide.tom.send(to_yes) fails e and e.kind is :not_found
    expect by_call.correct(ann, id, 0, :no) fails e and e.message == "That's already your reply."
    unasked = ShownReply { check_id: guide.check_ids[rattle], times_corrected: 0 }
    expect ann.send(Server.corrections.correct(id, Seen.of(unasked), :yes)) fails e
      and e.message == "You haven't replied to that check."

    ann.send(Server.cases.report_fix(id, guide.fix("Unplugged"), true))
    expect ann.send(to_yes) fails e and e.message.starts_with("You've said that a fix worked.")
    ann.send(Server.cases.report_relapse(id, guide.fix("Unplugged").value))
    _ = ann.send(to_yes)

    replies: List<Reply> = List.filled_by(21, n => if n % 2 == 0 { :no } else { :yes })
    for answer in replies[2..] { by_call.correct(ann, id, 0, answer) }
    expect by_call.correct(ann, id, 0, :yes) fails e and e.message.contains("up to 20 corrections")
    kill()
    start([])
    tried = copy shown(ann, id).tried[0]
    expect tried.reply is :no and tried.earlier_replies == replies[..20]
    expect by_call.correct(ann, id, 0, :yes) fails e and e.message.contains("up to 20 corrections")

    his = case_with(bo, guide.id, [:no])
    bo.send(Server.cases.close(his))
    expect by_call.correct(bo, his, 0, :yes) fails e
      and e.message == "bo has already closed this case."
  })
}

test "the limit is on a case's corrections, and not on each check's" with scenarios {
  play(() => {
    (guide, ann) = (three_check_lamp(), joined("ann"))
    id = case_with(ann, guide.id, [:declined, :declined])
    for n in 0..20 {
      by_call.correct(ann, id, n / 10, if n % 2 == 0 { :yes } else { :declined })
    }

    by_call.reply(ann, id, :yes)
    expect by_call.correct(ann, id, 2, :no) fails e and e.message.contains("up to 20 corrections")
    by_call.correct(ann, case_with(ann, guide.id, [:no]), 0, :yes)
  })
}
