import tasks
import server/scenarios { TestClient, anonymous, kill }
import ./account { joined }
import ./by_call { asked, case_with, shown }
import ./case_view
import ./faults
import ./lamp { click, four_check_lamp, plug, rattle }
import ./main { play }
import ./publishing
import ./queue

fn suspect_names(customer: TestClient, id: Str) -> List<Text> {
  shown(customer, id).suspects.map(suspect => suspect.name)
}

test "each useful check is offered once, quickest first, and the useless one never" with scenarios {
  play(() => {
    (guide, ann) = (four_check_lamp(), joined("ann"))
    id = case_with(ann, guide.id, [:declined, :declined, :declined])
    kill()
    scenarios.start([])
    case = shown(ann, id)
    expect case.tried.map(it => Text(it.asked.question)) == [plug, rattle, click]
    expect case.offer is none and case.suspects.size == 4
  })
}

// Each of these rules out as many faults per minute as the plug does.
test "checks that tie are offered in the order that they were added, across a restart"
    with scenarios {
  play(() => {
    var guide = four_check_lamp()
    guide.add_check("Any hum?", 2, [:no, :no, :yes, :no])
    kill()
    scenarios.start([])
    guide.add_check("A smell?", 2, [:no, :no, :no, :yes])
    ann = joined("ann")
    case = shown(ann, case_with(ann, guide.id, [:declined, :declined, :declined]))
    expect case.tried.map(it => Text(it.asked.question)) == [plug, "Any hum?", "A smell?"]
  })
}

test "of two replies to one check that are sent together, only one is kept" with scenarios {
  play(() => {
    (guide, ann) = (four_check_lamp(), joined("ann"))
    id = case_with(ann, guide.id, [])
    (seen, answers) = (Seen.of(asked(ann, id)), [Reply.yes, Reply.declined])
    simulate(only: [], () => {
      replies = tasks.map_index(2, i => ann.post_call(Server.cases.reply(id, seen, answers[i])))
      expect replies.count(it => it.status() == 200) == 1
      expect replies.count(it => it.contains("no longer the next check")) == 1
      expect shown(ann, id).tried.size == 1
    })
  })
}

test "editing a guide doesn't change what an answer meant, or bring its check back" with scenarios {
  play(() => {
    var guide = four_check_lamp()
    ann = joined("ann")
    id = case_with(ann, guide.id, [:yes])
    before = shown(ann, id)
    plug_id = before.tried[0].check_id

    guide.reword(plug_id, "Is it unplugged?", :keep)
    guide.set_result(plug_id, "Dead bulb", :no)
    guide.add_fault("Loose wire")
    guide.tom.send(Server.faults.set_retired(guide.id, guide.fault_ids["Blown fuse"], true))
    expect shown(ann, id) == before
    expect suspect_names(ann, case_with(ann, guide.id, []))
      == ["Unplugged", "Dead bulb", "Broken switch", "Loose wire"]
  })
}

test "an answer to a question that has just been reworded is refused" with scenarios {
  play(() => {
    (guide, ann) = (four_check_lamp(), joined("ann"))
    id = case_with(ann, guide.id, [])
    seen = asked(ann, id)
    guide.reword(seen.check_id, "Is it unplugged?", :swap)
    expect ann.send(Server.cases.reply(id, Seen.of(seen), :yes)) fails e and e.message == moved_on
  })
}

test "an answer to a check that has just been retired is refused" with scenarios {
  play(() => {
    (guide, ann) = (four_check_lamp(), joined("ann"))
    id = case_with(ann, guide.id, [])
    seen = asked(ann, id)
    guide.set_check_retired(seen.check_id, true)
    expect ann.send(Server.cases.reply(id, Seen.of(seen), :yes)) fails e and e.message == moved_on
  })
}

test "an answer is read by a result that has just been corrected" with scenarios {
  play(() => {
    (guide, ann) = (four_check_lamp(), joined("ann"))
    id = case_with(ann, guide.id, [])
    seen = asked(ann, id)
    guide.set_result(seen.check_id, "Blown fuse", :no)
    ann.send(Server.cases.reply(id, Seen.of(seen), :yes))
    expect shown(ann, id).tried[0].ruled_out == ["Unplugged", "Blown fuse"]
  })
}

test "a stranger can't see a case, and only its customer can reply" with scenarios {
  play(() => {
    (guide, ann, bo) = (four_check_lamp(), joined("ann"), joined("bo"))
    id = case_with(ann, guide.id, [])
    replying = Server.cases.reply(id, Seen.of(asked(guide.tom, id)), :yes)
    expect bo.send(Server.case_view.one(id)) fails e and e.kind is :not_found
    expect bo.send(replying) fails e and e.kind is :not_found
    expect guide.tom.send(replying) fails e and e.kind is :not_found
    expect anonymous().send(replying) fails e and e.kind is :signed_out
  })
}

test "a guide that's unpublished, or has no faults left, takes no new cases" with scenarios {
  play(() => {
    (guide, ann) = (four_check_lamp(), joined("ann"))
    earlier = case_with(ann, guide.id, [])
    if each(true, false) {
      guide.tom.send(Server.publishing.set_published(guide.id, false))
    } else {
      for _, id in guide.fault_ids {
        guide.tom.send(Server.faults.set_retired(guide.id, id, true))
      }
    }

    expect ann.send(Server.cases.start(guide.id)) fails e and e.kind is :not_found
    by_call.reply(ann, earlier, :no)
    expect suspect_names(ann, earlier) == ["Unplugged"]
  })
}

test "the server refuses what the page no longer offers" with scenarios {
  play(() => {
    (guide, ann) = (four_check_lamp(), joined("ann"))
    out_of_turn = Seen.of(asked(ann, case_with(ann, guide.id, [:yes, :no])))
    id = case_with(ann, guide.id, [:yes])
    expect ann.send(Server.cases.reply(id, out_of_turn, :no)) fails e and e.message == moved_on
    expect ann.send(Server.cases.report_fix(id, guide.fix("Unplugged"), true)) fails e
      and e.message.contains("isn't one of the suspects")

    replying = Server.cases.reply(id, Seen.of(asked(ann, id)), :no)
    fixing = Server.cases.report_fix(id, guide.fix("Dead bulb"), true)
    ann.send(fixing)
    expect ann.send(replying) fails e and e.message == moved_on
    expect ann.send(Server.cases.ask_for_help(id)) fails e and e.message.contains("this is fixed")

    ann.send(Server.cases.close(id))
    for call in [replying, fixing, Server.cases.ask_for_help(id), Server.cases.close(id)] {
      expect ann.send(call) fails e and e.message == "ann has already closed this case."
    }
  })
}

test "a declined question doesn't return when another check takes its old words" with scenarios {
  play(() => {
    var guide = four_check_lamp()
    ann = joined("ann")
    before = shown(ann, case_with(ann, guide.id, [:declined]))
    guide.reword(before.tried[0].check_id, "Is the plug in?", :keep)
    guide.add_check(each("is it plugged in?", "Is it  plugged in?"), 1, [:no, :yes, :yes, :yes])
    expect shown(ann, before.id) == before
  })
}

test "a customer can have twenty unsolved cases at a time" with scenarios {
  play(() => {
    (guide, ann) = (four_check_lamp(), joined("ann"))
    starting = Server.cases.start(guide.id)
    ids = List.filled_by(20, _ => ann.send(starting))
    expect ann.send(starting) fails e and e.message.starts_with("You have 20 unsolved cases.")
    _ = joined("bo").send(starting)
    ann.send(Server.cases.close(ids[0]))
    _ = ann.send(starting)
  })
}

test "an answer that leaves only a fault whose fix has failed brings a technician" with scenarios {
  play(() => {
    (guide, ann) = (four_check_lamp(), joined("ann"))
    id = case_with(ann, guide.id, [])
    ann.send(Server.cases.report_fix(id, guide.fix("Unplugged"), false))
    expect shown(ann, id).status is :checking
    by_call.reply(ann, id, :no)
    expect shown(ann, id).status is :needs_help
  })
}

test "a failed fix doesn't undo a call for help, or another fix that worked" with scenarios {
  play(() => {
    (guide, ann) = (four_check_lamp(), joined("ann"))
    id = case_with(ann, guide.id, [])
    failing = Server.cases.report_fix(id, guide.fix("Unplugged"), false)
    ann.send(Server.cases.ask_for_help(id))
    ann.send(failing)
    expect shown(ann, id).status is :needs_help
    ann.send(Server.cases.report_fix(id, guide.fix("Dead bulb"), true))
    ann.send(failing)
    expect shown(ann, id).status is :fixed
      and shown(ann, id).failed_fixes.map(it => it.name) == ["Unplugged"]
  })
}

test "a fix that seemed to work is still listed once she says that another did" with scenarios {
  play(() => {
    (guide, ann) = (four_check_lamp(), joined("ann"))
    id = case_with(ann, guide.id, [])
    for name in ["Dead bulb", "Blown fuse", "Blown fuse"] {
      ann.send(Server.cases.report_fix(id, guide.fix(name), true))
    }

    case = shown(guide.tom, id)
    expect case.status is :fixed and case.failed_fixes.map(it => it.name) == ["Dead bulb"]
    expect case.suspects.map(it => it.report) == [:untried, :failed, :worked, :untried]
  })
}

test "a call for help still stands when a fix works and then the problem comes back"
    with scenarios {
  play(() => {
    (guide, ann, has_asked) = (four_check_lamp(), joined("ann"), each(true, false))
    id = case_with(ann, guide.id, [])
    if has_asked { ann.send(Server.cases.ask_for_help(id)) }
    for has_worked in [true, true, false] {
      ann.send(Server.cases.report_fix(id, guide.fix("Dead bulb"), has_worked))
    }

    expect shown(ann, id).status == if has_asked { :needs_help } else { :checking }
    expect guide.tom.send(Server.queue.waiting_count()) == if has_asked { 1 } else { 0 }
  })
}
