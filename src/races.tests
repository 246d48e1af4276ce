// People act on one case at the same moment. Whoever wins, everyone has to be told the truth, and
// the case and the counts have to agree with what they were told.
import calls { Edit, ExportCall, Seen }
import tasks
import server/scenarios { Reply, TestClient }
import ./account { joined }
import ./by_call {
  asked, case_with, confirmation_call, correction_call, counts, offered, pick_call, shown,
}
import ./cases
import ./checks
import ./desk
import ./knowledge { CheckDetails }
import ./lamp { click, four_check_lamp, rattle, three_check_lamp }
import ./main { play }
import ./messages
import ./people { invited }
import ./picks

// Sends two calls together, with each in turn leaving first.
fn race<A: Owned, B: Owned>(
  one: (TestClient, ExportCall<A>),
  other: (TestClient, ExportCall<B>),
) -> (Reply, Reply) {
  first = each(0, 1)
  replies = simulate(only: [], () => tasks.map_index(2, i => {
    if i == first { one.0.post_call(one.1) } else { other.0.post_call(other.1) }
  }))

  (replies[first], replies[1 - first])
}

test "a confirmation races a closing, and the case ends just one way" with scenarios {
  play(() => {
    (guide, ann) = (four_check_lamp(), joined("ann"))
    id = case_with(ann, guide.id, [])
    name = each("ann", "una")
    closing = if name == "ann" {
      (copy ann, Server.cases.close(id))
    } else {
      (invited(name, :technician).0, Server.desk.close(Seen.of(shown(ann, id).standing)))
    }

    (confirmed, closed) = race((guide.tom, confirmation_call(guide, id, "Dead bulb")), closing)
    case = shown(ann, id)
    if confirmed.status() == 200 {
      expect closed.contains("tom has already confirmed this case as")
      expect case.status is :confirmed and case.conclusion?.by == "tom"
      expect counts(guide) == [0, 1, 0, 0]
    } else {
      expect closed.status() == 200 and confirmed.contains("{name} has already closed this case.")
      expect case.status is :closed and case.conclusion?.by == name
      expect counts(guide) == [0, 0, 0, 0]
    }
  })
}

// Her answer rules out the very fault that's being confirmed.
test "a confirmation races a reply, and never passes over an answer unread" with scenarios {
  play(() => {
    (guide, ann) = (four_check_lamp(), joined("ann"))
    id = case_with(ann, guide.id, [])
    replying = Server.cases.reply(id, Seen.of(asked(ann, id)), :no)
    (confirmed, replied) =
      race((guide.tom, confirmation_call(guide, id, "Dead bulb")), (ann, replying))
    case = shown(ann, id)
    if confirmed.status() == 200 {
      expect replied.contains("tom has already confirmed this case as")
      expect case.status is :confirmed and case.tried.is_empty() and case.suspects.size == 4
    } else {
      expect replied.status() == 200 and confirmed.contains("More has happened")
      expect case.status is :checking and case.tried.size == 1 and case.suspects.size == 1
      expect counts(guide) == [0, 0, 0, 0]
      by_call.confirm(guide, id, "Dead bulb")
    }

    expect counts(guide) == [0, 1, 0, 0]
  })
}

test "a confirmation races a message, and only one of them is saved" with scenarios {
  play(() => {
    (guide, ann) = (four_check_lamp(), joined("ann"))
    id = case_with(ann, guide.id, [])
    if each(false, true) { ann.send(Server.cases.ask_for_help(id)) }
    writing = Server.messages.send_to_desk(id, "The bulb is new.")
    (confirmed, written) =
      race((guide.tom, confirmation_call(guide, id, "Dead bulb")), (ann, writing))
    (status, thread) = (shown(ann, id).status, ann.send(Server.messages.list(id)))
    if confirmed.status() == 200 {
      expect written.contains("tom has already confirmed this case as")
      expect status is :confirmed and thread.is_empty() and counts(guide) == [0, 1, 0, 0]
    } else {
      expect written.status() == 200 and confirmed.contains("More has happened")
      expect status is :needs_help and thread.size == 1 and counts(guide) == [0, 0, 0, 0]
    }
  })
}

test "two corrections of one reply race, and just one is taken" with scenarios {
  play(() => {
    (guide, ann) = (three_check_lamp(), joined("ann"))
    id = case_with(ann, guide.id, [:yes])
    by_call.correct(ann, id, 0, :no)
    by_call.correct(ann, id, 0, :yes)
    (turned, withdrawn) =
      race((ann, correction_call(ann, id, 0, :no)), (ann, correction_call(ann, id, 0, :declined)))
    case = shown(ann, id)
    expect case.tried[0].earlier_replies == [:yes, :no, :yes]
    if turned.status() == 200 {
      expect withdrawn.contains("That reply has been corrected")
      expect case.tried[0].reply is :no and case.suspects.size == 1
    } else {
      expect withdrawn.status() == 200 and turned.contains("That reply has been corrected")
      expect case.tried[0].reply is :declined and case.suspects.size == 4
    }
  })
}

test "a confirmation races a correction, and the count goes up only if it wins" with scenarios {
  play(() => {
    (guide, ann) = (three_check_lamp(), joined("ann"))
    id = case_with(ann, guide.id, [:no])
    by_call.correct(ann, id, 0, :yes)
    (confirmed, corrected) = race(
      (guide.tom, confirmation_call(guide, id, "Dead bulb")),
      (ann, correction_call(ann, id, 0, :no)),
    )
    case = shown(ann, id)
    if confirmed.status() == 200 {
      expect corrected.contains("tom has already confirmed this case as")
      expect case.status is :confirmed and case.tried[0].reply is :yes
      expect counts(guide) == [0, 1, 0, 0]
    } else {
      expect corrected.status() == 200 and confirmed.contains("More has happened")
      expect case.status is :checking and case.tried[0].reply is :no
      expect counts(guide) == [0, 0, 0, 0]
    }
  })
}

// The rattle is no longer on offer once the correction is saved.
test "a correction races a reply, and no reply that was taken is lost" with scenarios {
  play(() => {
    (guide, ann) = (three_check_lamp(), joined("ann"))
    id = case_with(ann, guide.id, [:yes])
    replying = Server.cases.reply(id, Seen.of(asked(ann, id)), :yes)
    (corrected, replied) = race((ann, correction_call(ann, id, 0, :no)), (ann, replying))
    case = shown(ann, id)
    expect corrected.status() == 200
    if replied.status() == 200 {
      expect case.tried.map(it => it.reply) == [:no, :yes] and case.suspects.is_empty()
    } else {
      expect replied.contains("no longer the next check")
      expect case.tried.map(it => it.reply) == [:no] and case.suspects.size == 1
    }
  })
}

test "a pick races a reply, which is saved just if it's to the check that was then on offer"
    with scenarios {
  play(() => {
    (guide, ann) = (three_check_lamp(), joined("ann"))
    id = case_with(ann, guide.id, [])
    replying = Server.cases.reply(id, Seen.of(asked(ann, id)), :yes)
    (picked, replied) = race((guide.tom, pick_call(guide, id, rattle)), (ann, replying))
    expect picked.status() == 200 and offered(ann, id) == "{rattle} (tom)"
    if replied.status() == 200 {
      expect shown(ann, id).tried.map(it => it.ruled_out) == [["Unplugged"]]
    } else {
      expect replied.contains("no longer the next check") and shown(ann, id).tried.is_empty()
    }
  })
}

test "a pick races her reply to that very check, which never returns" with scenarios {
  play(() => {
    (guide, ann) = (three_check_lamp(), joined("ann"))
    id = case_with(ann, guide.id, [:yes])
    declining = Server.cases.reply(id, Seen.of(asked(ann, id)), :declined)
    (picked, declined) = race((guide.tom, pick_call(guide, id, rattle)), (ann, declining))
    expect picked.status() == 200 or picked.contains("already answered or declined")
    expect declined.status() == 200 and offered(ann, id) == "{click} (nobody)"
    expect guide.tom.send(Server.picks.on_desk(id))?.pick is none
  })
}

test "a pick races the taking back of an earlier one, and is never the one that goes"
    with scenarios {
  play(() => {
    (guide, ann, (una, _)) = (three_check_lamp(), joined("ann"), invited("una", :technician))
    id = case_with(ann, guide.id, [])
    by_call.pick(guide, id, rattle)
    seen = Seen.of(guide.tom.send(Server.picks.on_desk(id))?.pick?.saved else never)
    (picked, taken_back) =
      race((una, pick_call(guide, id, click)), (guide.tom, Server.picks.take_back(id, seen)))
    expect taken_back.status() == 200 or taken_back.contains("Another pick has replaced that one")
    expect picked.status() == 200 and offered(ann, id) == "{click} (una)"
  })
}

test "a pick races a confirmation, and never holds it up" with scenarios {
  play(() => {
    (guide, ann, (una, _)) = (three_check_lamp(), joined("ann"), invited("una", :technician))
    id = case_with(ann, guide.id, [])
    (confirmed, picked) = race(
      (guide.tom, confirmation_call(guide, id, "Dead bulb")),
      (una, pick_call(guide, id, click)),
    )
    expect picked.status() == 200 or picked.contains("tom has already confirmed this case as")
    expect confirmed.status() == 200 and counts(guide) == [0, 1, 0, 0]
    expect offered(ann, id) == "nothing"
  })
}

test "two new cases race for a customer's twentieth place, and one gets it" with scenarios {
  play(() => {
    (guide, ann) = (four_check_lamp(), joined("ann"))
    starting = Server.cases.start(guide.id)
    for _ in 0..19 { _ = ann.send(starting) }
    replies = simulate(only: [], () => tasks.map_index(2, _ => ann.post_call(starting)))
    expect replies.count(it => it.status() == 200) == 1
    expect replies.count(it => it.contains("You have 20 unsolved cases.")) == 1
    expect ann.send(Server.cases.mine()).size == 20
  })
}

// Her lamp is unplugged, and she has read the old words.
test "two rewordings race an answer, and neither swaps the results twice or misreads her"
    with scenarios {
  play(() => {
    (guide, ann, (una, _)) = (four_check_lamp(), joined("ann"), invited("una", :technician))
    id = case_with(ann, guide.id, [])
    seen = asked(ann, id)
    change = Edit.of(seen.details, CheckDetails { ..seen.details, question: "Is it unplugged?" })
    rewording = Server.checks.update(guide.id, seen.check_id, 0, change, :swap)
    replying = Server.cases.reply(id, Seen.of(seen), :no)
    sent = [guide.tom.new_call(rewording), una.new_call(rewording), ann.new_call(replying)]
    order = if each(true, false) { [0, 1, 2] } else { [2, 1, 0] }
    replies = simulate(only: [], () => tasks.map_index(3, i => sent[order[i]].send()))
    (edits, replied) = ([replies[order[0]], replies[order[1]]], replies[order[2]])
    expect edits.count(it => it.status() == 200) == 1
    expect edits.count(it => it.contains("Someone has changed this question")) == 1
    expect guide.results(seen.check_id) == [:yes, :no, :no, :no]
    if replied.status() == 200 {
      expect shown(ann, id).suspects.map(it => it.name) == ["Unplugged"]
    } else {
      expect replied.contains("no longer the next check") and shown(ann, id).tried.is_empty()
    }
  })
}
