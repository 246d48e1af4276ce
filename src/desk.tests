import tasks
import test_tabs { css }
import server/scenarios { TestClient, becomes_true }
import ./account { joined }
import ./by_call { asked, case_with, confirmation_call, correction_call, counts, pick_call, shown }
import ./case_view { CaseView }
import ./cases
import ./faults
import ./lamp { Lamp, click, four_check_lamp, plug, rattle, three_check_lamp }
import ./main { play }
import ./messages { ShownMessage }
import ./on_page { is_stopped, listed_click }
import ./people { invited }
import ./picks
import ./sample

test "three technicians confirm a case together, and it counts once" with scenarios {
  play(() => {
    (guide, ann) = (four_check_lamp(), joined("ann"))
    technicians: List<TestClient> = ["una", "val", "wes"].map(name => invited(name, :technician).0)
    id = case_with(ann, guide.id, [])
    sent =
      ["Dead bulb", "Dead bulb", "Blown fuse"].map(fault => confirmation_call(guide, id, fault))
    simulate(only: [], () => {
      replies = tasks.map_index(3, i => technicians[i].post_call(sent[i]))
      expect replies.count(reply => reply.status() == 200) == 1
      expect replies.count(reply => reply.contains("has already confirmed this case as")) == 2
      expect counts(guide) == if replies[2].status() == 200 { [0, 0, 1, 0] } else { [0, 1, 0, 0] }
    })
  })
}

test "a case counts once, even if the server crashes or its disk fails" with scenarios {
  play(() => {
    guide = four_check_lamp()
    call = confirmation_call(guide, case_with(joined("ann"), guide.id, []), "Dead bulb")
    same_call = guide.tom.with_header("idempotency-key", "first-try")
    _ = simulate(() => same_call.post_call(call))
    same_call.send(call)
    expect guide.tom.send(call) fails e
      and e.message == "tom has already confirmed this case as “Dead bulb”."
    expect counts(guide) == [0, 1, 0, 0]
  })
}

test "a fix that worked doesn't count, and nor does a closed case" with scenarios {
  play(() => {
    (guide, ann) = (four_check_lamp(), joined("ann"))
    id = case_with(ann, guide.id, [:no])
    ann.send(Server.cases.report_fix(id, guide.fix("Unplugged"), true))
    expect ann.send(confirmation_call(guide, id, "Unplugged")) fails e and e.kind is :forbidden
    guide.tom.send(Server.desk.close(Seen.of(shown(ann, id).standing)))
    expect by_call.confirm(guide, id, "Unplugged") fails e
      and e.message == "tom has already closed this case."
    expect counts(guide) == [0, 0, 0, 0]
  })
}

test "a case isn't confirmed as another machine's fault, or from a screen that's behind"
    with scenarios {
  play(() => {
    (guide, ann) = (four_check_lamp(), joined("ann"))
    id = case_with(ann, guide.id, [])
    seen = Seen.of(shown(guide.tom, id).standing)
    printer_faults = guide.tom.send(Server.faults.list(guide.tom.send(Server.sample.add())))
    expect guide.tom.send(Server.desk.confirm(seen, printer_faults[0].id)) fails e
      and e.message == "That fault isn't in this guide."

    bulb = guide.fault_ids["Dead bulb"]
    moves = [
      Server.cases.reply(id, Seen.of(asked(ann, id)), :no),
      Server.cases.report_fix(id, guide.fix("Dead bulb"), false),
      Server.cases.ask_for_help(id),
    ]
    ann.send(moves[each(0..3)])
    for call in [Server.desk.confirm(seen, bulb), Server.desk.close(seen)] {
      expect guide.tom.send(call) fails e and e.message.starts_with("More has happened")
    }
  })
}

// All that a technician's screen says of a case.
pub fn on_screen(guide: Lamp, id: Str) -> (CaseView, List<ShownMessage>) {
  (shown(guide.tom, id), guide.tom.send(Server.messages.list(id)))
}

pub type Move =
  | reply
  | correct
  | fail_fix
  | fix
  | fix_another
  | relapse
  | ask
  | write
  | write_back
  | pick
  | take_back

// A move may be refused, or change nothing.
pub fn try_move(guide: Lamp, ann: TestClient, id: Str, move: Move) {
  _ = match move {
    :reply => {
      offer = shown(ann, id).offer else return
      ann.post_call(Server.cases.reply(id, Seen.of(offer.asked), :declined))
    }
    :correct => {
      first = copy shown(ann, id).tried[0]
      ann.post_call(correction_call(ann, id, 0, if first.reply is :yes { :declined } else { :yes }))
    }
    :fail_fix => ann.post_call(Server.cases.report_fix(id, guide.fix("Dead bulb"), false))
    :fix => ann.post_call(Server.cases.report_fix(id, guide.fix("Dead bulb"), true))
    :fix_another => ann.post_call(Server.cases.report_fix(id, guide.fix("Blown fuse"), true))
    :relapse => {
      working = shown(ann, id).working_fix else return
      ann.post_call(Server.cases.report_relapse(id, working.fix))
    }
    :ask => ann.post_call(Server.cases.ask_for_help(id))
    :write => ann.post_call(Server.messages.send_to_desk(id, "It smells hot."))
    :write_back => guide.tom.post_call(Server.messages.send_to_customer(id, "Try the fuse."))
    :pick => guide.tom.post_call(pick_call(guide, id, click))
    :take_back => {
      pick = guide.tom.send(Server.picks.on_desk(id))?.pick else return
      guide.tom.post_call(Server.picks.take_back(id, Seen.of(pick.saved)))
    }
  }
}

test "after any two moves, a case is ended just if the second left its screen as it was"
    with scenarios {
  set_time_limit(5m)
  play(() => {
    (guide, is_confirming) = (four_check_lamp(), each(true, false))
    for earlier in Move.all {
      ann = joined("ann-{earlier.name}")  // One customer couldn't start them all in a day.
      for later in Move.all {
        id = case_with(ann, guide.id, [:declined])
        try_move(guide, ann, id, earlier)
        (first, first_thread) = on_screen(guide, id)
        try_move(guide, ann, id, later)
        (now, thread) = on_screen(guide, id)

        // A pick changes only the check on offer, and that's no reason to look again.
        CaseView { card, offer, .. } = if later is :pick | :take_back { first } else { now }
        is_unchanged = first == CaseView { ..now, standing: first.standing, card, offer }
          and first_thread == thread
        if later is :pick | :take_back { expect is_unchanged }

        seen = Seen.of(first.standing)
        ending = if is_confirming {
          Server.desk.confirm(seen, guide.fault_ids["Dead bulb"])
        } else {
          Server.desk.close(seen)
        }

        if is_unchanged {
          guide.tom.send(ending)
        } else {
          expect guide.tom.send(ending) fails e and e.code == "changed_elsewhere"
          ann.send(Server.cases.close(id))
        }
      }
    }
  })
}

// With weights of 1, 4, 1 and 1, the rattle rules out 15/7 in 3 minutes, and the plug 9/7 in 2.
test "confirmed faults rank higher for later customers, and earlier ones aren't disturbed"
    with scenarios, test_tabs {
  play(() => {
    (guide, ann, bo) = (four_check_lamp(), joined("ann"), joined("bo"))
    earlier = shown(bo, case_with(bo, guide.id, []))
    for _ in 0..3 {
      by_call.confirm(guide, case_with(ann, guide.id, []), "Dead bulb")
    }

    expect shown(bo, earlier.id) == earlier

    tab = bo.open_tab("/cases/{case_with(bo, guide.id, [])}")
    expect tab.texts(css("#question")) == [rattle]
    expect tab.texts(css(".suspect strong"))
      == ["Dead bulb", "Unplugged", "Blown fuse", "Broken switch"]
    expect tab.texts(css(".suspect .number")) == ["57%", "14%", "14%", "14%"]
    expect tab.count(css(`.suspect:first-child .bar > [style*="57%"]`)) == 1

    office = guide.tom.open_tab("/guides/{guide.id}")
    expect office.texts(css("td:nth-child(2)")) == ["0", "3", "0", "0"]
    expect office.texts(css(".stats dd")) == ["4", "4", "3", rattle]
  })
}

// ## Through the page

test "a technician sees all that was tried, and confirms a fault that was ruled out"
    with scenarios, test_tabs {
  play(() => {
    (guide, ann) = (four_check_lamp(), joined("ann"))
    id = case_with(ann, guide.id, [:declined, :yes])
    ann.send(Server.cases.report_fix(id, guide.fix("Dead bulb"), false))
    expect ann.send(Server.cases.mine())[0].finding == "Fix didn't help: Dead bulb"
    (home, office) = (ann.open_tab("/cases/{id}"), guide.tom.open_tab("/desk/{id}"))
    expect office.texts(css(".tried li span"))
      == [plug, "Declined", rattle, "Yes", "The fix for Dead bulb", "Didn't help"]
    expect office.is_visible("Fix didn't help") and office.is_disabled("Confirm fault")
    expect office.count(css(`optgroup[label="Still suspected"] option`)) == 1

    office.type("Real fault", "Blown fuse")
    expect office.has_text(css(".alert"), "“{rattle}” ruled this out")
    on_page.end_case(office, is_confirming: true)
    expect counts(guide) == [0, 0, 1, 0]
    expect becomes_true(15s, () => home.is_visible("The fix for Blown fuse."))
    expect home.has_text(css(".spotlight"), "Confirmed by tom")
    home.click("Your cases")
    expect home.texts(css(".finding, .case-status")) == ["Blown fuse", "Confirmed"]
  })
}

test "the slower of two technicians is told who confirmed the case" with scenarios, test_tabs {
  play(() => {
    guide = four_check_lamp()
    id = case_with(joined("ann"), guide.id, [])
    slow = invited("una", :technician).0.open_tab("/desk/{id}")
    slow.type("Real fault", "Blown fuse")
    on_page.begin_ending(slow, is_confirming: true)
    slow.set_network(:late_request(2s))
    on_page.finish_ending(slow, is_confirming: true)
    by_call.confirm(guide, id, "Dead bulb")
    expect becomes_true(15s, () => slow.screen().contains("tom has already confirmed this case"))
    expect counts(guide) == [0, 1, 0, 0]
  })
}

test "a confirmation waits for a message that came while it was being asked about"
    with scenarios, test_tabs {
  play(() => {
    (guide, ann) = (four_check_lamp(), joined("ann"))
    id = case_with(ann, guide.id, [])
    ann.send(Server.cases.report_fix(id, guide.fix("Dead bulb"), true))
    office = guide.tom.open_tab("/desk/{id}")
    on_page.begin_ending(office, is_confirming: true)
    ann.send(Server.messages.send_to_desk(id, "Sorry, it was the fuse that I changed."))
    scenarios.wait(each(0s, 1m))
    on_page.finish_ending(office, is_confirming: true)
    expect counts(guide) == [0, 0, 0, 0]

    // His own message doesn't hold him up.
    on_page.write(office, "Thanks for saying.")
    office.type("Real fault", "Blown fuse")
    on_page.end_case(office, is_confirming: true)
    expect counts(guide) == [0, 0, 1, 0]
  })
}

test "what he does while he's offline doesn't take him past a message that he missed"
    with scenarios, test_tabs {
  set_time_limit(5m)
  play(() => {
    (guide, ann) = (three_check_lamp(), joined("ann"))
    (has_written, is_picking, is_confirming) =
      (each(true, false), each(true, false), each(true, false))
    id = case_with(ann, guide.id, [])
    office = guide.tom.open_tab("/desk/{id}")
    office.type("Real fault", "Blown fuse")
    office.set_network(:offline)
    if has_written {
      ann.send(Server.messages.send_to_desk(id, "It was the plug"))
    }

    if is_picking { on_page.pick(office, listed_click) } else { on_page.write(office, "Any news?") }

    office.set_network(:ok)
    scenarios.wait(15s)
    if has_written {
      on_page.end_case(office, is_confirming)
      expect shown(ann, id).status is :needs_help and counts(guide) == [0, 0, 0, 0]
      expect is_stopped(office)
    }

    on_page.end_case(office, is_confirming)
    expect shown(ann, id).status == if is_confirming { :confirmed } else { :closed }
    expect counts(guide) == [0, 0, if is_confirming { 1 } else { 0 }, 0]
  })
}

test "he isn't stopped for his own message, though he never heard that it was saved"
    with scenarios, test_tabs {
  play(() => {
    guide = three_check_lamp()
    id = case_with(joined("ann"), guide.id, [])
    office = guide.tom.open_tab("/desk/{id}")
    office.set_network(:lost_reply(1_000), only: id)
    on_page.write(office, "Any news?")
    scenarios.wait(2m)
    office.set_network(:ok)
    scenarios.wait(15s)
    on_page.end_case(office, is_confirming: false)
    expect shown(guide.tom, id).status is :closed
  })
}

test "another technician's message stops him, even in the words that he failed to send"
    with scenarios, test_tabs {
  play(() => {
    (guide, (una, _)) = (three_check_lamp(), invited("una", :technician))
    id = case_with(joined("ann"), guide.id, [])
    office = guide.tom.open_tab("/desk/{id}")
    office.set_network(:offline)
    on_page.write(office, "Any news?")
    scenarios.wait(1m)
    una.send(Server.messages.send_to_customer(id, "Any news?"))
    office.set_network(:ok)
    scenarios.wait(15s)
    expect office.count(css(".message")) == 1 and office.value("Your message") == "Any news?"
    on_page.end_case(office, is_confirming: false)
    expect shown(una, id).status is :checking and is_stopped(office)
  })
}

test "he's stopped once if the status on his screen has changed and changed back"
    with scenarios, test_tabs {
  play(() => {
    (guide, ann) = (three_check_lamp(), joined("ann"))
    id = case_with(ann, guide.id, [])
    try_move(guide, ann, id, :fail_fix)
    office = guide.tom.open_tab("/desk/{id}")
    for move in [Move.fix, :relapse] {
      try_move(guide, ann, id, move)
      scenarios.wait(15s)
    }

    on_page.end_case(office, is_confirming: false)
    expect shown(ann, id).status is :checking and office.screen().contains("status has changed")
    on_page.end_case(office, is_confirming: false)
    expect shown(ann, id).status is :closed
  })
}

test "a technician closes a case that was abandoned long ago" with scenarios, test_tabs {
  play(() => {
    guide = four_check_lamp()
    id = case_with(joined("ann"), guide.id, [:yes])
    scenarios.wait(48h)
    office = account.signed_in("tom").open_tab("/desk/{id}")
    on_page.end_case(office, is_confirming: false)
    expect office.is_visible("No fault was confirmed") and counts(guide) == [0, 0, 0, 0]
  })
}

test "a fix that didn't help is still listed once its fault is ruled out"
    with scenarios, test_tabs {
  play(() => {
    (guide, ann) = (four_check_lamp(), joined("ann"))
    id = case_with(ann, guide.id, [])
    ann.send(Server.cases.report_fix(id, guide.fix("Dead bulb"), false))
    by_call.reply(ann, id, :no)
    expect guide.tom.open_tab("/desk/{id}").is_visible("The fix for Dead bulb")
  })
}

test "a customer's link takes a technician to the desk" with scenarios, test_tabs {
  play(() => {
    guide = four_check_lamp()
    id = case_with(joined("ann"), guide.id, [])
    expect guide.tom.open_tab("/cases/{id}").address() == "/desk/{id}"
  })
}

test "the fix that worked is chosen already, and confirming it shifts the chances"
    with scenarios, test_tabs {
  play(() => {
    (guide, ann) = (four_check_lamp(), joined("ann"))
    id = case_with(ann, guide.id, [])
    ann.send(Server.cases.report_fix(id, guide.fix("Broken switch"), true))
    office = guide.tom.open_tab("/desk/{id}")
    on_page.end_case(office, is_confirming: true)
    expect counts(guide) == [0, 0, 0, 1]

    home = ann.open_tab("/cases/{case_with(ann, guide.id, [:yes, :no, :declined])}")
    expect home.texts(css(".suspect .number")) == ["67%", "33%"]
    expect home.is_visible("The fix for Broken switch.")
  })
}
