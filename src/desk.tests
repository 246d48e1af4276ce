import tasks
import test_tabs { css }
import server/scenarios { TestClient }
import ./account { joined }
import ./cases { asked, case_with, shown }
import ./faults
import ./lamp { Lamp, published_lamp }
import ./main { play }
import ./people { invited }
import ./sample

fn confirming(guide: Lamp, id: Str, fault: Str) -> calls.ExportCall<()> {
  Server.desk.confirm(Seen.of(shown(guide.tom, id).standing), guide.fault_ids[fault])
}

// The counts of Unplugged, Dead bulb, Blown fuse and Broken switch.
fn counts(guide: Lamp) -> List<Int> {
  guide.tom.send(Server.faults.list(guide.id)).map(fault => fault.times_confirmed)
}

test "three technicians confirm a case together, and it counts once" with scenarios {
  play(() => {
    (guide, ann) = (published_lamp(), joined("ann"))
    technicians: List<TestClient> = ["una", "val", "wes"].map(name => invited(name, :technician).0)
    id = case_with(ann, guide.id, [])
    sent = ["Dead bulb", "Dead bulb", "Blown fuse"].map(fault => confirming(guide, id, fault))
    simulate(only: [], () => {
      replies = tasks.map_index(3, i => technicians[i].post_call(sent[i]))
      expect replies.count(reply => reply.status() == 200) == 1
      expect replies.count(reply => reply.contains("has already confirmed this case as")) == 2
      expect counts(guide) == if replies[2].status() == 200 { [0, 0, 1, 0] } else { [0, 1, 0, 0] }
    })
  })
}

test "a case counts once, even if the server crashes or its disk fails" with scenarios {
  play(() => {
    guide = published_lamp()
    call = confirming(guide, case_with(joined("ann"), guide.id, []), "Dead bulb")
    same_call = guide.tom.with_header("idempotency-key", "first-try")
    _ = simulate(() => same_call.post_call(call))
    same_call.send(call)
    expect guide.tom.send(call) fails e
      and e.message == "tom has already confirmed this case as “Dead bulb”."
    expect counts(guide) == [0, 1, 0, 0]
  })
}

test "a fix that worked doesn't count, and nor does a closed case" with scenarios {
  play(() => {
    (guide, ann) = (published_lamp(), joined("ann"))
    id = case_with(ann, guide.id, [:no])
    ann.send(Server.cases.report_fix(id, guide.fault_ids["Unplugged"], true))
    expect ann.send(confirming(guide, id, "Unplugged")) fails e and e.kind is :forbidden
    guide.tom.send(Server.desk.close(Seen.of(shown(ann, id).standing)))
    expect guide.tom.send(confirming(guide, id, "Unplugged")) fails e
      and e.message == "tom has already closed this case."
    expect counts(guide) == [0, 0, 0, 0]
  })
}

test "a case isn't confirmed as another machine's fault, or from a screen that's behind"
    with scenarios {
  play(() => {
    (guide, ann) = (published_lamp(), joined("ann"))
    id = case_with(ann, guide.id, [])
    seen = Seen.of(shown(guide.tom, id).standing)
    printer_faults = guide.tom.send(Server.faults.list(guide.tom.send(Server.sample.add())))
    expect guide.tom.send(Server.desk.confirm(seen, printer_faults[0].id)) fails e
      and e.message == "That fault isn't in this guide."

    bulb = guide.fault_ids["Dead bulb"]
    moves = [
      Server.cases.reply(id, Seen.of(asked(ann, id)), :no),
      Server.cases.report_fix(id, bulb, false),
      Server.cases.ask_for_help(id),
    ]
    ann.send(moves[each(0..3)])
    for call in [Server.desk.confirm(seen, bulb), Server.desk.close(seen)] {
      expect guide.tom.send(call) fails e and e.message.starts_with("The customer has done more")
    }
  })
}

// With weights of 1, 4, 1 and 1, the rattle rules out 15/7 in 3 minutes, and the plug 9/7 in 2.
test "confirmed faults rank higher for later customers, and earlier ones aren't disturbed"
    with scenarios, test_tabs {
  play(() => {
    (guide, ann, bo) = (published_lamp(), joined("ann"), joined("bo"))
    earlier = shown(bo, case_with(bo, guide.id, []))
    for _ in 0..3 {
      guide.tom.send(confirming(guide, case_with(ann, guide.id, []), "Dead bulb"))
    }

    expect shown(bo, earlier.id) == earlier

    tab = bo.open_tab("/cases/{case_with(bo, guide.id, [])}")
    expect tab.texts(css("#question")) == ["Does the bulb rattle?"]
    expect tab.texts(css(".suspect strong"))
      == ["Dead bulb", "Unplugged", "Blown fuse", "Broken switch"]
    expect tab.texts(css(".suspect .number")) == ["57%", "14%", "14%", "14%"]
    expect tab.count(css(`.suspect:first-child .bar > [style*="57%"]`)) == 1

    office = guide.tom.open_tab("/guides/{guide.id}")
    expect office.texts(css("td:nth-child(2)")) == ["0", "3", "0", "0"]
    expect office.texts(css(".stats dd")) == ["4", "4", "3", "Does the bulb rattle?"]
  })
}
