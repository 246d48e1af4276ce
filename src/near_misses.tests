// The desk is told which answers to ask a customer about.
import test_tabs { css }
import server/scenarios { becomes_true }
import ./account { joined }
import ./by_call { case_with }
import ./cases
import ./desk
import ./lamp { Lamp, click, plug, rattle, three_check_lamp }
import ./main { play }

fn near_misses(guide: Lamp, id: Str) -> List<Text> {
  guide.tom.send(Server.desk.briefing(id)).near_misses
    .map(it => "{it.name}: {it.answer.name} to {it.question}")
}

test "the desk's screen lists near misses while the case is open, and hers never does"
    with scenarios, test_tabs {
  play(() => {
    (guide, ann) = (three_check_lamp(), joined("ann"))
    id = case_with(ann, guide.id, [:no])
    ann.send(Server.cases.report_fix(id, guide.fix("Unplugged"), false))
    (office, rows) = (guide.tom.open_tab("/desk/{id}"), css(".near-misses li :is(span, small)"))
    expect office.texts(rows) == [
      "Dead bulb", plug, "No",
      "Blown fuse", plug, "No",
      "Broken switch", plug, "No",
    ]
    expect not ann.open_tab("/cases/{id}").is_visible("Near misses")

    by_call.correct(ann, id, 0, :yes)
    expect becomes_true(15s, () => office.texts(rows) == ["Unplugged", plug, "Yes"])
    ann.send(Server.cases.close(id))
    expect becomes_true(15s, () => not office.is_visible("Near misses"))
  })
}

test "a fault that two answers contradict is a near miss once one is withdrawn" with scenarios {
  play(() => {
    (guide, ann) = (three_check_lamp(), joined("ann"))
    id = case_with(ann, guide.id, [:yes, :no, :no])
    expect near_misses(guide, id) == ["Blown fuse: no to {click}"]
    by_call.correct(ann, id, 0, :declined)
    expect near_misses(guide, id) == ["Unplugged: no to {click}", "Blown fuse: no to {click}"]
  })
}

test "a case that no fault fits has near misses" with scenarios {
  play(() => {
    (guide, ann) = (three_check_lamp(), joined("ann"))
    id = case_with(ann, guide.id, [:yes, :yes])
    by_call.correct(ann, id, 0, :no)
    expect near_misses(guide, id) == ["Unplugged: yes to {rattle}", "Dead bulb: no to {plug}"]
  })
}

test "the commonest near miss comes first, by the case's own weights" with scenarios {
  play(() => {
    (guide, ann) = (three_check_lamp(), joined("ann"))
    for _ in 0..2 {
      by_call.confirm(guide, case_with(ann, guide.id, []), "Broken switch")
    }

    id = case_with(ann, guide.id, [:no])
    for _ in 0..3 {
      by_call.confirm(guide, case_with(ann, guide.id, []), "Blown fuse")
    }

    expect near_misses(guide, id)
      == ["Broken switch", "Dead bulb", "Blown fuse"].map(name => "{name}: no to {plug}")
  })
}
