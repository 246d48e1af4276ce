// How many cases a customer may start in a day. state.tests has the exact moment that one lapses.
import tasks
import server/scenarios { TestClient, kill, start, wait }
import ./account { joined, signed_in }
import ./by_call { case_with }
import ./cases
import ./lamp { three_fault_lamp }
import ./main { play }

const refusal = "You can start up to 30 cases in 24 hours. Try again later."

fn start_and_close(person: TestClient, guide_id: Str, count: Int) {
  for _ in 0..count {
    person.send(Server.cases.close(case_with(person, guide_id, [])))
  }
}

test "a customer can start thirty cases in any 24 hours, across a restart" with scenarios {
  set_time_limit(5m)
  play(() => {
    (guide, ann) = (three_fault_lamp(), joined("ann"))
    starting = Server.cases.start(guide.id)
    start_and_close(ann, guide.id, 1)
    wait(1h)
    start_and_close(ann, guide.id, 28)
    replies = simulate(only: [], () => tasks.map_index(2, _ => ann.post_call(starting)))
    expect replies.count(it => it.status() == 200) == 1
    expect replies.count(it => it.contains(refusal)) == 1
    _ = joined("bo").send(starting)

    kill()
    start([])
    wait(22h + 59m)
    ann_next_day = signed_in("ann")
    expect ann_next_day.send(starting) fails e and e.message == refusal
    wait(1m)
    _ = ann_next_day.send(starting)
    expect ann_next_day.send(starting) fails e and e.message == refusal
  })
}

test "technicians and admins have no daily quota, but can only have twenty unsolved cases"
    with scenarios {
  set_time_limit(5m)
  play(() => {
    guide = three_fault_lamp()
    for person in [guide.tom, signed_in("admin")] {
      start_and_close(person, guide.id, 31)
      for _ in 0..20 { _ = case_with(person, guide.id, []) }
      expect case_with(person, guide.id, []) fails e
        and e.message.starts_with("You have 20 unsolved")
    }
  })
}

test "a customer at both limits isn't told that closing a case would help" with scenarios {
  play(() => {
    (guide, ann) = (three_fault_lamp(), joined("ann"))
    start_and_close(ann, guide.id, 10)
    for _ in 0..20 { _ = case_with(ann, guide.id, []) }
    expect case_with(ann, guide.id, []) fails e and e.message == refusal
  })
}
