// These tests break each rule in `State.rules` on purpose. The mutations never do, so nothing else
// would notice if a rule were weakened or removed. The same works for a rule that you add.
import ./diagnosis { check_with }

fn fault(id: Str) -> Fault {
  Fault { id, details: knowledge.FaultDetails { name: "Fault {id}", fix: "" } }
}

// Returns whether the rules let `user_id` make this edit.
fn is_allowed(user_id: Str, role: Int = 0, make_edit: fn(edit State)) -> Bool {
  var before = State {}
  before.faults.put(("lamp", "0"), fault("0"))
  var after = copy before, tx = saved_state.fake_tx(user_id, Moment.epoch(), role)
  make_edit(edit after)
  saved_state.run_rules(before, after, edit tx)
  tx.broken_rule is none  // It's an Error, whose text() is the rule's message, or else its name.
}

test "only staff can set someone else's name" {
  expect is_allowed("ann", current => current.names.put("ann", "Ann"))
  expect not is_allowed("bo", current => current.names.put("ann", "Ann"))
  expect is_allowed("bo", Role.technician.rank(), current => current.names.put("ann", "Ann"))
}

test "only technicians write guides" {
  guide = Guide { details: knowledge.GuideDetails { machine: "Lamp", summary: "" } }
  expect is_allowed("tom", Role.technician.rank(), current => current.guides.put("lamp", guide))
  expect not is_allowed("ann", current => current.guides.put("lamp", guide))
  expect not is_allowed("ann", current => current.faults.put(("lamp", "9"), fault("9")))
  expect not is_allowed("ann", current => current.checks.put(("lamp", "9"), check_with("9", 1, [])))
}

test "a fault is never deleted" {
  expect not is_allowed(
    "tom",
    Role.technician.rank(),
    current => current.faults.remove(("lamp", "0")),
  )
}
