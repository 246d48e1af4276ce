// These tests break each rule in `State.rules` on purpose. The mutations never do, so nothing else
// would notice if a rule were weakened or removed. The same works for a rule that you add.
import ./diagnosis { check_with, weighing }

fn fault(id: Str) -> Fault {
  Fault { id, details: knowledge.FaultDetails { name: "Fault {id}", fix: "" } }
}

const technician = Role.technician.rank()

// A lamp has three faults. Check "a" singles out the first, "b" the second, and "vague" none. Ann
// has declined "a" in her case.
fn sample_state() -> State {
  var sample = State {}
  for id in ["0", "1", "2"] { sample.faults.put(("lamp", id), fault(id)) }
  sample.checks.put(("lamp", "a"), check_with("a", 1, [:yes, :no, :no]))
  sample.checks.put(("lamp", "b"), check_with("b", 1, [:no, :yes, :no]))
  sample.checks.put(("lamp", "vague"), check_with("vague", 1, [:yes, :yes, :either]))
  sample.cases.put("case", Private("ann", new_case()))
  reply_to(edit sample, "a", :declined)
  sample
}

fn new_case() -> Case {
  Case { guide_id: "lamp", started_at: Moment.epoch(), suspects: weighing([1, 1, 1]) }
}

fn edit_case(edit current: State, change: fn(edit Case)) {
  stored = current.cases.get("case") else never
  var case = copy rules.opened(stored)
  change(edit case)
  current.cases.put("case", Private("ann", case))
}

fn reply_to(edit current: State, check_id: Str, reply: diagnosis.Reply) {
  check = current.checks.get(("lamp", check_id)) else never
  edit_case(edit current, case => case.record(check, reply))
}

// Returns whether the rules let `user_id` make this edit to the sample.
fn is_allowed(user_id: Str, role: Int = 0, make_edit: fn(edit State)) -> Bool {
  is_allowed_from(sample_state(), user_id, role, make_edit)
}

fn is_allowed_from(before: State, user_id: Str, role: Int, make_edit: fn(edit State)) -> Bool {
  broken_rule_from(before, user_id, role, make_edit) is none
}

// Returns the name of the first rule that refuses this edit to the sample.
fn broken_rule(user_id: Str, role: Int = 0, make_edit: fn(edit State)) -> Text? {
  broken_rule_from(sample_state(), user_id, role, make_edit)
}

fn broken_rule_from(before: State, user_id: Str, role: Int, make_edit: fn(edit State)) -> Text? {
  var after = copy before, tx = saved_state.fake_tx(user_id, Moment.epoch(), role)
  make_edit(edit after)
  saved_state.run_rules(before, after, edit tx)
  tx.broken_rule.map(rule => "{rule}")
}

test "only staff can set someone else's name" {
  expect is_allowed("ann", current => current.names.put("ann", "Ann"))
  expect not is_allowed("bo", current => current.names.put("ann", "Ann"))
  expect is_allowed("bo", technician, current => current.names.put("ann", "Ann"))
}

test "only technicians write guides" {
  guide = Guide { details: knowledge.GuideDetails { machine: "Lamp", summary: "" } }
  expect is_allowed("tom", technician, current => current.guides.put("lamp", guide))
  expect not is_allowed("ann", current => current.guides.put("lamp", guide))
  expect not is_allowed("ann", current => current.faults.put(("lamp", "9"), fault("9")))
  expect not is_allowed("ann", current => current.checks.put(("lamp", "9"), check_with("9", 1, [])))
}

test "a fault is never deleted" {
  expect not is_allowed("tom", technician, current => current.faults.remove(("lamp", "0")))
}

test "only its customer works through a case" {
  expect is_allowed("ann", current => reply_to(edit current, "b", :yes))
  expect not is_allowed("bo", each(0, technician), current => reply_to(edit current, "b", :yes))
  expect is_allowed("bo", current => current.cases.put("new", Private("bo", new_case())))
  expect not is_allowed(
    "bo",
    each(0, technician),
    current => current.cases.put("new", Private("ann", new_case())),
  )
}

test "each check is new to its case, and separates two suspects" {
  expect not is_allowed("ann", current => reply_to(edit current, each("a", "vague"), :yes))
  expect not is_allowed("ann", current => {
    for _ in 0..2 { reply_to(edit current, "b", :declined) }
  })
}

test "only the check that's on offer is replied to" {
  rule = "only the check that's on offer is replied to"
  var before = sample_state(), twin = check_with("a twin", 1, [:yes, :no, :no])
  twin.details.question = "A?"
  for check in [
    twin,
    check_with("slow", 2, [:no, :no, :yes]),
    check_with("tied", 1, [:no, :no, :yes]),
  ] {
    before.checks.put(("lamp", check.id), check)
  }

  expect is_allowed_from(before, "ann", 0, current => reply_to(edit current, "b", :no))
  for id in ["a twin", "slow", "tied"] {
    expect broken_rule_from(before, "ann", 0, current => reply_to(edit current, id, :no)) == rule
  }
}

test "a step has its check's words, and just the faults that its reply ruled out" {
  broken = broken_rule("ann", current => {
    reply_to(edit current, "b", :yes)
    edit_case(edit current, case => {
      edit step = case.steps[1]
      expect step.ruled_out == ["0", "2"]
      match each(0..5) {
        0 => step.asked.question = "Something else?"
        1 => step.asked.minutes = 9
        2 => step.ruled_out = ["0"]
        3 => step.ruled_out = ["0", "1", "2"]
        else => step.ruled_out = ["1"]
      }
    })
  })

  expect broken == "a step has its check's words, and just the faults that its reply ruled out"
}

test "what was tried is never rewritten or lost" {
  expect not is_allowed("ann", current => current.cases.remove("case"))
  expect not is_allowed("ann", current => edit_case(edit current, case => case.steps.clear()))
  expect not is_allowed("ann", current => edit_case(edit current, case => {
    case.steps[0].reply = :yes
  }))
}

test "the suspects only shrink, and only as the answers say" {
  expect not is_allowed("ann", current => {
    if each(true, false) { reply_to(edit current, "b", :declined) }
    edit_case(edit current, case => case.suspects.truncate(2))
  })

  expect not is_allowed("ann", current => edit_case(edit current, case => {
    case.suspects = weighing([1, 1, 1, 1])
  }))
}

test "a case that has ended never changes again" {
  var before = sample_state()
  edit_case(edit before, case => {
    case.ending = case_file.Ending { by: "ann", at: Moment.epoch() }
  })

  expect not is_allowed_from(before, "ann", 0, current => reply_to(edit current, "b", :yes))
  expect not is_allowed_from(before, "ann", 0, current => edit_case(edit current, case => {
    case.ending = none
  }))
}

fn confirm(edit current: State, fault_id: Str, by: Str = "tom") {
  ending = case_file.Ending { by, at: Moment.epoch(), fault_id }
  edit_case(edit current, case => { case.ending = ending })
}

test "only a technician confirms a fault, from the case's guide" {
  expect is_allowed("tom", technician, current => confirm(edit current, "1"))
  expect not is_allowed("ann", current => confirm(edit current, "1"))
  expect not is_allowed("tom", technician, current => confirm(edit current, "9"))
}

test "each confirmed case counts exactly once" {
  var before = sample_state()
  confirm(edit before, "1")
  expect before.times_confirmed("1") == 1 and before.times_confirmed("2") == 0
  expect not is_allowed_from(
    before,
    "una",
    technician,
    current => confirm(edit current, each("1", "2"), by: "una"),
  )
}

fn add_message(edit current: State, author_id: Str, owner: Str = "ann") {
  message = Message { author_id, text: "Hello", sent_at: Moment.epoch() }
  current.messages.put(("case", "1"), Private(owner, message))
}

test "only a case's customer and technicians add messages, as themselves" {
  expect is_allowed("ann", current => add_message(edit current, "ann"))
  expect is_allowed("tom", technician, current => add_message(edit current, "tom"))
  expect not is_allowed("tom", technician, current => add_message(edit current, "ann"))
  expect not is_allowed("bo", current => add_message(edit current, "bo", owner: each("ann", "bo")))

  var before = sample_state()
  add_message(edit before, "tom")
  expect not is_allowed_from(before, "ann", 0, current => add_message(edit current, "ann"))
  expect not is_allowed_from(before, "ann", 0, current => current.messages.remove(("case", "1")))
}
