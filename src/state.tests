// These tests break each rule in `State.rules` on purpose. The mutations never do, so nothing else
// would notice if a rule were weakened or removed. The same works for a rule that you add.
import ./diagnosis { check_with, weighing }

fn fault(id: Str) -> Fault {
  Fault { id, details: knowledge.FaultDetails { name: "Fault {id}", fix: "Tap it." } }
}

fn fix_for(fault_id: Str, words: Text? = "Tap it.") -> FixWording { FixWording { fault_id, words } }

const technician = Role.technician.rank()

// A lamp has three faults. Check "a" singles out the first, "b" the second, and "vague" none. Ann
// has declined "a" in her case.
fn sample_state() -> State {
  var sample = State {}
  details = knowledge.GuideDetails { machine: "Lamp", summary: "" }
  sample.guides.put("lamp", Guide { details, is_published: true })
  for id in ["0", "1", "2"] { sample.faults.put(("lamp", id), fault(id)) }
  sample.checks.put(("lamp", "a"), check_with("a", 1, [:yes, :no, :no]))
  sample.checks.put(("lamp", "b"), check_with("b", 1, [:no, :yes, :no]))
  sample.checks.put(("lamp", "vague"), check_with("vague", 1, [:yes, :yes, :either]))
  sample.cases.put("case", Private("ann", new_case()))
  reply_to(edit sample, "a", :declined)
  sample
}

fn new_case(weights: [Int] = [1, 1, 1]) -> Case {
  suspects = weighing(weights)
  Case { guide_id: "lamp", started_at: Moment.epoch(), suspects, starting_suspects: suspects }
}

fn edit_case(edit current: State, change: fn(edit Case)) {
  stored = current.cases.get("case") else never
  var case = copy rules.opened(stored)
  change(edit case)
  current.cases.put("case", Private("ann", case))
}

fn reply_to(edit current: State, check_id: Str, reply: diagnosis.Reply) {
  check = current.checks.get(("lamp", check_id)) else never
  edit_case(edit current, case => case.record(check, reply))
}

fn correct(edit current: State, step_at: Int, reply: diagnosis.Reply) {
  edit_case(edit current, case => case.correct(step_at, reply))
}

// Whether the rules let `user_id` make this edit.
fn is_allowed(
  user_id: Str,
  role: Int = 0,
  before: State = sample_state(),
  make_edit: fn(edit State),
) -> Bool {
  first_broken(before, user_id, role, make_edit) is none
}

// The rules overlap, so a test names the one that it means. Otherwise another could cover for it.
fn breaks(
  rule: Str,
  user_id: Str,
  role: Int = 0,
  before: State = sample_state(),
  make_edit: fn(edit State),
) -> Bool {
  first_broken(before, user_id, role, make_edit) == rule
}

fn first_broken(before: State, user_id: Str, role: Int, make_edit: fn(edit State)) -> Text? {
  var after = copy before, tx = saved_state.fake_tx(user_id, Moment.epoch(), role)
  make_edit(edit after)
  saved_state.run_rules(before, after, edit tx)
  tx.broken_rule.map(rule => "{rule}")
}

test "only staff can set someone else's name" {
  rule = "only staff can set someone else's name"
  expect is_allowed("ann", current => current.names.put("ann", "Ann"))
  expect breaks(rule, "bo", current => current.names.put("ann", "Ann"))
  expect is_allowed("bo", technician, current => current.names.put("ann", "Ann"))
}

test "only technicians write guides" {
  rule = "only technicians write guides"
  guide = Guide { details: knowledge.GuideDetails { machine: "Lamp", summary: "" } }
  expect is_allowed("tom", technician, current => current.guides.put("lamp", guide))
  expect breaks(rule, "ann", current => current.guides.put("lamp", guide))
  expect breaks(rule, "ann", current => current.faults.put(("lamp", "9"), fault("9")))
  expect breaks(rule, "ann", current => current.checks.put(("lamp", "9"), check_with("9", 1, [])))
}

test "a guide, a fault or a check is never deleted" {
  rule = "a guide, a fault or a check is never deleted"
  expect breaks(rule, "tom", technician, current => current.faults.remove(("lamp", "0")))
  expect breaks(rule, "tom", technician, current => current.guides.remove("lamp"))
  expect breaks(rule, "tom", technician, current => current.checks.remove(("lamp", "a")))
}

test "a fault or a check is saved under its own id" {
  rule = "a fault or a check is saved under its own id"
  expect breaks(rule, "tom", technician, current => {
    current.faults.put(("lamp", each("0", "new")), fault("9"))
  })

  expect breaks(rule, "tom", technician, current => {
    current.checks.put(("lamp", each("a", "new")), check_with("9", 1, []))
  })
}

test "a question gets a new revision just when it changes" {
  rule = "a question gets a new revision just when it changes"
  var check = check_with("a", 2, [])
  (check.details.question, check.question_revision) = (each("a?", "A?"), each(-1, 0, 1))
  is_right = (check.details.question[..], check.question_revision) is ("a?", 0) | ("A?", 1)
  broken = first_broken(
    sample_state(),
    "tom",
    technician,
    current => current.checks.put(("lamp", "a"), check),
  )
  expect broken == if is_right { none } else { some(rule) }
}

test "only its customer works through a case" {
  rule = "only its customer works through a case"
  expect is_allowed("ann", current => reply_to(edit current, "b", :yes))
  expect breaks(rule, "bo", each(0, technician), current => reply_to(edit current, "b", :yes))
  expect breaks(rule, "bo", technician, current => correct(edit current, 0, :yes))
  expect is_allowed("bo", current => current.cases.put("new", Private("bo", new_case())))
  expect breaks(
    rule,
    "bo",
    each(0, technician),
    current => current.cases.put("new", Private("ann", new_case())),
  )

  expect breaks(rule, "tom", technician, current => {
    edit_case(edit current, case => { case.working_fix = fix_for("1") })
    confirm(edit current, "1")
  })
}

fn start_case(edit current: State, weights: [Int]) {
  current.cases.put("new", Private("bo", new_case(weights)))
}

test "a case starts with a published guide's current faults, weighed by their counts" {
  rule = "a case starts with a published guide's current faults, weighed by their counts"
  var before = sample_state()
  confirm(edit before, "1")
  before.faults.put(("lamp", "3"), Fault { ..fault("3"), is_retired: true })
  before.faults.put(("torch", "4"), fault("4"))
  expect is_allowed("bo", before: before, current => start_case(edit current, [1, 2, 1]))

  wrong: List<List<Int>> = [[], [1, 2], [1, 1, 1], [1, 3, 1], [2, 1, 1], [1, 2, 1, 1]]
  for weights in wrong {
    expect breaks(rule, "bo", before: before, current => start_case(edit current, weights))
  }

  for starting_suspects in [none, some(weighing([1, 1, 1]))] {
    case = Case { ..new_case([1, 2, 1]), starting_suspects }
    expect breaks(rule, "bo", before: before, current => {
      current.cases.put("new", Private("bo", case))
    })
  }

  _ = before.guides.update("lamp", guide => { guide.is_published = false })
  expect breaks(rule, "bo", before: before, current => start_case(edit current, [1, 2, 1]))

  before = sample_state()
  for id in ["0", "1", "2"] {
    before.faults.put(("lamp", id), Fault { ..fault(id), is_retired: true })
  }

  expect breaks(rule, "bo", before: before, current => start_case(edit current, []))
}

test "a customer starts at most 30 cases in any 24 hours" {
  rule = "a customer starts at most 30 cases in any 24 hours"
  (now, started) = (Moment.epoch(), Private("bo", new_case()))
  var before = sample_state()
  for n in 0..29 {
    // Some are from the future, as they would be if the clock were put back.
    before.cases.put("{n}", Private("bo", Case { ..new_case(), started_at: now - 23h + 1h * n }))
  }

  before.cases.put("another's", Private("bob", new_case()))
  before.cases.put("oldest", Private("bo", Case { ..new_case(), started_at: now - 24h }))
  expect is_allowed("bo", before: before, current => current.cases.put("new", started))
  expect breaks(rule, "bo", before: before, current => {
    for id in ["new", "newer"] { current.cases.put(id, started) }
  })

  backdated = Private("bo", Case { ..new_case(), started_at: now - 24h })
  expect breaks(
    rule,
    "bo",
    before: before,
    current => current.cases.put(each("new", "0"), backdated),
  )

  before.cases.put("oldest", Private("bo", Case { ..new_case(), started_at: now - 24h + 1ms }))
  expect breaks(rule, "bo", before: before, current => current.cases.put("new", started))
  expect is_allowed("bo", technician, before, current => current.cases.put("new", started))
}

test "each check is new to its case, and separates two suspects" {
  rule = "each check is new to its case, and separates two suspects"
  expect breaks(rule, "ann", current => reply_to(edit current, each("a", "vague"), :yes))
  expect breaks(rule, "ann", current => {
    for _ in 0..2 { reply_to(edit current, "b", :declined) }
  })
}

test "only the check that's on offer is replied to" {
  rule = "only the check that's on offer is replied to"
  var before = sample_state(), twin = check_with("a twin", 1, [:yes, :no, :no])
  twin.details.question = "A?"
  for check in [
    twin,
    check_with("slow", 2, [:no, :no, :yes]),
    check_with("tied", 1, [:no, :no, :yes]),
  ] {
    before.checks.put(("lamp", check.id), check)
  }

  expect is_allowed("ann", before: before, current => reply_to(edit current, "b", :no))
  for id in ["a twin", "slow", "tied"] {
    expect breaks(rule, "ann", before: before, current => reply_to(edit current, id, :no))
  }
}

test "a step has its check's words and results, and just the faults that its reply ruled out" {
  rule = "a step has its check's words and results, and just the faults that its reply ruled out"
  expect breaks(rule, "ann", current => {
    reply_to(edit current, "b", :yes)
    edit_case(edit current, case => {
      edit step = case.steps[1]
      expect step.ruled_out == ["0", "2"]
      match each(0..8) {
        0 => step.asked.question = "Something else?"
        1 => step.asked.minutes = 9
        2 => step.ruled_out = ["0"]
        3 => step.ruled_out = ["0", "1", "2"]
        4 => step.ruled_out = ["1"]
        5 => step.outcomes[0] = :either
        6 => step.outcomes = []
        else => step.earlier_replies = [:no]
      }
    })
  })
}

test "what was tried is never rewritten or lost" {
  rule = "what was tried is never rewritten or lost"
  expect breaks(rule, "ann", current => current.cases.remove("case"))
  expect breaks(rule, "ann", current => edit_case(edit current, case => case.steps.clear()))
  expect breaks(rule, "ann", current => edit_case(edit current, case => {
    case.steps[0].reply = :yes
  }))

  expect breaks(rule, "ann", current => edit_case(edit current, case => { case.guide_id = "fan" }))
  expect breaks(rule, "ann", current => edit_case(edit current, case => {
    if each(true, false) { case.starting_suspects = none } else { case.steps[0].outcomes[0] = :no }
  }))

  var before = sample_state()
  correct(edit before, 0, :yes)
  expect breaks(rule, "ann", before: before, current => edit_case(edit current, case => {
    case.correct(0, :no)
    case.steps[0].earlier_replies = each([], [:yes], [:declined], [:yes, :declined])
  }))

  before = sample_state()
  edit_case(edit before, case => case.record_failed_fix(fix_for("0")))
  expect breaks(rule, "ann", before: before, current => {
    edit_case(edit current, case => case.failed_fixes.clear())
  })

  expect breaks(rule, "ann", before: before, current => edit_case(edit current, case => {
    case.failed_fixes[0].words = "Shake it."
  }))

  edit_case(edit before, case => case.record_working_fix(fix_for("1")))
  expect breaks(rule, "ann", before: before, current => edit_case(edit current, case => {
    case.working_fix = each(none, fix_for("2"), fix_for("1", "Shake it."))
    case.needs_help = each(false, true)
  }))
}

test "a report has a suspect's fix as it read then, or the one that had worked" {
  rule = "a report has a suspect's fix as it read then, or the one that had worked"
  var before = sample_state()
  reply_to(edit before, "b", :no)
  edit_case(edit before, case => case.record_working_fix(fix_for("0", "Its old words.")))
  expect is_allowed("ann", before: before, current => {
    edit_case(edit current, case => case.record_relapse())
  })

  has_worked = each(true, false)
  for fix in [fix_for("0"), fix_for("0", "Shake it."), fix_for("0", none), fix_for("1")] {
    broken = first_broken(before, "ann", 0, current => edit_case(edit current, case => {
      if has_worked { case.record_working_fix(fix) } else { case.record_failed_fix(fix) }
    }))

    expect broken == if fix == fix_for("0") { none } else { some(rule) }
  }
}

test "a case takes 20 corrections, singly, unless answers are final or a fix is working" {
  rule = "a case takes 20 corrections, singly, unless answers are final or a fix is working"
  var before = sample_state()
  expect breaks(rule, "ann", current => {
    reply_to(edit current, "b", :declined)
    correct(edit current, 0, :yes)
  })

  reply_to(edit before, "b", :declined)
  for n in 0..18 {
    correct(edit before, 1, if n % 2 == 0 { :yes } else { :no })
  }

  expect breaks(rule, "ann", before: before, current => {
    for at in 0..2 { correct(edit current, at, :yes) }
  })

  correct(edit before, 1, :declined)
  expect is_allowed("ann", before: before, current => correct(edit current, 0, :yes))

  match each(0..3) {
    0 => correct(edit before, 1, :yes)
    1 => edit_case(edit before, case => case.record_working_fix(fix_for("0")))
    else => edit_case(edit before, case => { case.starting_suspects = none })
  }

  expect breaks(rule, "ann", before: before, current => edit_case(edit current, case => {
    (case.steps[0].reply, case.steps[0].earlier_replies) = (:yes, [:declined])
  }))
}

test "a correction works out the suspects, and what each check ruled out, afresh" {
  rule = "a correction works out the suspects, and what each check ruled out, afresh"
  var before = sample_state()
  reply_to(edit before, "b", :yes)
  expect breaks(rule, "ann", before: before, current => edit_case(edit current, case => {
    case.correct(0, :no)
    expect case.steps.map(step => step.ruled_out.join(" ")) == ["0", "2"]
    match each(0..4) {
      0 => case.suspects = []
      1 => case.suspects[0].weight = 2
      2 => case.steps[1].ruled_out = ["0", "2"]
      else => (case.steps[0].ruled_out, case.steps[1].ruled_out) = ([], ["0", "2"])
    }
  }))
}

test "without a correction, the suspects only shrink, and only as the answers say" {
  rule = "without a correction, the suspects only shrink, and only as the answers say"
  expect breaks(rule, "ann", current => {
    if each(true, false) { reply_to(edit current, "b", :declined) }
    edit_case(edit current, case => case.suspects.truncate(2))
  })

  expect breaks(rule, "ann", current => edit_case(edit current, case => {
    case.suspects = if each(true, false) { weighing([1, 1, 1, 1]) } else { weighing([1, 2, 1]) }
  }))
}

// The rules before this one stop each of these too, so it's called by itself.
test "the suspects are just the starting faults that no standing answer contradicts" {
  before = sample_state()
  var after = copy before
  reply_to(edit after, "b", :no)
  expect rules.keeps_suspects_right(before, after)

  edit_case(edit after, case => match each(0..4) {
    0 => case.suspects = weighing([1, 1, 1])
    1 => case.suspects.truncate(1)
    2 => case.suspects.reverse()
    else => case.suspects[0].weight = 2
  })

  expect not rules.keeps_suspects_right(before, after)
}

fn pick(edit current: State, check_id: Str, by: Str = "tom") {
  edit_case(edit current, case => { case.pick = case_file.Pick { check_id, by } })
}

fn take_back(edit current: State) {
  edit_case(edit current, case => { case.pick = none })
}

// Tom has picked "slow", which would otherwise come after "b".
fn picked_state() -> State {
  var picked = sample_state()
  picked.checks.put(("lamp", "slow"), check_with("slow", 9, [:no, :no, :yes]))
  pick(edit picked, "slow")
  picked
}

test "a pick is the check on offer, unless it was tried or separates nothing" {
  var before = picked_state()
  expect is_allowed("ann", before: before, current => reply_to(edit current, "slow", :no))
  expect breaks("only the check that's on offer is replied to", "ann", before: before, current => {
    reply_to(edit current, "b", :no)
  })

  pick(edit before, each("a", "vague"))
  expect is_allowed("ann", before: before, current => reply_to(edit current, "b", :no))
}

test "only a technician makes a pick or takes one back, and a reply to it uses it up" {
  rule = "only a technician makes a pick or takes one back, and a reply to it uses it up"
  expect is_allowed("tom", technician, current => pick(edit current, "b"))
  expect breaks(rule, "ann", current => pick(edit current, "b", by: each("ann", "tom")))
  expect breaks(rule, "una", technician, current => pick(edit current, "b", by: "tom"))

  var before = picked_state()
  expect is_allowed("una", technician, before, current => take_back(edit current))
  expect breaks(rule, "ann", before: before, current => take_back(edit current))
  expect breaks(rule, "ann", before: before, current => {
    reply_to(edit current, "slow", :declined)
    pick(edit current, "slow")
  })

  pick(edit before, "vague")
  expect breaks(rule, "ann", before: before, current => {
    reply_to(edit current, "b", :no)
    take_back(edit current)
  })
}

test "a pick changes nothing else in its case" {
  rule = "a pick changes nothing else in its case"
  expect breaks(rule, "tom", technician, current => {
    pick(edit current, "b")
    confirm(edit current, "1")
  })

  // A technician may do more in a case of her own, but not as part of a pick.
  expect breaks(rule, "ann", technician, picked_state(), current => {
    if each(true, false) { take_back(edit current) } else { pick(edit current, "b", by: "ann") }
    edit_case(edit current, case => case.call_for_help())
  })
}

test "a case that has ended never changes again" {
  rule = "a case that has ended never changes again"
  var before = sample_state()
  edit_case(edit before, case => {
    case.ending = case_file.Ending { by: "ann", at: Moment.epoch() }
  })

  expect breaks(rule, "ann", before: before, current => reply_to(edit current, "b", :yes))
  expect breaks(rule, "ann", before: before, current => edit_case(edit current, case => {
    case.ending = none
  }))
}

fn confirm(edit current: State, fault_id: Str, by: Str = "tom") {
  ending = case_file.Ending { by, at: Moment.epoch(), fault_id }
  edit_case(edit current, case => { case.ending = ending })
}

test "only a technician confirms a fault, from the case's guide" {
  rule = "only a technician confirms a fault, from the case's guide"
  expect is_allowed("tom", technician, current => confirm(edit current, "1"))
  expect breaks(rule, "ann", current => confirm(edit current, "1"))
  expect breaks(rule, "tom", technician, current => confirm(edit current, "9"))
}

test "a case says who really ended it, and when" {
  rule = "a case says who really ended it, and when"
  expect breaks(rule, "una", technician, current => confirm(edit current, "1", by: "tom"))
  expect breaks(rule, "ann", current => edit_case(edit current, case => {
    case.ending = case_file.Ending { by: "ann", at: Moment.epoch() + 1h }
  }))
}

test "each confirmed case counts exactly once" {
  rule = "a case that has ended never changes again"
  var before = sample_state()
  confirm(edit before, "1")
  expect before.times_confirmed("1") == 1 and before.times_confirmed("2") == 0
  expect breaks(
    rule,
    "una",
    technician,
    before: before,
    current => confirm(edit current, each("1", "2"), by: "una"),
  )
}

fn add_message(edit current: State, author_id: Str, owner: Str = "ann") {
  message = Message { author_id, text: "Hello", sent_at: Moment.epoch() }
  current.messages.put(("case", "1"), Private(owner, message))
}

fn waiting_state() -> State {
  var waiting = sample_state()
  edit_case(edit waiting, case => { case.needs_help = true })
  waiting
}

test "only a case's customer and technicians add messages, as themselves" {
  rule = "only a case's customer and technicians add messages, as themselves"
  expect is_allowed("ann", before: waiting_state(), current => add_message(edit current, "ann"))
  expect is_allowed("tom", technician, current => add_message(edit current, "tom"))
  expect breaks(rule, "tom", technician, current => add_message(edit current, "ann"))
  expect breaks(rule, "bo", current => add_message(edit current, "bo", owner: each("ann", "bo")))

  var before = sample_state()
  add_message(edit before, "tom")
  expect breaks(rule, "ann", before: before, current => add_message(edit current, "ann"))
  expect breaks(rule, "ann", before: before, current => current.messages.remove(("case", "1")))
}

test "a case that has ended takes no messages" {
  (rule, author) = ("a case that has ended takes no messages", each("ann", "tom"))
  var before = sample_state()
  confirm(edit before, "1")
  expect breaks(rule, author, technician, before, current => add_message(edit current, author))
}

test "a customer can't write in a case that's full" {
  rule = "a customer can't write in a case that's full"
  var before = waiting_state()
  message = Message { author_id: "ann", text: "Hello", sent_at: Moment.epoch() }
  for n in 0..499 {
    before.messages.put(("case", "earlier {n}"), Private("ann", message))
  }

  expect is_allowed("ann", before: before, current => add_message(edit current, "ann"))

  before.messages.put(("case", "last"), Private("ann", message))
  expect breaks(rule, "ann", before: before, current => add_message(edit current, "ann"))
  expect is_allowed("tom", technician, before, current => add_message(edit current, "tom"))
}

test "a customer who has asked for help or written is never left to carry on alone" {
  rule = "a customer who has asked for help or written is never left to carry on alone"
  working_fix: FixWording? = each(none, fix_for("1"))
  expect breaks(rule, "ann", before: waiting_state(), current => {
    edit_case(edit current, case => { (case.needs_help, case.working_fix) = (false, working_fix) })
  })

  expect breaks(rule, "ann", current => {
    edit_case(edit current, case => { (case.needs_help, case.working_fix) = (false, working_fix) })
    add_message(edit current, "ann")
  })
}
