// What a case's standing answers say of its starting faults, each of which goes by its position.
// This is for rules and claims, so it shares nothing with the code that works out the suspects.
import ./case_file { Case, Step }
import ./diagnosis { Suspect }
import ./knowledge { Check }

pub fn refutes(step: Step, at: Int) -> Bool {
  (step.reply, step.outcomes.get(at)) is (:yes, some(:no)) | (:no, some(:yes))
}

fn survives(steps: [Step], at: Int) -> Bool { not steps.any(step => refutes(step, at)) }

// The positions of the faults that none of these steps refutes.
pub spec fn unrefuted(fault_count: Int, steps: [Step]) -> List<Int> {
  range_list(0, fault_count).filter(at => survives(steps, at))
}

// Its suspects are just its starting faults that no standing answer contradicts.
pub spec fn has_right_suspects(case: Case) -> Bool {
  starting = case.starting_suspects else return true
  case.suspects == unrefuted(starting.size, case.steps).map(at => starting[at])
}

// The ids of the faults that step `i` refutes, and no earlier step does.
pub spec fn first_refuted(starting: [Suspect], steps: [Step], i: Int) -> List<Text> {
  require 0 <= i < steps.size

  unrefuted(starting.size, steps[..i])
    .filter(at => refutes(steps[i], at))
    .map(at => starting[at].fault_id)
}

pub spec fn has_right_lists(case: Case) -> Bool {
  starting = case.starting_suspects else return true
  every i in 0..case.steps.size {
    case.steps[i].ruled_out == first_refuted(starting, case.steps, i)
  }
}

pub spec fn corrections_in(steps: [Step]) -> Int { steps.sum(step => step.earlier_replies.size) }

// However many mistakes she made on the way, the real fault is a suspect once her answers are ones
// that it could have given.
pub proof fn true_answers_keep_the_real_fault(case: Case, starting: List<Suspect>, real: Int) {
  require has_right_suspects(case) and case.starting_suspects == starting
  require 0 <= real < starting.size
  require every step in case.steps {
    step.outcomes.get(real) is some(outcome) and diagnosis.could_reply(outcome, step.reply)
  }

  claim case.suspects.has(starting[real])
}

// ## The same, for the stored rules to run

pub fn positions(count: Size) -> List<Int> {
  claim result == range_list(0, count)

  List.filled_by(count, at => at)
}

fn survivors(fault_count: Size, steps: [Step]) -> List<Int> {
  claim result == unrefuted(fault_count, steps)

  positions(fault_count).filter(at => survives(steps, at))
}

pub fn check_suspects(case: Case) -> Bool {
  claim result == has_right_suspects(case)

  starting = case.starting_suspects else return true
  case.suspects == survivors(starting.size, case.steps).map(at => starting[at])
}

pub fn check_lists(case: Case) -> Bool {
  claim result == has_right_lists(case)

  starting = case.starting_suspects else return true
  for i, step in case.steps {
    invariant every j in 0..i {
      case.steps[j].ruled_out == first_refuted(starting, case.steps, j)
    }

    refuted = survivors(starting.size, case.steps[..i]).filter(at => refutes(step, at))
    if step.ruled_out != refuted.map(at => starting[at].fault_id) { return false }
  }

  true
}

// ## Lemmas

// Taking the steps one at a time comes to the same as taking them all together.
pub proof fn one_more_step(fault_count: Size, steps: [Step], done: Int) {
  require 0 <= done < steps.size
  claim unrefuted(fault_count, steps[..done + 1])
    == unrefuted(fault_count, steps[..done]).filter(at => not refutes(steps[done], at))

  filter_twice(range_list(0, fault_count), steps, done)
}

pub proof fn only_answers_matter(fault_count: Size, steps: [Step], others: [Step]) {
  require steps.size == others.size
  require every i in 0..steps.size {
    steps[i].reply == others[i].reply and steps[i].outcomes == others[i].outcomes
  }

  claim unrefuted(fault_count, steps) == unrefuted(fault_count, others)

  filter_same(range_list(0, fault_count), at => survives(steps, at), at => survives(others, at))
}

// Narrowing the suspects by a check is the same as narrowing their positions by its step.
pub proof fn narrows_alike(starting: [Suspect], left: [Int], check: Check, step: Step) {
  require every at in left { 0 <= at < starting.size }
  require step.outcomes == starting.map(suspect => check.outcome(suspect.fault_id))
  claim left
      .map(at => starting[at])
      .filter(suspect => diagnosis.could_reply(check.outcome(suspect.fault_id), step.reply))
    == left.filter(at => not refutes(step, at)).map(at => starting[at])

  if left.size > 0 { narrows_alike(starting, left[..left.size - 1], check, step) }
}

proof fn filter_twice(left: [Int], steps: [Step], done: Int) {
  require 0 <= done < steps.size
  claim left.filter(at => survives(steps[..done + 1], at))
    == left.filter(at => survives(steps[..done], at)).filter(at => not refutes(steps[done], at))

  if left.size > 0 { filter_twice(left[..left.size - 1], steps, done) }
}
