// Chooses the next check, and narrows the suspects by its answer. These are pure functions.
import ./knowledge { Check, Outcome }

// How common a fault is, compared with the others. Even one that has never been seen has a chance.
pub type Weight = Int where it >= 1

// A fault that hasn't been ruled out.
pub data Suspect { fault_id: Text, weight: Weight }

pub type Reply = yes | no | declined

// Whether one suspect would give yes and another no, so that either answer rules something out.
pub fn separates(check: Check, suspects: [Suspect]) -> Bool {
  claim result == (any a in suspects {
    any b in suspects {
      check.outcome(a.fault_id) == :yes and check.outcome(b.fault_id) == :no
    }
  })

  suspects.any(suspect => check.outcome(suspect.fault_id) == :yes)
    and suspects.any(suspect => check.outcome(suspect.fault_id) == :no)
}

// A proof can't use one of two equal checks for the other, since their Maps' orders may differ.
pub proof fn equal_checks_separate_alike(one: Check, other: Check, suspects: [Suspect]) {
  require one == other
  claim separates(one, suspects) == separates(other, suspects)

  // This is all that `separates` reads of a check.
  prove every suspect in suspects {
    one.outcome(suspect.fault_id) == other.outcome(suspect.fault_id)
  }
}

pub table rules_out(reply: Reply, outcome: Outcome) -> Bool {
  :yes | :no  => true
  :no  | :yes => true
  _    | _    => false
}

// The suspects that are left after a reply.
pub fn narrow(suspects: [Suspect], check: Check, reply: Reply) -> List<Suspect> {
  // No suspect is added, and none stays that would have given the other answer.
  claim every suspect in result {
    suspects.has(suspect)
      and not (reply == :yes and check.outcome(suspect.fault_id) == :no)
      and not (reply == :no and check.outcome(suspect.fault_id) == :yes)
  }

  // The real fault is never lost by a customer who answers truthfully, or who declines.
  claim every suspect in suspects {
    if could_reply(check.outcome(suspect.fault_id), reply) { result.has(suspect) }
  }

  // None is repeated or moved.
  claim result == suspects.filter(suspect => could_reply(check.outcome(suspect.fault_id), reply))

  // Doing a check that was offered is never a waste of time, and never leaves her with no suspect.
  claim if separates(check, suspects) and reply != :declined { 0 < result.size < suspects.size }

  suspects.filter(suspect => not rules_out(reply, check.outcome(suspect.fault_id)))
}

pub spec fn could_reply(outcome: Outcome, reply: Reply) -> Bool {
  match outcome {
    :yes => reply != :no
    :no => reply != :yes
    :either => true
  }
}

// The ids of the suspects that would have given the other answer. This is for rules and claims, so
// it doesn't call `rules_out`, where a slip would then change them along with the code.
pub fn contradicted(suspects: [Suspect], check: Check, reply: Reply) -> List<Text> {
  suspects
    .filter(suspect => (reply, check.outcome(suspect.fault_id)) is (:yes, :no) | (:no, :yes))
    .map(suspect => suspect.fault_id)
}

// ## What "the best check" means
// These are written from NOTES.md, and share nothing with the code that scores a check.

// The chance, in halves, that a fault with this result leads to this reply.
spec fn chance_of(reply: Reply, outcome: Outcome) -> Int {
  if outcome == :either { 1 } else if could_reply(outcome, reply) { 2 } else { 0 }
}

pub spec fn count_ruled_out(check: Check, reply: Reply, suspects: [Suspect]) -> Int {
  suspects.count(suspect => not could_reply(check.outcome(suspect.fault_id), reply))
}

// Imagines each suspect being the real fault, and giving each answer. The sum isn't divided by
// twice the total weight, which is the same for every check.
spec fn expected_gain(check: Check, suspects: [Suspect]) -> Int {
  suspects.sum(real => {
    outcome = check.outcome(real.fault_id)
    real.weight * chance_of(:yes, outcome) * count_ruled_out(check, :yes, suspects)
      + real.weight * chance_of(:no, outcome) * count_ruled_out(check, :no, suspects)
  })
}

// Faults per minute decide, and then minutes, and then which was added first.
pub spec fn is_as_good(check: Check, other: Check, suspects: [Suspect]) -> Bool {
  (minutes, other_minutes) = (check.details.minutes, other.details.minutes)
  lead = expected_gain(check, suspects) * other_minutes - expected_gain(other, suspects) * minutes
  if lead != 0 { return lead > 0 }
  if minutes != other_minutes { return minutes < other_minutes }
  check.id <= other.id
}

// ## Choosing it

// How many suspects a check is expected to rule out, times twice their total weight. Scaling it
// keeps it whole, so that two checks compare exactly.
fn gain(check: Check, suspects: [Suspect]) -> Int {
  claim result == expected_gain(check, suspects)

  yeses = suspects.count(suspect => check.outcome(suspect.fault_id) == :yes)
  noes = suspects.count(suspect => check.outcome(suspect.fault_id) == :no)
  suspects.sum(suspect => match check.outcome(suspect.fault_id) {
    :yes => suspect.weight * 2 * noes
    :no => suspect.weight * 2 * yeses
    :either => suspect.weight * (noes + yeses)  // It gives each answer half of the time.
  })
}

// Whether `check` rules out more faults per minute than `other`. A tie goes to the quicker one, and
// then to the one that was added first, whose id sorts earlier.
fn beats(check: Check, other: Check, suspects: [Suspect]) -> Bool {
  claim result == not is_as_good(other, check, suspects)

  (minutes, other_minutes) = (check.details.minutes, other.details.minutes)
  (mine, theirs) = (gain(check, suspects) * other_minutes, gain(other, suspects) * minutes)
  if mine != theirs { return mine > theirs }
  minutes < other_minutes or (minutes == other_minutes and check.id < other.id)
}

// It's for the caller to leave out the checks that can't be offered.
pub fn best_check(checks: [Check], suspects: [Suspect]) -> Check? {
  claim if result is some(best) { checks.has(best) }
  claim every other in checks { result is some(best) and is_as_good(best, other, suspects) }

  var best: Check? = none
  for at, check in checks {
    invariant every other in checks[..at] {
      best is some(leader) and is_as_good(leader, other, suspects)
    }

    if best is some(leader) and not beats(check, leader, suspects) { continue }
    best = check
  }

  best
}
