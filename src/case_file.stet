// One customer's hunt for one fault.
import ./diagnosis { Reply, Suspect }
import ./knowledge { Check, CheckDetails }

// A check that was answered or declined. It keeps the check as it was asked, and the ids of the
// faults that it ruled out, so that editing the guide can't change what the answer meant.
pub data Step { check_id: Text, asked: CheckDetails, reply: Reply, ruled_out: List<Text> }

// The suspects' weights are fixed when the case starts. Otherwise a confirmation in another case
// could swap the check while the customer is away doing it.
pub data Case {
  guide_id: Text,
  started_at: Moment,
  suspects: List<Suspect>,
  steps: List<Step> = [],
}

pub fn Case.has_tried(self, check_id: Str) -> Bool { @steps.any(step => step.check_id == check_id) }

pub fn Case.next_check(self, checks: [Check]) -> Check? {
  claim if result is some(next) {
    checks.has(next)
      and diagnosis.separates(next, @suspects)
      and (every step in @steps { step.check_id != next.id })
  }

  diagnosis.next_check(checks, @suspects, @steps.map(step => step.check_id))
}

pub fn Case.record(edit self, check: Check, reply: Reply) {
  ruled_out = @suspects
    .filter(suspect => diagnosis.rules_out(reply, check.outcome(suspect.fault_id)))
    .map(suspect => suspect.fault_id)
  @steps.push(Step { check_id: check.id, asked: check.details, reply, ruled_out })
  @suspects = diagnosis.narrow(@suspects, check, reply)
}
