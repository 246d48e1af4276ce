// What a case's standing answers say of its starting faults, each of which goes by its position.
// This is for rules and claims, so it shares nothing with the code that works out the suspects.
import ./case_file { Case, Step }

pub fn refutes(step: Step, at: Int) -> Bool {
  (step.reply, step.outcomes.get(at)) is (:yes, some(:no)) | (:no, some(:yes))
}

// The positions of the faults that none of these steps refutes.
pub fn unrefuted(fault_count: Size, steps: [Step]) -> List<Int> {
  List.filled_by(fault_count, at => at).filter(at => not steps.any(step => refutes(step, at)))
}

// Whether its suspects are just its starting faults that no standing answer contradicts.
pub fn has_right_suspects(case: Case) -> Bool {
  starting = case.starting_suspects else return true
  case.suspects == unrefuted(starting.size, case.steps).map(at => starting[at])
}

// Whether each ruled-out fault is listed under the earliest step that refutes it, and no other.
pub fn has_right_lists(case: Case) -> Bool {
  starting = case.starting_suspects else return true
  List.filled_by(case.steps.size, i => i).all(i => {
    case.steps[i].ruled_out
      == unrefuted(starting.size, case.steps[..i])
        .filter(at => refutes(case.steps[i], at))
        .map(at => starting[at].fault_id)
  })
}
