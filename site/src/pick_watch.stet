// Notices when a pick takes the place of a check that she hadn't replied to.
import ../../src/case_view { CaseView }

pub type PickWatch { pub readonly is_interrupted: Bool = false, last_check_id: Text? = none }

pub fn PickWatch.new() -> PickWatch { PickWatch {} }

// Returns true if that has only just happened.
pub fn PickWatch.follow(edit self, case: CaseView) -> Bool {
  :check(offer) = case.card else {
    @is_interrupted = false
    return false
  }

  if offer.asked.check_id == @last_check_id { return false }

  @is_interrupted = offer.suggested_by is not none
    and @last_check_id is some(last)
    and not case.tried.any(tried => tried.check_id == last)
  @last_check_id = offer.asked.check_id
  @is_interrupted
}
