// How a case may differ from what it was. `State.rules` holds every change to these.
import ./case_file { Case }
import ./diagnosis
import ./knowledge { Check }

pub fn keeps_history(was: Case, now: Case) -> Bool {
  now.guide_id == was.guide_id
    and now.steps.starts_with(was.steps)
    and now.failed_fixes.starts_with(was.failed_fixes)
}

pub fn suspects_only_shrink(was: Case, now: Case) -> Bool {
  now.suspects.all(suspect => was.suspects.has(suspect))
}

// At most one check is added. It's new to the case, and it separated two suspects.
pub fn adds_only_a_useful_check(was: Case, now: Case, find_check: fn(Str) -> Check?) -> Bool {
  added = now.steps.get(was.steps.size) else return true
  now.steps.size == was.steps.size + 1
    and not was.has_tried(added.check_id)
    and find_check(added.check_id) is some(check)
    and diagnosis.separates(check, was.suspects)
}
