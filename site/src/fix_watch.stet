// Notices when a fix is rewritten after her screen has shown it.
import ../../src/case_view { CaseView, RankedSuspect }
import ./watch { Watch }

pub type FixWatch { pub words: Map<Text, Watch<Text>> = Map() }  // by fault id

pub fn FixWatch.new() -> FixWatch { FixWatch {} }

pub fn FixWatch.show(edit self, suspect: RankedSuspect) {
  @words.get_or_insert(suspect.fault_id, Watch()).show(suspect.fix)
}

// "Already tried" shows her a fix too, unless its report was saved with no words.
pub fn FixWatch.follow(edit self, case: CaseView) {
  var listed = Set<Text>()
  for tried in case.failed_fixes + [case.working_fix].filter_map(it => it) {
    if tried.fix.words is not none { listed.add(tried.fix.fault_id) }
  }

  for suspect in case.suspects {
    is_listed = suspect.report is not :untried and listed.has(suspect.fault_id)
    if is_listed or @words.has(suspect.fault_id) { @show(suspect) }
  }
}
