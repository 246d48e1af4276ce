import bytes

// A case as it was saved before reports had words.
type EarlierProgress = checking | needs_help | fixed(fault_id: Text)

data EarlierCase {
  guide_id: Text = "lamp",
  started_at: Moment = Moment.epoch(),
  suspects: List<Suspect> = [],
  failed_fixes: List<Text>,
  progress: EarlierProgress,
}

test "a report that was saved with no words stands, however its fix now reads" {
  var saved = List<u8>()
  bytes.write_row(EarlierCase { failed_fixes: ["fuse"], progress: :fixed("bulb") }, edit saved)
  var case = bytes.read_row<Case>(saved) else panic("it doesn't open")
  fuse = FixWording { fault_id: "fuse", words: "Replace it." }
  bulb = FixWording { ..fuse, fault_id: "bulb" }
  expect case.has_failed(fuse) and not case.has_failed(bulb)
  expect case.is_fixed_by(bulb) and not case.is_fixed_by(fuse)

  case.record_working_fix(bulb)
  expect not case.has_failed(bulb)

  case.record_relapse()
  case.suspects = [fuse, bulb].map(fix => Suspect { fault_id: fix.fault_id, weight: 1 })
  case.hand_over_if_stuck(fault_id => FixWording { ..fuse, fault_id })
  expect case.progress() is :needs_help

  case.record_failed_fix(fuse)
  expect case.failed_fixes
    == [FixWording { ..fuse, words: none }, FixWording { ..bulb, words: none }, fuse]
}

// A case as it was saved while a call for help had two shapes.
data FlaggedCase {
  guide_id: Text = "lamp",
  started_at: Moment = Moment.epoch(),
  suspects: List<Suspect> = [],
  progress: Progress,
  needed_help_before_fix: Bool,
  pick: Pick? = Pick { check_id: "click", by: "tom" },
}

test "a call for help that was saved in either shape still stands once the problem is back" {
  bulb = FixWording { fault_id: "bulb", words: "Replace it." }
  histories: List<(Progress, Bool, Progress)> = [
    (:checking, false, :checking),
    (:needs_help, false, :needs_help),
    (:needs_help, true, :needs_help),
    (:fixed(bulb), false, :checking),
    (:fixed(bulb), true, :needs_help),
  ]
  for (progress, needed_help_before_fix, after_relapse) in histories {
    earlier = FlaggedCase { progress, needed_help_before_fix }
    var saved = List<u8>()
    bytes.write_row(earlier, edit saved)
    var case = bytes.read_row<Case>(saved) else panic("it doesn't open")
    expect case.progress() == progress and case.pick == earlier.pick

    case.record_working_fix(bulb)
    case.record_relapse()
    expect case.progress() == after_relapse and case.failed_fixes == [bulb]
  }
}
