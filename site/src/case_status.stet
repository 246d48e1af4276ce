// Where a case stands, and how it ended.
import widgets/relative_time { RelativeTime }
import ../../src/case_view { Conclusion, Status }

pub table label(status: Status) -> Str {
  :needs_help => "Needs a technician"
  :fixed      => "Fixed, to be confirmed"
  :checking   => "In progress"
  :confirmed  => "Confirmed"
  :closed     => "Closed"
}

table tone(status: Status) -> Literal {
  :needs_help          => "warning"
  :fixed               => "primary"
  :confirmed           => "success"
  :checking or :closed => ""
}

pub view StatusBadge(status: Status) {
  <span class="badge case-status {tone(status)}">{label(status)}</span>
}

pub view ConclusionCard(conclusion: Conclusion) {
  live verb = if conclusion.fault is none { "Closed" } else { "Confirmed" }

  <div class="card spotlight" class.solved={conclusion.fault is not none}>
    <p class="eyebrow">
      "{@verb} by {conclusion.by}, "<RelativeTime at={conclusion.at} is_past={true}/>
    </p>
    if conclusion.fault is some(fault) {
      <h2>{fault.name}</h2>
      <p class="written">{fault.fix}</p>
    } else {
      <h2>"No fault was confirmed"</h2>
    }
  </div>
}
