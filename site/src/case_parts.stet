// What a case has found so far.
import ../../src/case_view { CaseView, RankedSuspect, TriedCheck }
import ../../src/diagnosis { Reply }

// `buttons` is drawn with each suspect.
pub view SuspectList(case: CaseView, buttons: view(RankedSuspect)) {
  live ruled_out = case.tried.flat_map(check => check.ruled_out)

  <aside class="stack suspects" aria-label="Suspects">
    <hgroup>
      <h2>
        "{case.suspects.size} of {(case.suspects.size + @ruled_out.size).with_noun("suspect", "suspects")} left"
      </h2>
      <p>"Likeliest first, going by the cases that technicians have confirmed."</p>
    </hgroup>
    <ol>
      for suspect in case.suspects {
        <SuspectRow suspect={suspect}>buttons(suspect)</SuspectRow>
      }
    </ol>
    if not @ruled_out.is_empty() {
      <ul class="ruled-out" aria-label="Ruled out">
        for i, name in @ruled_out key i { <li><s>{name}</s></li> }
      </ul>
    }
  </aside>
}

view SuspectRow(suspect: RankedSuspect, children: view()) {
  <li class="suspect">
    <div class="row">
      <strong>{suspect.name}</strong>
      if suspect.report is :failed { <span class="badge warning">"Fix didn't help"</span> }
      if suspect.report is :worked { <span class="badge success">"Fix worked"</span> }
      children()
    </div>
    <span class="muted number">
      if suspect.percent == 0 { "<1%" } else { "{suspect.percent}%" }
    </span>
    <div class="bar" aria-hidden="true"><div style.width="{suspect.percent}%"></div></div>
  </li>
}

table reply_label(reply: Reply) -> Str {
  :yes      => "Yes"
  :no       => "No"
  :declined => "Declined"
}

pub view TriedList(tried: [TriedCheck]) {
  live minutes =
    tried.filter(check => check.reply != :declined).sum(check => Int(check.asked.minutes))

  if tried.is_empty() { return }
  <section class="stack tried">
    <div class="row">
      <h2>"Already tried"</h2>
      <span class="muted end">"About {@minutes.with_noun("minute", "minutes")} of checks"</span>
    </div>
    <ol class="list">
      for check in tried {
        <li>
          <div>
            <span>{check.asked.question}</span>
            if not check.ruled_out.is_empty() {
              <small>"Ruled out: {check.ruled_out.join(", ")}"</small>
            }
          </div>
          <span class="badge answer-{check.reply.name}">{reply_label(check.reply)}</span>
        </li>
      }
    </ol>
  </section>
}
