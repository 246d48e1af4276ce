// What a case has found so far.
import ../../src/case_view { CaseView, RankedSuspect, TriedCheck, TriedFix }
import ../../src/diagnosis { Reply }

// `buttons` is drawn with each suspect.
pub view SuspectList(case: CaseView, buttons: view(RankedSuspect)) {
  live ruled_out = case.tried.flat_map(check => check.ruled_out)

  <aside class="stack suspects" aria-label="Suspects">
    <hgroup>
      <h2>
        "{case.suspects.size} of {(case.suspects.size + @ruled_out.size).with_noun("suspect", "suspects")} left"
      </h2>
      if case.suspects.is_empty() {
        <p>"No fault fits the answers."</p>
      } else {
        <p>"Likeliest first, going by the cases that technicians have confirmed."</p>
      }
    </hgroup>
    <ol>
      for suspect in case.suspects {
        <SuspectRow suspect={suspect}>buttons(suspect)</SuspectRow>
      }
    </ol>
    if not @ruled_out.is_empty() {
      <ul class="ruled-out" aria-label="Ruled out">
        for i, name in @ruled_out key i { <li><s>{name}</s></li> }
      </ul>
    }
  </aside>
}

view SuspectRow(suspect: RankedSuspect, children: view()) {
  <li class="suspect">
    <div class="row">
      <strong>{suspect.name}</strong>
      if suspect.report is :failed { <span class="badge warning">"Fix didn't help"</span> }
      if suspect.report is :worked { <span class="badge success">"Fix worked"</span> }
      children()
    </div>
    <span class="muted number">
      if suspect.percent == 0 { "<1%" } else { "{suspect.percent}%" }
    </span>
    <div class="bar" aria-hidden="true"><div style.width="{suspect.percent}%"></div></div>
  </li>
}

pub table reply_label(reply: Reply) -> Str {
  :yes      => "Yes"
  :no       => "No"
  :declined => "Declined"
}

pub view ReplyBadge(reply: Reply) {
  <span class="badge answer-{reply.name}">{reply_label(reply)}</span>
}

// `buttons` is drawn with each check.
pub view TriedList(case: CaseView, buttons: view(TriedCheck)) {
  live done = case.tried.filter(check => check.reply != :declined)
  live minutes = @done.sum(check => Int(check.asked.minutes))

  <section class="stack tried">
    <div class="row">
      <h2>"Already tried"</h2>
      if @minutes > 0 {
        <span class="muted end">"About {@minutes.with_noun("minute", "minutes")} of checks"</span>
      }
    </div>
    if case.has_final_answers and case.conclusion is none {
      <p class="muted">
        "This case began before answers could be changed, so its answers are final."
      </p>
    }
    if case.tried.is_empty() and case.failed_fixes.is_empty() and case.working_fix is none {
      <p class="muted">"Nothing yet."</p>
    } else {
      <ol class="list">
        for check in case.tried { <TriedRow check={check}>buttons(check)</TriedRow> }
        for i, tried in case.failed_fixes key i { <TriedFixRow tried={tried} has_worked={false}/> }
        if case.working_fix is some(tried) { <TriedFixRow tried={tried} has_worked={true}/> }
      </ol>
    }
  </section>
}

view TriedRow(check: TriedCheck, children: view()) {
  <li>
    <div>
      <span>{check.asked.question}</span>
      if not check.ruled_out.is_empty() { <small>"Ruled out: {check.ruled_out.join(", ")}"</small> }
      if not check.earlier_replies.is_empty() {
        <small>
          "Earlier: {check.earlier_replies.map(it => Text(reply_label(it))).join(", ")}"
        </small>
      }
    </div>
    children()
    <ReplyBadge reply={check.reply}/>
  </li>
}

view TriedFixRow(tried: TriedFix, has_worked: Bool) {
  <li class="tried-fix">
    <div>
      <span>"The fix for {tried.name}"</span>
      if tried.fix.words is some(words) {
        <small>
          if words.is_blank() { "The guide had no fix for this." } else { {words} }
        </small>
      }
    </div>
    <span class="badge" class.success={has_worked}>
      if has_worked { "Worked" } else { "Didn't help" }
    </span>
  </li>
}
