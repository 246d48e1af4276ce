// What a customer sees in place of a check, once there's a fix to try or the case has an outcome.
import ../../src/case_view { CaseView, RankedSuspect, TriedFix }
import ../../src/cases
import ./case_watch { watching_case }
import ./single_press { SinglePressButton }
import ./watch { is_page_stop }

pub view FixCard(case: CaseView, suspect: RankedSuspect, watch: watching_case) {
  <div class="card spotlight">
    <p class="eyebrow">
      if case.suspects.size == 1 {
        "Your answers point to"
      } else {
        "No checks are left. The next suspect to try is"
      }
    </p>
    <h2 key={suspect.fault_id} tabindex="-1" autofocus>{suspect.name}</h2>
    <Fix suspect={suspect} watch={watch}/>
  </div>
}

pub view Fix(suspect: RankedSuspect, watch: watching_case, on.report) {
  var why_stopped: Text? = none

  task note_shown {
    restart on suspect

    watch.show_fix(suspect)
  }

  task clear_reason {
    run while watch.is_saving

    @why_stopped = none
  }

  action report(has_worked: Bool) {
    skip if running

    await watch.report(suspect, has_worked) catch failure {
      if not is_page_stop(failure) { fail failure }

      // Left uncaught, it would be shown in a notice, which a double click's second half clears.
      @why_stopped = failure.message
      return
    }

    @why_stopped = none
    on.report()
  }

  <p class="written">
    if suspect.fix.is_blank() {
      "The guide has no fix for this, so you may want to ask a technician."
    } else {
      {suspect.fix}
    }
  </p>
  <div class="row">
    <SinglePressButton class="primary" on.press={report(true)}>"That fixed it"</SinglePressButton>
    <SinglePressButton on.press={report(false)}>"That didn't help"</SinglePressButton>
  </div>
  if @why_stopped is some(reason) { <p class="alert warning" role="alert">{reason}</p> }
}

// A fix was changed back to words that she has tried, which doesn't hand her case over.
pub view NothingLeftCard() {
  <div class="card spotlight">
    <p class="eyebrow">"Nothing left to try"</p>
    <h2>"You've tried every fix that we have"</h2>
    <p class="written">"Ask a technician, and they'll take it from here."</p>
  </div>
}

pub view NoFaultFitsCard() {
  <div class="card spotlight">
    <p class="eyebrow">"Over to us"</p>
    <h2>"No fault fits your answers"</h2>
    <p class="written">"A technician will take it from here. You can still change a reply."</p>
  </div>
}

pub view WaitingCard() {
  <div class="card spotlight">
    <p class="eyebrow">"Over to us"</p>
    <h2>"A technician will take it from here"</h2>
    <p class="written">"They can see everything you've tried, so you won't have to repeat it."</p>
  </div>
}

pub view FixedCard(case_id: Str, working: TriedFix) {
  <div class="card spotlight solved">
    <p class="eyebrow">"You fixed it"</p>
    <h2>{working.name}</h2>
    <p class="written">"Once a technician confirms this, it will help the next customer too."</p>
    <div>
      <button on.click={await Server.cases.report_relapse(case_id, working.fix)}>
        "The problem is back"
      </button>
    </div>
  </div>
}
