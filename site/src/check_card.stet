// The check that's on offer.
import icons { Icon }
import ../../src/case_view { CaseView, Offer }
import ../../src/diagnosis { Reply }
import ./case_parts { reply_label }
import ./single_press { SinglePressButton }

// `declining` is the label of the choice that gives no answer.
pub view ReplyChoices(edit chosen: Reply?, declining: Str, ...div) {
  <div class="choices" role="radiogroup" ...>
    for reply in Reply.all {
      <label>
        <input type="radio" name="reply" checked={@chosen == reply} on.change={@chosen = reply}/>
        if reply is :declined { {declining} } else { {reply_label(reply)} }
      </label>
    }
  </div>
}

// A reply stays on record, so it takes a choice and then a press, which leaves room to mend a slip.
pub view CheckCard(case: CaseView, offer: Offer, is_interrupted: Bool, on.reply: Reply) {
  live check = offer.asked.details
  var chosen: Reply? = none

  // Back puts her choice in a form that has the same key, on a screen that knows of no change.
  var first_read = offer.asked.details

  <form
    key={@first_read}
    class="card spotlight"
    data-never-store=""
    on.submit={if @chosen is some(reply) { await on.reply(reply) }}
  >
    if is_interrupted {
      <p class="alert warning" role="alert">
        "This is a different check, and no answer to the last one was saved. Have another look."
      </p>
    }
    <div class="row eyebrow">
      <span>"Check {case.tried.size + 1}"</span>
      if offer.suggested_by is some(name) {
        <span class="badge primary suggested">"Suggested by {name}"</span>
      }
      <span class="badge end">
        <Icon name={icons.clock}/>"About {@check.minutes.with_noun("minute", "minutes")}"
      </span>
    </div>
    <h2 id="question" tabindex="-1" autofocus>{@check.question}</h2>
    if not @check.instructions.is_blank() { <p class="written">{@check.instructions}</p> }
    <ReplyChoices chosen={edit @chosen} declining="I'd rather not" aria-labelledby="question"/>
    <div class="row">
      <small class="muted">
        "Of {case.suspects.size} suspects, a yes rules out {offer.ruled_out_by_yes} and a no rules out {offer.ruled_out_by_no}."
      </small>
      <SinglePressButton class="primary end" disabled={@chosen is none}>
        "Continue"
      </SinglePressButton>
    </div>
  </form>
}
