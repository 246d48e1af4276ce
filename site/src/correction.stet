// Where a customer changes a reply that she has given.
import widgets/dialog
import ../../src/case_view { TriedCheck }
import ../../src/diagnosis { Reply }
import ./case_parts { reply_label }
import ./case_watch { watching_case }
import ./check_card { ReplyChoices }
import ./layout { FormButtons }
import ./reply_watch { watching_reply }

pub view CorrectButton(check: TriedCheck, watch: watching_case) {
  var is_open = false
  live reply_watch = watching_reply(check, watch)

  fn correct(answer: Reply) {
    await @reply_watch.correct(answer)
    @is_open = false
  }

  <button
    class="link"
    aria-label="Change your reply to “{check.asked.question}”"
    on.click={@is_open = true}
  >
    "Change"
  </button>
  if @is_open {
    <CorrectionDialog check={check} on.correct={await correct(value)} on.close={@is_open = false}/>
  }
}

view CorrectionDialog(check: TriedCheck, on.correct: Reply, on.close) {
  var chosen: Reply? = check.reply

  <dialog.Dialog aria-label="Change your reply" on.close={on.close()}>
    <form data-never-store="" on.submit={if @chosen is some(reply) { await on.correct(reply) }}>
      <h2 id="asked">{check.asked.question}</h2>
      if not check.asked.instructions.is_blank() {
        <p class="written">{check.asked.instructions}</p>
      }
      <ReplyChoices
        chosen={edit @chosen}
        declining={if check.reply is :declined { "I'd rather not" } else { "Withdraw my answer" }}
        aria-labelledby="asked"
      />
      <small class="muted">
        "Your reply is “{reply_label(check.reply)}”. If you change it, your other replies stand."
      </small>
      <FormButtons submit="Change my reply" on.cancel={on.close()}/>
    </form>
  </dialog.Dialog>
}
