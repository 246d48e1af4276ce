// Where a customer changes a reply that she has given.
import calls { Seen }
import widgets/dialog
import ../../src/case_view { TriedCheck }
import ../../src/corrections { ShownReply }
import ../../src/diagnosis { Reply }
import ./case_parts { reply_label }
import ./case_watch { watching_case }
import ./check_card { ReplyChoices }
import ./layout { FormButtons }

pub view CorrectButton(check: TriedCheck, watch: watching_case) {
  var is_open = false

  // How often it had been corrected when she last had to look, and her own corrections since. The
  // server refuses any other number than the latest.
  var times_read = check.earlier_replies.size
  var own_reply: Reply? = none  // until the screen shows it
  var stops = 0

  task look_again {
    restart on @stops

    @times_read = check.earlier_replies.size
  }

  task count_own_correction {
    restart on check

    if check.earlier_replies.size == @times_read + 1 and check.reply == @own_reply {
      @times_read += 1
      @own_reply = none
    }
  }

  fn correct(answer: Reply) {
    @own_reply = answer

    // allow(unchecked-edit): no one else's correction changes `times_read`.
    seen = Seen.of(ShownReply { check_id: check.check_id, times_corrected: @times_read })
    await watch.correct(seen, answer) catch failure {
      if failure.kind is not :uncertain { @own_reply = none }
      if failure.code == "changed_elsewhere" { @stops += 1 }
      fail failure
    }

    @is_open = false
  }

  <button
    class="link"
    aria-label="Change your reply to “{check.asked.question}”"
    on.click={@is_open = true}
  >
    "Change"
  </button>
  if @is_open {
    <CorrectionDialog check={check} on.correct={await correct(value)} on.close={@is_open = false}/>
  }
}

view CorrectionDialog(check: TriedCheck, on.correct: Reply, on.close) {
  var chosen: Reply? = check.reply

  <dialog.Dialog aria-label="Change your reply" on.close={on.close()}>
    <form data-never-store="" on.submit={if @chosen is some(reply) { await on.correct(reply) }}>
      <h2 id="asked">{check.asked.question}</h2>
      if not check.asked.instructions.is_blank() {
        <p class="written">{check.asked.instructions}</p>
      }
      <ReplyChoices
        chosen={edit @chosen}
        declining={if check.reply is :declined { "I'd rather not" } else { "Withdraw my answer" }}
        aria-labelledby="asked"
      />
      <small class="muted">
        "Your reply is “{reply_label(check.reply)}”. If you change it, your other replies stand."
      </small>
      <FormButtons submit="Change my reply" on.cancel={on.close()}/>
    </form>
  </dialog.Dialog>
}
