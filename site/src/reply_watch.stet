// Makes a customer look again at a reply that she has corrected on another screen.
import ../../src/case_view { TriedCheck }
import ../../src/corrections { ShownReply }
import ../../src/diagnosis { Reply }
import ./case_watch { watching_case }
import ./record_watch { watching_record }

// A correction may change her card too, so it's sent through `watch`.
pub helper watching_reply(check: TriedCheck, watch: watching_case) {
  live shown = ShownReply { check_id: check.check_id, times_corrected: check.earlier_replies.size }
  live reply = watching_record<ShownReply, Reply>(@shown)

  task count_own_correction {
    restart on check

    is_next = @shown.times_corrected == @reply.as_read.times_corrected + 1
    if is_next and check.reply == @reply.own_change { @reply.count_own(@shown) }
  }

  pub fn correct(answer: Reply) {
    await @reply.save(answer, () => await @reply.decide(seen => await watch.correct(seen, answer)))
  }
}
