// Makes a customer look again at a check that has changed on her open screen.
import calls { CallError, Seen }
import ../../src/case_view { Asked, CaseView }
import ../../src/cases
import ../../src/corrections { ShownReply }
import ../../src/diagnosis { Reply }
import ./watch { Watch }

const check_changed = "That wasn't saved, because your check has changed. Have another look."

// A reply or a correction from this screen that was saved, or may have been.
data OwnMove { moves_before: Int, may_replace_check: Bool }

fn moves_in(case: CaseView) -> Int { case.standing.checks_tried + case.standing.corrections }

// Her presses go through this, so that it can tell what she changed from what others did. In each,
// `case` is as it was when she pressed.
pub helper watching_case(case: CaseView) {
  var check = Watch<Asked>()
  var last_check_id: Text? = none
  var own_move: OwnMove? = none  // until the screen shows it
  var presses_under_way = 0

  // A pick has taken her check's place, so she's shown a notice, and isn't stopped.
  pub var is_interrupted = false

  // The screen is refreshed just before a press learns how it went, so this waits for that.
  task follow_case {
    run while @presses_under_way == 0
    restart on case

    if @own_move is some(move) and moves_in(case) > move.moves_before {
      is_replaced = case.offer?.asked.check_id != @check.last?.check_id
      if is_replaced and move.may_replace_check { @check.move_on() }
      @own_move = none
    }

    @check.show(case.offer?.asked)
    notice_pick()
  }

  fn notice_pick() {
    if case.offer is none { @is_interrupted = false }
    offer = case.offer else return
    if offer.asked.check_id == @last_check_id { return }

    @is_interrupted = offer.suggested_by is not none
      and @last_check_id is some(last)
      and not case.tried.any(tried => tried.check_id == last)
    if @is_interrupted { _ = @check.take_change() }
    @last_check_id = offer.asked.check_id
  }

  // `send` returns whether the move has replaced her check.
  fn make_move(send: fn() -> Bool fails CallError) {
    @presses_under_way += 1
    on_exit(() => @presses_under_way -= 1)

    move = OwnMove { moves_before: moves_in(case), may_replace_check: true }
    may_replace_check = await send() catch failure {
      if failure.kind is :uncertain { @own_move = move }
      fail failure
    }

    @own_move = OwnMove { ..move, may_replace_check }
  }

  pub fn reply(asked: Asked, answer: Reply) {
    if @check.take_change() { fail calls.invalid(check_changed) }

    await make_move(() => {
      // allow(unchecked-edit): she has been stopped for any change that a refresh brought.
      await Server.cases.reply(case.id, Seen.of(asked), answer) catch refusal {
        if refusal.kind is :invalid { @check = Watch() }  // One stop is enough.
        fail refusal
      }

      @check.move_on()  // A correction may be waiting behind this.
      true
    })
  }

  pub fn correct(seen: Seen<ShownReply>, answer: Reply) {
    await make_move(() => {
      offers = await Server.corrections.correct(case.id, seen, answer)
      @check.show(offers.before)  // Her screen may have been behind.
      offers.after != offers.before
    })
  }
}
