// Notices when the check or the fix on her card is changed, other than by her own moves.
import ../../src/case_view { Asked, Card, CaseView, Standing }
import ../../src/corrections { CardChange }
import ./watch { Watch }

// What a press of her own may put on her card. `before` is how the case stood when she pressed.
pub data OwnMove { before: Standing, may_replace_check: Bool, may_replace_fix: Bool }

pub type CardWatch {
  pub check: Watch<Asked> = Watch(),
  pub fault: Watch<Text> = Watch(),  // the id of the one whose fix it shows
  unshown_move: OwnMove? = none,
}

pub fn CardWatch.new() -> CardWatch { CardWatch {} }

pub fn CardWatch.follow(edit self, case: CaseView) {
  if @unshown_move is some(move) and case.standing != move.before {
    @move_on(move, is_check_replaced: check_on(case.card)?.check_id != @check.last?.check_id)
    @unshown_move = none
  }

  @show(case.card)
}

// She may never hear whether it was saved, or her screen may be slow to show it.
pub fn CardWatch.expect_move(edit self, move: OwnMove) { @unshown_move = move }

// A correction may be waiting behind this move, so that can't wait for the screen to show it.
pub fn CardWatch.note_saved(edit self, move: OwnMove) {
  @move_on(move, is_check_replaced: true)
  @expect_move(move)
}

// If `change.before` isn't what her screen had, it's someone else who changed her card.
pub fn CardWatch.note_corrected(edit self, move: OwnMove, change: CardChange) {
  @show(change.before)
  is_replaced = check_on(change.after)?.check_id != check_on(change.before)?.check_id
  @note_saved(OwnMove { ..move, may_replace_check: is_replaced })
}

// No move of hers can reword a check, so one that's still on her card goes on being watched.
fn CardWatch.move_on(edit self, move: OwnMove, is_check_replaced: Bool) {
  if move.may_replace_check and is_check_replaced { @check.move_on() }
  if move.may_replace_fix { @fault.move_on() }
}

fn CardWatch.show(edit self, card: Card) {
  @check.show(check_on(card))
  if card is :fix(suspect) { @fault.show(suspect.fault_id) }
}

fn check_on(card: Card) -> Asked? {
  if card is :check(offer) { offer.asked } else { none }
}
