// Makes a customer look again at a check or a fix that has changed on her open screen.
import calls { CallError, Seen }
import ../../src/case_file { FixWording }
import ../../src/case_view { Asked, Card, CaseView, RankedSuspect, Standing }
import ../../src/cases
import ../../src/corrections { CardChange, ShownReply }
import ../../src/diagnosis { Reply }
import ./watch { Watch }

const check_changed = "That wasn't saved, because your check has changed. Have another look."
const fix_rewritten = "That wasn't saved, because this fix has been rewritten. Have another look."
const fix_replaced = "That wasn't saved, because this is a different fix. Have another look."

fn check_on(card: Card) -> Asked? {
  if card is :check(offer) { offer.asked } else { none }
}

fn fault_on(card: Card) -> Text? {
  if card is :fix(suspect) { suspect.fault_id } else { none }
}

// What a press of her own may put on her card.
data OwnMove { before: Standing, may_replace_check: Bool, may_replace_fix: Bool }

// Her presses go through this, so that it can tell what she changed from what others did. In each,
// `case` is as it was when she pressed.
pub helper watching_case(case: CaseView) {
  var check = Watch<Asked>()
  var card_fault = Watch<Text>()
  var fixes = Map<Text, Watch<Text>>()  // the words of each that she has been shown, by fault id
  var last_check_id: Text? = none
  var own_move: OwnMove? = none  // until the screen shows it
  var presses_under_way = 0
  pub live is_saving = @presses_under_way > 0

  // A pick has taken her check's place, so she's shown a notice, and isn't stopped.
  pub var is_interrupted = false

  // The screen is refreshed just before a press learns how it went, so this waits for that.
  task follow_case {
    run while not @is_saving
    restart on case

    if @own_move is some(move) and case.standing != move.before {
      is_replaced = case.offer?.asked.check_id != @check.last?.check_id
      if move.may_replace_check and is_replaced { @check.move_on() }
      if move.may_replace_fix { @card_fault.move_on() }
      @own_move = none
    }

    @check.show(case.offer?.asked)
    notice_pick()
    @card_fault.show(fault_on(case.card))
    follow_fixes()
  }

  fn notice_pick() {
    if case.offer is none { @is_interrupted = false }
    offer = case.offer else return
    if offer.asked.check_id == @last_check_id { return }

    @is_interrupted = offer.suggested_by is not none
      and @last_check_id is some(last)
      and not case.tried.any(tried => tried.check_id == last)
    if @is_interrupted { _ = @check.take_change() }
    @last_check_id = offer.asked.check_id
  }

  // "Already tried" shows her a fix too, unless its report was saved with no words.
  fn follow_fixes() {
    var listed = Set<Text>()
    for tried in case.failed_fixes + [case.working_fix].filter_map(it => it) {
      if tried.fix.words is not none { listed.add(tried.fix.fault_id) }
    }

    for suspect in case.suspects {
      is_listed = suspect.report is not :untried and listed.has(suspect.fault_id)
      if is_listed or @fixes.has(suspect.fault_id) { show_fix(suspect) }
    }
  }

  pub fn show_fix(suspect: RankedSuspect) {
    @fixes.get_or_insert(suspect.fault_id, Watch()).show(suspect.fix)
  }

  // `move` is what the press would do, in case she never hears whether it was saved.
  fn press(move: OwnMove, send: fn() fails CallError) {
    @presses_under_way += 1
    on_exit(() => @presses_under_way -= 1)

    await send() catch failure {
      if failure.kind is :uncertain { @own_move = move }
      fail failure
    }
  }

  // A correction may be waiting behind this move, so that can't wait for the screen to show it.
  fn note_saved(move: OwnMove) {
    if move.may_replace_check { @check.move_on() }
    if move.may_replace_fix { @card_fault.move_on() }
    @own_move = move
  }

  pub fn reply(asked: Asked, answer: Reply) {
    if @check.take_change() { fail calls.invalid(check_changed) }

    move = OwnMove { before: case.standing, may_replace_check: true, may_replace_fix: true }
    await press(move, () => {
      // allow(unchecked-edit): she has been stopped for any change that a refresh brought.
      await Server.cases.reply(case.id, Seen.of(asked), answer) catch refusal {
        if refusal.kind is :invalid { @check = Watch() }  // One stop is enough.
        fail refusal
      }

      note_saved(move)
    })
  }

  pub fn correct(seen: Seen<ShownReply>, answer: Reply) {
    move = OwnMove { before: case.standing, may_replace_check: true, may_replace_fix: true }
    await press(move, () => {
      CardChange { before, after } = await Server.corrections.correct(case.id, seen, answer)
      @check.show(check_on(before))
      @card_fault.show(fault_on(before))
      is_replaced = check_on(after)?.check_id != check_on(before)?.check_id
      note_saved(OwnMove { ..move, may_replace_check: is_replaced })
    })
  }

  // Returns the reason if she's stopped here. A failure would be shown in a notice, which the
  // second half of a double click clears.
  pub fn report(suspect: RankedSuspect, has_worked: Bool) -> Text? {
    fix = FixWording { fault_id: suspect.fault_id, words: suspect.fix }
    is_her_card = @card_fault.last == fix.fault_id
    is_replaced = is_her_card and @card_fault.take_change()
    if @fixes[fix.fault_id].take_change() { return fix_rewritten }
    if is_replaced { return fix_replaced }

    move = OwnMove { before: case.standing, may_replace_check: false, may_replace_fix: is_her_card }
    await press(move, () => {
      // allow(unchecked-edit): she has been stopped for any change that a refresh brought.
      await Server.cases.report_fix(case.id, Seen.of(fix), has_worked) catch refusal {
        if refusal.code == "changed_elsewhere" { @fixes[fix.fault_id] = Watch() }
        if refusal.kind is :invalid and is_her_card { @card_fault = Watch() }
        fail refusal
      }

      note_saved(move)
    })

    none
  }
}
