// Makes a customer look again at a check or a fix that has changed on her open screen.
import calls { CallError, Seen }
import ../../src/case_file { FixWording }
import ../../src/case_view { Asked, CaseView, RankedSuspect }
import ../../src/cases
import ../../src/corrections { ShownReply }
import ../../src/diagnosis { Reply }
import ./card_watch { CardWatch, OwnMove }
import ./fix_watch { FixWatch }
import ./pick_watch { PickWatch }
import ./watch { Watch, is_server_stop, stop }

const check_changed = "That wasn't saved, because your check has changed. Have another look."
const fix_rewritten = "That wasn't saved, because this fix has been rewritten. Have another look."
const fix_replaced = "That wasn't saved, because this is a different fix. Have another look."

// Her presses go through this, so that it can tell what she changed from what others did. In each,
// `case` is as it was when she pressed.
pub helper watching_case(case: CaseView) {
  var card = CardWatch()
  var fixes = FixWatch()
  var pick = PickWatch()
  var presses_under_way = 0
  pub live is_saving = @presses_under_way > 0
  pub live is_interrupted = @pick.is_interrupted

  // The screen is refreshed just before a press learns how it went, so this waits for that.
  task follow {
    run while not @is_saving
    restart on case

    @card.follow(case)
    @fixes.follow(case)

    // She's shown a notice of a pick, and isn't stopped for it.
    if @pick.follow(case) { _ = @card.check.take_change() }
  }

  pub fn show_fix(suspect: RankedSuspect) { @fixes.show(suspect) }

  pub fn reply(asked: Asked, answer: Reply) {
    if @card.check.take_change() { fail stop(check_changed) }

    move = OwnMove { before: case.standing, may_replace_check: true, may_replace_fix: true }
    await press(move, () => {
      // allow(unchecked-edit): she has been stopped for any change that a refresh brought.
      await Server.cases.reply(case.id, Seen.of(asked), answer) catch refusal {
        if refusal.kind is :invalid { @card.check = Watch() }
        fail refusal
      }

      @card.note_saved(move)
    })
  }

  pub fn correct(seen: Seen<ShownReply>, answer: Reply) {
    move = OwnMove { before: case.standing, may_replace_check: true, may_replace_fix: true }
    await press(move, () => {
      change = await Server.corrections.correct(case.id, seen, answer)
      @card.note_corrected(move, change)
    })
  }

  pub fn report(suspect: RankedSuspect, has_worked: Bool) {
    fix = FixWording { fault_id: suspect.fault_id, words: suspect.fix }
    is_her_card = @card.fault.last == fix.fault_id
    is_replaced = is_her_card and @card.fault.take_change()
    if @fixes.words[fix.fault_id].take_change() { fail stop(fix_rewritten) }
    if is_replaced { fail stop(fix_replaced) }

    move = OwnMove { before: case.standing, may_replace_check: false, may_replace_fix: is_her_card }
    await press(move, () => {
      // allow(unchecked-edit): she has been stopped for any change that a refresh brought.
      await Server.cases.report_fix(case.id, Seen.of(fix), has_worked) catch refusal {
        if is_server_stop(refusal) { @fixes.words[fix.fault_id] = Watch() }
        if refusal.kind is :invalid and is_her_card { @card.fault = Watch() }
        fail refusal
      }

      @card.note_saved(move)
    })
  }

  fn press(move: OwnMove, send: fn() fails CallError) {
    @presses_under_way += 1
    on_exit(() => @presses_under_way -= 1)

    await send() catch failure {
      if failure.kind is :uncertain { @card.expect_move(move) }
      fail failure
    }
  }
}
