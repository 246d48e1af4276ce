// Plays drawn histories around a customer's screen, and compares which of her presses are stopped
// with a plain model of NOTES.md. The model knows who made each change, which the page can't.
import calls { Seen }
import random
import test_tabs { BrowserTab, css }
import server/scenarios { TestClient, wait }
import ./account { joined }
import ./by_call { case_with, shown }
import ./case_view { Asked, CaseView, FixReport, RankedSuspect }
import ./cases
import ./diagnosis { Reply }
import ./knowledge { CheckDetails }
import ./lamp { Lamp, three_check_lamp }
import ./main { play }
import ./on_page
import ./picks

// ## The model

data Reader {
  screen: CaseView,
  last_check_id: Text? = none,  // the last that was on her card
  check: Asked? = none,         // the same, until she moves on from it herself
  is_check_unread: Bool = false,
  card_fix: Text? = none,  // likewise
  is_fix_replaced: Bool = false,
  fixes: Map<Text, Text> = Map(),  // the words of each that she has been shown, by fault id
  rewritten: Set<Text> = Set(),
  corrected: Set<Text> = Set(),  // the ids of the checks whose replies she has changed elsewhere
}

fn fix_on_card(case: CaseView) -> RankedSuspect? {
  if case.offer is not none or case.status is :fixed { return none }
  case.suspects.first_where(it => it.report is :untried)
}

// She didn't make whatever differs here from what she last saw.
fn Reader.compare(edit self, case: CaseView) {
  if @check is some(hers) and case.offer is some(offer) and offer.asked != hers {
    @is_check_unread = true
  }

  if @card_fix is some(hers) and fix_on_card(case) is some(fix) and fix.fault_id != hers {
    @is_fix_replaced = true
  }
}

fn Reader.see(edit self, case: CaseView) {
  @compare(case)
  @screen = case
  if fix_on_card(case) is some(fix) { @card_fix = fix.fault_id }
  for suspect in case.suspects {
    id = copy suspect.fault_id
    if @fixes.get(id) is some(words) and words != suspect.fix { @rewritten.add(id) }
    if @fixes.has(id) or suspect.report is not :untried or fix_on_card(case) == suspect {
      @fixes[id] = suspect.fix
    }
  }

  offer = case.offer else return
  @check = offer.asked

  // A pick that takes her check's place comes with a notice instead.
  if offer.suggested_by is not none
      and @last_check_id is some(last)
      and last != offer.asked.check_id
      and not case.tried.any(it => it.check_id == last) {
    @is_check_unread = false
  }

  @last_check_id = offer.asked.check_id
}

// ## What people do

data Home { guide: Lamp, ann: TestClient, id: Text, tab: BrowserTab, reader: Reader }

type Change =
  | reword
  | retime
  | retire_or_restore
  | pick
  | take_back
  | decline
  | rewrite
  | report
  | correct

type Press = use_card | correct | report | relapse | ask | write | reload | nothing

fn Home.saved(self) -> CaseView { shown(@ann, @id) }

// Tom makes these, or she does on another screen.
fn Home.change_elsewhere(edit self, change: Change, edit dice: random.Rng) {
  (case, any_check) = (@saved(), @guide.check_ids.value_at(dice.below(3)))
  check = @guide.listed_check([case.offer?.asked.check_id else any_check, any_check][dice.below(2)])
  match change {
    :reword => @guide.reword(check.id, "Is {check.id} at {dice.below(2)}?", :keep)
    :retime => {
      @guide.edit_check(check.id, CheckDetails { ..check.details, minutes: 1 + dice.below(5) })
    }
    :retire_or_restore => @guide.set_check_retired(check.id, not check.is_retired)
    :pick => _ = @guide.tom.post_call(Server.picks.make(@id, any_check))
    :take_back => {
      pick = @guide.tom.send(Server.picks.on_desk(@id))?.pick else return
      @guide.tom.send(Server.picks.take_back(@id, Seen.of(pick.saved)))
    }
    :rewrite => {
      any_fault = @guide.fault_ids.key_at(dice.below(4))
      name = [fix_on_card(case)?.name else any_fault, any_fault][dice.below(2)]
      @guide.rewrite_fix(name, ["Tap it.", "Shake it."][dice.below(2)])
    }
    :report => {
      fix = fix_on_card(case) else return
      @ann.send(Server.cases.report_fix(@id, @guide.fix(fix.name), false))
    }
    :correct => {
      if case.tried.is_empty() or case.status is :fixed { return }
      by_call.correct(@ann, @id, 0, if case.tried[0].reply is :yes { :declined } else { :yes })
      @reader.corrected.add(case.tried[0].check_id)
    }
    :decline => {
      offer = case.offer else return
      @ann.send(Server.cases.reply(@id, Seen.of(offer.asked), :declined))
    }
  }
}

fn Home.reconnect(self) {
  @tab.set_network(:ok)
  wait(6s)
}

fn Home.answer(edit self, choice: Str) {
  offer = copy (@reader.screen.offer else return)
  before = @saved()
  is_behind = before.offer?.asked != offer.asked
  on_page.answer(@tab, choice)
  @reconnect()
  if @reader.is_check_unread or is_behind {
    expect @saved() == before
    expect @tab.screen().contains("wasn't saved")
  } else {
    expect @saved().tried.size == before.tried.size + 1
    @reader.card_fix = none
  }

  // If she's stopped while the screen is still behind, there's more for her to read.
  if not @reader.is_check_unread { @reader.check = none }
  @reader.is_check_unread = false
}

fn Home.correct(edit self, edit dice: random.Rng) {
  before = @saved()
  if @reader.screen.tried.is_empty() or before.working_fix is not none { return }
  tried = copy @reader.screen.tried[dice.below(@reader.screen.tried.size)]
  choices: [Str] = match tried.reply {
    :yes => ["No", "Withdraw my answer"]
    :no => ["Yes", "Withdraw my answer"]
    :declined => ["Yes", "No"]
  }

  on_page.correct(@tab, tried.asked.question, choices[dice.below(2)])
  @reconnect()
  if @reader.corrected.swap_remove(tried.check_id) {
    expect @saved() == before and @tab.has_text(css("dialog"), "wasn't saved")
    @tab.click("Cancel")
    return
  }

  expect @saved().standing.corrections == before.standing.corrections + 1
  @reader.compare(before)
  @reader.card_fix = none
  if @saved().offer?.asked != before.offer?.asked { @reader.check = none }
}

fn Home.report(edit self, suspect: RankedSuspect, is_on_card: Bool, has_worked: Bool) {
  (before, id) = (@saved(), copy suspect.fault_id)
  if not is_on_card { @tab.click("See the fix for {suspect.name}") }
  _ = @reader.fixes.get_or_insert(id, suspect.fix)
  button = if has_worked { "That fixed it" } else { "That didn't help" }
  @tab.click(css(if is_on_card { ".spotlight button" } else { "dialog button" }, text: button))
  @reconnect()

  is_her_card = @reader.card_fix == id
  is_replaced = is_her_card and replace(edit @reader.is_fix_replaced, false)
  is_unread = @reader.rewritten.swap_remove(id)
  words = before.suspects.first_where(it => it.fault_id == id)?.fix
  if is_replaced or is_unread or words != suspect.fix {
    expect @saved() == before and @tab.count(css("[role=alert]")) > 0
  } else {
    expect @saved().suspects.first_where(it => it.fault_id == id)?.report
      == if has_worked { FixReport.worked } else { FixReport.failed }
  }

  if not (is_replaced or is_unread) {
    if words is some(now) { @reader.fixes[id] = now }
    if is_her_card { @reader.card_fix = none }
  }

  if @tab.is_visible("Back to the case") { @tab.click("Back to the case") }
}

fn Home.press(edit self, press: Press, edit dice: random.Rng) {
  (screen, has_worked) = (copy @reader.screen, dice.below(3) == 0)
  match press {
    :use_card => {
      @answer(["I'd rather not", "Yes"][dice.below(2)])
      if fix_on_card(screen) is some(fix) { @report(fix, is_on_card: true, has_worked) }
    }
    :correct => @correct(edit dice)
    :report => {
      suspect = screen.suspects.get(dice.below(max(screen.suspects.size, 1))) else return
      @report(suspect, is_on_card: false, has_worked)
    }
    :relapse => if screen.status is :fixed { @tab.click("The problem is back") }
    :ask => if screen.status is :checking { @tab.click("Ask a technician") }
    :write => { on_page.write(@tab, "It's dark.") }
    :reload => {
      @reconnect()
      @tab.reload()
      @reader = Reader { screen: @saved() }
    }
    :nothing => {}
  }
}

fn Home.catch_up(edit self) {
  @reconnect()
  @reader.see(@saved())
}

// Something may change, and then she presses something. Both may happen during an outage.
fn Home.take_turn(edit self, change: Change?, press: Press, edit dice: random.Rng) {
  is_offline = dice.below(2) == 0
  if is_offline { @tab.set_network(:offline, optional: true) }
  if change is some(it) { @change_elsewhere(it, edit dice) }
  if not is_offline { @catch_up() }
  if not is_offline and change is not none and dice.below(8) == 0 { wait(11m) }
  @press(press, edit dice)
  @catch_up()
}

test "her press is stopped once for whatever she may have missed, and for nothing else"
    with scenarios, test_tabs {
  set_time_limit(10m)
  play(() => {
    var dice = random.new(each(1..=6))
    (guide, ann) = (three_check_lamp(), joined("ann"))
    for _ in 0..12 {
      for _, check_id in guide.check_ids { guide.set_check_retired(check_id, false) }
      id = case_with(ann, guide.id, List.filled(dice.below(4), Reply.declined))
      (tab, reader) = (ann.open_tab("/cases/{id}"), Reader { screen: shown(ann, id) })
      var home = Home { guide, ann, id, tab, reader }
      home.catch_up()
      for _ in 0..3 {
        for _ in 0..=dice.below(3) {
          change = Change.all.get(dice.below(Change.all.size + 2))
          home.take_turn(change, Press.all[dice.below(Press.all.size)], edit dice)
        }

        // Whatever she has been doing, she then gets on with her card.
        if home.reader.screen.status is :fixed { home.take_turn(none, :relapse, edit dice) }
        home.take_turn(none, :use_card, edit dice)
      }

      tab.close()
    }
  })
}
