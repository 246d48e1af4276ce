// Plays drawn histories around a customer's screen, and compares which of her presses are stopped
// with a plain model of NOTES.md. The model knows who made each change, which the page can't.
import calls { Seen }
import random
import test_tabs { BrowserTab, css }
import server/scenarios { TestClient, wait }
import ./account { joined }
import ./case_view { Asked, CaseView, answer }
import ./cases { case_with, shown }
import ./correction_page { correct }
import ./diagnosis { Reply }
import ./knowledge { CheckDetails }
import ./lamp { Lamp, three_check_lamp }
import ./main { play }
import ./picks

// ## The model

data Reader {
  screen: CaseView,
  last_check_id: Text? = none,  // the last that was on her card
  check: Asked? = none,         // the same, until she moves on from it herself
  is_check_unread: Bool = false,
}

// She didn't make whatever differs here from what she last saw.
fn Reader.compare(edit self, case: CaseView) {
  if @check is some(hers) and case.offer is some(offer) and offer.asked != hers {
    @is_check_unread = true
  }
}

fn Reader.see(edit self, case: CaseView) {
  @compare(case)
  @screen = case
  offer = case.offer else return
  @check = offer.asked

  // A pick that takes her check's place comes with a notice instead.
  if offer.suggested_by is not none
      and @last_check_id is some(last)
      and last != offer.asked.check_id
      and not case.tried.any(it => it.check_id == last) {
    @is_check_unread = false
  }

  @last_check_id = offer.asked.check_id
}

// ## What people do

data Home { guide: Lamp, ann: TestClient, id: Text, tab: BrowserTab, reader: Reader }

type Change = reword | retime | retire_or_restore | pick | take_back | decline
type Press = answer | correct | report | relapse | ask | write | reload | nothing

fn Home.saved(self) -> CaseView { shown(@ann, @id) }

// Tom makes these, or she does on another screen.
fn Home.change_elsewhere(self, change: Change, edit dice: random.Rng) {
  (case, any_check) = (@saved(), @guide.check_ids.value_at(dice.below(3)))
  check = @guide.listed_check([case.offer?.asked.check_id else any_check, any_check][dice.below(2)])
  match change {
    :reword => @guide.reword(check.id, "Is {check.id} at {dice.below(2)}?", :keep)
    :retime => {
      @guide.edit_check(check.id, CheckDetails { ..check.details, minutes: 1 + dice.below(5) })
    }
    :retire_or_restore => @guide.set_check_retired(check.id, not check.is_retired)
    :pick => _ = @guide.tom.post_call(Server.picks.make(@id, any_check))
    :take_back => {
      pick = @guide.tom.send(Server.picks.on_desk(@id))?.pick else return
      @guide.tom.send(Server.picks.take_back(@id, Seen.of(pick.saved)))
    }
    :decline => {
      offer = case.offer else return
      @ann.send(Server.cases.reply(@id, Seen.of(offer.asked), :declined))
    }
  }
}

fn Home.reconnect(self) {
  @tab.set_network(:ok)
  wait(6s)
}

fn Home.answer(edit self, choice: Str) {
  offer = copy (@reader.screen.offer else return)
  before = @saved()
  is_behind = before.offer?.asked != offer.asked
  answer(@tab, choice)
  @reconnect()
  if @reader.is_check_unread or is_behind {
    expect @saved() == before
    expect @tab.screen().contains("wasn't saved")
  } else {
    expect @saved().tried.size == before.tried.size + 1
  }

  // If she's stopped while the screen is still behind, there's more for her to read.
  if not @reader.is_check_unread { @reader.check = none }
  @reader.is_check_unread = false
}

fn Home.correct(edit self, edit dice: random.Rng) {
  before = @saved()
  if @reader.screen.tried.is_empty() or before.working_fix is not none { return }
  tried = copy @reader.screen.tried[dice.below(@reader.screen.tried.size)]
  choices: [Str] = match tried.reply {
    :yes => ["No", "Withdraw my answer"]
    :no => ["Yes", "Withdraw my answer"]
    :declined => ["Yes", "No"]
  }

  correct(@tab, tried.asked.question, choices[dice.below(2)])
  @reconnect()
  expect @saved().standing.corrections == before.standing.corrections + 1
  @reader.compare(before)
  if @saved().offer?.asked != before.offer?.asked { @reader.check = none }
}

fn Home.report(edit self, edit dice: random.Rng) {
  if @reader.screen.suspects.is_empty() { return }
  suspect = copy @reader.screen.suspects[dice.below(@reader.screen.suspects.size)]
  @tab.click("See the fix for {suspect.name}")
  @tab.click(css("dialog button", text: ["That fixed it", "That didn't help"][dice.below(2)]))
  @reconnect()
  if @tab.is_visible("Back to the case") { @tab.click("Back to the case") }
}

fn Home.press(edit self, press: Press, edit dice: random.Rng) {
  match press {
    :answer => @answer(["I'd rather not", "Yes"][dice.below(2)])
    :correct => @correct(edit dice)
    :report => @report(edit dice)
    :relapse => if @reader.screen.status is :fixed { @tab.click("The problem is back") }
    :ask => if @reader.screen.status is :checking { @tab.click("Ask a technician") }
    :write => {
      @tab.type("Your message", "It's dark.")
      @tab.click("Send")
    }
    :reload => {
      @reconnect()
      @tab.reload()
      @reader = Reader { screen: @saved() }
    }
    :nothing => {}
  }
}

fn Home.catch_up(edit self) {
  @reconnect()
  @reader.see(@saved())
}

// Something may change, and then she presses something. Both may happen during an outage.
fn Home.take_turn(edit self, change: Change?, press: Press, edit dice: random.Rng) {
  is_offline = dice.below(2) == 0
  if is_offline { @tab.set_network(:offline, optional: true) }
  if change is some(it) { @change_elsewhere(it, edit dice) }
  if not is_offline { @catch_up() }
  if not is_offline and change is not none and dice.below(8) == 0 { wait(11m) }
  @press(press, edit dice)
  @catch_up()
}

test "her press is stopped once for whatever she may have missed, and for nothing else"
    with scenarios, test_tabs {
  set_time_limit(10m)
  play(() => {
    var dice = random.new(each(1, 2, 3, 4))
    (guide, ann) = (three_check_lamp(), joined("ann"))
    for _ in 0..16 {
      for _, check_id in guide.check_ids { guide.set_check_retired(check_id, false) }
      id = case_with(ann, guide.id, List.filled(dice.below(3), Reply.declined))
      (tab, reader) = (ann.open_tab("/cases/{id}"), Reader { screen: shown(ann, id) })
      var home = Home { guide, ann, id, tab, reader }
      home.catch_up()
      for _ in 0..2 {
        for _ in 0..=dice.below(3) {
          change = Change.all.get(dice.below(Change.all.size + 2))
          home.take_turn(change, Press.all[dice.below(Press.all.size)], edit dice)
        }

        // Whatever she has been doing, she then gets on with her card.
        if home.reader.screen.status is :fixed { home.take_turn(none, :relapse, edit dice) }
        home.take_turn(none, :answer, edit dice)
      }

      tab.close()
    }
  })
}
