// Plays drawn histories around the desk's screen. Ending a case has to be stopped just if a move
// from elsewhere has changed what that screen says of it, and he hasn't been told yet.
import random
import test_tabs { BrowserTab, css }
import server/scenarios { TestClient, wait }
import ./account { joined }
import ./by_call { case_with, shown }
import ./case_view { CaseView }
import ./desk { Move, on_screen, try_move }
import ./lamp { Lamp, three_check_lamp }
import ./main { play }
import ./on_page { listed_click }

data Desk { guide: Lamp, ann: TestClient, id: Text, tab: BrowserTab, has_news: Bool = false }

type Press = pick | write | nothing

// Returns whether the move is news.
fn Desk.move_elsewhere(self, move: Move) -> Bool {
  (before, old_thread) = on_screen(@guide, @id)
  try_move(@guide, @ann, @id, move)
  (after, thread) = on_screen(@guide, @id)
  before != CaseView { ..after, standing: before.standing, card: before.card, offer: before.offer }
    or old_thread != thread
}

fn Desk.press(self, press: Press) {
  match press {
    :pick => { on_page.pick(@tab, listed_click) }
    :write => { on_page.write(@tab, "Any news?") }
    :nothing => {}
  }
}

fn is_told(tab: BrowserTab) -> Bool {
  tab.count(css("[role=alert]"), showing: "Have another look") > 0
}

test "ending a case is stopped once for whatever he may have missed, and for nothing else"
    with scenarios, test_tabs {
  set_time_limit(10m)
  play(() => {
    var dice = random.new(each(1, 2, 3, 5, 8))
    (guide, ann) = (three_check_lamp(), joined("ann"))
    for _ in 0..12 {
      id = case_with(ann, guide.id, [:declined])
      var desk = Desk { guide, ann, id, tab: guide.tom.open_tab("/desk/{id}") }
      tab = copy desk.tab
      loop {
        (is_offline, is_ending) = (dice.below(2) == 0, dice.below(2) == 0)
        if is_offline { tab.set_network(:offline, optional: true) }
        is_news = dice.below(2) == 0 and desk.move_elsewhere(Move.all[dice.below(Move.all.size)])
        if is_news { desk.has_news = true }
        wait(if is_offline or dice.below(4) > 0 { 5s } else { 11m })

        // In an outage these wait in line, in either order.
        (press, is_press_first) = (Press.all[dice.below(3)], is_offline and dice.below(2) == 0)
        if is_press_first or not is_offline { desk.press(press) }
        if is_ending {
          tab.type("Real fault", "Blown fuse")
          on_page.end_case(tab, is_confirming: dice.below(2) == 0)
        }

        // The page stops some presses at once, and his next press then clears the notice.
        was_told_at_once = is_ending and is_told(tab)
        if is_offline and not is_press_first and (desk.has_news or not is_ending) {
          desk.press(press)
        }

        tab.set_network(:ok)
        wait(15s)
        if not is_ending { continue }

        expect (shown(ann, id).conclusion is none) == desk.has_news
        if not desk.has_news { break }
        expect was_told_at_once or is_told(tab)
        if is_told(tab) { tab.click(css("#notices button", text: "Dismiss")) }

        // Such a stop can't cover what his screen hadn't heard of yet.
        desk.has_news = was_told_at_once and is_offline and is_news
      }

      tab.close()
    }
  })
}
