// Plays drawn histories around a technician's grid of results. A result has to be stopped just if
// someone else has reworded its check while the grid was open, and he hasn't been told yet.
import random
import test_tabs { BrowserTab, css }
import server/scenarios { wait }
import ./knowledge { CheckDetails }
import ./lamp { Lamp, three_check_lamp }
import ./main { play }
import ./people { invited }

// `guide` acts as Una. `unread` has the ids of the checks that Tom has to be stopped for.
data Office { guide: Lamp, tab: BrowserTab, is_on_grid: Bool = true, unread: Set<Text> = Set() }

type Edit = reword | reword_and_undo | retime
type Move = give_result | change_tab | reword | idle | reload

fn Office.question(self, id: Str) -> Text { @guide.listed_check(id).details.question }

fn Office.edit_elsewhere(edit self, id: Str, change: Edit) {
  was = @guide.listed_check(id).details
  if change is :retime {
    @guide.edit_check(id, CheckDetails { ..was, minutes: was.minutes + 1 })
    return
  }

  @guide.reword(id, "Not {was.question}", :swap)
  if change is :reword_and_undo { @guide.reword(id, was.question, :swap) }
  if @is_on_grid { @unread.add(id) }
}

fn Office.change_tab(edit self) {
  @tab.click(css("[role=tab]", text: if @is_on_grid { "Checks" } else { "Results" }))
  @is_on_grid = not @is_on_grid
}

fn Office.reword_here(edit self, id: Str) {
  if @is_on_grid { @change_tab() }
  @tab.click("Actions for {@question(id)}")
  @tab.click("Edit")
  @tab.type("Yes-or-no question", "So {@question(id)}")
  @tab.click("Keep them")
  @tab.click("Save")
}

fn Office.give_result(edit self, id: Str, fault_at: Int) {
  if not @is_on_grid { @change_tab() }
  cell = "{@guide.fault_ids.key_at(fault_at)}: {@question(id)}"
  var expected = @guide.results(id)
  outcome: knowledge.Outcome = if expected[fault_at] is :yes { :no } else { :yes }
  @tab.type(cell, outcome.name)
  if @unread.swap_remove(id) {
    expect @tab.screen().contains("Someone has changed this question")
  } else {
    expected[fault_at] = outcome
  }

  expect @guide.results(id) == expected and @tab.value(cell) == expected[fault_at].name
}

test "a result is stopped once for each rewording that he may have missed, and for nothing else"
    with scenarios, test_tabs {
  set_time_limit(10m)
  play(() => {
    var dice = random.new(each(1, 2, 3))
    (lamp, (una, _)) = (three_check_lamp(), invited("una", :technician))
    tab = lamp.tom.open_tab("/guides/{lamp.id}?tab=results")
    var office = Office { guide: Lamp { ..lamp, tom: una }, tab }
    for _ in 0..40 {
      if dice.below(3) == 0 {
        is_offline = dice.below(2) == 0
        if is_offline { tab.set_network(:offline, optional: true) }
        office.edit_elsewhere(lamp.check_ids.value_at(dice.below(2)), Edit.all[dice.below(3)])
        if is_offline and office.is_on_grid and dice.below(2) == 0 { office.change_tab() }
        wait(4s)
        tab.set_network(:ok)
        wait(2s)
      }

      id = lamp.check_ids.value_at(dice.below(2))
      match [Move.all[dice.below(Move.all.size)], :give_result][dice.below(2)] {
        :give_result => office.give_result(id, dice.below(4))
        :change_tab => office.change_tab()
        :reword => office.reword_here(id)
        :idle => {
          tab.hide()  // Chromium gets through the time much sooner.
          wait(11m)
          tab.show()
        }
        :reload => {
          tab.reload()
          office.unread.clear()
        }
      }

      wait(1s)
    }
  })
}
