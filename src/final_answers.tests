// Cases that were saved before replies could be corrected.
import test_tabs { css }
import server/scenarios { kill, start, wait, write_file }
import ./account { signed_in }
import ./by_call { case_with, chances }
import ./cases
import ./lamp { rattle }
import ./main { play }
import ./desk
import ./on_page { listed_click }

// The last release without corrections saved these in a scene. They have `three_check_lamp`, and
// two cases of Ann's. The older has Yes to the plug, and the newer has no replies.
const saved_header: [u8] = embed "final_answers_data/state.0"
const saved_log: [u8] = embed "final_answers_data/state.1"
const saved_end: [u8] = embed "final_answers_data/state.end"

fn start_on_earlier_data() {
  kill()
  write_file("earlier/state.0", saved_header)
  write_file("earlier/state.1", saved_log)
  write_file("earlier/state.end", saved_end)

  // The store keeps idempotency keys for a day, and every scene sends the same ones.
  wait(48h)
  start(["DATA=earlier"])
}

const notice = "This case began before answers could be changed, so its answers are final."

test "a case that was already saved goes on as before, and says that its answers are final"
    with scenarios, test_tabs {
  play(() => {
    start_on_earlier_data()
    (ann, tom) = (signed_in("ann"), signed_in("tom"))
    id = copy ann.send(Server.cases.mine())[1].id
    (home, office) = (ann.open_tab("/cases/{id}"), tom.open_tab("/desk/{id}"))
    for tab in [home, office] {
      expect tab.is_visible("3 of 4 suspects left") and tab.is_visible(notice)
      expect tab.count(css(".tried button")) == 0 and not tab.is_visible("Near misses")
    }

    expect by_call.correct(ann, id, 0, :no) fails e and e.message == notice
    on_page.answer(home, "No")
    expect chances(ann, id) == ["Blown fuse 50%", "Broken switch 50%"]
    expect home.texts(css(".tried small")) == ["Ruled out: Unplugged", "Ruled out: Dead bulb"]
    expect by_call.correct(ann, id, 1, :yes) fails e and e.message == notice
    expect tom.send(Server.desk.briefing(id)).near_misses.is_empty()

    office.reload()
    office.type("Real fault", "Dead bulb")
    expect office.has_text(css(".alert"), "“{rattle}” ruled this out")
    on_page.end_case(office, is_confirming: true)
    home.reload()
    expect home.has_text(css(".spotlight"), "Confirmed by tom") and not home.is_visible(notice)
  })
}

test "an earlier case with no replies has final answers, while a new case can be corrected"
    with scenarios, test_tabs {
  play(() => {
    start_on_earlier_data()
    ann = signed_in("ann")
    earlier = copy ann.send(Server.cases.mine())[0].id
    home = ann.open_tab("/cases/{earlier}")
    expect home.is_visible(notice)
    on_page.answer(home, "No")
    expect by_call.correct(ann, earlier, 0, :yes) fails e and e.message == notice

    later = case_with(ann, ann.send(Server.cases.machines())[0].guide_id, [:no])
    by_call.correct(ann, later, 0, :yes)
    home.visit("/cases/{later}")
    expect home.is_visible("3 of 4 suspects left") and not home.is_visible(notice)
  })
}

test "a case that was already saved takes a pick, and its answers are still final"
    with scenarios, test_tabs {
  play(() => {
    start_on_earlier_data()
    (ann, tom) = (signed_in("ann"), signed_in("tom"))
    id = copy ann.send(Server.cases.mine())[1].id
    office = tom.open_tab("/desk/{id}")
    on_page.pick(office, listed_click)
    home = ann.open_tab("/cases/{id}")
    expect home.is_visible("Suggested by tom")
    on_page.answer(home, "No")
    expect chances(ann, id) == ["Broken switch 100%"] and home.is_visible(notice)
    expect by_call.correct(ann, id, 1, :yes) fails e and e.message == notice
  })
}
