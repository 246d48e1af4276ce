// A technician changes how a question reads, while customers are using its guide.
import calls { Seen }
import test_tabs { BrowserTab }
import server/scenarios { TestClient }
import ./account { joined }
import ./cases { asked, case_with, shown }
import ./lamp { Lamp, three_fault_lamp }
import ./main { play }

fn open_form(technician: TestClient, guide: Lamp, question: Str) -> BrowserTab {
  tab = technician.open_tab("/guides/{guide.id}?tab=checks")
  tab.click("Actions for {question}")
  tab.click("Edit")
  tab
}

test "a true answer keeps the real fault, though its question has just been turned around"
    with scenarios, test_tabs {
  play(() => {
    (guide, ann) = (three_fault_lamp(), joined("ann"))
    office = open_form(guide.tom, guide, "Is it plugged in?")
    office.type("Yes-or-no question", "Is it unplugged?")
    office.click("Save")

    // Her lamp is unplugged.
    id = case_with(ann, guide.id, [])
    seen = asked(ann, id)
    is_turned = seen.details.question == "Is it unplugged?"
    ann.send(Server.cases.reply(id, Seen.of(seen), if is_turned { :yes } else { :no }))
    expect shown(ann, id).suspects.map(it => it.name) == ["Unplugged"]
  })
}
