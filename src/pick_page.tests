// A pick is made and answered through the page.
import test_tabs { BrowserTab, css }
import server/scenarios { becomes_true, wait }
import ./account { joined }
import ./cases { case_with }
import ./corrections { change }
import ./desk { counts }
import ./lamp { three_check_lamp }
import ./main { play }
import ./people { invited }
import ./picks { click, offered, picking, plug, rattle }

const listed_plug = "Is it plugged in? · 1 minute"
const listed_rattle = "Does the bulb rattle? · 3 minutes"
const listed_click = "Does the switch click? · 5 minutes"

fn pick(office: BrowserTab, listed: Str) {
  office.type("Check to pick", listed)
  office.click("Pick it")
}

fn current_pick(office: BrowserTab) -> List<Text> { office.texts(css(".picking li > div > *")) }

// ## The desk's screen

test "the desk's screen shows the latest pick and who made it, and anyone there takes it back"
    with scenarios, test_tabs {
  play(() => {
    (guide, ann, (una, _)) = (three_check_lamp(), joined("ann"), invited("una", :technician))
    id = case_with(ann, guide.id, [])
    (toms, unas) = (guide.tom.open_tab("/desk/{id}"), una.open_tab("/desk/{id}"))
    expect toms.texts(css(".picking optgroup option")) == [listed_plug, listed_rattle, listed_click]
    expect current_pick(toms).is_empty() and toms.is_disabled("Pick it")
    pick(toms, listed_rattle)
    expect current_pick(toms) == [listed_rattle, "Picked by tom"]

    pick(unas, listed_click)
    expect becomes_true(15s, () => current_pick(toms) == [listed_click, "Picked by una"])
    toms.click("Take it back")
    expect current_pick(toms).is_empty() and offered(ann, id) == "{plug} (nobody)"
  })
}

test "the desk's screen says why a pick is refused, and why one is waiting"
    with scenarios, test_tabs {
  play(() => {
    (guide, ann) = (three_check_lamp(), joined("ann"))
    id = case_with(ann, guide.id, [:yes])
    office = guide.tom.open_tab("/desk/{id}")
    guide.set_check_retired(guide.check_ids[rattle], true)
    pick(office, listed_rattle)
    expect office.has_text(css(".picking form"), "That check is retired.")
    pick(office, listed_click)
    expect office.texts(css(`optgroup[label="Can't be offered"] option`))
      == [listed_plug, listed_rattle]

    reason = match each(0..3) {
      0 => {
        guide.set_check_retired(guide.check_ids[click], true)
        "That check is retired."
      }
      1 => {
        change(ann, id, 0, :no)
        "That check can't tell the remaining suspects apart."
      }
      else => {
        ann.send(Server.cases.report_fix(id, guide.fix("Dead bulb"), true))
        "A fix is working."
      }
    }

    wait(15s)
    expect current_pick(office) == [listed_click, "Picked by tom", "It's waiting. {reason}"]
  })
}

test "a pick doesn't stop another technician's confirmation, and an ended case shows none"
    with scenarios, test_tabs {
  play(() => {
    (guide, ann) = (three_check_lamp(), joined("ann"))
    id = case_with(ann, guide.id, [])
    unas = invited("una", :technician).0.open_tab("/desk/{id}")
    guide.tom.send(picking(guide, id, click))
    wait(each(0s, 1m))  // Her screen may have heard by now.
    unas.type("Real fault", "Blown fuse")
    unas.click("Confirm fault")
    unas.click("Yes, confirm it")
    expect counts(guide) == [0, 0, 1, 0] and unas.count(css(".picking")) == 0
  })
}
