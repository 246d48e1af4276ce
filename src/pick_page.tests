// A pick is made and answered through the page.
import test_tabs { BrowserTab, css }
import server/scenarios { becomes_true, wait }
import ./account { joined }
import ./by_call { case_with, chances, counts, offered, pick_call, shown }
import ./cases
import ./lamp { click, plug, rattle, three_check_lamp }
import ./main { play }
import ./on_page { listed_click, listed_plug, listed_rattle }
import ./people { invited }

fn current_pick(office: BrowserTab) -> List<Text> { office.texts(css(".picking li > div > *")) }

// ## The desk's screen

test "the desk's screen shows the latest pick and who made it, and anyone there takes it back"
    with scenarios, test_tabs {
  play(() => {
    (guide, ann, (una, _)) = (three_check_lamp(), joined("ann"), invited("una", :technician))
    id = case_with(ann, guide.id, [])
    (toms, unas) = (guide.tom.open_tab("/desk/{id}"), una.open_tab("/desk/{id}"))
    expect toms.texts(css(".picking optgroup option")) == [listed_plug, listed_rattle, listed_click]
    expect current_pick(toms).is_empty() and toms.is_disabled("Pick it")
    on_page.pick(toms, listed_rattle)
    expect current_pick(toms) == [listed_rattle, "Picked by tom"]

    on_page.pick(unas, listed_click)
    expect becomes_true(15s, () => current_pick(toms) == [listed_click, "Picked by una"])
    toms.click("Take it back")
    expect current_pick(toms).is_empty() and offered(ann, id) == "{plug} (nobody)"
  })
}

test "the desk's screen says why a pick is refused, and why one is waiting"
    with scenarios, test_tabs {
  play(() => {
    (guide, ann) = (three_check_lamp(), joined("ann"))
    id = case_with(ann, guide.id, [:yes])
    office = guide.tom.open_tab("/desk/{id}")
    guide.set_check_retired(guide.check_ids[rattle], true)
    on_page.pick(office, listed_rattle)
    expect office.has_text(css(".picking form"), "That check is retired.")
    on_page.pick(office, listed_click)
    expect office.texts(css(`optgroup[label="Can't be offered"] option`))
      == [listed_plug, listed_rattle]

    reason = match each(0..3) {
      0 => {
        guide.set_check_retired(guide.check_ids[click], true)
        "That check is retired."
      }
      1 => {
        by_call.correct(ann, id, 0, :no)
        "That check can't tell the remaining suspects apart."
      }
      else => {
        ann.send(Server.cases.report_fix(id, guide.fix("Dead bulb"), true))
        "A fix is working."
      }
    }

    wait(15s)
    expect current_pick(office) == [listed_click, "Picked by tom", "It's waiting. {reason}"]
  })
}

test "a pick doesn't stop another technician's confirmation, and an ended case shows none"
    with scenarios, test_tabs {
  play(() => {
    (guide, ann) = (three_check_lamp(), joined("ann"))
    id = case_with(ann, guide.id, [])
    unas = invited("una", :technician).0.open_tab("/desk/{id}")
    by_call.pick(guide, id, click)
    wait(each(0s, 1m))  // Her screen may have heard by now.
    unas.type("Real fault", "Blown fuse")
    on_page.end_case(unas, is_confirming: true)
    expect counts(guide) == [0, 0, 1, 0] and unas.count(css(".picking")) == 0
  })
}

// ## Her screen

fn card(home: BrowserTab) -> List<Text> { home.texts(css("#question, .suggested")) }

const notice =
  "This is a different check, and no answer to the last one was saved. Have another look."

test "her open screen offers a pick with its technician's name, and her answer uses it up"
    with scenarios, test_tabs {
  play(() => {
    (guide, ann, bo) = (three_check_lamp(), joined("ann"), joined("bo"))
    id = case_with(ann, guide.id, [])
    (home, office) = (ann.open_tab("/cases/{id}"), guide.tom.open_tab("/desk/{id}"))
    other_home = bo.open_tab("/cases/{case_with(bo, guide.id, [])}")
    on_page.pick(office, listed_click)
    expect becomes_true(15s, () => card(home) == ["Suggested by tom", click])
    expect home.texts(css(".suspect .number")) == ["25%", "25%", "25%", "25%"]
    expect home.is_visible("Nothing yet.") and home.is_visible("In progress")

    on_page.answer(home, "Yes")
    expect chances(ann, id) == ["Unplugged 33%", "Dead bulb 33%", "Blown fuse 33%"]
    expect card(home) == [plug] and not home.is_visible(notice)
    wait(15s)
    expect current_pick(office).is_empty() and card(other_home) == [plug]
    on_page.answer(home, "Yes")
    expect card(home) == [rattle]
  })
}

test "her screen follows picks that come and go, and she declines the last"
    with scenarios, test_tabs {
  play(() => {
    (guide, ann, (una, _)) = (three_check_lamp(), joined("ann"), invited("una", :technician))
    id = case_with(ann, guide.id, [])
    (home, office) = (ann.open_tab("/cases/{id}"), guide.tom.open_tab("/desk/{id}"))
    on_page.pick(office, listed_rattle)
    una.send(pick_call(guide, id, click))
    wait(15s)
    expect card(home) == ["Suggested by una", click]
    office.click("Take it back")
    expect becomes_true(15s, () => card(home) == [plug])

    on_page.pick(office, listed_click)
    expect becomes_true(15s, () => card(home) == ["Suggested by tom", click])
    on_page.answer(home, "I'd rather not")
    expect home.texts(css(".tried li span")) == [click, "Declined"]
    expect home.is_visible("4 of 4 suspects left") and card(home) == [plug]
  })
}

test "if a pick replaces her check, her answer to that isn't saved, and she's asked to look again"
    with scenarios, test_tabs {
  play(() => {
    (guide, ann, is_sent) = (three_check_lamp(), joined("ann"), each(true, false))
    id = case_with(ann, guide.id, [])
    home = ann.open_tab("/cases/{id}")
    home.click(css("label", text: "Yes"))
    if is_sent {
      home.set_network(:late_request(each(100ms, 5s)))
      home.click("Continue")
    }

    by_call.pick(guide, id, rattle)
    wait(30s)
    home.set_network(:ok)
    expect shown(ann, id).tried.is_empty() and card(home) == ["Suggested by tom", rattle]
    expect home.is_visible(notice) and home.is_disabled("Continue")

    on_page.answer(home, "No")
    expect home.texts(css(".tried small")) == ["Ruled out: Dead bulb"] and card(home) == [plug]
    on_page.answer(home, "Yes")
    expect chances(ann, id) == ["Blown fuse 50%", "Broken switch 50%"] and card(home) == [click]
  })
}

test "after a rewording, her first answer to a pick is taken, unless it's the reworded check"
    with scenarios, test_tabs {
  play(() => {
    (guide, ann, picked) = (three_check_lamp(), joined("ann"), each(plug, click))
    id = case_with(ann, guide.id, [])
    home = ann.open_tab("/cases/{id}")
    guide.reword(guide.check_ids[plug], "Is it unplugged?", :swap)
    wait(each(0s, 15s))
    by_call.pick(guide, id, picked)
    wait(15s)
    expect home.is_visible(notice) == (picked == click)
    on_page.answer(home, "No")
    expect shown(ann, id).tried.size == if picked == click { 1 } else { 0 }
  })
}

test "picking the check that she's on, or the one after her reply, doesn't interrupt her"
    with scenarios, test_tabs {
  play(() => {
    (guide, ann) = (three_check_lamp(), joined("ann"))
    id = case_with(ann, guide.id, [])
    home = ann.open_tab("/cases/{id}")
    home.click(css("label", text: "Yes"))
    by_call.pick(guide, id, plug)
    expect becomes_true(15s, () => card(home) == ["Suggested by tom", plug])
    expect not home.is_visible(notice)

    home.set_network(:lost_reply(1))
    home.click("Continue")
    expect shown(ann, id).tried.size == 1
    by_call.pick(guide, id, click)
    wait(45s)
    expect card(home) == ["Suggested by tom", click] and not home.is_visible(notice)
  })
}

test "her next answer is stopped if the pick on her screen is reworded, retired or taken back"
    with scenarios, test_tabs {
  play(() => {
    (guide, ann) = (three_check_lamp(), joined("ann"))
    id = case_with(ann, guide.id, [])
    (home, office) = (ann.open_tab("/cases/{id}"), guide.tom.open_tab("/desk/{id}"))
    on_page.pick(office, listed_click)
    wait(15s)
    match each(0..3) {
      0 => guide.reword(guide.check_ids[click], "Is the switch silent?", :swap)
      1 => guide.set_check_retired(guide.check_ids[click], true)
      else => office.click("Take it back")
    }

    wait(1m)
    on_page.answer(home, "Yes")
    expect shown(ann, id).tried.is_empty() and home.screen().contains("That wasn't saved")
    on_page.answer(home, "Yes")
    expect shown(ann, id).tried.size == 1
  })
}
