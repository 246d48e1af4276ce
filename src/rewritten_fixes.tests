// A technician rewrites a fix that customers have read or tried.
import test_tabs { css }
import server/scenarios { wait }
import ./account { joined }
import ./by_call { case_with, shown }
import ./cases
import ./diagnosis { Reply }
import ./lamp { click, three_check_lamp, three_fault_lamp }
import ./main { play }
import ./on_page { card_title, is_stopped, tried_fixes }

test "a failed fix keeps its words, and its new ones are offered as untried"
    with scenarios, test_tabs {
  play(() => {
    (guide, ann) = (three_fault_lamp(), joined("ann"))
    id = case_with(ann, guide.id, [:yes, :yes])
    (home, office) = (ann.open_tab("/cases/{id}"), guide.tom.open_tab("/desk/{id}"))
    home.click("That didn't help")
    expect home.is_visible("Needs a technician")
    guide.rewrite_fix("Dead bulb", "Replace the bulb.")
    wait(1m)
    for tab in [home, office] {
      expect not tab.is_visible("Fix didn't help") and tab.is_visible("Needs a technician")
      expect tried_fixes(tab) == ["Tighten the bulb.", "Didn't help"]
    }

    expect ann.send(Server.cases.mine())[0].finding == "Probably: Dead bulb"
    expect home.texts(css(".spotlight .written")) == ["Replace the bulb."]

    // This screen showed her the old words, so she's stopped once, even if she clicks twice.
    home.double_click("That fixed it")
    expect home.is_visible("Needs a technician") and is_stopped(home)
    home.click("That fixed it")
    wait(1m)
    for tab in [home, office] {
      expect tab.is_visible("Fixed, to be confirmed")
      expect tried_fixes(tab) == ["Tighten the bulb.", "Didn't help", "Replace the bulb.", "Worked"]
    }
  })
}

test "a problem that comes back is about the words that had worked" with scenarios, test_tabs {
  play(() => {
    (guide, bo) = (three_fault_lamp(), joined("bo"))
    id = case_with(bo, guide.id, [:yes, :yes])
    home = bo.open_tab("/cases/{id}")
    home.click("That fixed it")
    wait(1m)
    guide.rewrite_fix("Dead bulb", "Replace the bulb.")
    wait(each(0s, 1m))  // His page may have heard of the edit.
    office = guide.tom.open_tab("/desk/{id}")
    for tab in [home, office] {
      expect tab.is_visible("Fixed, to be confirmed")
      expect tried_fixes(tab) == ["Tighten the bulb.", "Worked"]
    }

    expect office.value("Real fault") == guide.fault_ids["Dead bulb"]
    home.click("The problem is back")
    expect tried_fixes(home) == ["Tighten the bulb.", "Didn't help"]
    expect home.texts(css(".spotlight .written")) == ["Replace the bulb."]
    expect home.is_visible("In progress")
  })
}

test "a problem that's reported again from a screen that's behind is taken, and changes nothing"
    with scenarios {
  play(() => {
    (guide, bo) = (three_fault_lamp(), joined("bo"))
    id = case_with(bo, guide.id, [])
    bo.send(Server.cases.report_fix(id, guide.fix("Dead bulb"), true))
    relapse = Server.cases.report_relapse(id, shown(bo, id).working_fix?.fix else never)
    bo.send(relapse)
    if each(false, true) {
      bo.send(Server.cases.report_fix(id, guide.fix("Blown fuse"), true))
    }

    before = shown(bo, id)
    bo.send(relapse)
    expect shown(bo, id) == before
  })
}

test "a report on words that have just been replaced is stopped" with scenarios, test_tabs {
  set_time_limit(5m)
  play(() => {
    (guide, ann) = (three_fault_lamp(), joined("ann"))
    (button, is_hunch) = (each("That didn't help", "That fixed it"), each(false, true))
    id = case_with(ann, guide.id, List.filled(if is_hunch { 0 } else { 2 }, Reply.yes))
    home = ann.open_tab("/cases/{id}")
    if is_hunch { home.click("See the fix for Dead bulb") }
    guide.rewrite_fix("Dead bulb", "Replace the bulb.")
    before = shown(ann, id)
    wait(each(0s, 1m))  // Her page may have heard of the edit.
    home.click(button)
    expect shown(ann, id) == before and home.screen().contains("wasn't saved")

    wait(5s)
    home.click(button)
    expect tried_fixes(home)
      == ["Replace the bulb.", if button == "That fixed it" { "Worked" } else { "Didn't help" }]
  })
}

test "a customer who was away trying a fix doesn't report on the one that took its place"
    with scenarios, test_tabs {
  play(() => {
    (guide, ann) = (three_fault_lamp(), joined("ann"))
    home = ann.open_tab("/cases/{case_with(ann, guide.id, [:yes, :declined])}")
    home.click("That didn't help")
    expect card_title(home) == ["Blown fuse"] and home.is_focused(css(".spotlight h2"))
    wait(1m)
    guide.rewrite_fix("Dead bulb", "Replace the bulb.")
    wait(1m)
    home.click("That fixed it")
    expect home.is_visible("In progress") and home.screen().contains("wasn't saved")
  })
}

test "a fix that's changed back leaves the status alone, and she isn't told that help is coming"
    with scenarios, test_tabs {
  play(() => {
    (guide, bo) = (three_fault_lamp(), joined("bo"))
    (id, fix) = (case_with(bo, guide.id, [:yes, :yes]), guide.fix("Dead bulb"))
    bo.send(Server.cases.report_fix(id, fix, true))
    guide.rewrite_fix("Dead bulb", "Replace the bulb.")
    bo.send(Server.cases.report_relapse(id, fix.value))
    guide.rewrite_fix("Dead bulb", "tighten  the bulb.")
    home = bo.open_tab("/cases/{id}")
    expect home.is_visible("In progress")
    expect card_title(home) == ["You've tried every fix that we have"]
    home.click("Ask a technician")
    expect card_title(home) == ["A technician will take it from here"]
  })
}

// ## Words that she didn't try

test "a fix that was rewritten on her card stops her report under “See the fix”"
    with scenarios, test_tabs {
  play(() => {
    (guide, ann) = (three_check_lamp(), joined("ann"))
    home = ann.open_tab("/cases/{case_with(ann, guide.id, [:no])}")
    guide.rewrite_fix("Unplugged", "Try another socket.")
    wait(15s)
    home.click("See the fix for Unplugged")
    on_page.report_in_dialog(home, "That didn't help")
    expect tried_fixes(home).is_empty() and home.is_visible("In progress") and is_stopped(home)

    if each(true, false) {
      on_page.report_in_dialog(home, "That didn't help")
    } else {
      home.click("Back to the case")
      home.click("That didn't help")
    }

    expect tried_fixes(home) == ["Try another socket.", "Didn't help"]
    expect home.is_visible("Needs a technician") and not is_stopped(home)
  })
}

test "a rewritten fix stops her if she had read it under “See the fix”, but not if she never saw it"
    with scenarios, test_tabs {
  play(() => {
    (guide, ann) = (three_check_lamp(), joined("ann"))
    home = ann.open_tab("/cases/{case_with(ann, guide.id, [])}")
    home.click("See the fix for Dead bulb")
    home.click("Back to the case")
    guide.rewrite_fix("Dead bulb", "Replace the bulb.")
    guide.rewrite_fix("Blown fuse", "Call an electrician.")
    wait(15s)
    home.click("See the fix for Blown fuse")
    home.click("That didn't help")
    expect tried_fixes(home) == ["Call an electrician.", "Didn't help"]

    home.click("See the fix for Dead bulb")
    home.click("That fixed it")
    expect home.is_visible("In progress") and is_stopped(home)
    home.click("That fixed it")
    expect tried_fixes(home)[2..] == ["Replace the bulb.", "Worked"]
  })
}

test "a report on another fix doesn't take her past the one that was rewritten on her card"
    with scenarios, test_tabs {
  play(() => {
    (guide, ann) = (three_check_lamp(), joined("ann"))
    home = ann.open_tab("/cases/{case_with(ann, guide.id, [:declined, :declined, :declined])}")
    guide.rewrite_fix("Unplugged", "Try another socket.")
    wait(11m)
    home.click("See the fix for Dead bulb")
    on_page.report_in_dialog(home, "That didn't help")
    home.click("That didn't help")
    expect tried_fixes(home) == ["The fix for Dead bulb.", "Didn't help"] and is_stopped(home)

    home.click("That didn't help")
    expect card_title(home) == ["Blown fuse"]
    home.click("That didn't help")
    expect tried_fixes(home) == [
      "The fix for Dead bulb.", "Didn't help",
      "Try another socket.", "Didn't help",
      "The fix for Blown fuse.", "Didn't help",
    ]
  })
}

test "a check that took her card's place for a while doesn't take her past a rewritten fix"
    with scenarios, test_tabs {
  play(() => {
    (guide, ann) = (three_check_lamp(), joined("ann"))
    click_id = guide.check_ids[click]
    guide.set_check_retired(click_id, true)
    home = ann.open_tab("/cases/{case_with(ann, guide.id, [:yes, :no])}")
    guide.set_check_retired(click_id, false)
    wait(15s)
    guide.rewrite_fix("Blown fuse", "Call an electrician.")
    wait(15s)
    guide.set_check_retired(click_id, true)
    wait(15s)
    home.click("That didn't help")
    expect tried_fixes(home).is_empty() and is_stopped(home)

    home.click("That didn't help")
    expect tried_fixes(home) == ["Call an electrician.", "Didn't help"]
    expect card_title(home) == ["Broken switch"]
  })
}
