// A technician rewrites a fix that customers have read or tried.
import test_tabs { css }
import server/scenarios { wait }
import ./account { joined }
import ./cases { case_with }
import ./lamp { three_fault_lamp }
import ./main { play }

test "a failed fix keeps its words, and its new ones are offered as untried"
    with scenarios, test_tabs {
  play(() => {
    (guide, ann) = (three_fault_lamp(), joined("ann"))
    id = case_with(ann, guide.id, [:yes, :yes])
    (home, office) = (ann.open_tab("/cases/{id}"), guide.tom.open_tab("/desk/{id}"))
    home.click("That didn't help")
    expect home.is_visible("Needs a technician")
    guide.rewrite_fix("Dead bulb", "Replace the bulb.")
    wait(1m)
    for tab in [home, office] {
      expect not tab.is_visible("Fix didn't help") and tab.is_visible("Needs a technician")
      expect tab.texts(css(".tried-fix small, .tried-fix .badge"))
        == ["Tighten the bulb.", "Didn't help"]
    }

    expect ann.send(Server.cases.mine())[0].finding == "Probably: Dead bulb"
    expect home.texts(css(".spotlight .written")) == ["Replace the bulb."]
    home.click("That fixed it")
    wait(1m)
    for tab in [home, office] {
      expect tab.is_visible("Fixed, to be confirmed")
      expect tab.texts(css(".tried-fix small, .tried-fix .badge"))
        == ["Tighten the bulb.", "Didn't help", "Replace the bulb.", "Worked"]
    }
  })
}
