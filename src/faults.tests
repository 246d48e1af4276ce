import test_tabs { css }
import server/scenarios
import ./guides
import ./knowledge { GuideDetails }
import ./main { play }
import ./people { invited }

test "a technician adds, edits, retires and restores a fault" with scenarios, test_tabs {
  play(() => {
    (tom, _) = invited("tom", :technician)
    id = tom.send(Server.guides.add(GuideDetails { machine: "Lamp", summary: "" }))
    tab = tom.open_tab("/guides/{id}")
    for name in ["Dead bulb", "dead BULB"] {
      tab.click("Add a fault")
      tab.type("Fault name", name)
      tab.click("Add")
    }

    expect tab.is_visible("This guide already has that fault.")
    tab.click("Cancel")

    tab.click("Actions for Dead bulb")
    tab.click("Edit")
    tab.type("How to fix it", "Fit a new one.")
    tab.click("Save")
    expect tab.texts(css(".two-lines > *")) == ["Dead bulb", "Fit a new one."]

    tab.click("Actions for Dead bulb")
    tab.click("Retire")
    expect tab.is_visible("Retired")
    tab.click("Actions for Dead bulb")
    tab.click("Restore")
    expect not tab.is_visible("Retired")
  })
}
