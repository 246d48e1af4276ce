import test_tabs { css }
import server/scenarios
import ./account { joined }
import ./main { play }
import ./people { invited }

test "a technician adds guides, but only one for each machine" with scenarios, test_tabs {
  play(() => {
    tab = invited("tom", :technician).0.open_tab("/guides")
    expect tab.is_visible("No guides yet")
    for machine in ["Lamp", "Kettle", "lamp"] {
      tab.visit("/guides")
      tab.click("New guide")
      tab.type("Machine", machine)
      tab.click("Create guide")
    }

    expect tab.is_visible("That machine already has a guide.")
    tab.click("Cancel")
    expect tab.texts(css(".tile h2")) == ["Kettle", "Lamp"]
  })
}

test "a customer can't list or add guides" with scenarios {
  play(() => {
    ann = joined("ann")
    expect ann.send(Server.guides.list()) fails e and e.kind is :forbidden
    adding = Server.guides.add(GuideDetails { machine: "Lamp", summary: "" })
    expect ann.send(adding) fails e and e.kind is :forbidden
  })
}
