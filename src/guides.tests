import test_tabs { css }
import server/scenarios
import ./account { joined }
import ./checks
import ./faults
import ./knowledge { CheckDetails, FaultDetails }
import ./lamp { Lamp, published_lamp }
import ./main { play }
import ./people { invited }

test "a technician adds guides, but only one for each machine" with scenarios, test_tabs {
  play(() => {
    tab = invited("tom", :technician).0.open_tab("/guides")
    expect tab.is_visible("No guides yet")
    for machine in ["Lamp", "Kettle", "lamp"] {
      tab.visit("/guides")
      tab.click("New guide")
      tab.type("Machine", machine)
      tab.click("Create guide")
    }

    expect tab.is_visible("That machine already has a guide.")
    tab.click("Cancel")
    expect tab.texts(css(".tile h2")) == ["Kettle", "Lamp"]
  })
}

test "a customer can't list or add guides" with scenarios {
  play(() => {
    ann = joined("ann")
    expect ann.send(Server.guides.list()) fails e and e.kind is :forbidden
    adding = Server.guides.add(GuideDetails { machine: "Lamp", summary: "" })
    expect ann.send(adding) fails e and e.kind is :forbidden
  })
}

test "a guide is renamed, unless someone else has changed it meanwhile" with scenarios, test_tabs {
  play(() => {
    (tom, _) = invited("tom", :technician)
    lamp = GuideDetails { machine: "Lamp", summary: "" }
    id = tom.send(Server.guides.add(lamp))
    tab = tom.open_tab("/guides/{id}")
    tab.click("Edit guide")
    tab.type("Machine", "Desk lamp")
    tab.click("Save")
    expect tab.texts(css("h1")) == ["Desk lamp"]

    late = Edit.of(lamp, GuideDetails { ..lamp, machine: "Torch" })
    expect tom.send(Server.guides.update(id, late)) fails e and e.code == "changed_elsewhere"
  })
}

test "a guide, a fault or a check can't be renamed to match another" with scenarios {
  play(() => {
    Lamp { tom, id, .. } = published_lamp()
    kettle = GuideDetails { machine: "Kettle", summary: "" }
    kettle_id = tom.send(Server.guides.add(kettle))
    to_lamp = Edit.of(kettle, GuideDetails { ..kettle, machine: " LAMP " })
    expect tom.send(Server.guides.update(kettle_id, to_lamp)) fails e
      and e.message == "That machine already has a guide."

    fault = copy tom.send(Server.faults.list(id))[0]
    to_bulb = Edit.of(fault.details, FaultDetails { ..fault.details, name: "dead bulb" })
    expect tom.send(Server.faults.update(id, fault.id, to_bulb)) fails e
      and e.message == "This guide already has that fault."

    check = copy tom.send(Server.checks.list(id))[0]
    to_plug =
      Edit.of(check.details, CheckDetails { ..check.details, question: "is it plugged in?" })
    expect tom.send(Server.checks.update(id, check.id, to_plug)) fails e
      and e.message == "This guide already asks that."
  })
}
