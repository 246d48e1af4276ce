import random
import test_tabs { css }
import unicode
import server/scenarios
import ./account { joined }
import ./by_call { case_with, shown }
import ./checks
import ./faults
import ./knowledge { CheckDetails, FaultDetails }
import ./lamp { Lamp, four_check_lamp, plug }
import ./main { play }
import ./people { invited }

test "a technician adds guides, but only one for each machine" with scenarios, test_tabs {
  play(() => {
    tab = invited("tom", :technician).0.open_tab("/guides")
    expect tab.is_visible("No guides yet")
    for machine in ["Lamp", "Kettle", "lamp"] {
      tab.visit("/guides")
      tab.click("New guide")
      tab.type("Machine", machine)
      tab.click("Create guide")
    }

    expect tab.is_visible("That machine already has a guide.")
    tab.click("Cancel")
    expect tab.texts(css(".tile h2")) == ["Kettle", "Lamp"]
  })
}

test "a customer can't list or add guides" with scenarios {
  play(() => {
    ann = joined("ann")
    expect ann.send(Server.guides.list()) fails e and e.kind is :forbidden
    adding = Server.guides.add(GuideDetails { machine: "Lamp", summary: "" })
    expect ann.send(adding) fails e and e.kind is :forbidden
  })
}

test "a guide is renamed, unless someone else has changed it meanwhile" with scenarios, test_tabs {
  play(() => {
    (tom, _) = invited("tom", :technician)
    lamp = GuideDetails { machine: "Lamp", summary: "" }
    id = tom.send(Server.guides.add(lamp))
    tab = tom.open_tab("/guides/{id}")
    tab.click("Edit guide")
    tab.type("Machine", "Desk lamp")
    tab.click("Save")
    expect tab.texts(css("h1")) == ["Desk lamp"]

    late = Edit.of(lamp, GuideDetails { ..lamp, machine: "Torch" })
    expect tom.send(Server.guides.update(id, late)) fails e and e.code == "changed_elsewhere"
  })
}

test "a guide, a fault or a check can't be renamed to match another" with scenarios {
  play(() => {
    guide = four_check_lamp()
    Lamp { tom, id, .. } = guide
    kettle = GuideDetails { machine: "Kettle", summary: "" }
    kettle_id = tom.send(Server.guides.add(kettle))
    to_lamp = Edit.of(kettle, GuideDetails { ..kettle, machine: " LAMP " })
    expect tom.send(Server.guides.update(kettle_id, to_lamp)) fails e
      and e.message == "That machine already has a guide."

    fault = copy tom.send(Server.faults.list(id))[0]
    to_bulb = Edit.of(fault.details, FaultDetails { ..fault.details, name: "dead bulb" })
    expect tom.send(Server.faults.update(id, fault.id, to_bulb)) fails e
      and e.message == "This guide already has that fault."

    expect guide.reword(guide.check_ids["Is the shade dusty?"], "is it plugged in?", :keep) fails e
      and e.message == "This guide already asks that."
  })
}

// The same words to a reader, as they might be typed again, or pasted from a manual.
fn retyped(text: Str, seed: u64) -> Text {
  gaps: [Str] = [" ", "  ", "\t", "\u{a0}", " \u{202f}"]
  unseen: [Str] = ["\u{ad}", "\u{200b}", "\u{200e}", "\u{2060}", "\u{feff}"]
  var dice = random.new(seed), typed = ""
  for c in " {text} ".chars {
    if dice.below(8) == 0 { typed.add(unseen[dice.below(unseen.size)]) }
    if c == ' ' {
      typed.add(gaps[dice.below(gaps.size)])
    } else {
      typed.push_char(if dice.below(4) == 0 { unicode.upper_char(c) } else { c })
    }
  }

  typed
}

test "words that read the same never make a second guide, fault or check" (seed: u64)
    with scenarios {
  set_time_limit(5m)
  play(() => {
    var guide = four_check_lamp()
    (tom, ann, question) = (copy guide.tom, joined("ann"), retyped(plug, seed))
    _ = tom.send(Server.guides.add(GuideDetails { machine: "Desk fan", summary: "" }))
    for twin in [
      Server.guides.add(GuideDetails { machine: retyped("Desk fan", seed), summary: "" }),
      Server.faults.add(guide.id, FaultDetails { name: retyped("Dead bulb", seed), fix: "" }),
      Server.checks.add(guide.id, CheckDetails { question, instructions: "", minutes: 1 }),
    ] {
      expect tom.send(twin) fails e and e.message.contains("already")
    }

    declined = shown(ann, case_with(ann, guide.id, [:declined]))
    plug_id = declined.tried[0].check_id
    guide.set_check_retired(plug_id, true)
    expect guide.add_check(question, 1, []) fails e and e.message.contains("Restore it")
    guide.reword(plug_id, "Is the plug in?", :keep)
    guide.add_check(question, 1, [:no, :yes, :yes, :yes])
    expect shown(ann, declined.id) == declined
  })
}
