import test_tabs { css }
import server/scenarios
import ./guides
import ./knowledge { GuideDetails }
import ./lamp { click, four_check_lamp, plug }
import ./main { play }
import ./people { invited }

test "a guide isn't published until a check separates two of its faults" with scenarios {
  play(() => {
    (tom, _) = invited("tom", :technician)
    id = tom.send(Server.guides.add(GuideDetails { machine: "Lamp", summary: "" }))
    expect tom.send(Server.publishing.set_published(id, true)) fails e
      and e.message.starts_with("First add a check")
  })
}

test "a technician is told of current faults that no check tells apart" with scenarios, test_tabs {
  play(() => {
    guide = four_check_lamp()
    guide.set_result(guide.check_ids[click], "Blown fuse", :either)
    tab = guide.tom.open_tab("/guides/{guide.id}")
    expect tab.texts(css(".alert li")) == ["Blown fuse and Broken switch"]
    expect tab.texts(css(".stats dd")) == ["4", "4", "0", plug]

    tab.click("Actions for Blown fuse")
    tab.click("Retire")
    expect tab.count(css(".alert")) == 0
    expect tab.texts(css(".stats dd")) == ["3", "4", "0", plug]
  })
}

test "the sample tells all its faults apart, and is a draft until it's published"
    with scenarios, test_tabs {
  play(() => {
    tab = invited("tom", :technician).0.open_tab("/guides")
    tab.click("Add a sample guide")
    expect tab.is_visible("Paper jam") and tab.count(css(".alert")) == 0
    expect tab.is_visible("Draft")
    tab.click("Publish")
    tab.click("All guides")
    expect tab.is_visible("Published")
  })
}

// Each new fault looks like the four old ones and the other new one, which makes nine pairs.
test "a long list of faults that look alike is cut short" with scenarios, test_tabs {
  play(() => {
    var guide = four_check_lamp()
    for name in ["Loose wire", "Power cut"] { guide.add_fault(name) }
    lines = guide.tom.open_tab("/guides/{guide.id}").texts(css(".alert li"))
    expect lines.size == 6 and lines[0] == "Unplugged and Loose wire" and lines[5] == "4 more pairs"
  })
}
