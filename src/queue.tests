import test_tabs { css }
import server/scenarios { wait }
import ./account { joined }
import ./by_call { case_with }
import ./cases
import ./lamp { four_check_lamp }
import ./main { play }

test "the desk lists unsolved cases by need and then by age, apart from ended ones"
    with scenarios, test_tabs {
  play(() => {
    (guide, ann, bo) = (four_check_lamp(), joined("ann"), joined("bo"))
    tab = guide.tom.open_tab("/desk")
    expect tab.is_visible("No case is unsolved.")

    _ = case_with(bo, guide.id, [])
    wait(1m)
    _ = case_with(ann, guide.id, [:yes, :no])
    ann.send(Server.cases.report_fix(case_with(ann, guide.id, [:no]), guide.fix("Unplugged"), true))
    bo.send(Server.cases.ask_for_help(case_with(bo, guide.id, [:yes, :declined, :declined])))
    for customer in [ann, bo] {
      customer.send(Server.cases.close(case_with(customer, guide.id, [])))
    }

    tab.reload()
    expect tab.texts(css(".row-link")) == ["bo", "ann", "bo", "ann"]
    expect tab.texts(css(".case-status"))
      == ["Needs a technician", "Fixed, to be confirmed", "In progress", "In progress"]
    expect tab.texts(css("td:nth-child(4)"))
      == ["3 suspects left", "Probably: Unplugged", "4 suspects left", "2 suspects left"]
    expect tab.texts(css("td:nth-child(5)")) == ["3", "1", "0", "2"]
    expect tab.texts(css("nav .badge")) == ["2"]

    tab.click("Recently ended")
    expect tab.texts(css(".row-link")) == ["bo", "ann"]
    expect tab.texts(css(".case-status")) == ["Closed", "Closed"]
  })
}

test "a customer who goes to the desk is turned away" with scenarios, test_tabs {
  play(() => {
    (guide, ann) = (four_check_lamp(), joined("ann"))
    id = case_with(ann, guide.id, [])
    expect guide.tom.send(Server.queue.waiting_count()) == 0
    expect ann.open_tab("/desk").is_visible("Back to the start")
    expect ann.open_tab("/desk/{id}").is_visible("Back to the start")
  })
}
