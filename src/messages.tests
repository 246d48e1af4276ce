import test_tabs { css }
import server/scenarios { becomes_true }
import ./account { joined }
import ./by_call { case_with, shown }
import ./cases
import ./lamp { four_check_lamp }
import ./main { play }
import ./on_page
import ./queue

test "a customer's message brings a technician, whose reply she sees" with scenarios, test_tabs {
  play(() => {
    (guide, ann) = (four_check_lamp(), joined("ann"))
    home = ann.open_tab("/cases/{case_with(ann, guide.id, [])}")
    on_page.write(home, "It smells hot.")
    expect home.is_visible("Needs a technician") and home.value("Your message") == ""

    office = guide.tom.open_tab("/desk")
    expect office.is_visible("Unanswered")
    office.click("ann")
    on_page.write(office, "Unplug it now.")
    office.click("All cases")
    expect not office.is_visible("Unanswered")

    expect becomes_true(15s, () => home.is_visible("Unplug it now."))
    expect home.texts(css(".message strong, .message .badge, .message p"))
      == ["ann", "It smells hot.", "tom", "Help desk", "Unplug it now."]
  })
}

test "a message brings a technician, whether she says that the problem is back before it or after"
    with scenarios {
  play(() => {
    (guide, ann) = (four_check_lamp(), joined("ann"))
    (id, bulb) = (case_with(ann, guide.id, []), guide.fix("Dead bulb"))
    ann.send(Server.cases.report_fix(id, bulb, true))
    writing = Server.messages.send_to_desk(id, "It has gone out again. Please help.")
    relapse = Server.cases.report_relapse(id, bulb.value)
    order = if each(true, false) { [relapse, writing] } else { [writing, relapse] }
    for call in order { ann.send(call) }
    expect shown(ann, id).status is :needs_help
    expect guide.tom.send(Server.queue.waiting_count()) == 1
  })
}

test "a stranger can't read or write messages, and nobody writes once a case has ended"
    with scenarios {
  play(() => {
    (guide, ann, bo) = (four_check_lamp(), joined("ann"), joined("bo"))
    id = case_with(ann, guide.id, [])
    (asking, replying) =
      (Server.messages.send_to_desk(id, "Help!"), Server.messages.send_to_customer(id, "Hello."))
    ann.send(asking)
    expect bo.send(Server.messages.list(id)) fails e and e.kind is :not_found
    expect bo.send(asking) fails e and e.kind is :not_found
    expect bo.send(replying) fails e and e.kind is :forbidden

    ann.send(Server.cases.close(id))
    expect ann.send(asking) fails e and e.message.contains("already closed")
    expect guide.tom.send(replying) fails e and e.message.contains("already closed")
    expect ann.send(Server.messages.list(id)).size == 1
    expect ann.send(Server.messages.list(case_with(ann, guide.id, []))).is_empty()
  })
}

test "a customer can't bury a case in messages, and the desk can still answer her" with scenarios {
  set_time_limit(5m)
  play(() => {
    (guide, ann) = (four_check_lamp(), joined("ann"))
    id = case_with(ann, guide.id, [])
    writing = Server.messages.send_to_desk(id, "Hello?")
    for _ in 0..500 { ann.send(writing) }
    expect ann.send(writing) fails e and e.message.starts_with("This case has 500 messages")

    guide.tom.send(Server.messages.send_to_customer(id, "We'll ring you."))
    expect ann.send(Server.messages.list(id)).size == 501
    ann.send(Server.messages.send_to_desk(case_with(ann, guide.id, []), "Hello again."))
  })
}
