// Makes a technician look again at a case that has moved on, before he confirms or closes it.
import calls { CallError, Seen }
import ../../src/case_file { MessageText }
import ../../src/case_view { CaseView, Standing }
import ../../src/messages { ShownMessage }

const status_changed = "That wasn't saved, because the status has changed. Have another look first."

pub helper watching_desk(case: CaseView, thread: List<ShownMessage>) {
  // The case when he last had to look, and his own messages since. The server refuses any other
  // than the latest, but can't tell if the status has changed and then changed back.
  var read = case.standing
  var has_status_changed = false
  var stops = 0
  var own_text: Text? = none  // until the screen shows it
  var is_writing = false

  task look_again {
    restart on @stops

    @read = case.standing
    @has_status_changed = false
    @own_text = none
  }

  task notice_status {
    restart on case.standing.progress

    if case.standing.progress != @read.progress { @has_status_changed = true }
  }

  task count_own_message {
    restart on thread.size

    next = thread.get(@read.messages_sent) else return
    if next.text == @own_text and (case.is_own or not next.is_from_customer) {
      @read.messages_sent += 1
      @own_text = none
    }
  }

  pub fn write(text: MessageText) {
    @is_writing = true
    on_exit(() => @is_writing = false)

    @own_text = text
    await Server.messages.send_to_customer(case.id, text) catch failure {
      if failure.kind is not :uncertain { @own_text = none }
      fail failure
    }
  }

  pub fn end_case(send: fn(Seen<Standing>) fails CallError) {
    await until not @is_writing
    if @has_status_changed {
      @stops += 1
      fail calls.invalid(status_changed)
    }

    // allow(unchecked-edit): no refresh changes `read`.
    await send(Seen.of(@read)) catch refusal {
      if refusal.code == "changed_elsewhere" { @stops += 1 }
      fail refusal
    }
  }
}
