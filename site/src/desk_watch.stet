// Makes a technician look again at a case that has moved on, before he confirms or closes it.
import calls { CallError, Seen }
import ../../src/case_file { MessageText }
import ../../src/case_view { Standing }
import ../../src/messages

const status_changed = "That wasn't saved, because the status has changed. Have another look first."

pub helper watching_desk(standing: Standing) {
  // The case when he last had to look, and his own messages since. The server refuses any other
  // than the latest, but can't tell if the status has changed and then changed back.
  var read = standing
  var has_status_changed = false
  var stops = 0
  var is_writing = false

  task look_again {
    restart on @stops

    @read = standing
    @has_status_changed = false
  }

  task notice_status {
    restart on standing.progress

    if standing.progress != @read.progress { @has_status_changed = true }
  }

  pub fn write(text: MessageText) {
    @is_writing = true
    on_exit(() => @is_writing = false)

    // If he's stopped while this waits, `read` may come to include it.
    with_this = @read.messages_sent + 1
    await Server.messages.send_to_customer(standing.case_id, text)
    @read.messages_sent = max(@read.messages_sent, with_this)
  }

  pub fn end_case(send: fn(Seen<Standing>) fails CallError) {
    await until not @is_writing
    if @has_status_changed {
      @stops += 1
      fail calls.invalid(status_changed)
    }

    // allow(unchecked-edit): no refresh changes `read`.
    await send(Seen.of(@read)) catch refusal {
      if refusal.code == "changed_elsewhere" { @stops += 1 }
      fail refusal
    }
  }
}
