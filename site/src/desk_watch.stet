// Makes a technician look again at a case that has moved on, before he confirms or closes it.
import calls { CallError, Seen }
import ../../src/case_file { MessageText, Progress }
import ../../src/case_view { CaseView, Standing }
import ../../src/messages { ShownMessage }
import ./record_watch { watching_record }
import ./watch { Watch, stop }

const status_changed = "That wasn't saved, because the status has changed. Have another look first."

pub helper watching_desk(case: CaseView, thread: List<ShownMessage>) {
  // The server can't tell if this has changed and then changed back.
  var progress = Watch<Progress>()
  live standing = watching_record<Standing, Text>(case.standing, on.stop: @progress = Watch())

  task follow {
    restart on case.standing.progress, @progress.last is none

    @progress.show(case.standing.progress)
  }

  task count_own_message {
    restart on thread.size

    was = copy @standing.as_read
    next = thread.get(was.messages_sent) else return
    if next.text == @standing.own_change and (case.is_own or not next.is_from_customer) {
      @standing.count_own(Standing { ..was, messages_sent: was.messages_sent + 1 })
    }
  }

  pub fn write(text: MessageText) {
    await @standing.save(text, () => await Server.messages.send_to_customer(case.id, text))
  }

  pub fn end_case(send: fn(Seen<Standing>) fails CallError) {
    await until not @standing.is_saving
    await @standing.decide(seen => {
      if @progress.take_change() { fail stop(status_changed) }
      await send(seen)
    })
  }
}
