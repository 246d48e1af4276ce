// Watches a record that the server compares with what the person has read, and that their own
// presses change too.
import calls { CallError, Seen }
import ./watch { Watch, is_page_stop, is_server_stop }

// Only the owner can tell when the screen shows `own_change`, and it then calls `count_own`.
pub helper watching_record<T: Equal + Copy + Owned, Change: Copy + Owned>(shown: T, on.stop) {
  var record = Watch<T>()
  pub live as_read = @record.first else shown
  pub var own_change: Change? = none
  pub var is_saving = false

  task follow {
    restart on shown, @record.last is none

    @record.show(shown)
  }

  pub fn count_own(changed: T) {
    @record.count_own(changed)
    @own_change = none
  }

  pub fn save(change: Change, send: fn() fails CallError) {
    @is_saving = true
    on_exit(() => @is_saving = false)

    @own_change = change
    await send() catch failure {
      if failure.kind is not :uncertain { @own_change = none }
      fail failure
    }
  }

  pub fn decide(send: fn(Seen<T>) fails CallError) {
    // allow(unchecked-edit): no one else's change gets into `as_read` without a stop.
    await send(Seen.of(@as_read)) catch refusal {
      if is_page_stop(refusal) or is_server_stop(refusal) {
        @record = Watch()
        @own_change = none
        await on.stop()
      }

      fail refusal
    }
  }
}
