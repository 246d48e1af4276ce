// How every screen makes a person look again. It keeps a Watch for each thing that a press depends
// on, and shows it every value that the person is shown. `calls.deciding_on` won't do, since a wait
// or another save can make it forget.
//
// Either the page stops the press, if `take_change` says so, or it sends `first` and the server
// does. The press fails in both ways, and a Watch that the server has refused is started afresh.
import calls { CallError }

pub type Watch<T> {
  pub readonly first: T? = none,  // as they last had to look at it, with their own changes since
  pub readonly last: T? = none,
  has_changed: Bool = false,
}

pub fn Watch.new<T>() -> Watch<T> { Watch {} }

// While nothing is shown, the last value is kept for comparing with the next.
pub fn Watch.show<T: Equal + Copy + Owned>(edit self, shown: T?) {
  now = shown else return
  if @first is none { @first = now }
  if @last is some(last) and last != now { @has_changed = true }
  @last = now
}

// The person's own press has moved on from it, so whatever comes next is no surprise.
pub fn Watch.move_on<T>(edit self) { @last = none }

// Their own press has changed `first` to this.
pub fn Watch.count_own<T: Owned>(edit self, take changed: T) { @first = changed }

// Returns true once for all the changes so far.
pub fn Watch.take_change<T>(edit self) -> Bool { replace(edit @has_changed, false) }

// What a press fails with if the page stops it.
pub fn stop(reason: Str) -> CallError { calls.invalid(reason).with_code("stopped_by_page") }

pub fn is_page_stop(failure: CallError) -> Bool { failure.code == "stopped_by_page" }

pub fn is_server_stop(failure: CallError) -> Bool { failure.code == "changed_elsewhere" }
