// Remembers that something on the screen has changed, until a press has been stopped for it.
// `calls.deciding_on` won't do, since a wait or another save can make it forget.

pub type Watch<T> { pub readonly last: T? = none, has_changed: Bool = false }

pub fn Watch.new<T>() -> Watch<T> { Watch {} }

// While nothing is shown, the last value is kept for comparing with the next.
pub fn Watch.show<T: Equal + Copy + Owned>(edit self, shown: T?) {
  now = shown else return
  if @last is some(last) and last != now { @has_changed = true }
  @last = now
}

// The person's own press has moved on from it, so whatever comes next is no surprise.
pub fn Watch.move_on<T>(edit self) { @last = none }

// Returns true once for all the changes so far.
pub fn Watch.take_change<T>(edit self) -> Bool { replace(edit @has_changed, false) }
