// What each of the last presses that built on the tank found there, for Undo to give back.

const most_presses = 10

// `presses` has the oldest first. A tool can be held for a while before it changes anything, and
// may never, so until then what its press found is only `pending`.
pub type History<T> { pub readonly presses: List<T> = [], pub readonly pending: T? = none }

pub fn History.new<T>() -> History<T> { History {} }

pub fn History.begin_press<T>(edit self, take found: T) { @pending = found }

// The press that was last begun has changed the tank. It counts once, however often it does so.
pub fn History.count_press<T>(edit self) {
  found = @pending.take() else return
  @presses.push(found)
  if @presses.size > most_presses { _ = @presses.remove(0) }
}

pub fn History.take_back<T>(edit self) -> T? { @presses.pop() }
