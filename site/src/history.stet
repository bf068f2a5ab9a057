// What each of the last presses that built on the tank found there, for Undo to give back.

const most_presses = 10

// `presses` has the oldest first. A tool can be down for a while before it changes anything, and
// may never, so until then what its press found is only `pending`.
pub type History<T> { pub readonly presses: List<T> = [], pub readonly pending: T? = none }
  claim @presses.size <= 10

pub fn History.new<T>() -> History<T> { History {} }

pub fn History.begin_press<T>(edit self, take found: T) { @pending = found }

// The press that was last begun has changed the tank. It counts once, however often it does so.
pub fn History.count_press<T>(edit self) {
  found = @pending.take() else return
  @presses.push(found)
  if @presses.size > most_presses { _ = @presses.remove(0) }
}

// The press that found this is now the latest of the last ten, and can't be counted again.
pub spec fn History.has_counted<T>(self, found: T, before: History<T>) -> Bool {
  lost = if before.presses.size == 10 { 1 } else { 0 }
  @pending is none
    and @presses.size == before.presses.size + 1 - lost
    and identical(@presses[@presses.size - 1], found)
    and every i in lost..before.presses.size { identical(@presses[i - lost], before.presses[i]) }
}

pub fn History.take_back<T>(edit self) -> T? { @presses.pop() }
