// What the player has chosen for one setting, all through a night.
import ./cue { lookahead_ms }

// `at` is the time that it was chosen.
data Change<T> { at: Size, choice: T }

pub type History<T: Copy> { first: T, changes: List<Change<T>> = [] }

pub fn History.new(first: T) -> History<T> { History { first } }

pub fn History.choose(edit self, take choice: T, at: Size) { @changes.push(Change { at, choice }) }

pub fn History.latest(self) -> T { @changes.last()?.choice else @first }

// What had been chosen by the end of this millisecond.
pub fn History.chosen_by(self, time: Int) -> T {
  @changes.last_where(change => change.at <= time)?.choice else @first
}

// The choice that the accompaniment has at this time. It's handed out ahead, so it lags.
pub fn History.heard_at(self, time: Int) -> T {
  @changes.last_where(change => change.at + lookahead_ms < time)?.choice else @first
}
