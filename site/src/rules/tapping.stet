// Finds a tempo from someone's taps.
import ./song { Tempo, Tenths }

// This is one beat at the slowest tempo, so a longer pause starts a new run of taps.
const longest_beat = 2s
const taps_kept = 12

pub type Taps { moments: List<Moment> = [] }

pub fn Taps.new() -> Taps { Taps {} }

pub fn Taps.add(edit self, now: Moment) {
  if @moments.last() is some(last) and now - last > longest_beat { @moments.clear() }
  @moments.push(now)
  if @moments.size > taps_kept { _ = @moments.remove(0) }
}

// This is none until there are three taps, at a tempo that a song could have.
pub fn Taps.tempo(self) -> Tempo? {
  [first, _, .., last] = @moments[..] else return none
  milliseconds = (last - first).ms()
  if milliseconds <= 0 { return none }
  beats = @moments.size - 1
  Tempo.of(Tenths((beats * 60_000 + milliseconds / 2) / milliseconds))
}
