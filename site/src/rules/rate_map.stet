// Lays out the map of frame rates. Speed runs across and shutter angle runs up, and each position
// is in percent from the top left corner.
import ./adviser
import ./fraction { Fraction }
import ./lamps
import ./shot { Shot }

// With more lines than this, nearly any angle is steady and they'd only shade the map.
const most_lines = 24

pub data Point { x: F64, y: F64 }
pub type Verdict = works | too_fast | uncounted | flickers
pub data Mark { rate: Fraction, at: Point, verdict: Verdict }

// The angles at which the shutter spans so many beats of the lamps.
pub data SteadyLine { key beats: Int, from: Point, to: Point }

pub type RateMap { shot: Shot, pub readonly top_speed: Int }

// The map has room past the feel, and grows only if the chosen speed would be off its edge.
pub fn RateMap.new(shot: Shot, chosen_speed: Fraction?) -> RateMap {
  past_feel = max(5, shot.feel.speed().floor() + 2)
  RateMap { shot, top_speed: max(past_feel, (chosen_speed?.floor() else 0) + 1) }
}

pub fn RateMap.x(self, speed: F64) -> F64 { 100.0 * (speed - 1.0) / F64(@top_speed - 1) }

pub fn y(degrees: F64) -> F64 { 100.0 - degrees / 3.6 }

fn RateMap.point(self, speed: F64, degrees: F64) -> Point { Point { x: @x(speed), y: y(degrees) } }

pub fn RateMap.wanted(self) -> Point {
  @point(@shot.feel.speed().to_float(), F64(@shot.blur.degrees))
}

// Where the lyric becomes too fast, if that's on the map.
pub fn RateMap.singer_limit(self) -> F64? {
  if not @shot.lyric.line.is_counted() { return none }
  x = @x(@shot.lyric.top_speed(@shot.song).to_float())
  if x < 100.0 { max(x, 0.0) } else { none }
}

// A rate that has no steady shutter time has no angle either, so its mark lies on the bottom edge.
pub fn RateMap.marks(self) -> List<Mark> {
  steady = Map.of(adviser.steady_settings(@shot), setting => (setting.rate, setting))
  var marks = List<Mark>()
  for rate in adviser.slow_motion_rates(@shot) {
    speed = rate.over(@shot.final_rate.fps())
    if fraction.whole(@top_speed).is_below(speed) { break }
    degrees = steady.get(rate)?.angle().to_float() else 0.0
    verdict: Verdict = if not steady.has(rate) {
      :flickers
    } else if not @shot.lyric.line.is_counted() {
      :uncounted
    } else if @shot.lyric.is_singable_at(@shot.song, speed) {
      :works
    } else {
      :too_fast
    }

    marks.push(Mark { rate, at: @point(speed.to_float(), degrees), verdict })
  }

  marks
}

// A fixed time is a wider angle at a higher rate, so each line climbs until it fills the frame.
pub fn RateMap.steady_lines(self) -> List<SteadyLine> {
  beat = lamps.shared_beat(@shot.lamps) else return []
  beats_in_frame = fraction.whole(beat).over(@shot.final_rate.fps())
  if beats_in_frame.floor() > most_lines { return [] }

  List.filled_by(beats_in_frame.floor(), at => {
    share = F64(at + 1) / beats_in_frame.to_float()
    end_speed = min(F64(@top_speed), 1.0 / share)
    SteadyLine {
      beats: at + 1,
      from: @point(1.0, 360.0 * share),
      to: @point(end_speed, 360.0 * share * end_speed),
    }
  })
}
