// Everything that the page asks about one shot, as it would be if it stood alone.
import json { Json }
import ./bodies
import ./camera { Camera, is_within_frame }
import ./fraction { Fraction, Positive }
import ./lamps { Lamp }
import ./line { Line }
import ./menus { FrameRate }
import ./setting { Setting }
import ./song { BarOneTime, Lyric, Song, StartBar }

pub table Feel | label: Str   | quarters: Positive | description: Str {
  breath       | "A breath"   | 5                  | "Only just unreal"
  graceful     | "Graceful"   | 6                  | "Gestures soften"
  drifting     | "Drifting"   | 8                  | "Hair and cloth float"
  underwater   | "Underwater" | 12                 | "Every move has weight"
  weightless   | "Weightless" | 16                 | "Confetti barely falls"
  suspended    | "Suspended"  | 24                 | "Time all but stops"
}

pub table Blur | label: Str | degrees: Positive {
  crisp        | "Crisp"    | 90
  natural      | "Natural"  | 180
  smeared      | "Smeared"  | 360
}

pub Feel is Json
pub Blur is Json

// How many times slower than life the director wants the shot.
pub fn Feel.speed(self) -> Fraction { Fraction(@quarters, 4) }

pub fn Blur.shutter_at(self, rate: Fraction) -> Fraction {
  claim result.equals(@degrees * rate.bottom, 360 * rate.top)
  claim is_within_frame(result, rate)

  Fraction(@degrees, 360).over(rate)
}

pub const final_rates: List<FrameRate> = [
  :fps_23_976, :fps_24, :fps_25, :fps_29_97, :fps_30, :fps_50, :fps_59_94, :fps_60,
]

pub type FinalRate = FrameRate where final_rates.has(it)
pub type Name = Text where it.char_count() <= 40, "Give up to 40 characters."
pub type Takes = Int where 1 <= it <= 99, "Give from 1 to 99 takes."

// This stands apart because Stet can't compare saved types if a default is a record of many lines.
const ballad_lyric = Lyric {
  line: Line { words: "I keep falling through the light", syllables: 7, beats: 4 },
  singer_pace: 7,
}

// `lamps` has only those that pulse, and `picked_rate` is a rate chosen over the best match.
// `bar_one_at` is the second of the recording at which the song's first bar starts.
pub data Shot is Json {
  feel: Feel = :drifting,
  blur: Blur = :natural,
  final_rate: FinalRate = :fps_24,
  song: Song = Song { tempo: 84, beats_per_bar: 4, bars: 8, count_in_bars: 2 },
  lyric: Lyric = ballad_lyric,
  camera: Camera = bodies.typical_camera(:mirrorless),
  lamps: List<Lamp> = [Lamp(:mains_50)],
  picked_rate: Fraction? = none,
  bar_one_at: BarOneTime = 0,
  start_bar: StartBar = 1,
  name: Name = "",
  takes: Takes = 3,
}

pub fn Shot.last_bar(self) -> Int { @start_bar + @song.bars - 1 }

// The rate that would give exactly the feel, which the camera may not have.
pub fn Shot.wanted_rate(self) -> Fraction { @final_rate.fps().times(@feel.speed()) }

// The exact feel and blur, with no thought for the camera, the lamps or the singer.
pub fn Shot.as_asked(self) -> Setting {
  Setting(@final_rate.fps(), @wanted_rate(), @blur.shutter_at(@wanted_rate()))
}
