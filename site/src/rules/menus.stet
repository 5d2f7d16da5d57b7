// The frame rates, shutter times and shutter angles that cameras commonly offer.
import json { Json }
import ./fraction { Fraction, Positive }

pub type Degrees = Decimal(1)

// The rates that are written with decimals are really 1000/1001 of a whole number.
pub table FrameRate | frames: Positive | seconds: Positive {
  fps_23_976        | 24_000           | 1001
  fps_24            | 24               | 1
  fps_25            | 25               | 1
  fps_29_97         | 30_000           | 1001
  fps_30            | 30               | 1
  fps_36            | 36               | 1
  fps_40            | 40               | 1
  fps_47_952        | 48_000           | 1001
  fps_48            | 48               | 1
  fps_50            | 50               | 1
  fps_59_94         | 60_000           | 1001
  fps_60            | 60               | 1
  fps_72            | 72               | 1
  fps_75            | 75               | 1
  fps_90            | 90               | 1
  fps_96            | 96               | 1
  fps_100           | 100              | 1
  fps_119_88        | 120_000          | 1001
  fps_120           | 120              | 1
  fps_150           | 150              | 1
  fps_180           | 180              | 1
  fps_200           | 200              | 1
  fps_239_76        | 240_000          | 1001
  fps_240           | 240              | 1
}

pub table ShutterTime | per_second: Positive {
  one_over_30         | 30
  one_over_40         | 40
  one_over_48         | 48
  one_over_50         | 50
  one_over_60         | 60
  one_over_80         | 80
  one_over_96         | 96
  one_over_100        | 100
  one_over_120        | 120
  one_over_125        | 125
  one_over_160        | 160
  one_over_200        | 200
  one_over_240        | 240
  one_over_250        | 250
  one_over_320        | 320
  one_over_400        | 400
  one_over_480        | 480
  one_over_500        | 500
  one_over_640        | 640
  one_over_800        | 800
  one_over_1000       | 1000
  one_over_2000       | 2000
}

pub table ShutterAngle | degrees: Degrees {
  degrees_45           | 45
  degrees_72           | 72
  degrees_86_4         | 86.4
  degrees_90           | 90
  degrees_108          | 108
  degrees_120          | 120
  degrees_144          | 144
  degrees_150          | 150
  degrees_172_8        | 172.8
  degrees_180          | 180
  degrees_216          | 216
  degrees_240          | 240
  degrees_270          | 270
  degrees_300          | 300
  degrees_360          | 360
}

pub FrameRate is Json
pub ShutterTime is Json
pub ShutterAngle is Json

pub fn FrameRate.fps(self) -> Fraction {
  claim result.top * @seconds == @frames * result.bottom
  claim is_true_rate(self, result)

  Fraction(@frames, @seconds)
}

pub fn ShutterTime.seconds(self) -> Fraction {
  claim result.top == 1 and result.bottom == @per_second

  Fraction(1, @per_second)
}

pub fn ShutterAngle.label(self) -> Text { "{Fraction(@degrees.units, 10).decimal(1)}°" }

// An angle is a share of each frame, where 360° is all of it.
pub fn ShutterAngle.seconds_at(self, rate: Fraction) -> Fraction {
  claim result.top * (3600 * rate.top) == @degrees.units * rate.bottom * result.bottom

  Fraction(@degrees.units * rate.bottom, 3600 * rate.top)
}

// Whether `fps` is the rate that a camera's maker means by this name. The other claims take their
// rates from the table, so this one goes by the names alone.
pub spec fn is_true_rate(named: FrameRate, fps: Fraction) -> Bool {
  is_slowed =
    named is :fps_23_976 | :fps_29_97 | :fps_47_952 | :fps_59_94 | :fps_119_88 | :fps_239_76
  if is_slowed {
    fps.top * 1001 == round_rate(named) * 1000 * fps.bottom
  } else {
    fps.top == round_rate(named) * fps.bottom
  }
}

spec fn round_rate(named: FrameRate) -> Int {
  match named {
    :fps_23_976 | :fps_24 => 24
    :fps_25 => 25
    :fps_29_97 | :fps_30 => 30
    :fps_36 => 36
    :fps_40 => 40
    :fps_47_952 | :fps_48 => 48
    :fps_50 => 50
    :fps_59_94 | :fps_60 => 60
    :fps_72 => 72
    :fps_75 => 75
    :fps_90 => 90
    :fps_96 => 96
    :fps_100 => 100
    :fps_119_88 | :fps_120 => 120
    :fps_150 => 150
    :fps_180 => 180
    :fps_200 => 200
    :fps_239_76 | :fps_240 => 240
  }
}

pub proof fn rates_are_listed_slowest_first(earlier: FrameRate, later: FrameRate) {
  require Int(earlier) < Int(later)
  claim not fraction.is_no_more(later.fps(), earlier.fps())

  prove earlier.frames * later.seconds < later.frames * earlier.seconds
}
