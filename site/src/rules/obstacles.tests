import ./camera { Camera }
import ./lamps { Lamp }
import ./line { Line }
import ./song { Lyric }

const rap = Lyric { line: Line { words: "", syllables: 20, beats: 4 }, singer_pace: 7 }

test "a shot that works has no obstacle" { expect find(Shot {}) is none }

test "lamps that are seldom in step must change, whatever the camera" {
  camera = Camera { rate_control: :any_whole, top_rate: 1000 }
  expect find(Shot { camera, lamps: [Lamp(:mains_50), Lamp(:mains_60)] }) == :lamps
}

test "the lamps are blamed only if they're slower than the slowest slow motion" {
  camera = Camera { rate_control: :any_whole }
  expect find(Shot { final_rate: :fps_30, camera, lamps: [Lamp { kind: :dimmed_led, pulses: 32 }] })
    == :lamps
  expect find(Shot { final_rate: :fps_30, camera, lamps: [Lamp { kind: :dimmed_led, pulses: 33 }] })
    is none
}

test "a camera whose rates are all too high or too low must change" {
  expect find(Shot { camera: Camera { rates: [:fps_24, :fps_120] } }) == :frame_rates
  expect find(Shot { camera: Camera { rates: [:fps_24, :fps_25] }, lamps: [] }) == :frame_rates
  expect find(Shot { camera: Camera { rates: [] } }) == :frame_rates
}

test "a shutter with 1/125 but no 1/120 must change" {
  camera = Camera { rates: [:fps_100], shutter_control: :times }
  expect find(Shot { camera, lamps: [Lamp(:mains_60)] }) == :shutter
}

test "a lyric that's too fast is blamed only when something is steady" {
  expect find(Shot { lyric: rap }) == :singer
  expect find(Shot { lyric: rap, lamps: [Lamp(:mains_50), Lamp(:mains_60)] }) == :lamps
}

test "a feel that's out of reach has its reasons" {
  quick = Lyric { ..Shot {}.lyric, singer_pace: 20 }
  expect limits(Shot {}, Fraction(25, 12)).is_empty()
  expect limits(Shot { feel: :weightless }, Fraction(5, 2)) == [:singer]
  expect limits(Shot { feel: :suspended, lyric: quick }, Fraction(25, 6)) == [:lamps]
  expect limits(Shot { feel: :suspended }, Fraction(5, 2)) == [:singer, :lamps]
  expect limits(Shot { feel: :graceful }, Fraction(5, 4)) == [:camera]
}
