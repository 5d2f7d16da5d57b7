// What the wind and gravity do in the preview, as functions of the seconds that have passed on set.

pub const confetti_count = 26
pub const lock_count = 9

pub data Confetto { x: F64, y: F64, size: F64, turn: F64, tilt: F64 }

pub fn confetto(number: Int, seconds: F64) -> Confetto {
  nearness = scatter(number, 0.618)
  fall = seconds * (110.0 + 130.0 * nearness)
  flutter = seconds * (7.0 + 6.0 * scatter(number, 0.414)) + F64(number)
  Confetto {
    x: (440.0 * scatter(number, 0.755) - 0.5 * fall + 8.0 * flutter.sin()).floor_mod(440.0) - 20.0,
    y: (260.0 * scatter(number, 0.57) + fall).floor_mod(260.0) - 20.0,
    size: 2.0 + 3.0 * nearness,
    turn: 0.2 + 0.8 * flutter.cos().abs(),
    tilt: (flutter * 25.0).floor_mod(360.0),
  }
}

// Spreads whole numbers evenly between 0 and 1, the same way every time.
fn scatter(number: Int, step: F64) -> F64 { (F64(number) * step).floor_mod(1.0) }

// A strip that streams to the left of its root. `droop` is how far its tip hangs below that.
pub data Streamer { x: F64, y: F64, length: F64, width: F64, droop: F64, phase: F64 }

pub fn lock_of_hair(number: Int) -> Streamer {
  down = F64(number) / F64(lock_count - 1)
  Streamer {
    x: 208.0 - 16.0 * down,
    y: 56.0 + 52.0 * down,
    length: 125.0 + 45.0 * scatter(number, 0.618),
    width: 12.0,
    droop: 22.0 + 34.0 * down,
    phase: 2.2 * down,
  }
}

pub const scarf = Streamer {
  x: 200.0,
  y: 143.0,
  length: 190.0,
  width: 8.0,
  droop: 52.0,
  phase: 4.0,
}

// Its outline as an SVG path. A wave runs from the root to the tip, and grows as it goes.
pub fn Streamer.path(self, seconds: F64) -> Text {
  steps = 20
  var upper = "", lower = ""
  for step in 0..=steps {
    along = F64(step) / F64(steps)
    wave = (6.0 * along - 11.0 * seconds + @phase).sin()
      + 0.5 * (3.0 * along - 4.3 * seconds + 2.0 * @phase).sin()
    (x, y) = (@x - @length * along, @y + @droop * along + 12.0 * along * wave)
    half_width = @width * (1.0 - along * along) * min(1.0, 0.55 + 3.0 * along)
    upper.add(" {x.to_fixed(1)},{(y - half_width).to_fixed(1)}")
    lower = " {x.to_fixed(1)},{(y + half_width).to_fixed(1)}{lower}"
  }

  "M{upper}{lower}z"
}
