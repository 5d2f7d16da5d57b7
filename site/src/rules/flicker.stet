// A simple model of the light that each frame catches, for drawing. It takes every lamp to be as
// bright as the rest, and to swell smoothly from dark. The advice doesn't depend on it.
import math { tau }
import ./lamps { Lamp }
import ./setting { Setting }

pub const frames_shown = 6

// The light in one frame, where 1 is the average over many.
pub fn light_caught(lights: [Lamp], setting: Setting, frame: Int) -> F64 {
  require not lights.is_empty()

  opens = F64(frame) / setting.rate.to_float()
  lights.sum(lamp => light_from(lamp, opens, setting.shutter.to_float())) / F64(lights.size)
}

// This is the mean of 1 − cos(phase) while the shutter is open.
fn light_from(lamp: Lamp, opens: F64, seconds: F64) -> F64 {
  (start, span) = (tau * F64(lamp.pulses) * opens, tau * F64(lamp.pulses) * seconds)
  1.0 - ((start + span).sin() - start.sin()) / span
}

pub fn pulses_shown(lamp: Lamp, setting: Setting) -> F64 {
  F64(lamp.pulses * frames_shown) / setting.rate.to_float()
}

// An SVG path with a hump for each pulse, which is one unit wide and one high.
pub fn wave_path(pulses: Size) -> Text {
  "M0 1" + "c.18 0 .32-1 .5-1c.18 0 .32 1 .5 1".repeat(pulses) + "z"
}
