// One way to shoot: a frame rate, a shutter time and the playback speed that keeps lips in sync.
import ./fraction { Fraction, whole }

pub type Setting {
  pub readonly final_rate: Fraction,
  pub readonly rate: Fraction,
  pub readonly shutter: Fraction,
  pub readonly speed: Fraction,
}
  // Playback speed is exactly the shooting rate divided by the final rate.
  claim @speed.top * (@rate.bottom * @final_rate.top)
    == @rate.top * @final_rate.bottom * @speed.bottom

pub fn Setting.new(final_rate: Fraction, rate: Fraction, shutter: Fraction) -> Setting {
  Setting { final_rate, rate, shutter, speed: rate.over(final_rate) }
}

pub fn Setting.angle(self) -> Fraction {
  claim result.equals(360 * @shutter.top * @rate.top, @shutter.bottom * @rate.bottom)

  share = @shutter.times(@rate)
  degrees = share.times(whole(360))
  proof fraction.product_of(
    degrees,
    share,
    @shutter.top * @rate.top,
    @shutter.bottom * @rate.bottom,
    360,
    1,
  )
  degrees
}

// How many times as much light it needs as an ordinary shot, at the final rate with a 180° shutter.
pub fn Setting.light_needed(self) -> Fraction {
  // That much light for this shutter's time is the same exposure as half a frame of the video.
  claim result.equals(@final_rate.bottom * @shutter.bottom, 2 * @final_rate.top * @shutter.top)

  Fraction(1, 2).over(@final_rate).over(@shutter)
}

// This is negative if the setting gains light.
pub fn Setting.stops_lost(self) -> F64 { @light_needed().to_float().log2() }

// How far the song's pitch rises, unless the player corrects it.
pub fn Setting.semitones_up(self) -> F64 { 12.0 * @speed.to_float().log2() }
