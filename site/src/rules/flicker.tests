import ../likely { likely_shot }
import ./adviser

// The drawing works out the light for itself, so it's a second opinion on what the harm would be.
test "every frame of an advised setting catches the same light" (seed: u64) {
  shot = likely_shot(seed)
  if shot.lamps.is_empty() { return }
  for setting in adviser.settings(shot) {
    for frame in 0..frames_shown {
      expect light_caught(shot.lamps, setting, frame).is_near(1.0, 1e-6)
    }
  }
}
