// One take as it's played on set, in the plain seconds that a browser goes by.
import ./cues { Cues }
import ./fraction { Fraction }
import ./phrase { Beep }
import ./shot { Shot }

// `cue` and `out` are in the recording. The rest are on set, from the first click of the count-in.
pub data Playback { speed: F64, wait: F64, cue: F64, out: F64, length: F64, clicks: List<Beep> }

pub fn Playback.new(shot: Shot, speed: Fraction) -> Playback {
  (song, times) = (shot.song, Cues(shot, speed))
  beat_seconds = 60.0 / song.tempo_at(speed).to_float()
  Playback {
    speed: speed.to_float(),
    wait: times.wait?.to_float() else 0.0,
    cue: F64(times.cue) / F64(times.ticks_a_second),
    out: F64(times.out) / F64(times.ticks_a_second),
    length: song.take_seconds(speed).to_float(),
    clicks: List.filled_by(song.count_in_bars * song.beats_per_bar, beat => Beep {
      seconds: F64(beat) * beat_seconds,
      sound: if beat % song.beats_per_bar == 0 { :downbeat } else { :beat },
    }),
  }
}
