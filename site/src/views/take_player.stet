// Plays one take: the clicks of its count-in, and the recording from its cue to its out.
import browser
import widgets/toasts
import ../rules/playback { Playback }
import ./click_track { Speaker, lead_seconds, note_for }

// It looks at least this often, since the player can be paused or moved by hand.
const longest_nap_ms = 500

// The player that holds the recording, behind a port so that a test can follow it.
pub port Turntable {
  // Waits until the browser finds out how long the recording is.
  next_length() within forever -> seconds(F64) | no_player

  // Stops, and goes to this second of the recording.
  cue(seconds: F64) within forever -> ready
  play() within forever -> started | refused
  position() within forever -> playing(F64) | paused | ended
  pause()
}

// Returns at the out, when the player is paused by hand, or at once in a browser that has no sound.
pub fn play(playback: Playback) {
  _pause = on_exit(() => Turntable.pause())
  _ = await Turntable.cue(playback.cue)
  :seconds(asked) = await Speaker.now() else return
  started = asked + 0.05
  var clicks_sent = 0, is_rolling = false
  while await Speaker.now() is :seconds(clock) {
    now = clock - started
    while playback.clicks.get(clicks_sent) is some(click) and click.seconds < now + lead_seconds {
      (hertz, seconds) = note_for(click.sound, 0.0)
      _ = await Speaker.beep(hertz, started + click.seconds, seconds)
      clicks_sent += 1
    }

    if not is_rolling and now >= playback.wait {
      if await Turntable.play() != :started {
        return toasts.show("This browser wouldn't play the recording.", kind: :error)
      }

      is_rolling = true
    }

    // The recording may start a little late, so its own position says when it's at the out.
    seconds_to_go = if is_rolling {
      match await Turntable.position() {
        :playing(position) => (playback.out - position) / playback.speed
        :ended => playback.length - now
        else => return
      }
    } else {
      playback.wait - now
    }

    if seconds_to_go <= 0.0 { return }
    to_next_click =
      playback.clicks.get(clicks_sent).map(click => click.seconds - lead_seconds - now)
    seconds = min(seconds_to_go, to_next_click else seconds_to_go)
    await sleep(Duration.from_ms((seconds * 1000.0).ceil().to_int_clamped(1, longest_nap_ms)))
  }
}

var deck: HTMLAudioElement? = none
var is_joined = false

pub fn load(audio: HTMLAudioElement) { (@deck, @is_joined) = (audio, false) }

// By itself a player takes a tenth of a second to start, which would put it out of step with the
// clicks. It can be joined to their output only once.
fn join_clicks(audio: HTMLAudioElement) {
  if @is_joined { return }
  context = click_track.open_audio() else return
  context.create_media_element_source(audio).connect(context.destination)
  @is_joined = true
}

pub data BrowserTurntable {}

pub BrowserTurntable is Turntable {
  fn next_length(self) -> Turntable.next_length {
    audio = take_player.deck else return :no_player
    _ = await audio.next_durationchange()
    :seconds(audio.duration)
  }

  fn cue(self, seconds: F64) -> Turntable.cue {
    if take_player.deck is some(audio) {
      audio.pause()
      join_clicks(audio)

      // The default is the card's speed, which the player's own menu may have changed.
      audio.playback_rate = audio.default_playback_rate
      audio.current_time = seconds
      while audio.seeking { await sleep(5ms) }
    }

    :ready
  }

  fn play(self) -> Turntable.play {
    audio = take_player.deck else return :refused

    // A player that's at its end would go back to the start.
    if audio.ended { return :started }
    await audio.play() catch _ { return :refused }
    :started
  }

  fn position(self) -> Turntable.position {
    audio = take_player.deck else return :paused
    if audio.ended { :ended } else if audio.paused { :paused } else { :playing(audio.current_time) }
  }

  fn pause(self) {
    if take_player.deck is some(audio) { audio.pause() }
  }
}
