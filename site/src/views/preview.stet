// Two monitors that show the same performance, as it's shot and as it's seen.
import icons { Icon }
import ../rules/card
import ../rules/phrase { Phrase }
import ../rules/setting { Setting }
import ./click_track
import ./singer { Singer }

type Monitor = on_set | on_screen

// A monitor's picture and its sound both go by this.
fn Monitor.song_speed(self, playback: F64) -> F64 {
  if self == :on_set { playback } else { 1.0 }
}

var is_playing = not Window.matches_media("(prefers-reduced-motion: reduce)")

pub view Preview(phrase: Phrase, setting: Setting) {
  var seconds = 0.0
  var heard: Monitor? = none
  live speed = setting.speed.to_float()

  task run_clock {
    run while @is_playing

    var last_frame = await Window.next_frame()
    loop {
      now = await Window.next_frame()
      @seconds += (now - last_frame) / 1000.0
      last_frame = now
    }
  }

  // The picture starts over with the sound, to stay in step with it.
  task play_sound {
    restart on @heard, @speed, phrase

    monitor = @heard else return
    @seconds = 0.0
    await click_track.play(copy phrase, monitor.song_speed(@speed))
  }

  fn toggle_sound(monitor: Monitor) {
    @heard = if @heard == monitor { none } else { monitor }
    @is_playing = true
  }

  fn toggle_playing() {
    @is_playing = not @is_playing
    @heard = none
  }

  <section class="preview" aria-label="Preview">
    <figure class="on-set">
      <Picture phrase={phrase} monitor={:on_set} playback={@speed} seconds={@seconds}/>
      <figcaption>
        <div>
          <b>"On set"</b> <small>"She races through the song at {setting.speed.text()}×"</small>
        </div>
        <Listen label="Listen on set" is_on={@heard == :on_set} on.toggle={toggle_sound(:on_set)}/>
      </figcaption>
    </figure>
    <figure class="on-screen">
      <Picture phrase={phrase} monitor={:on_screen} playback={@speed} seconds={@seconds}/>
      <figcaption>
        <div>
          <b>"In the video"</b> <small>
            "At {card.fps(setting.final_rate)} she drifts, in sync"
          </small>
        </div>
        <Listen
          label="Listen in the video"
          is_on={@heard == :on_screen}
          on.toggle={toggle_sound(:on_screen)}
        />
      </figcaption>
    </figure>
    <button
      type="button"
      class="ghost icon pause"
      aria-label={if @is_playing { "Pause" } else { "Play" }}
      on.click={toggle_playing()}
    >
      <Icon name={if @is_playing { icons.pause } else { icons.play }}/>
    </button>
  </section>
}

view Listen(label: Str, is_on: Bool, on.toggle) {
  <button
    type="button"
    class="small"
    aria-label={label}
    aria-pressed={is_on}
    on.click={on.toggle()}
  >
    <Icon name={if is_on { icons.volume_2 } else { icons.volume_x }}/>
    "Listen"
  </button>
}

// On both monitors the song outruns the world by the playback speed.
view Picture(phrase: Phrase, monitor: Monitor, playback: F64, seconds: F64) {
  live song_seconds = seconds * monitor.song_speed(playback)
  live beat = phrase.beat_at(@song_seconds)

  <div class="picture">
    <Singer world_seconds={@song_seconds / playback} mouth={phrase.mouth_at(@beat)}/>
    <p class="subtitle" aria-hidden="true">
      for at, word in phrase.words_at(@beat) key at {
        <span class.sung={word.is_sung}>"{word.text} "</span>
      }
    </p>
  </div>
}
