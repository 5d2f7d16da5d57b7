// Two monitors that show the same performance, as it's shot and as it's seen.
import icons { Icon }
import ../rules/card
import ../rules/phrase { Phrase }
import ../rules/setting { Setting }
import ./singer { Singer }

var is_playing = not Window.matches_media("(prefers-reduced-motion: reduce)")

pub view Preview(phrase: Phrase, setting: Setting) {
  var seconds = 0.0
  live speed = setting.speed.to_float()

  task run_clock {
    run while @is_playing

    var last_frame = await Window.next_frame()
    loop {
      now = await Window.next_frame()
      @seconds += (now - last_frame) / 1000.0
      last_frame = now
    }
  }

  <section class="preview" aria-label="Preview">
    <figure class="on-set">
      <Picture phrase={phrase} world_seconds={@seconds} song_seconds={@seconds * @speed}/>
      <figcaption>
        <div>
          <b>"On set"</b> <small>"She races through the song at {setting.speed.text()}×"</small>
        </div>
      </figcaption>
    </figure>
    <figure class="on-screen">
      <Picture phrase={phrase} world_seconds={@seconds / @speed} song_seconds={@seconds}/>
      <figcaption>
        <div>
          <b>"In the video"</b> <small>
            "At {card.fps(setting.final_rate)} she drifts, in sync"
          </small>
        </div>
        <button
          type="button"
          class="ghost icon"
          aria-label={if @is_playing { "Pause" } else { "Play" }}
          on.click={@is_playing = not @is_playing}
        >
          <Icon name={if @is_playing { icons.pause } else { icons.play }}/>
        </button>
      </figcaption>
    </figure>
  </section>
}

view Picture(phrase: Phrase, world_seconds: F64, song_seconds: F64) {
  live beat = phrase.beat_at(song_seconds)

  <div class="picture">
    <Singer world_seconds={world_seconds} mouth={phrase.mouth_at(@beat)}/>
    <p class="subtitle" aria-hidden="true">
      for at, word in phrase.words_at(@beat) key at {
        <span class.sung={word.is_sung}>"{word.text} "</span>
      }
    </p>
  </div>
}
