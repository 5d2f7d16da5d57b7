// Plays the director's own recording at the card's speed. The file never leaves the device.
import browser
import icons { Icon }
import uploads
import ../rules/call_sheet { Row }
import ../rules/card
import ../rules/cues { Cues }
import ../rules/fraction { whole }
import ../rules/playback { Playback }
import ../rules/setting { Setting }
import ./take_player { Turntable }

// Some browsers fall silent above this speed.
const top_speed = whole(8)

// These outlast the player, which goes away while there's no card.
var recording: File? = none
var keeps_pitch = true

pub view SongPlayer(row: Row, setting: Setting) {
  <section class="player panel" aria-labelledby="player">
    <header>
      <div>
        <h2 id="player">"Rehearse to your song"</h2>
        <p class="hint">
          "Play a recording at {setting.speed.text()}×. The file stays on this device."
        </p>
      </div>
      <uploads.FileButton
        accept="audio/*"
        multiple={false}
        on.files={if value.first() is some(file) { @recording = file }}
      >
        <Icon name={icons.file_music}/>
        if @recording is none { "Open a song" } else { "Open another song" }
      </uploads.FileButton>
    </header>
    if @recording is some(file) {
      if setting.speed.is_at_most(top_speed) {
        <Deck file={file} row={row} setting={setting}/>
      } else {
        <p class="alert warning">
          "Browsers can't be relied on above {top_speed.text()}×, so speed the song up in an audio editor."
        </p>
      }
    }
  </section>
}

view Deck(file: File, row: Row, setting: Setting) {
  var deck: HTMLAudioElement? = none
  var name = ""
  var actual_speed = 1.0
  var actually_keeps_pitch = true
  var is_unplayable = false
  var seconds_long: F64? = none

  task follow_file {
    restart on file

    (@name, @is_unplayable) = (Files.name(file), false)
  }

  // A browser may guess at the length, and then correct it.
  task follow_length {
    run while @deck is not none
    restart on file

    @seconds_long = none
    while await Turntable.next_length() is :seconds(length) { @seconds_long = length }
  }

  task follow_card {
    restart on @deck, setting.speed, @keeps_pitch

    audio = @deck else return

    // Loading a file sets the rate back to the default.
    audio.default_playback_rate = setting.speed.to_float()
    audio.playback_rate = setting.speed.to_float()
    audio.preserves_pitch = @keeps_pitch

    // A test can't listen, so it's shown what the player says that it's doing.
    @actually_keeps_pitch = audio.preserves_pitch
  }

  <audio
    controls
    file={file}
    data-key={if @actually_keeps_pitch { "own" } else { "raised" }}
    on.mount={
      @deck = element
      take_player.load(element)
    }
    on.ratechange={@actual_speed = @deck?.playback_rate else 1.0}
    on.error={@is_unplayable = true}
  ></audio>
  if @is_unplayable {
    <p class="alert danger" role="alert">"This browser can't play {@name}."</p>
  } else {
    <p class="hint" id="deck">
      "{@name} plays at {(@actual_speed * 100.0).to_fixed(2)}% of normal speed."
    </p>
    <Take key={row.id} file={file} row={row} setting={setting} seconds_long={@seconds_long}/>
  }
  <label>
    <input type="checkbox" role="switch" checked={edit @keeps_pitch}/>
    "Keep the song's key, or it rises {setting.semitones_up().to_fixed(1)} semitones"
  </label>
}

// `seconds_long` is the recording's length, once the browser has said.
view Take(file: File, row: Row, setting: Setting, seconds_long: F64?) {
  live playback = Playback(row.shot, setting.speed)
  live times = Cues(row.shot, setting.speed)
  live out = @times.milliseconds(@times.out)
  var is_playing = false

  task stop_at_a_change {
    restart on file, @playback

    @is_playing = false
  }

  // Unlike an action, a task stops when the card goes.
  task play {
    run while @is_playing

    await take_player.play(copy @playback)
    @is_playing = false
  }

  <div class="take">
    <button type="button" class="primary" on.click={@is_playing = not @is_playing}>
      <Icon name={if @is_playing { icons.square } else { icons.play }}/>
      if @is_playing { "Stop the take" } else { "Play the take" }
    </button>
    <p class="hint">
      "{row.title}, from {card.clock_time(@times.milliseconds(@times.cue))} to {card.clock_time(@out)}"
    </p>
  </div>
  if seconds_long is some(seconds)
      and (seconds * 1000.0).round().to_int() is some(end)
      and end < @out {
    <p class="alert warning" id="too-short" role="status">
      "The recording ends at {card.clock_time(end)}, before the out of {row.title} at {card.clock_time(@out)}."
    </p>
  }
}
