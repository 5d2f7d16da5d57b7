// Plays the director's own recording at the card's speed. The file never leaves the device.
import browser
import icons { Icon }
import uploads
import ../rules/fraction { whole }
import ../rules/setting { Setting }

// Some browsers fall silent above this speed.
const top_speed = whole(8)

// These outlast the player, which goes away while there's no card.
var recording: File? = none
var keeps_pitch = true

pub view SongPlayer(setting: Setting) {
  <section class="player panel" aria-labelledby="player">
    <header>
      <div>
        <h2 id="player">"Rehearse to your song"</h2>
        <p class="hint">
          "Play a recording at {setting.speed.text()}×. The file stays on this device."
        </p>
      </div>
      <uploads.FileButton
        accept="audio/*"
        multiple={false}
        on.files={if value.first() is some(file) { @recording = file }}
      >
        <Icon name={icons.file_music}/>
        if @recording is none { "Open a song" } else { "Open another song" }
      </uploads.FileButton>
    </header>
    if @recording is some(file) {
      if setting.speed.is_at_most(top_speed) {
        <Deck file={file} setting={setting}/>
      } else {
        <p class="alert warning">
          "Browsers can't be relied on above {top_speed.text()}×, so speed the song up in an audio editor."
        </p>
      }
    }
  </section>
}

view Deck(file: File, setting: Setting) {
  var deck: HTMLAudioElement? = none
  var name = ""
  var actual_speed = 1.0
  var actually_keeps_pitch = true
  var is_unplayable = false

  task follow_file {
    restart on file

    (@name, @is_unplayable) = (Files.name(file), false)
  }

  task follow_card {
    restart on @deck, setting.speed, @keeps_pitch

    audio = @deck else return

    // Loading a file sets the rate back to the default.
    audio.default_playback_rate = setting.speed.to_float()
    audio.playback_rate = setting.speed.to_float()
    audio.preserves_pitch = @keeps_pitch

    // A test can't listen, so it's shown what the player says that it's doing.
    @actually_keeps_pitch = audio.preserves_pitch
  }

  <audio
    controls
    file={file}
    data-key={if @actually_keeps_pitch { "own" } else { "raised" }}
    on.mount={@deck = element}
    on.ratechange={@actual_speed = @deck?.playback_rate else 1.0}
    on.error={@is_unplayable = true}
  ></audio>
  if @is_unplayable {
    <p class="alert danger" role="alert">"This browser can't play {@name}."</p>
  } else {
    <p class="hint" id="deck">
      "{@name} plays at {(@actual_speed * 100.0).to_fixed(2)}% of normal speed."
    </p>
  }
  <label>
    <input type="checkbox" role="switch" checked={edit @keeps_pitch}/>
    "Keep the song's key, or it rises {setting.semitones_up().to_fixed(1)} semitones"
  </label>
}
