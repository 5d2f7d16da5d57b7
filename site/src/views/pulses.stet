// Draws the lamps' pulses against the open shutter, to show why a setting is steady or isn't.
import ../rules/card
import ../rules/flicker { frames_shown }
import ../rules/lamps { Lamp }
import ../rules/setting { Setting }
import ../rules/shot { Shot }

// More pulses than this can't be told apart, so they're drawn as a band.
const most_humps = 150.0

pub view Pulses(shot: Shot, chosen: Setting?) {
  var shows_asked = false
  live advised = if @shows_asked { none } else { chosen }
  live shown = @advised else shot.as_asked()
  live is_steady = lamps.are_steady(shot.lamps, @shown.shutter)

  <section class="pulses panel" aria-labelledby="pulses">
    <header>
      <h2 id="pulses">"What the shutter catches"</h2>
      if chosen is not none {
        <div class="segmented" role="group" aria-label="Setting to draw">
          <button type="button" aria-pressed={not @shows_asked} on.click={@shows_asked = false}>
            "On the card"
          </button>
          <button type="button" aria-pressed={@shows_asked} on.click={@shows_asked = true}>
            "Exactly as asked"
          </button>
        </div>
      }
    </header>
    <p class="hint" id="catch">
      if @advised is none {
        "This is the exact look that you asked for, and isn't advice. "
      }
      {caption(@shown, @is_steady)}
    </p>
    for at, lamp in shot.lamps key at { <Lane lamp={lamp} setting={@shown}/> }
    <ol class="frames" aria-label="Light in each frame">
      for frame in 0..frames_shown {
        light = flicker.light_caught(shot.lamps, @shown, frame)
        <li style.background-color="hsl(38 90% {(35.0 + 30.0 * light).round()}%)">
          "{(100.0 * light).to_fixed(0)}%"
        </li>
      }
    </ol>
    <p class="hint">
      "The light in six frames in a row, for lamps that go fully dark between pulses."
    </p>
  </section>
}

view Lane(lamp: Lamp, setting: Setting) {
  live width = flicker.pulses_shown(lamp, setting)
  live count = lamp.pulses_in(setting.shutter)

  <div class="lane" class.whole={@count.is_whole()}>
    <p>
      <span>{lamp.label()}</span>
      <b>
        "{@count.marked_decimal(2)} {if @count.text() == "1" { "pulse" } else { "pulses" }} a frame"
      </b>
    </p>
    <svg viewBox="0 -0.15 {@width} 1.15" preserveAspectRatio="none" aria-hidden="true">
      if @width > most_humps {
        <rect class="wave" width={@width} height="1"/>
      } else {
        <path class="wave" d={flicker.wave_path(@width.ceil().to_int_clamped(0, 150))}/>
      }
      for frame in 0..frames_shown {
        frame_width = @width / F64(frames_shown)
        opens = frame_width * F64(frame)
        <rect class="open" x={opens} y="-0.15" width={@count.to_float()} height="1.15"/>
        <rect
          class="shut"
          x={opens + @count.to_float()}
          y="-0.15"
          width={max(0.0, frame_width - @count.to_float())}
          height="1.15"
        />
      }
    </svg>
  </div>
}

fn caption(setting: Setting, is_steady: Bool) -> Text {
  dials = "At {card.fps(setting.rate)} and {card.shutter_time(setting.shutter)}"
  if is_steady {
    "{dials}, the shutter spans whole pulses, so every frame gets the same light."
  } else {
    "{dials}, the shutter cuts a pulse short, so the light depends on just when it opens."
  }
}
