// Asks which lamps on the set pulse.
import icons { Icon }
import ../rules/lamps { Lamp, LampKind }
import ../rules/reasons

pub view LampQuestions(edit lights: List<Lamp>) {
  <fieldset>
    <legend>"Which lamps on the set pulse?"</legend>
    <ul class="lamps" tabindex="-1">
      for at, lamp in @lights key (at, lamp.kind) {
        // allow(old-index): A row writes at each key and never waits, so its lamp can't move first.
        <LampRow lamp={edit @lights[at]} number={at + 1} on.remove={_ = @lights.remove(at)}/>
      }
    </ul>
    <p class="readout" id="beat">{reasons.lamps_need(@lights)}</p>
  </fieldset>
  <fieldset>
    <legend>"Add lamps"</legend>
    <div class="additions">
      for kind in LampKind.all {
        <button
          type="button"
          class="small"
          aria-label="Add {kind.label}"
          disabled={not kind.is_adjustable and @lights.has(Lamp(kind))}
          on.click={@lights.push(Lamp(kind))}
        >
          <Icon name={icons.plus}/>
          {kind.label}
        </button>
      }
    </div>
  </fieldset>
  <p class="hint">
    "Leave out daylight and flicker-free lamps. Mains is 60 Hz in most of the Americas, and 50 Hz in most other places. For LEDs and screens, use the maker's figure or a flicker meter's."
  </p>
}

view LampRow(edit lamp: Lamp, number: Int, on.remove) {
  <li>
    <Icon name={icons.lightbulb}/>
    <div>
      <b>{@lamp.kind.label}</b>
      <small>
        if @lamp.kind.is_adjustable {
          <input
            inputmode="numeric"
            aria-label="Pulses a second of lamp {number}"
            value={edit @lamp.pulses}
          />
        } else {
          "{@lamp.pulses}"
        }
        " pulses a second"
      </small>
    </div>
    <button
      type="button"
      class="ghost icon"
      aria-label="Remove lamp {number}"
      on.click={on.remove()}
    >
      <Icon name={icons.x}/>
    </button>
  </li>
}
