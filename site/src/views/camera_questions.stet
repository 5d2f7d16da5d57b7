// Asks what the camera can be set to.
import ../rules/bodies { Body, typical_camera }
import ../rules/camera { Camera, RateControl, ShutterControl }
import ../rules/menus { FrameRate, ShutterAngle, ShutterTime }

pub view CameraQuestions(edit gear: Camera, on.typical: Body) {
  <fieldset>
    <legend>"Start from a typical camera"</legend>
    <div class="tiles">
      for body in Body.all {
        <label class="tile">
          <input
            type="radio"
            name="body"
            aria-label={body.label}
            checked={@gear == typical_camera(body)}
            on.change={on.typical(body)}
          />
          <b>{body.label}</b>
          <small>{body.description}</small>
        </label>
      }
    </div>
  </fieldset>
  <RateQuestions gear={edit @gear}/>
  <ShutterQuestions gear={edit @gear}/>
}

view RateQuestions(edit gear: Camera) {
  <label>
    "Its frame rates"
    <select value={edit @gear.rate_control}>
      <option value={RateControl.listed.name}>"Only those ticked"</option>
      <option value={RateControl.any_whole.name}>"Any whole rate, up to a limit"</option>
    </select>
  </label>
  match @gear.rate_control {
    :listed => {
      <div class="toggles" role="group" aria-label="Frame rates">
        for rate in FrameRate.all {
          <Toggle
            label={rate.fps().decimal(3)}
            is_on={@gear.rates.has(rate)}
            on.flip={@gear.rates = flipped(@gear.rates, rate)}
          />
        }
      </div>
      <p class="hint">"Check the manual. A menu that says 60 often means 59.94."</p>
    }
    :any_whole => <label>
      "Its top rate" <input type="number" min="24" max="1000" value={edit @gear.top_rate}/>
    </label>
  }
}

view ShutterQuestions(edit gear: Camera) {
  <label>
    "Its shutter"
    <select value={edit @gear.shutter_control}>
      <option value={ShutterControl.times.name}>"Only the times ticked"</option>
      <option value={ShutterControl.angles.name}>"Only the angles ticked"</option>
      <option value={ShutterControl.any_time.name}>"Any time at all"</option>
    </select>
  </label>
  match @gear.shutter_control {
    :times => <div class="toggles" role="group" aria-label="Shutter times">
      for time in ShutterTime.all {
        <Toggle
          label={time.seconds().text()}
          is_on={@gear.times.has(time)}
          on.flip={@gear.times = flipped(@gear.times, time)}
        />
      }
    </div>
    :angles => <div class="toggles" role="group" aria-label="Shutter angles">
      for angle in ShutterAngle.all {
        <Toggle
          label={angle.label()}
          is_on={@gear.angles.has(angle)}
          on.flip={@gear.angles = flipped(@gear.angles, angle)}
        />
      }
    </div>
    :any_time => <p class="hint">
      "Cameras call this a variable shutter, synchro scan or clear scan."
    </p>
  }
}

view Toggle(label: Str, is_on: Bool, on.flip) {
  <label class="tile"><input type="checkbox" checked={is_on} on.change={on.flip()}/>{label}</label>
}

fn flipped<T: Copy + Equal + Owned>(items: List<T>, item: T) -> List<T> {
  if items.has(item) { items.filter(other => other != item) } else { items + [item] }
}
