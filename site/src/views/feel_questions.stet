// Asks how the shot should look.
import ../rules/card
import ../rules/shot { Blur, Feel, final_rates }
import ../rules/shot_list { Own, Shared }
import ./shared_answers { SharedAnswers }

pub view FeelQuestions(edit own: Own, edit common: Shared) {
  <fieldset>
    <legend>"How slowly should she move?"</legend>
    <div class="tiles">
      for feel in Feel.all {
        <label class="tile">
          <input
            type="radio"
            name="feel"
            aria-label={feel.label}
            checked={@own.feel == feel}
            on.change={@own.set_feel(feel)}
          />
          <b>{feel.label} <span>"{feel.speed().decimal(2)}×"</span></b>
          <small>{feel.description}</small>
        </label>
      }
    </div>
  </fieldset>
  <fieldset>
    <legend>"How should movement blur?"</legend>
    <div class="tiles three">
      for blur in Blur.all {
        <label class="tile">
          <input
            type="radio"
            name="blur"
            aria-label={blur.label}
            checked={@own.blur == blur}
            on.change={@own.blur = blur}
          />
          <b>{blur.label}</b>
          <small>"Near {blur.degrees}°"</small>
        </label>
      }
    </div>
  </fieldset>
  <SharedAnswers>
    <label>
      "Final rate of the video"
      <select value={edit @common.final_rate}>
        for rate in final_rates {
          <option value={rate.name}>{card.fps(rate.fps())}</option>
        }
      </select>
    </label>
  </SharedAnswers>
}
