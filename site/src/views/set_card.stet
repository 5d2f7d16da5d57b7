// The set card, drawn as a clapperboard.
import ../rules/card
import ../rules/obstacles
import ../rules/reasons
import ../rules/setting { Setting }
import ../rules/shot { Shot }
import ./sharing { Sharing }

pub view SetCard(shot: Shot, setting: Setting, on.unpick) {
  live is_picked = shot.picked_rate == setting.rate

  <section id="answer" class="slate light" aria-labelledby="set-card">
    <div class="sticks" key={setting.rate.text()}><div class="clapper"></div><div></div></div>
    <header>
      <h2 id="set-card">"Set card"</h2>
      if @is_picked {
        <button type="button" class="link" on.click={on.unpick()}>"Back to the best match"</button>
      }
      <Sharing shot={shot} setting={setting}/>
    </header>
    <p class="conditions">{card.conditions(shot)}</p>
    <dl>
      for entry in card.entries(shot, setting) {
        <div>
          <dt>{entry.label}</dt>
          <dd class="figure" class.long={entry.figure.size > 11}>{entry.figure}</dd>
          <dd class="detail">{entry.detail}</dd>
        </div>
      }
    </dl>
    if not @is_picked { <Shortfall shot={shot} setting={setting}/> }
    if reasons.explain_blur(shot, setting) is some(note) { <p class="blur-note">{note}</p> }
  </section>
}

view Shortfall(shot: Shot, setting: Setting) {
  live limits = obstacles.limits(shot, setting.speed)

  if not @limits.is_empty() {
    <p class="shortfall">
      <b>
        "You asked for {shot.feel.speed().decimal(2)}×, and the nearest that works is {setting.speed.marked_decimal(2)}×."
      </b>
      for limit in @limits { " {reasons.explain_limit(shot, limit)}" }
    </p>
  }
}
