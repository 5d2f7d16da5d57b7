// The set card, drawn as a clapperboard.
import ../rules/card
import ../rules/obstacles
import ../rules/reasons
import ../rules/setting { Setting }
import ../rules/shot { Shot }
import ./sharing { CardSharing }

pub view SetCard(shot: Shot, setting: Setting, title: Str, on.unpick) {
  <Slate id="answer" aria-labelledby="set-card" shot={shot} setting={setting}>
    <h2 id="set-card">"Set card"</h2>
    <span class="title">{title}</span>
    if shot.picked_rate == setting.rate {
      <button type="button" class="link" on.click={on.unpick()}>"Back to the best match"</button>
    }
    <CardSharing shot={shot} setting={setting}/>
  </Slate>
}

// The children are its heading.
pub view Slate(shot: Shot, setting: Setting, children: view(), ...section) {
  <section class="slate light" ...>
    <div class="sticks" key={setting.rate.text()}><div class="clapper"></div><div></div></div>
    <header>children()</header>
    <p class="conditions">{card.conditions(shot)}</p>
    <dl>
      for entry in card.entries(shot, setting) {
        <div>
          <dt>{entry.label}</dt>
          <dd class="figure" class.long={entry.figure.size > 11}>{entry.figure}</dd>
          <dd class="detail">{entry.detail}</dd>
        </div>
      }
    </dl>
    if shot.picked_rate != setting.rate { <Shortfall shot={shot} setting={setting}/> }
    if reasons.explain_blur(shot, setting) is some(note) { <p class="blur-note">{note}</p> }
  </section>
}

view Shortfall(shot: Shot, setting: Setting) {
  live limits = obstacles.limits(shot, setting.speed)

  if not @limits.is_empty() {
    <p class="shortfall">
      <b>
        "You asked for {shot.feel.speed().decimal(2)}×, and the nearest that works is {setting.speed.marked_decimal(2)}×."
      </b>
      for limit in @limits { " {reasons.explain_limit(shot, limit)}" }
    </p>
  }
}
