// The answer in one line. On a phone it stays in sight while the questions are answered, and a
// screen reader announces it as it changes.
import icons { Icon }
import ../rules/card
import ../rules/obstacles { Obstacle }
import ../rules/reasons
import ../rules/setting { Setting }
import ../rules/shot { Shot }

pub view VerdictBar(shot: Shot, setting: Setting?, obstacle: Obstacle?) {
  <div class="verdict-bar" class.is-blocked={obstacle is not none}>
    <p role="status" id="verdict">
      if setting is some(found) {
        "{card.fps(found.rate)} · {card.shutter_time(found.shutter)} · song at {found.speed.text()}×"
      }
      if obstacle is some(found) { {reasons.headline(shot, found)} }
    </p>
    <button
      type="button"
      class="ghost icon"
      aria-label="Go to the answer"
      on.click={Window.scroll_to("answer")}
    >
      <Icon name={icons.chevrons_up_down}/>
    </button>
  </div>
}
