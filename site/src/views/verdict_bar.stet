// The answer in one line. On a phone it stays in sight while the questions are answered, and a
// screen reader announces it as it changes.
import icons { Icon }
import ../rules/call_sheet { Advice }
import ../rules/card
import ../rules/reasons
import ../rules/shot { Shot }

pub view VerdictBar(shot: Shot, advice: Advice) {
  <div class="verdict-bar" class.is-blocked={advice is :stopped(_)}>
    <p role="status" id="verdict">
      match advice {
        :card(setting) => "{card.verdict(setting)}"
        :stopped(obstacle) => "{reasons.headline(shot, obstacle)}"
      }
    </p>
    <button
      type="button"
      class="ghost icon"
      aria-label="Go to the answer"
      on.click={Window.scroll_to("answer")}
    >
      <Icon name={icons.chevrons_up_down}/>
    </button>
  </div>
}
