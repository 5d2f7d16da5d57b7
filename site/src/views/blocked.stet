// Takes the place of the set card when nothing works, and says what must change.
import icons { Icon }
import ../rules/fixes
import ../rules/obstacles { Obstacle }
import ../rules/reasons
import ../rules/shot { Shot }

// `on.go_to` is given the id of one of the lyric's fields.
pub view Blocked(shot: Shot, obstacle: Obstacle, on.fix: fixes.Fix, on.go_to: Text) {
  live offered = fixes.offered(shot)

  <section id="answer" class="blocked panel" aria-labelledby="obstacle">
    <h2 id="obstacle"><Icon name={icons.triangle_alert}/>{reasons.headline(shot, obstacle)}</h2>
    <p id="reason">{reasons.explain(shot, obstacle)}</p>
    if not @offered.is_empty() {
      <h3>"Ways forward"</h3>
      <ul>
        for at, fix in @offered key at {
          <li>
            <button
              type="button"
              class="plain fix"
              aria-label={reasons.describe_fix(shot, fix)}
              aria-describedby="outcome-{at}"
              on.click={on.fix(fix)}
            >
              <b>{reasons.describe_fix(shot, fix)}</b>
              <small id="outcome-{at}">{reasons.outcome(fix.applied_to(shot))}</small>
            </button>
          </li>
        }
      </ul>
    }
    if not shot.lyric.is_counted() {
      <p class="ask">
        if shot.lyric.is_blank() {
          if obstacle != :uncounted { "The shot needs its fastest line too." }
          <button type="button" on.click={on.go_to("line")}>"Give the line"</button>
        } else {
          if obstacle != :uncounted { "The line's syllables need counting too." }
          <button type="button" on.click={on.go_to("count")}>"Give the count"</button>
        }
      </p>
    }
  </section>
}
