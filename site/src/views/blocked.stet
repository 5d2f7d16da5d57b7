// Takes the place of the set card when nothing works, and says what must change.
import icons { Icon }
import ../rules/call_sheet { Row }
import ../rules/fixes
import ../rules/obstacles { Obstacle }
import ../rules/reasons

// `on.go_to` is given the id of one of the lyric's fields.
pub view Blocked(
  sheet: List<Row>,
  open: Int,
  obstacle: Obstacle,
  on.fix: fixes.Fix,
  on.go_to: Text,
) {
  live shot = sheet[open].shot
  live offered = fixes.offered(@shot)

  <section id="answer" class="blocked panel" aria-labelledby="obstacle">
    <h2 id="obstacle"><Icon name={icons.triangle_alert}/>{reasons.headline(@shot, obstacle)}</h2>
    <p id="reason">{reasons.explain(@shot, obstacle)}</p>
    if not @offered.is_empty() {
      <h3>"Ways forward"</h3>
      <ul>
        for at, fix in @offered key at {
          side_effects = call_sheet.side_effects(sheet, open, fix)
          <li>
            <button
              type="button"
              class="plain fix"
              aria-label={reasons.describe_fix(@shot, fix)}
              aria-describedby={
                if side_effects.is_empty() { "outcome-{at}" } else { "outcome-{at} others-{at}" }
              }
              on.click={on.fix(fix)}
            >
              <b>{reasons.describe_fix(@shot, fix)}</b>
              <small id="outcome-{at}">{reasons.outcome(fix.applied_to(@shot))}</small>
              if not side_effects.is_empty() {
                <span class="others" id="others-{at}">{side_effects}</span>
              }
            </button>
          </li>
        }
      </ul>
    }
    if not @shot.lyric.line.is_counted() {
      <p class="ask">
        if @shot.lyric.line.is_blank() {
          if obstacle != :uncounted { "The shot needs its fastest line too." }
          <button type="button" on.click={on.go_to("line")}>"Give the line"</button>
        } else {
          if obstacle != :uncounted { "The line's syllables need counting too." }
          <button type="button" on.click={on.go_to("count")}>"Give the count"</button>
        }
      </p>
    }
  </section>
}
