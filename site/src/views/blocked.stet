// Takes the place of the set card when nothing works, and says what must change.
import icons { Icon }
import ../rules/call_sheet { Row }
import ../rules/fixes
import ../rules/line { Need }
import ../rules/obstacles { Obstacle }
import ../rules/reasons

pub view Blocked(
  sheet: List<Row>,
  open: Int,
  obstacle: Obstacle,
  on.fix: fixes.Fix,
  on.give: Need,
) {
  live shot = sheet[open].shot
  live offered = fixes.offered(@shot)

  <section id="answer" class="blocked panel" aria-labelledby="obstacle">
    <h2 id="obstacle"><Icon name={icons.triangle_alert}/>{reasons.headline(@shot, obstacle)}</h2>
    <p id="reason">{reasons.explain(@shot, obstacle)}</p>
    if not @offered.is_empty() {
      <h3>"Ways forward"</h3>
      <ul>
        for at, fix in @offered key at {
          side_effects = call_sheet.side_effects(sheet, open, fix)
          <li>
            <button
              type="button"
              class="plain fix"
              aria-label={reasons.describe_fix(@shot, fix)}
              aria-describedby={
                if side_effects.is_empty() { "outcome-{at}" } else { "outcome-{at} others-{at}" }
              }
              on.click={on.fix(fix)}
            >
              <b>{reasons.describe_fix(@shot, fix)}</b>
              <small id="outcome-{at}">{reasons.outcome(fix.applied_to(@shot))}</small>
              if not side_effects.is_empty() {
                <span class="others" id="others-{at}">{side_effects}</span>
              }
            </button>
          </li>
        }
      </ul>
    }
    if @shot.lyric.line.need() is some(need) {
      <p class="ask">
        if obstacle != :uncounted { {reminder(need)} }
        <button type="button" on.click={on.give(need)}>"Give the {need.noun}"</button>
      </p>
    }
  </section>
}

// For a shot that something else stops first.
table reminder(need: Need) -> Str {
  :line  => "The shot needs its fastest line too."
  :count => "The line's syllables need counting too."
}
