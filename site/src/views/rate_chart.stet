// The map of the camera's rates, on which any that works can be picked.
import ../rules/card
import ../rules/fraction { Fraction }
import ../rules/rate_map { Mark, RateMap }
import ../rules/setting { Setting }
import ../rules/shot { Shot }

// With more marks than this, only the chosen one has room for its label.
const most_labels = 10

pub view RateChart(shot: Shot, chosen: Setting?, on.pick: Fraction) {
  live map = RateMap(shot, chosen?.speed)
  live marks = @map.marks()

  <div class="chart" class.crowded={@marks.size > most_labels}>
    <svg role="img" aria-label="The camera's frame rates, by playback speed and shutter angle">
      <Axes map={@map}/>
      for line in @map.steady_lines() {
        <line
          class="steady-line"
          x1={percent(line.from.x)}
          y1={percent(line.from.y)}
          x2={percent(line.to.x)}
          y2={percent(line.to.y)}
        />
      }
      if @map.singer_limit() is some(x) {
        <rect class="wall" x={percent(x)} y="0" width={percent(100.0 - x)} height="100%"/>
        // A mark can be anywhere on the map, so this is above the label of the highest.
        <text class="wall-label" x="100%" y="-38">"Too fast to sing"</text>
        <line class="wall-edge" x1={percent(x)} x2={percent(x)} y1="0" y2="100%"/>
      }
      <circle class="wanted" cx={percent(@map.wanted().x)} cy={percent(@map.wanted().y)} r="14"/>
    </svg>
    for mark in @marks key mark.rate.text() {
      <RateMark mark={mark} is_chosen={mark.rate == chosen?.rate} on.pick={on.pick(mark.rate)}/>
    }
  </div>
  <ul class="legend">
    if shot.lyric.line.is_counted() {
      <li><span class="dot works"></span>"Works"</li>
      <li><span class="dot too_fast"></span>"Too fast to sing"</li>
    } else {
      <li><span class="dot uncounted"></span>"Steady, but may be too fast"</li>
    }
    <li><span class="dot flickers"></span>"No steady shutter"</li>
    <li><span class="ring"></span>"What you asked for"</li>
    if not @map.steady_lines().is_empty() { <li><span class="dash"></span>"Whole pulses"</li> }
  </ul>
}

view Axes(map: RateMap) {
  <text x="-36" y="-38">"Shutter angle"</text>
  <text class="speed" x="50%" y="100%" dy="42">"Times slower than life"</text>
  for degrees in 0..=360 by 90 {
    y = percent(rate_map.y(F64(degrees)))
    <line class="grid" x1="0" x2="100%" y1={y} y2={y}/>
    <text class="angle" x="-8" y={y} dy="4">"{degrees}°"</text>
  }
  for speed in 1..=map.top_speed by map.top_speed.ceil_div(8) {
    <text class="speed" x={percent(map.x(F64(speed)))} y="100%" dy="24">"{speed}×"</text>
  }
}

// The keyboard picks from the table instead, which saves tabbing through a hundred marks.
view RateMark(mark: Mark, is_chosen: Bool, on.pick) {
  <div
    class="mark"
    class.chosen={is_chosen}
    data-verdict={mark.verdict.name}
    style.left="{mark.at.x.round_to(2)}%"
    style.top="{mark.at.y.round_to(2)}%"
  >
    if mark.verdict == :works {
      <button
        type="button"
        class="plain dot works"
        tabindex="-1"
        aria-label="Pick {card.fps(mark.rate)} on the map"
        on.click={on.pick()}
      ></button>
    } else {
      <span class="dot {mark.verdict.name}"></span>
    }
    <span class="rate">{card.fps(mark.rate)}</span>
  </div>
}

fn percent(share: F64) -> Text { "{share.to_fixed(2)}%" }
