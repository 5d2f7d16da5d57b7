// Every setting that works, on a map and in a table.
import fields
import extra/data_table
import ../rules/adviser
import ../rules/card
import ../rules/fraction { Fraction }
import ../rules/setting { Setting }
import ../rules/shot { Shot }
import ./rate_chart { RateChart }

// The table sorts by these numbers, and its cells are written from the exact setting.
data Row { at: Int, rate: F64, shutter: F64, speed: F64, stops: F64, pace: F64, take_seconds: F64 }
pub Row is fields.Fields

const first_page = data_table.Query { page_size: 10 }

pub view Alternatives(shot: Shot, chosen: Setting?, on.pick: Fraction) {
  live settings = adviser.nearest_first(shot)
  live rate_count =
    adviser.slow_motion_rates(shot).size.with_noun("slow-motion rate", "slow-motion rates")
  var query = first_page
  live columns = [
    data_table.column("rate", "Rate"),
    data_table.column("shutter", "Shutter"),
    data_table.column("speed", "Playback"),
    data_table.column("stops", "Light lost"),
    data_table.column("pace", "Syllables/s"),
    data_table.column("take_seconds", "Take"),
  ]
  live rows = List.filled_by(@settings.size, at => row_for(shot, at, @settings[at]))
  live table =
    data_table.table(@rows, row => "{row.rate}", @columns, @query, on.query: @query = value)

  // A table that has been away starts afresh.
  task forget_order {
    run while chosen is none

    @query = first_page
  }

  <section class="panel" aria-labelledby="alternatives">
    <h2 id="alternatives">"The rates that work"</h2>
    <p class="hint" id="tally">
      if shot.lyric.line.is_counted() {
        "Steady and singable: {@settings.size} of this camera's {@rate_count}."
      } else {
        "None of this camera's {@rate_count} can be advised until the line is counted."
      }
      if @settings.size > 1 {
        if @table.page.first()?.record.at == 0 { " The nearest to your feel is listed first." }
        " Pick any to put it on the card."
      }
    </p>
    <RateChart shot={shot} chosen={chosen} on.pick={on.pick(value)}/>
    if chosen is some(setting) {
      <SettingsTable
        table={@table}
        shot={shot}
        settings={@settings}
        chosen={setting}
        on.pick={on.pick(value)}
      />
    }
  </section>
}

view SettingsTable(
  table: data_table.table<Row>,
  shot: Shot,
  settings: List<Setting>,
  chosen: Setting,
  on.pick: Fraction,
) {
  <data_table.Table table={table} label="Settings that work" class="settings">
    view cell(row, field) {
      setting = settings.get(row.at) else return
      if field == "rate" {
        <button
          type="button"
          class="plain row-link"
          aria-label="Pick {card.fps(setting.rate)}"
          aria-current={if setting == chosen { "true" }}
          on.click={on.pick(setting.rate)}
        >
          {card.fps(setting.rate)}
        </button>
      } else {
        {cell_text(shot, setting, field)}
      }
    }
  </data_table.Table>
  if settings.size > 10 { <data_table.Footer table={table}/> }
}

fn row_for(shot: Shot, at: Int, setting: Setting) -> Row {
  Row {
    at,
    rate: setting.rate.to_float(),
    shutter: setting.shutter.to_float(),
    speed: setting.speed.to_float(),
    stops: setting.stops_lost(),
    pace: shot.lyric.pace_at(shot.song, setting.speed).to_float(),
    take_seconds: shot.song.take_seconds(setting.speed).to_float(),
  }
}

fn cell_text(shot: Shot, setting: Setting, field: Str) -> Text {
  match field {
    "shutter" => "{card.shutter_time(setting.shutter)} · {card.degrees(setting)}"
    "speed" => "{setting.speed.text()}×"
    "stops" => card.light_lost(setting)
    "pace" => card.pace(shot, setting.speed)
    else => card.duration(shot.song.take_seconds(setting.speed))
  }
}
