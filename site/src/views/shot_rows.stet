// The list of shots, where one is opened, added, joined, removed or moved.
import icons { Icon }
import extra/sortable { Move, Sortable }
import ../rules/call_sheet { Row }
import ../rules/shot_list { ShotId, most_shots }

pub view ShotRows(
  sheet: List<Row>,
  open_id: ShotId,
  on.open: ShotId,
  on.add,
  on.join,
  on.remove: ShotId,
  on.move: Move<ShotId>,
  children: view(),
) {
  <section class="shot-list panel" aria-labelledby="shot-list" tabindex="-1">
    <header>
      <h2 id="shot-list">"Shot list"</h2>
      <small>{sheet.size.with_noun("shot", "shots")}</small>
      <button type="button" class="small" disabled={sheet.size == most_shots} on.click={on.add()}>
        <Icon name={icons.plus}/>
        "Add a shot"
      </button>
      if sheet.size == most_shots { <small>"A list holds up to {most_shots} shots."</small> }
      <button type="button" class="small" on.click={on.join()}>
        <Icon name={icons.merge}/>
        "Join with next"
      </button>
      children()
    </header>
    <Sortable
      class="shots"
      items={sheet}
      id={row => row.id}
      name={row => row.title}
      label="Shots"
      by_handle_only
      on.move={on.move(value)}
    >
      view row(shot) {
        <ShotRow
          row={shot}
          is_open={shot.id == open_id}
          is_only={sheet.size == 1}
          on.open={on.open(shot.id)}
          on.remove={on.remove(shot.id)}
        />
      }
    </Sortable>
    <p class="hint" id="total">{call_sheet.total(sheet)}</p>
  </section>
}

view ShotRow(row: Row, is_open: Bool, is_only: Bool, on.open, on.remove) {
  <div class="shot" id="shot-{row.id}">
    <button
      type="button"
      class="plain opener"
      aria-label="Open {row.title}"
      aria-describedby="bars-{row.id} summary-{row.id}"
      aria-current={if is_open { "true" }}
      on.click={on.open()}
    >
      <b>{row.title}</b>
      <small id="bars-{row.id}">{row.bars()}</small>
      <span class="summary" class.stopped={row.setting() is none} id="summary-{row.id}">
        for at, part in row.summary_parts() key at {
          if at > 0 { " · " }
          <span>{part}</span>
        }
      </span>
    </button>
    <button
      type="button"
      class="ghost icon"
      aria-label="Remove {row.title}"
      disabled={is_only}
      on.click={on.remove()}
    >
      <Icon name={icons.x}/>
    </button>
  </div>
}
