// The call sheet, which is only seen on paper.
import ../rules/call_sheet { Row }
import ./set_card { Slate }

pub view PrintedList(sheet: List<Row>) {
  <div class="printed-list">
    for row in sheet {
      <article>
        if row.setting() is some(setting) {
          <Slate shot={row.shot} setting={setting}><h2>{row.heading()}</h2></Slate>
        } else {
          <div class="stopped"><h2>{row.heading()}</h2><p>"No card: {row.summary()}"</p></div>
        }
      </article>
    }
    <p class="total">{call_sheet.total(sheet)}</p>
  </div>
}
