// The list that's on the page, and which of its shots is open. All else is worked out from those.
import ./address
import ./rules/bodies { Body }
import ./rules/call_sheet
import ./rules/shot_list { ShotId, ShotList }
import ./saving
import ./views/questions { Questions, Topic }

pub var list = saving.list_to_open
pub var open_id = @list.shots[0].id

pub live open = @list.place_of(@open_id)
pub live shot = @list.shot(@open)
pub live sheet = call_sheet.rows(@list)

pub fn show(list: ShotList, open_id: ShotId) { (@list, @open_id) = (list, open_id) }

pub fn open_shot(id: ShotId) { @open_id = id }

pub fn change(make_change: pure fn(edit ShotList)) { make_change(edit @list) }

task save_edits {
  restart on @list

  if not saving.needs_saving(@list) { return }
  saving.save(@list)
  address.drop_link()
}

// Going to a list's link, or back from one, doesn't load the page again, so this does as much.
task follow_link {
  restart on address.link

  if not address.take_change() { return }
  opened = saving.list_to_open
  saving.start_from(opened)
  show(opened, opened.shots[0].id)
}

// Only a var's own file can tie fields to it, so this view is here.
pub view OpenShotQuestions(edit topic: Topic, on.typical_camera: Body) {
  <Questions
    key={@open_id}
    own={edit @list.shots[@open]}
    common={edit @list.shared}
    title={@list.title(@open)}
    topic={edit @topic}
    on.typical_camera={on.typical_camera(value)}
  />
}
