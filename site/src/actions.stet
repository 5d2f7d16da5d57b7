// What each of the page's buttons does to the list. Those that go through `replace_list` have Undo.
import widgets/toasts
import ./open_list
import ./rules/bodies { Body }
import ./rules/examples { Example }
import ./rules/fixes { Fix }
import ./rules/fraction { Fraction }
import ./rules/joining
import ./rules/reasons
import ./rules/shot { Shot }
import ./rules/shot_list { ShotId, ShotList, list_of_one }
import ./undo { replace_list }

pub fn load_example(example: Example) {
  replace_list(list_of_one(example.shot()), :replaced, "Loaded the example “{example.label}”.")
}

pub fn bring_back(list: ShotList) {
  replace_list(list, :replaced, "Brought back an earlier {list.noun()}.")
}

pub fn add_shot() {
  at = open_list.open
  open_list.change(list => list.add_after(at))
  open_list.open_shot(open_list.list.shots[at + 1].id)
  Window.scroll_into_view("shot-{open_list.open_id}")
}

pub fn move_shot(from: Int, to: Int) { open_list.change(list => list.move(from, to)) }

// If it's the open shot that goes, the next one opens, or else the last.
pub fn remove_shot(id: ShotId) {
  (list, open_id) = (open_list.list, open_list.open_id)
  at = list.place_of(id)
  var after = copy list
  after.remove(at)
  to_open = if id == open_id { min(at, after.shots.size - 1) } else { after.place_of(open_id) }
  replace_list(after, :copied, "Removed “{list.title(at)}”.", at: to_open)
}

pub fn join_shots() {
  (list, at) = (open_list.list, open_list.open)
  after = joining.join_next(list, at) catch refusal {
    return toasts.show(joining.explain(list, at, refusal), kind: :warning)
  }

  replace_list(after, :copied, joining.announce(list, at, after), at: at)
}

// With none, the card goes back to the best match.
pub fn pick_rate(rate: Fraction?) {
  at = open_list.open
  open_list.change(list => list.shots[at].picked_rate = rate)
}

pub fn apply_fix(fix: Fix) {
  replace_shot(fix.applied_to(open_list.shot), reasons.describe_fix(open_list.shot, fix))
}

// Going from one typical camera to another loses nothing.
pub fn use_camera(body: Body) {
  camera = bodies.typical_camera(body)
  if Body.all.any(other => bodies.typical_camera(other) == open_list.shot.camera) {
    open_list.change(list => list.shared.camera = camera)
  } else {
    replace_shot(Shot { ..open_list.shot, camera }, "Replaced your camera with “{body.label}”.")
  }
}

fn replace_shot(after: Shot, message: Str) {
  at = open_list.open
  replace_list(open_list.list.with_shot(at, after), :copied, message, at: at)
}
