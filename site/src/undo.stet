// Replaces the whole list in one step, which sets the old one aside and can be undone.
import widgets/toasts
import ./open_list
import ./rules/earlier { History, Kind }
import ./rules/shot_list { ShotId, ShotList }
import ./saving

// `history` is what was under Earlier shots before the step.
data Replacement {
  before: ShotList,
  was_open: ShotId,
  history: History,
  after: ShotList,
  message: Text,
}

var replacement: Replacement? = none

// `at` is the place of the shot to open.
pub fn replace_list(after: ShotList, kind: Kind, message: Str, at: Int = 0) {
  if after == open_list.list { return }
  @replacement = Replacement {
    before: open_list.list,
    was_open: open_list.open_id,
    history: saving.history,
    after,
    message,
  }

  saving.set_aside(open_list.list, kind, after)
  open_list.show(after, after.shots[at].id)
}

// Undo is withdrawn at the next edit, which it would otherwise erase.
task offer_undo {
  restart on @replacement, open_list.list

  offer = copy (@replacement else return)
  if offer.after == open_list.list and await toasts.show_with_button(offer.message, "Undo") {
    saving.put_back(offer.history)
    open_list.show(offer.before, offer.was_open)
  }

  @replacement = none
}
