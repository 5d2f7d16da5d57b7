// Keeps the list in the browser, and the earlier ones beside it. The saved list is left as it is
// until whatever was set aside on the way to the new one has been stored.
import json { Json }
import storage
import widgets/toasts
import ./rules/earlier { Earlier, EarlierLists, History, Kind }
import ./rules/shot { Shot }
import ./rules/shot_list { ShotList, list_of_one }

const list_key = "list"
const earlier_key = "earlier lists"

// What the page saved when it planned one shot stands in until a list is saved. Those keys are only
// read, since a tab that still has that page would take a list for an example and save over it.
live old_saved = storage.slot("shot", Shot {})
live old_kept = storage.slot("earlier", Earlier {})
live saved = storage.slot(list_key, list_of_one(@old_saved.value))
live kept = storage.slot(earlier_key, @old_kept.value.as_lists())

type Change = keep(list: ShotList, kind: Kind, opened: ShotList) | restore(History)

// The changes to Earlier shots that haven't been stored, oldest first.
var waiting = List<Change>()

// What this tab can bring back while there's no room for those.
var unstored: History? = none

pub live saved_list = @saved.value
pub live history = @unstored else @kept.value.history()

// These two take effect at the next save.
pub fn set_aside(list: ShotList, kind: Kind, opened: ShotList) {
  @waiting.push(:keep(list, kind, opened))
}

pub fn put_back(before: History) { @waiting.push(:restore(before)) }

// Returns whether it was saved. A saved list that isn't `edited_from` is someone else's work, so
// it's set aside first.
pub fn save(list: ShotList, edited_from: ShotList) -> Bool {
  // A list that's open again needs no copy.
  @waiting.retain(change => not (change is :keep(other, _, _) and other == list))
  before = stored_list()
  is_displaced = before != edited_from and earlier.is_worth_keeping(before)
  var changes = copy @waiting
  if is_displaced { changes.push(:keep(before, :replaced, list)) }
  if not store_changes(changes, still_saved: before) { return false }

  @waiting = []
  @saved.set(list)
  if @saved.has_failed { return false }

  if is_displaced {
    toasts.show("The {before.noun()} that was saved before is now under “Earlier shots”.")
  }

  if @kept.value.is_overfull() {
    var released = stored_history()
    released.release(list)
    @kept.set(released.as_saved())
  }

  true
}

fn store_changes(changes: [Change], still_saved: ShotList) -> Bool {
  @unstored = none
  if changes.is_empty() and not @kept.has_failed { return true }

  stored = stored_history()
  var changed = copy stored
  for change in changes {
    match change {
      :keep(list, kind, opened) => changed.keep(list, kind, opened)
      :restore(before) => changed.restore(before)
    }
  }

  // Saving it unchanged takes down the notice of an earlier failure.
  if changed != stored or @kept.has_failed { @kept.set(changed.as_saved()) }
  if changed == stored or not @kept.has_failed { return true }

  // The saved list hasn't been set aside, and nothing has been pushed out.
  changed.entries.retain(entry => entry.list != still_saved)
  changed.restore(stored)
  @unstored = changed
  false
}

// A slot that has failed to save shows what it was given, and no longer hears other tabs. So these
// two go behind it, or its next save would erase their work.
fn stored_list() -> ShotList {
  @saved.read_again()
  if not @saved.has_failed { return @saved.value }
  read_key<ShotList>(list_key) else list_of_one(@old_saved.value)
}

fn stored_history() -> History {
  @kept.read_again()
  if not @kept.has_failed { return @kept.value.history() }
  (read_key<EarlierLists>(earlier_key) else @old_kept.value.as_lists()).history()
}

fn read_key<T: Json + Owned>(key: Str) -> T? { json.try_decode<T>(try Storage.get(:local, key)) }
