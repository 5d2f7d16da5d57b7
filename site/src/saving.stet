// Keeps the list in the browser, and the earlier ones beside it. Only the slots are in the browser.
// The vars are this tab's own, and go when it's closed. Opening a list saves nothing, so a link
// leaves the saved list alone until it's edited.
import json { Json }
import storage
import widgets/toasts
import ./address
import ./rules/earlier { History, Kind, OldPageHistory, StoredHistory }
import ./rules/shot { Shot }
import ./rules/shot_list { ShotList, list_of_one }

const list_key = "list"
const history_key = "earlier lists"

// What the page stored when it planned one shot stands in until a list is saved. Those keys are
// only read, since a tab that still has that page would take a list for an example and save over
// it.
live old_page_shot_slot = storage.slot("shot", Shot {})
live old_page_history_slot = storage.slot("earlier", OldPageHistory {})
live old_page_list = list_of_one(@old_page_shot_slot.value)
live old_page_history = @old_page_history_slot.value.as_stored()

live list_slot = storage.slot(list_key, @old_page_list)
live history_slot = storage.slot(history_key, @old_page_history)

type HistoryChange = keep(list: ShotList, kind: Kind, opened: ShotList) | restore(History)

// The changes to Earlier shots that haven't been stored, oldest first.
var pending_changes = List<HistoryChange>()

// What this tab can bring back while there's no room to store those.
var pending_history: History? = none

pub live history = @pending_history else @history_slot.value.history()
pub live list_to_open = address.linked_list else @list_slot.value

// What this tab last opened or saved. A stored list that differs from it isn't the one being
// edited.
var edited_from = @list_to_open

// After a save has failed, even a return to `edited_from` is saved. That stores any pending
// changes, and takes down the notice of the failure.
var has_save_failed = false

pub fn start_from(opened: ShotList) { (@edited_from, @has_save_failed) = (opened, false) }

pub fn needs_saving(list: ShotList) -> Bool { list != @edited_from or @has_save_failed }

// These two take effect at the next save.
pub fn set_aside(list: ShotList, kind: Kind, opened: ShotList) {
  @pending_changes.push(:keep(list, kind, opened))
}

pub fn put_back(before: History) { @pending_changes.push(:restore(before)) }

pub fn save(list: ShotList) {
  @has_save_failed = not write_in_order(list)
  if not @has_save_failed { @edited_from = list }
}

// Returns whether the list was saved. There are up to three writes, any of which may find no room.
// Their order loses nothing, since a list leaves one slot only after it's stored in the other.
fn write_in_order(list: ShotList) -> Bool {
  // A list that's open again needs no copy.
  @pending_changes.retain(change => not (change is :keep(other, _, _) and other == list))

  // A stored list that this tab wasn't editing is other work, so it's set aside too.
  outgoing = read_stored(@list_slot, list_key, @old_page_list)
  is_other_work = outgoing != @edited_from and earlier.is_worth_keeping(outgoing)
  var changes = copy @pending_changes
  if is_other_work { changes.push(:keep(outgoing, :replaced, list)) }

  // 1. Earlier shots gains what was set aside. If it can't, the stored list stays as it is.
  if not store_changes(changes, still_stored: outgoing) { return false }
  @pending_changes = []

  // 2. Now the stored list can be written over.
  @list_slot.set(list)
  if @list_slot.has_failed { return false }

  // 3. A list that was brought back was stored only under Earlier shots, so it kept its place there
  // even if that made 21. Now that it's the stored list, it can give that up.
  free_place_of(list)

  if is_other_work {
    toasts.show("The {outgoing.noun()} that was saved before is now under “Earlier shots”.")
  }

  true
}

// Makes the changes to whatever is stored now, which may be another tab's doing. Returns false if
// there's no room, and then only this tab's menu has them.
fn store_changes(changes: [HistoryChange], still_stored: ShotList) -> Bool {
  @pending_history = none
  if changes.is_empty() and not @history_slot.has_failed { return true }

  stored = stored_history()
  var changed = copy stored
  for change in changes {
    match change {
      :keep(list, kind, opened) => changed.keep(list, kind, opened)
      :restore(before) => changed.restore(before)
    }
  }

  // Storing it unchanged takes down the notice of an earlier failure.
  if changed != stored or @history_slot.has_failed { @history_slot.set(changed.as_stored()) }
  if changed == stored or not @history_slot.has_failed { return true }

  // The stored list hasn't been set aside, and nothing has been pushed out.
  changed.entries.retain(entry => entry.list != still_stored)
  changed.restore(stored)
  @pending_history = changed
  false
}

// If this write fails nothing is lost, and Earlier shots is left with one list too many.
fn free_place_of(saved: ShotList) {
  if not @history_slot.value.is_overfull() { return }
  var released = stored_history()
  released.release(saved)
  @history_slot.set(released.as_stored())
}

fn stored_history() -> History {
  read_stored(@history_slot, history_key, @old_page_history).history()
}

// What's really in the browser. A slot that has failed to save shows what it was given, and no
// longer hears other tabs. So this goes behind it, or its next save would erase their work.
fn read_stored<T: Json + Copy + Owned>(slot: storage.slot<T>, key: Str, default: T) -> T {
  slot.read_again()
  if not slot.has_failed { return slot.value }
  text = Storage.get(:local, key) else return default
  json.try_decode<T>(text) else default
}
