// The lists that were replaced as a whole, which are kept so that nobody's answers are lost.
import json { Json }
import ./examples { Example }
import ./shot { Shot }
import ./shot_list { ShotList, list_of_one }

const most_kept = 20

// A list was either replaced by another, or copied before a change to it. Each kind has its own
// twenty places, so that work on one list can't push out the rest.
pub type Kind = replaced | copied

pub data Kept { list: ShotList, kind: Kind }

// What's under Earlier shots, in the form that the page works with. The newest is first.
pub data History { entries: List<Kept> }

// A History as the browser stores it. The copies stand apart, so that a tab which still has the
// page that knew only twenty places can't cut `lists` short on their account.
pub data StoredHistory is Json { lists: List<ShotList> = [], copies: List<PlacedCopy> = [] }

// `at` is its place among all that are kept.
pub data PlacedCopy { at: Size, list: ShotList }

// What the old page stored, when it planned only one shot. It's read, and never written.
pub data OldPageHistory is Json { shots: List<Shot> = [] }

pub fn OldPageHistory.as_stored(self) -> StoredHistory {
  StoredHistory { lists: @shots.map(list_of_one) }
}

// An example can be loaded again at any time, so it never takes the room of someone's own list.
pub fn is_worth_keeping(list: ShotList) -> Bool {
  not Example.all.any(example => list_of_one(example.shot()) == list)
}

pub fn StoredHistory.history(self) -> History {
  var entries = @lists.map(list => Kept { list, kind: :replaced })
  for placed in @copies {
    entries.insert(min(placed.at, entries.size), Kept { list: placed.list, kind: :copied })
  }

  History { entries }
}

pub fn History.as_stored(self) -> StoredHistory {
  var stored = StoredHistory {}
  for at, entry in @entries {
    match entry.kind {
      :replaced => stored.lists.push(entry.list)
      :copied => stored.copies.push(PlacedCopy { at, list: entry.list })
    }
  }

  stored
}

// `opened` is the list that follows it on the page. If that was brought back it needs no place, but
// it stays here until it has been saved.
pub fn History.keep(edit self, list: ShotList, kind: Kind, opened: ShotList) {
  claim if is_worth_keeping(list) {
    @entries[0].list == list and (kind == :copied or @entries[0].kind == :replaced)
  } else {
    self == old self
  }

  // A list of the other kind never makes way, nor does the open one, nor any of the newest 19.
  claim every at, other in old @entries {
    other.list == list or @entries.has(other) or may_make_way(old @entries, at, kind, opened)
  }

  // A copy of a list that was replaced doesn't cost it its place.
  claim if old @entries.has(Kept { list, kind: :replaced }) {
    @entries.has(Kept { list, kind: :replaced })
  }

  if not is_worth_keeping(list) { return }
  replaced = Kept { list, kind: :replaced }
  var entries: List<Kept> = [if @entries.has(replaced) { replaced } else { Kept { list, kind } }]
  var taken = if entries[0].kind == kind { 1 } else { 0 }
  for at, other in @entries {
    invariant taken <= 1 + @entries[..at].count(newer => newer.kind == kind)

    if other.list == list { continue }
    if other.kind == kind and other.list != opened {
      if taken == most_kept { continue }
      taken += 1
    }

    entries.push(other)
  }

  @entries = entries
}

spec fn may_make_way(entries: [Kept], at: Int, kind: Kind, opened: ShotList) -> Bool {
  entries[at].kind == kind
    and entries[at].list != opened
    and entries[..at].count(newer => newer.kind == kind) >= 19
}

pub fn StoredHistory.is_overfull(self) -> Bool { max(@lists.size, @copies.size) > most_kept }

// The list that's now saved gives up its place, if there's none to spare.
pub fn History.release(edit self, saved: ShotList) {
  claim every entry in old @entries { entry.list == saved or @entries.has(entry) }

  own = @entries.first_where(entry => entry.list == saved) else return
  if @entries.count(entry => entry.kind == own.kind) > most_kept {
    @entries = @entries.filter(entry => entry.list != saved)
  }
}

// For Undo, puts back whatever has gone since `before`, and keeps whatever has come.
pub fn History.restore(edit self, before: History) {
  claim every entry in before.entries { @entries.any(now => now.list == entry.list) }
  claim every entry in old @entries { @entries.any(now => now.list == entry.list) }

  newer = @entries.filter(entry => not before.entries.has(entry))
  @entries = newer + before.entries.filter(entry => newer.all(other => other.list != entry.list))
}
