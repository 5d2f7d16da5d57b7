// The lists that were replaced as a whole, which are kept so that nobody's answers are lost.
import json { Json }
import ./examples { Example }
import ./shot { Shot }
import ./shot_list { ShotList, list_of_one }

const most_kept = 20

// The newest is first.
pub data EarlierLists is Json { lists: List<ShotList> = [] }

// What the page kept when it planned only one shot.
pub data Earlier is Json { shots: List<Shot> = [] }

pub fn Earlier.as_lists(self) -> EarlierLists { EarlierLists { lists: @shots.map(list_of_one) } }

// An example can be loaded again at any time, so it never takes the room of someone's own list.
pub fn is_worth_keeping(list: ShotList) -> Bool {
  not Example.all.any(example => list_of_one(example.shot()) == list)
}

pub fn EarlierLists.keep(edit self, list: ShotList) {
  claim if is_worth_keeping(list) { @lists.first() == list } else { self == old self }

  // Only the oldest of twenty ever makes way.
  claim every at, other in old @lists { at >= 19 or @lists.has(other) }

  if not is_worth_keeping(list) { return }
  @lists = [list] + @lists.filter(other => other != list)
  @lists.truncate(most_kept)
}
