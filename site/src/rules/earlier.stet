// The shots that were replaced as a whole, which are kept so that nobody's answers are lost.
import json { Json }
import ./examples { Example }
import ./shot { Shot }

const most_kept = 20

// The newest is first.
pub data Earlier is Json { shots: List<Shot> = [] }

// An example can be loaded again at any time, so it never takes the room of someone's own shot.
pub fn is_worth_keeping(shot: Shot) -> Bool {
  not Example.all.any(example => example.shot() == shot)
}

pub fn Earlier.keep(edit self, shot: Shot) {
  claim if is_worth_keeping(shot) { @shots.first() == shot } else { self == old self }

  // Only the oldest of twenty ever makes way.
  claim every at, other in old @shots { at >= 19 or @shots.has(other) }

  if not is_worth_keeping(shot) { return }
  @shots = [shot] + @shots.filter(other => other != shot)
  @shots.truncate(most_kept)
}
