import ./song { Song }

fn shot_of(bars: Int) -> Shot { Shot { song: Song { ..Shot {}.song, tempo: 61, bars } } }

fn bars_kept(shots: [Shot]) -> List<Int> {
  var earlier = EarlierLists {}
  for shot in shots { earlier.keep(list_of_one(shot)) }
  earlier.lists.map(list => Int(list.shots[0].bars))
}

test "a shot is kept once, with the newest first, and an example isn't kept" {
  expect bars_kept([shot_of(1), shot_of(2), each(Example.all).shot(), shot_of(1)]) == [1, 2]
}

test "the last twenty are kept" {
  expect bars_kept(List.filled_by(22, at => shot_of(at + 1))) == List.filled_by(20, at => 22 - at)
}
