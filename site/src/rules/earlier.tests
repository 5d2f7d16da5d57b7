import ./song { Song }

const ballad = list_of_one(Shot {})

fn shot_of(bars: Int) -> Shot { Shot { song: Song { ..Shot {}.song, tempo: 61, bars } } }

fn bars_kept(shots: [Shot]) -> List<Int> {
  kind = each(Kind.all)
  var history = History { entries: [] }
  for shot in shots { history.keep(list_of_one(shot), kind, ballad) }
  history.entries.map(entry => Int(entry.list.shots[0].bars))
}

test "a shot is kept once, with the newest first, and an example isn't kept" {
  expect bars_kept([shot_of(1), shot_of(2), each(Example.all).shot(), shot_of(1)]) == [1, 2]
}

test "the last twenty are kept" {
  expect bars_kept(List.filled_by(22, at => shot_of(at + 1))) == List.filled_by(20, at => 22 - at)
}

test "a list that was replaced isn't pushed out by copies, even after it's been copied itself" {
  (first, second) = each((Kind.replaced, Kind.copied), (Kind.copied, Kind.replaced))
  other = list_of_one(shot_of(99))
  var history = History { entries: [] }
  for kind in [first, second] { history.keep(other, kind, ballad) }
  expect history.entries == [Kept { list: other, kind: :replaced }]
  for bars in 1..=25 { history.keep(list_of_one(shot_of(bars)), :copied, ballad) }
  expect history.entries.size == 21 and history.entries[20].list == other
}

test "any mix of lists and copies is read back in its order" (kinds: List<Kind>) {
  history = History {
    entries: List.filled_by(kinds.size, at => Kept {
      list: list_of_one(shot_of(1 + at % 500)),
      kind: kinds[at],
    }),
  }

  expect json.decode<StoredHistory>(json.encode(history.as_stored())).history() == history
}
