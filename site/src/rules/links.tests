import ../likely { likely_list }

test "the link of any shot that has a count is read back as that shot" (shot: Shot) {
  expect read_shot(json.encode(shot)) == if shot.lyric.line.is_counted() { shot } else { none }
}

test "a null isn't an answer" {
  (answer, null) = each(
    (`"lamps":[{"kind":"mains_50","pulses":100}]`, `"lamps":null`),
    (`"syllables":7`, `"syllables":null`),
  )

  expect read_shot(json.encode(Shot {}).replace(answer, null)) is none
}

test "a link may be spelled another way, or hold more than its answers" {
  text = json.encode(Shot {}).replace("84.0", " 84").replace(`"blur"`, `"take":2,"blur"`)
  expect read_shot(text) == Shot {}
}

test "a list's link is read back as that list, with or without counts" (shot: Shot, seed: u64) {
  for list in [shot_list.list_of_one(shot), likely_list(seed)] {
    expect read_list(write_list(list)) == list
  }
}

test "a list's link that has lost any part can't be read" (seed: u64, from: u16, size: u16) {
  text = write_list(likely_list(seed))
  start = Int(from) % text.size
  end = min(text.size, start + 1 + Int(size))
  expect read_list((text.bytes[..start] + text.bytes[end..]).utf8_lossy()) is none
}

test "a checksum doesn't let in an answer that's out of range" {
  answers =
    json.encode(shot_list.list_of_one(Shot {})).replace(`"takes":3`, `"takes":` + each("99", "100"))
  expect (read_list("list-{crc.crc32(0, answers)}-{answers}") is none)
    == answers.contains(`"takes":100`)
}
