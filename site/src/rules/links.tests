test "the link of any shot that has a count is read back as that shot" (shot: Shot) {
  expect read_shot(json.encode(shot)) == if shot.lyric.is_counted() { shot } else { none }
}

test "a null isn't an answer" {
  (answer, null) = each(
    (`"lamps":[{"kind":"mains_50","pulses":100}]`, `"lamps":null`),
    (`"syllables":7`, `"syllables":null`),
  )

  expect read_shot(json.encode(Shot {}).replace(answer, null)) is none
}

test "a link may be spelled another way, or hold more than its answers" {
  text = json.encode(Shot {}).replace("84.0", " 84").replace(`"blur"`, `"take":2,"blur"`)
  expect read_shot(text) == Shot {}
}
