# Reviews

## 2027-01-09, of 0f9a7b1

I drove the built page in Chromium, with real keys and clicks.

- 500 generated lists, many at the limits, matched a separate model in exact fractions: their rows,
  takes, cues and totals, and again after 146 joins. 166 suggested changes gave what they promised.
- I found nothing wrong in moving, Undo, two tabs, Back, links with odd names, printing, a phone's
  width, or takes of long, short and unplayable recordings.
- Numbers that are out of range or oddly written are refused with a notice, and full storage is
  reported. With 30 shots joined into one of 900 lamps, a key in the tempo took 0.1 to 0.2 s.

### Bugs, worst first

Both break README.md's rule that a correction to a guess is carried through edits of the line, unless
one change takes away more than half of it.

**1. A stray key in the line wipes its corrected count, and the card then outruns her.**

- Input: in the Ballad, correct Its syllables to 12, which gives 30 fps. At the end of the line, type
  "1" and then Backspace. "=" and "é" do the same.
- Right: the line is just as it was, so it has 12 syllables and 30 fps, or else the page asks again.
- Seen: the count is 7, with no notice or Undo, and that's saved. The card is 50 fps and 25/12×, and
  says "5.2 syllables a second; her limit is 7". Her 12 syllables come at 8.75 a second there.
- For the owner: your rule that a count which was *asked for* is guessed afresh could be read to allow
  this, since the page asks while the "1" is there. But what's lost is the earlier correction.

**2. Retyping the end of a line wipes a correction that lowered its count.**

- Input: in the Ballad, give "Somewhere someone lonely" over 3 beats, and correct the guess of 8 to 6,
  which gives 50 fps. Backspace to "Some", a key at a time, and type the rest again.
- Right: 6 syllables and 50 fps, since no change took away more than one letter.
- Seen: 8 syllables and 30 fps, with no notice. She can sing that, but most of the slow motion is gone.

### For the owner to decide

README.md allows each of these, but they could hurt.

1. **Should a join drop a counted line for one with no count?** Give the Ballad's line 2 beats (30
   fps). Add a shot with "Café olé", and join them. Only a 10-second toast mentions the dropped line,
   and then the page asks "How many syllables are in the line?" The true answer, 4, gives 50 fps, where
   the first line needs 10.2 syllables a second against her 7. With a blank second shot, retyping the
   first line gives the same card, since its 2 beats have become 4.
2. **Should work on one list push another out of Earlier shots?** It's the only place for a second
   video's list, and each join or removal takes one of its 20 places. After 20 joins, the other
   video's list was gone, with no warning. When it's full, bringing back the oldest and pressing Undo
   loses that one too.
3. **Should an emptied line keep a card?** In the Ballad, choose Weightless (60 fps), and backspace the
   whole line. The blank line is left with 1 syllable and gets 100 fps, while a new shot's is asked for.
4. **Should the card say that its count is only a guess?** Just the Lyric tab does. "Radio video stereo
   piano" has 12 syllables and is guessed at 8, so it gets 50 fps, at 8.75 a second against her 7.
5. **Should a card's link have a checksum, as the list's does?** I gave the Ballad Crisp and 1000 Hz
   LEDs, and cut the mains out of its link by hand. It opened with no warning, at 1/200 s, which flickers.
6. **Should a saved list that can't be read be reported?** With its end cut off, the page just showed
   the Ballad.
7. **Should Copy have the card's warnings?** The Ballad at Suspended prints "You asked for 6×, and the
   nearest that works is 2.5×", but the list's Copy leaves that out.
8. **Should the tempo take two decimals?** "120.00" and "127.98", as music software writes them, get
   only "This isn't valid", and nothing on the page says that one decimal is the limit.

## 2027-01-09, of 7dbdf71

A second review of the same code, in Chromium, of what the first didn't try.

- I recorded what the page sends to the speaker, with a song that has a note on each beat. At 25/12×
  and 8×, in its own key and raised, the song stayed within about 45 ms of the beat through a take. It
  kept time after a stop, a second file, a change in the player's own menu, and a spell with no card.
- 4,560 random clicks and keys, among them half-finished moves, Undo, links and Back, gave no error,
  and the rows and fields agreed with what was saved.
- I found nothing wrong in leaving a refused number by a click or a touch, a reload while typing in a
  later shot, Ctrl+Z after opening another, a Japanese input method, links cut inside an escape,
  blocked storage, or a full Earlier shots menu on a phone.
- With 30 shots of 30 lamps and no card, typing a tempo took about 0.3 s at most.

### Bug

**Cutting a repeated line down to one phrase keeps the whole line's correction, and the card then
outruns her.**

- Input: in the Ballad, choose Weightless. Give "Every day, every day, every day" over 6 beats, and
  correct the guess of 12 to 9, which gives 60 fps. Select all but the first "Every day", delete it
  with one Backspace, and give it 2 beats. The Lyric tab invites this: "give just that part".
- Right: 4 syllables and 60 fps. One change took away 22 of 31 characters, and README.md says that a
  line which loses more than half at once is guessed afresh. That's what happens if the line ended in
  "every way". Her true 3 syllables would give 60 fps too.
- Seen: 1 syllable, with no notice, and that's saved. The card is 100 fps and 25/6×, and says "3
  syllables a second; her limit is 7". Her 3 syllables come at 8.75 a second there.
- "Somebody, somebody, somebody", corrected to 9 and cut to "Somebody", gets 1 as well.

### For the owner to decide

README.md allows each of these, or is silent, but they could hurt.

1. **Should a list be replaced when it can't be set aside?** With the browser's storage full, I opened
   a link and changed its feel. The page said that my saved list of ten shots "is now under Earlier
   shots", and also "Your changes couldn't be saved". In fact the link's list had been saved over mine,
   which was gone after a reload. Loading an example loses it too.
2. **Should a correction outlast the word that it was for?** Correct "Somewhere I keep falling down"
   from 8 to 7, and type "Tonight" over "Somewhere". The line has 7 syllables, and gets 6.
3. **Should a picked rate outlast a change of final rate?** In the Ballad, choose Weightless, pick 60
   fps, and make the final rate 50. The shot goes from 2.5× to 1.2×, though 2× works. Its card and its
   printout don't say that it's far from the 4× that was asked for.
4. **Should tapping round the tempo, and replace a typed one with no Undo?** Type 92.5, and tap along
   at just that. It became 93, which puts bar 65 at 2:45.161 in place of 2:46.054, over a beat early.
   The cues still show milliseconds, and nothing says that taps give only whole tempos.
5. **Should a double click on Join with next join three shots?** It does, the toast names just the
   first and the third, and Undo takes back only the second join. Earlier shots has the whole list.
6. **Should Play the take silence Listen?** With Listen on, its clicks and notes go on through the
   take, out of step with the count-in that she has to come in on.
