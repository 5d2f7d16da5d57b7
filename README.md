# Slow Motion in Sync

This page is a shot adviser for music videos. To make a singer drift in slow motion with her lips
still on the song, you shoot fast and play the song faster on set. The page finds a camera speed, a
shutter time and a playback speed at which she can still sing the words and the lamps don't flicker.
It gives each shot a **set card**, and gathers a video's shots into a **shot list** for the crew.

## Start it

The page runs in the browser and has no server. It's written in Stet, whose pages are experimental,
and it has only been tried in Chromium. With Stet and Node 22.15 or later, run `stet run --watch` in
this folder, and open http://127.0.0.1:8080.

## Plan a shot

The page first opens on the example called Ballad, and its button at the top brings that back. It's
a 24 fps video, shot on a mirrorless camera under lamps on 50 Hz mains. The singer can manage 7
syllables a second. Here is how to turn it into a chorus.

1. Type "Chorus" in **Name**. On the Feel tab, choose **Weightless**, which is four times slower
   than life. The Ballad's line is too quick for that, so the card gives 60 fps and says, "You asked
   for 4×, and the nearest that works is 2.5×."
2. On the Song tab, make **Tempo in BPM** 96, **Start bar** 17 and **Bars in the shot** 4.
3. On the Lyric tab, replace **The fastest line** with "Hold me in the gold". The page guesses 5
   syllables, which is right. Make **Beats that it spans** 8.

The set card now reads as follows.

| Entry | Figure | Beneath it |
|-|-|-|
| Camera speed | 100 fps | for a 24 fps video |
| Shutter | 1/100 s | an angle of 360° |
| Song playback | 25/6× | ≈416.6667% of normal speed |
| Light lost | 1.1 stops | needs ≈2.08× a normal shot's light |
| Each take | 3.6 s | with the count-in, for 10.0 s on screen |
| Tempo on set | 400 BPM | 4.2 syllables a second; her limit is 7 |
| Cue | 0:35.000 | where the count-in starts |
| First bar | 0:40.000 | where bar 17 starts |
| Out | 0:50.000 | where bar 20 ends |

So the crew sets the camera to 100 fps and 1/100 s, and plays the song from 0:35 to 0:50 at 25/6 of
its speed. The card also warns that movement will blur more than you asked.

4. On the Lights tab, add **Lamps on 60 Hz mains**. No shutter time suits both kinds of lamp, so the
   card gives way to "The lamps must change" and two ways forward.
5. Press **Go flicker-free: Lamps on 60 Hz mains**, and the same card comes back.

Above the card, two monitors show the shot as it's sung and as it's seen, with a click track. Below
it you can pick any other rate that works, see the shutter against the lamps' pulses, and play your
own recording at the card's speed. **Add a shot** starts the next one, and **Copy**, **Link** and
**Print** hand the card or the list to the crew. If you replace a list, **Earlier shots** can bring
it back.

## What's proved, and what's only tested

The advice is proved, for any answers that the page accepts. That covers the search for a setting,
most of the card's figures, and what's blamed and suggested when nothing works. The core rules for a
line's count, for changing and joining the list, and for what Earlier shots keeps are proved too.

Each rule below that's proved ends with *Proved in* and its files, which are in site/src/rules/.
**Every other rule is only tested,** or checked as the page runs where it says so. That includes the
guess at a line's syllables, the list's total, the wording of the warnings and the reasons, the
table's order, the map, the pulses, the monitors, and which lists are kept and stored. The page
around the rules is only tested too: that each field and button changes the right answer, and that
the result is shown, played, saved, linked and printed correctly.

The proofs also stop short in these ways:

- That the arithmetic never overflows is only tested, with generated shots and the largest
  fractions. An overflow would stop with an error, and not give a wrong figure.
- The proofs take the sizes of the feels, the blurs, and the shutter menus' times and angles from
  the same tables as the code. Tests check those against separate figures.

No test can listen, or make a real browser refuse to copy, so the tests use a fake speaker, player
and clipboard. The sound itself, and the real ones (`BrowserSpeaker`, `BrowserTurntable` and
`BrowserCopier`), were only checked by hand.

## Rules and limits

A rule in **bold** must always hold.

### The advice

- **Playback speed is exactly the shooting rate divided by the final rate,** as a fraction in its
  lowest terms. Each rate is what its name says, so 23.976 and 59.94 are exactly 1000/1001 of
  24 and 60. *Proved in setting.stet, fraction.stet and menus.stet.*
- **No advised setting exceeds the singer's stated pace,** even at a rate that you picked. Her pace
  is compared with the line's average in syllables a second, by the count that the Lyric tab shows
  now. *Proved in adviser.stet and song.stet.*
- **Every advised shutter time spans whole pulses of every listed lamp,** and fits in a frame. The
  camera has that rate and that shutter setting. A mains lamp pulses twice in each cycle, and fairy
  lights once. *Proved in adviser.stet, camera.stet and lamps.stet.*
- Slow motion starts at a tenth slower than life, so 25 fps isn't advised for a 24 fps video.
- The adviser misses no rate that would work, so it gives up only when none does. *Proved in
  adviser.stet.*
- The card has the picked rate while that works, or else the nearest to the feel, and the slower of
  two that tie. Its shutter is the steady one at that rate that's nearest to the blur. Nearness goes
  by ratio. *Proved in adviser.stet.*
- Of two shutters that tie, the shorter wins. *For those on a camera's menu, that's proved in
  camera.stet.*
- Choosing another feel drops the picked rate.
- The table of rates is said to list the nearest first only while that's the top row in sight.
- "Whole pulses" is strict however fast the lamp, even where a part of a pulse wouldn't show. So
  LEDs at 25,000 Hz beside 60 Hz mains rule out every rate above 40 fps.
- A lamp's pulses are a whole number, so a video wall at 3,836.16 Hz can't be entered.
- Lamps and cameras are taken at their word. Real mains drifts, and a shutter's label may be
  rounded, so shoot a test.

### The set card

- Read back as a crew would read it, the card's playback is exact and singable, and its shutter time
  spans whole pulses. A camera that's set by angles is given one from its menu, exactly. *Proved in
  promises.stet.*
- These figures are true, and under the right labels: the rates, the shutter, the playback, how many
  times as much light it needs, the take, the time on screen, the tempo, her pace, the cue, any
  wait, the first bar and the out. Each is exact or rounded to its last place. *Proved in card.stet,
  card_reading.stet, setting.stet and song.stet.* The stops of light and the bars' numbers are only
  tested.
- A time such as 3/100 s is exact, but its reading for the dial, 1/≈33.333, is rounded.
- A pace is shown rounded up, so it's never on the wrong side of her limit. *Proved in
  promises.stet.*
- Light lost is measured against a shot at the final rate with a 180° shutter.
- A take includes the count-in, and its length on screen doesn't.
- The card says so if the best match is more than a tenth from the feel, or its shutter more than
  half again from the blur.

### When nothing works

- The lamps or the camera are blamed just when they allow no steady slow motion, even if the line
  has no count. It's the lamps just when no camera at all could manage it. Otherwise it's the
  camera's frame rates if no shutter could be steady at any of them, or else its shutter. *Proved in
  obstacles.stet.*
- Whichever of those is blamed has a suggested change, and every suggested change gets the shot past
  its obstacle, though there may be a later one. *Proved in fixes.stet.*
- The fewest lamps are suggested. No smaller set would do, and every set of that size that would is
  offered. *Proved in fixes.stet.*
- Each set of lamps comes once, in the order of the list, and names its lamps. "Every lamp" is said
  only of two or more, when nothing less will do.
- A whole new camera is suggested only when no part of one is enough.
- The suggested camera that takes any whole rate says how high it goes: to 120 fps, or to the
  highest rate that's ticked or was given as its top rate. It has no rates such as 59.94.
- A change alters only the lamps or the part of the camera that it's about, so never the song, the
  lyric or her pace. It never lowers the camera's top rate, even one that was ticked. A change of
  lamps touches only the open shot, and one of the camera changes only the other shots' camera.
  *Proved in fixes.stet and promises.stet.*
- A suggested camera names just the other shots that would lose their card, or get another camera
  speed or shutter time. So it doesn't name one that would gain a card, or whose shutter would stay
  open for the same time. *Finding them is proved in call_sheet.stet,* and naming them is only
  tested.

### A line's count

- **A card never rests on a count that was for other words.** A count is for just the words that it
  was given or guessed for, spaces and punctuation aside.
- Once you give a count that isn't the page's guess, the line has it whenever it has those words,
  whatever was typed in between, and with any other words it has no count. Your next answer replaces
  both the count and its words. If you gave no count, or gave the guess, each edit is guessed
  afresh. *Proved in line.stet.*
- A line with no count gets no setting, on the card or in the table. *Proved in promises.stet.*
  Working out its pace would stop with an error.
- The page asks for a missing count, and shows its guess if it has one. If the line is blank, as a
  new or an emptied one is, it asks for the line instead. A count can still be given for a blank
  line, and is then that line's whenever it's blank.
- Clearing a count that you're correcting leaves it as it was, if the line can be guessed. If the
  line can't be, or the page was asking when you came to the field, it asks again.
- A count outlasts a reload, and a shot that's saved or linked keeps its count. If that isn't the
  guess, it's one that you gave.
- Syllables are guessed only for a line of the letters A to Z, spaces and punctuation. The guess
  knows only English spelling, and can be wrong. A foreign line in plain letters is still guessed as
  English, so correct its count.
- The spaces and punctuation of any script count for nothing, and a dash or an ellipsis parts two
  words. Signs that may be sung, such as &, %, @, # and $, aren't punctuation. A capital letter
  makes another word.

### The song and its takes

- A tempo has one decimal, so 127.98 can't be entered. Tapping replaces it with a whole number.
- The cue is where the count-in starts in the recording, and the out is where the last bar ends. If
  the count-in starts before the recording, the cue is 0:00.000, after a wait in seconds on set.
- **Any wait, plus the time from cue to out at the card's speed, is exactly the take's length,**
  before they're rounded to be written. *Proved in cues.stet.*
- The cues assume one steady tempo, and one number of beats in a bar, from bar 1 to the end. In a
  song that drifts, pauses or changes either, they're wrong from there on.
- Play the take clicks the count-in, through any wait, and plays from the cue to the out. Opening
  another shot, a change to its speed or cues, or pausing the player stops it.
- The page says beforehand if the recording ends before the out, and the take then runs on in
  silence.
- The song player keeps the song's key just when its switch is on. It doesn't play above 8×, or for
  a shot with no card, so neither has a take to play.

### The shot list

- The list holds 1 to 30 shots, which may overlap. Its size, and that it has no shot twice, are
  checked whenever it's read or changed.
- The shots share the final rate, the tempo, the beats in a bar, her pace, the camera, and when bar
  1 starts in the recording (0 to 600 s, to the millisecond). Each has its own of the rest, and a
  name (up to 40 characters), a start bar (1 to 999) and takes (1 to 99).
- **Each shot gets just the advice that it would get alone, wherever it's shown.** *Working it out
  is proved in call_sheet.stet.*
- **Editing, adding, moving or removing one shot never changes another's own answers,** and the
  others stay in their order. *For adding, moving and removing, that's proved in shot_list.stet.*
- A new shot follows the open one. It copies that one's feel, blur, lamps, bars, count-in and takes,
  and starts on the bar after it ends, or on 999. It has no name, picked rate, line or count, and
  its line's beats start as one bar. *Proved in shot_list.stet.*
- An example opens as a list of one. A list opens at its first shot, and opening another isn't an
  edit. A new shot opens at once. When the open shot is removed, the next one opens, or else the
  last.
- A shot is moved by its handle, with the pointer or the keys.
- The number of shots is beside the list's heading. A row never parts "cue" from its time.
- A row and the call sheet give what stops a shot in one line, without the reasons, which may name a
  rate that mustn't be taken for a setting.
- The total is the time that the camera rolls for all takes, rounded once. It leaves out the shots
  that have no card, and says how many.

### Joining shots

Join with next makes one shot of the open one and the one below it, which leaves the list. All but
the last two of these rules are *proved in joining.stet and promises.stet.*

- Two shots are joined just when they touch or overlap, cover 500 bars at most, and both have a
  count. It doesn't matter which comes first in the song.
- **A joined shot covers exactly the bars that the two did.**
- **A join changes no shared answer, and no shot but those two.** The joined shot is in the open
  one's place, and keeps its name, feel, blur, picked rate, count-in and takes.
- **A join never drops a line that may be the faster.** A shot has one line, so it keeps only the
  faster of the two, by syllables to a beat.
- The joined shot is lit by both sets, so it has just the lamps of both.
- Straight after a join, any card keeps to her pace on both lines, and is steady under both sets'
  lamps.
- The joined shot stays open, gains only the lamps that it lacked, and keeps its own line if the two
  tie. The join has Undo, and is announced with both names. A line or lamps that it gained can
  change the card or take it away, so those are announced too.
- If there's no next shot, or the bars don't allow it, nothing changes, and the page says why. After
  that, it names each shot that needs its line or its count.

### Copying, printing and links

- The list's Copy and Print give every shot in order, with its takes and its whole card or what
  stops it, and then the total. The card's own Copy, Link and Print cover just its shot, and so does
  printing from the browser's menu.
- The page says so when the browser won't copy or play.
- A link holds the whole shot or list, lyrics included. Opening one leaves your saved list alone
  until you edit something.
- The list's link opens from a host that refuses long requests, since no host sees it. It's about
  130,000 characters for 30 shots of 30 lamps, so a messaging app may cut it. It has a checksum, so
  one that has lost anything is reported as unreadable.
- A card's link that lacks an answer is reported too. But one that has lost just its picked rate, or
  one of its lamps or ticks, is the link of another shot, and opens as that. So is one that has lost
  all four of its name, takes, start bar and time of bar 1, as the old page's links do.

### Saving and Earlier shots

- An answer that's typed, saved or in a link is checked against its limits as it comes in, and
  refused if it's outside them. The page says so, except for a saved list that can't be read, which
  just gives way to the old page's shot, or else to the first example.
- The list is saved in the browser, and with several tabs the last edit wins.
- **Joining or removing shots, or full storage, never costs you another list.**
- Whatever replaces answers sets the whole list aside under Earlier shots. A list that's replaced by
  an example, an edited link, another tab's list or an earlier one gets one of 20 places. Those that
  were kept before there were two kinds are among them.
- The copy that's made when a shot is joined or removed, a suggested change is taken, or a typical
  camera replaces one that you set up, gets one of another 20 places.
- A list that's kept comes first, and pushes out only lists of its own kind, never the newest 19 of
  those or the one that's brought back. So a copy never pushes out a replaced list. *Proved in
  earlier.stet.*
- Earlier shots is one menu, newest first. It has each list once, and no example that wasn't
  changed. A list that's of both kinds counts as replaced.
- A list that's brought back stays in the menu as it was, unless its place is needed. It gives that
  up only once it's the saved list.
- Undo leaves every list that was there before its step, and every one that's come since. *Proved in
  earlier.stet.* If that step also set aside a saved list that wasn't the open one, there can then
  be 21 of a kind, until the next list is replaced.
- Until there's room to store what's been set aside, the saved list stays as it is. The page still
  answers, says that changes couldn't be saved, and tries again at each edit. Meanwhile the saved
  list isn't in the menu, and Undo or a reload returns to it. A list that was never saved is in the
  menu until the page is closed.

### Older pages

- The old one-shot page's links, saved shots and earlier shots open as lists of one. A shot that an
  earlier version saved or linked gives the same card.
- Once a list has been saved, the page doesn't see what a tab with the one-shot page saves.
- A tab that still has an older page drops what it doesn't know when it saves: the copies under
  Earlier shots, and a count that's waiting for its words.

### Speed

These were measured by hand.

- With 30 shots of 30 lamps on the High speed camera, a key in the tempo took about 35 ms in
  Chromium, and up to 150 ms when she could sing every one of its rates.
- Joining all 30 can make one shot of 900 different lamps, and then a key took about 2 s in a page
  test.
- With 40 long lists under Earlier shots, a key in the name took about 45 ms in a page test, and 90
  ms while 20 of them were waiting for room.
- In Chromium a take's recording ran about 20 ms behind its clicks, and stopped within 10 ms of the
  out.

## The code

    stet test           # runs the tests, some of them in Chromium
    stet prove          # proves the claims
    stet release        # writes the site to site/dist

The code is in site/src/, and a file's tests are beside it under the same name.

| Where | What it has |
|-|-|
| rules/ | These are plain functions and their claims, with no vars or views. Start at adviser.stet for one shot, line.stet for its count, and shot_list.stet, joining.stet and call_sheet.stet for the list. links.stet writes, finds and reads links. |
| views/ | Each part of the page is here, with its styles. |
| app.stet | It lays out the page. |
| open_list.stet | It holds the list that's on the page, saves its edits and follows links. |
| actions.stet, undo.stet | They carry out what each button does to the list, and take it back. |
| address.stet | It says which link is in the page's address. |
| saving.stet | It decides whether to save, and stores the list and the earlier ones in a safe order. |

The folder saved/ records the layout of what's stored, and older_pages.tests has text that earlier
pages stored and linked. To give a line a new field, add it to `Line`. The compiler then asks for it
in `WrittenLyric`, which is a line's form in a card's link.

model.tests is a slow, plain adviser that tries every rate with every shutter, and every set of up
to six lamps, and writes its own card. On the shots that likely.tests generates, the page's card,
its copy, the table's first page, the verdict, the rows and the total have to match it word for
word. Other tests run long drawn sessions against their own models, some with two tabs as Chromium's
storage fills and empties. Keep all of those models, rules/reading.stet, rules/card_reading.stet and
the spec functions apart from the code that they check. The page tests share helpers.tests.

The page uses Stet's look, icons, tabs, toasts, menus, extra/data_table, extra/sortable and the file
button from uploads. These parts might have fitted, and were left:

- The shot list doesn't use extra/data_table, since its order is the director's own, and
  extra/sortable doesn't suit a table.
- The camera's menus don't use combobox's MultiSelect, since they're short enough to show whole, and
  are easier to check against a manual that way.
- The song doesn't use uploads' queue and list, since it's never sent anywhere.
- Nothing uses dialog or extra/undo, since a step that replaces several answers has a toast with
  Undo, and what it replaced is kept.
