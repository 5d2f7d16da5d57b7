# Slow Motion in Sync

A shot adviser for music videos. To make a singer drift in slow motion with her lips still on the
song, you shoot fast and play the song faster on set. This page finds a camera speed, a shutter time
and a playback speed at which she can still sing the words and the lamps don't flicker.

The **shot list** holds a video's shots, and is its call sheet, to copy, link to or print. Move a shot
by its handle, with the pointer or the keys, or join it with the next to run them as one.

For the open shot, answer the five tabs (feel, song, lyric, camera and lights), or start from an
example. The **set card** gives the settings, the light lost, the length of each take and its cues in
the recording. Two monitors show the shot as it's sung and as it's seen, with a click track. Below
them you can pick any other rate that works, see the shutter against the lamps' pulses, and play your
own recording, or just the take, at the card's speed. If nothing works, the page says what must change
and offers changes to try. When a list is replaced, **Earlier shots** can bring it back.

It's written in Stet, whose pages are experimental, and has only been tried in Chromium. It has no
server. The tests and `stet run` need Node 22.15 or later.

    stet run --watch    # serves it at http://127.0.0.1:8080
    stet test           # runs the tests, some of them in Chromium
    stet prove          # proves the claims
    stet release        # writes the site to site/dist

## Limits

- The cues assume one steady tempo, and one number of beats in a bar, from bar 1 to the end. In a
  song that drifts, pauses or changes either, they're wrong from there on.
- A tempo has one decimal, so 127.98 can't be entered. Tapping replaces it with a whole number.
- The guess at a line's syllables knows only English spelling, and can be wrong. A foreign line in
  plain letters is still guessed as English, so correct its count.
- "Whole pulses" is strict however fast the lamp, even where a part of a pulse wouldn't show. So LEDs
  at 25,000 Hz beside 60 Hz mains rule out every rate above 40 fps.
- A lamp's pulses are a whole number, so a video wall at 3,836.16 Hz can't be entered.
- A card's link that has lost just its picked rate, or one of its lamps or ticks, is the link of
  another shot, and opens as that. So is one that has lost all four of its name, takes, start bar and
  time of bar 1, as the old page's links do. The list's link has a checksum, and can lose nothing.
- A list's link is long: about 130,000 characters for 30 shots of 30 lamps. No host sees it, but a
  messaging app may cut it, and then it's reported as unreadable.
- A shot has one line, so a join keeps only the faster of the two.
- Play the take uses the song player, so there's none above 8×, or for a shot with no card.
- Once a list has been saved, the page doesn't see what a tab with the old, one-shot page saves.
- A tab that still has an older page drops what it doesn't know when it saves: the copies under
  Earlier shots, and a count that's waiting for its words.

## A line's count

This must always hold: a card never rests on a count that was for other words. A count is for just
the words that it was given or guessed for, spaces and punctuation aside.

- Once you give a count that isn't the page's guess, the line has it whenever it has those words,
  whatever was typed in between, even across a reload.
- With any other words it has no count and no card. The page asks, and shows its guess if it has one.
  Your answer replaces the earlier count.
- If you gave no count, or gave the guess, each edit is guessed afresh, or asked about if it can't be
  guessed. An emptied line is asked for, as a new shot's is.
- A shot that's saved or linked keeps its count. If that isn't the guess, it's one that you gave.

## The shot list

These must always hold:

- Any wait, plus the time from cue to out at the card's speed, is exactly the take's length.
- Each shot gets just the advice that it would get alone, wherever it's shown.
- Editing, adding, moving or removing one shot never changes another's own answers.
- A joined shot covers exactly the bars that the two did.
- A join changes no shared answer, and no shot but those two.
- A join never drops a line that may be the faster.

The rest of its rules:

- The list holds 1 to 30 shots, which may overlap. They share the final rate, the tempo, the beats in
  a bar, her pace, the camera, and when bar 1 starts in the recording (0 to 600 s, to the
  millisecond). Each has its own of the rest, and a name (up to 40 characters), a start bar (1 to
  999) and takes (1 to 99).
- A new shot follows the open one, and opens. It copies that one's feel, blur, lamps, bars, count-in
  and takes, and starts on the bar after it ends, or on 999. It has no name, picked rate, line or
  count, and its line's beats start as one bar.
- The number of shots is beside the list's heading. A row never parts "cue" from its time.
- Join with next makes the open shot run from the earlier first bar to the later last bar of itself
  and the one below, which leaves the list. It stays open and in its place, and keeps its name, feel,
  blur, picked rate, count-in and takes. The join is announced with both names, and has Undo.
- The two must touch or overlap, and cover 500 bars at most. If they don't, or there's no next shot,
  nothing changes, and the page says why. After that, both lines must have a count, and the page
  names each shot that needs its line or its count.
- The total is the time that the camera rolls for all takes, rounded once. It leaves out the shots
  that have no card, and says how many.
- A suggested change of camera names each other shot whose camera speed or shutter it would change,
  or whose card it would take away. A change of lamps touches only the open shot.
- The cue is where the count-in starts in the recording, and the out is where the last bar ends. If
  the count-in starts before the recording, the cue is 0:00.000, after a wait in seconds on set.
- Play the take clicks the count-in, through any wait, and plays from the cue to the out. Opening
  another shot, or a change to its speed or cues, stops it. The page says beforehand if the recording
  ends before the out.
- The list's Copy and Print give every shot in order, with its takes and its whole card or what stops
  it, and then the total. Its link holds the whole list, and opens from a host that refuses long
  requests. The card's own three cover just its shot.
- Whatever replaces answers sets the whole list aside under Earlier shots, and so does removing or
  joining a shot. Examples, and old links, saved shots and earlier shots, open as lists of one.

## Earlier shots

This must always hold: joining or removing shots, or full storage, never costs you another list.

- A list that's replaced by an example, an edited link, another tab's list or an earlier one gets one
  of 20 places. Those that were kept before there were two kinds are among them.
- The copy that's made when a shot is joined or removed, a suggested change is taken, or a typical
  camera replaces one that you set up, gets one of another 20. Copies push out only each other.
- It's one menu, newest first. It has each list once, and no example that wasn't changed. A list that's
  of both kinds counts as replaced.
- A list that's brought back stays in the menu as it was, unless its place is needed.
- Undo puts back any list that its step pushed out. If that step also set aside a saved list that
  wasn't the open one, there can then be 21 of a kind, until the next list is replaced.
- Until there's room to store what's been set aside, the saved list stays as it is. The page still
  answers, says that changes couldn't be saved, and tries again at each edit. Meanwhile the saved list
  isn't in the menu, and Undo or a reload returns to it. A list that was never saved is in the menu
  until the page is closed.

## What's proved

These hold for any answers that the page accepts. The proofs cover the rules, in site/src/rules/. The
page around them is only tested: that each field and button changes the right answer, and that the
result is shown or played correctly.

The advice:

- **Playback speed is exactly the shooting rate divided by the final rate,** as a fraction in its
  lowest terms. Each rate is what its name says, so 29.97 fps is 30000/1001 (setting.stet,
  fraction.stet, menus.stet).
- **No advised setting exceeds the singer's stated pace,** even at a rate that the director picked
  (adviser.stet, song.stet). That goes by the count of syllables that the Lyric tab shows now.
- **After any edit, a line has your count if it has the words that you gave it for, and otherwise
  none.** No edit changes that count or its words, and an answer replaces both. If you gave none, or
  gave the guess, the line has the guess for its new words (syllables.stet). The guess itself, and
  which signs are only spaces and punctuation, are only tested.
- **A line with no count gets no setting,** on the card or in the table (promises.stet).
- **Every advised shutter time spans whole pulses of every listed lamp,** and fits in a frame. The
  camera has that rate and that shutter setting. A mains lamp pulses twice in each cycle, and fairy
  lights once (adviser.stet, camera.stet, lamps.stet).
- **The adviser misses no rate that would work,** so it gives up only when none does.
- **The card has the picked rate if that works, or else the nearest to the feel,** and the slower of
  two that tie. Its shutter is the steady one at that rate that's nearest to the blur (adviser.stet).
  Of two on a camera's menu that tie, the search takes the shorter (camera.stet).

The card's words, which the proofs read back as a crew would (reading.stet):

- **A crew that follows the card keeps the rules.** The playback that's written is exact, she can
  sing at it, and the shutter time that's written spans whole pulses. A camera that's set by angles
  is given one from its menu, exactly (promises.stet).
- **The card's figures are true, and under the right labels:** the rates, the shutter, the playback,
  how many times as much light it needs, the take, the time on screen, the tempo, her pace, the cue,
  any wait, the first bar and the out. Each is exact or rounded to its last place (card.stet,
  card_reading.stet, setting.stet, song.stet). The stops of light and the bars' numbers are only tested.
- **Rounding never puts a pace on the wrong side of her limit** (promises.stet).

When nothing works:

- **The lamps or the camera are blamed just when they allow no steady slow motion.** It's the lamps
  just when no camera at all could manage it. Otherwise it's the camera's frame rates if no shutter
  could be steady at any of them, or else its shutter (obstacles.stet).
- **Whichever of those is blamed has a suggested change,** and every suggested change gets the shot
  past its obstacle, though there may be a later one (fixes.stet).
- **The fewest lamps are suggested.** No smaller set would get the shot past its obstacle, and every
  set of that size that would is offered (fixes.stet).
- **A change alters only the lamps or the part of the camera that it's about,** so never the song,
  the lyric or her pace. It never lowers the camera's top rate, even one that was ticked (fixes.stet).

The list:

- **Any wait, plus the time from cue to out at the card's speed, is exactly the take's length,**
  before they're rounded to be written (cues.stet).
- **Each shot is given the setting, or the obstacle, that it would get alone** (call_sheet.stet).
- **Adding, moving or removing a shot leaves the others' answers and their order as they were,** and a
  new shot has the answers that are listed above (shot_list.stet).
- **Two shots are joined just when they touch or overlap, cover 500 bars at most, and both have a
  count.** The joined shot covers exactly the bars that they did, in the open one's place and with its
  name, feel, blur, picked rate, count-in and takes. No shared answer or other shot changes. It has
  just the lamps of both, and the faster of their lines (joining.stet).
- **Straight after a join, any card keeps to her pace on both lines, and is steady under both sets'
  lamps** (promises.stet).
- **A suggested change of lamps leaves the other shots as they were, and one of the camera changes
  only their camera** (promises.stet).
- **For a suggested camera, the page finds just the other shots that would lose their card,** or get
  another camera speed or shutter time (call_sheet.stet). Naming them is only tested.

Earlier shots:

- **A list that's kept comes first, and pushes out only lists of its own kind,** never the newest 19 of
  those or the one that's brought back. So a copy never pushes out a replaced list (earlier.stet).
- **Undo leaves every list that was there before its step, and every one that's come since**
  (earlier.stet).

Which lists are kept, and as which kind, is only tested. So are the limit of 20, that a list gives up
its place only once it's the saved one, and all that's stored or waits for room.

### Where the proofs stop

- A time such as 3/100 s is exact, but its reading for the dial, 1/≈33.333, is rounded.
- That the arithmetic never overflows is only tested, with generated shots and with the largest
  fractions. An overflow would give an error, and no figure.
- The proofs take the sizes of the feels, the blurs, and the shutter menus' times and angles from the
  same tables as the code. Tests check those against separate figures.

## What's checked as the page runs

An answer that's typed, saved or in a link is checked against its limits as it comes in, and refused
if it's outside them. So is a link that lacks an answer. The page says so, except for a saved list
that can't be read, which just gives way to the old page's shot, or else to the first example. That
a list has 1 to 30 shots, none of them twice, is checked whenever it's read or changed. A sum that
overflowed would stop with an error, and not give a wrong figure. So would working out the pace of a
line that has no count.

## What's only tested

site/src/model.tests is a slow, plain adviser that tries every rate with every shutter and writes
its own card. On generated shots, the page's card, its copy, the table's first page, the verdict,
the list's rows and the total have to match it word for word. It's what checks the light lost in
stops, which is a logarithm.

- The order of the table and the hint about it, the map, the pulses and the monitors.
- The card's line of conditions, and the wording of its warnings, the reasons and the changes. That a
  change does what its words say and gives what it promised, and that a whole new camera is
  suggested only when no part of one is enough.
- That each set of lamps comes once and in order, for which the model tries every set of up to six.
- The total, which is also checked against an exact sum of 30 rates that have no factor in common.
- The questions, saving, two tabs at once, links, printing and Undo.
- That long sessions leave the right menu of earlier shots, and that two tabs lose no saved video as
  Chromium's storage fills and empties.
- The guess at a lyric's syllables, which lines get one, and that a count outlasts a reload.
- That a shot which an earlier version saved or linked gives the same card.
- When each beat of the click track is to start, on both monitors. The song player's speed, and that
  it keeps the song's key just when its switch is on.
- When a take's clicks sound and its recording starts and stops, what stops it sooner, and the warning
  of a short recording.
- What the page says when the browser won't copy or play.

No test can listen, or make a real browser refuse to copy. So the click track is read from a fake
speaker, a take from a fake player, the key from the player's own setting, and the refusal comes from
a fake clipboard. That leaves the sound itself, and the lines between the page and the browser
(`BrowserSpeaker`, `BrowserTurntable` and `BrowserCopier`), which were only checked by hand. In
Chromium a take's recording ran about 20 ms behind its clicks, and stopped within 10 ms of the out.

Speed was measured by hand too. With 30 shots of 30 lamps on the High speed camera, a key in the tempo
took about 35 ms in Chromium, and up to 150 ms when she could sing every one of its rates. Joining
all 30 can make one shot of 900 different lamps, and then a key took about 2 s in a page test. With
40 long lists under Earlier shots, a key in the name took about 45 ms in a page test, and 90 ms while
20 of them were waiting for room.

## What the page decides, where the brief is silent

- Slow motion starts at a tenth slower than life, so 25 fps isn't advised for a 24 fps video.
- The nearest speed comes first, and then the nearest shutter at that speed. Nearness goes by ratio,
  and of two speeds that tie, the slower playback wins. Of two shutters that tie, the shorter does. The
  card says so if the best match is more than a tenth from the feel, or its shutter more than half
  again from the blur.
- A picked rate is used while it works. Choosing another feel drops it.
- The table is said to list the nearest first only while that's the top row in sight.
- Sets of lamps to replace come in the order of the list, and each names its lamps. "Every lamp" is
  said only of two or more, when nothing less will do.
- The suggested camera that takes any whole rate says how high it goes: to 120 fps, or to the
  highest rate that's ticked or was given as its top rate. It has no rates such as 59.94.
- Syllables are guessed only for a line of the letters A to Z, spaces and punctuation. For any other,
  the page asks for the count, and advises nothing until it's given. It still reports lamps or a
  camera that must change.
- The spaces and punctuation of any script count for nothing, and a dash or an ellipsis parts two
  words. Signs that may be sung, such as &, %, @, # and $, aren't punctuation.
- A capital letter makes another word, as far as a count goes. A count can be given for a blank line,
  and is then that line's whenever it's blank.
- Clearing the count leaves it as it was if the line can be guessed, and otherwise asks again.
- Her pace is compared with the line's average, in syllables a second. A pace is shown rounded up,
  so one that's over her limit never looks as if it meets it.
- Light lost is measured against a shot at the final rate with a 180° shutter.
- A take includes the count-in, and its length on screen doesn't.
- Rates such as 23.976 and 59.94 are exactly 1000/1001 of 24 and 60.
- Lamps and cameras are taken at their word. Real mains drifts, and a shutter's label may be
  rounded, so shoot a test.
- A shot with a blank line and no count is asked for its line, and not for the count.
- A row and the call sheet give what stops a shot in one line, without the reasons, which may name a
  rate that mustn't be taken for a setting.
- A suggested camera doesn't name a shot that would gain a card, or whose shutter would stay open for
  the same time.
- A list opens at its first shot, and opening another isn't an edit. When the open shot is removed,
  the next one opens, or else the last.
- A joined shot is lit by both sets and has both lines sung in it. So it gains each of the other's
  lamps that it lacks, and has the faster line, by syllables to a beat, or its own if they tie. That
  can change its card or take it away, so the announcement says when it gained lamps or a line.
- Shots that touch can be joined whichever comes first in the song.
- If the recording ends early, a take runs on in silence until its out. Pausing the player ends it.
- Printing from the browser's menu gives the open shot's card.
- The list is saved in the browser, and with several tabs the last edit wins. A link holds the whole
  shot or list, lyrics included. Opening one leaves your saved list alone until you edit something.

## The code

- site/src/rules/ has plain functions and their claims, with no vars or views. Start at adviser.stet
  for one shot, and at shot_list.stet, joining.stet and call_sheet.stet for the list.
- site/src/views/ has each part of the page, with its styles and page tests.
- site/src/app.stet holds the list, and saving.stet stores it and the earlier ones. saved/ records
  their saved layout.
- site/src/model.tests and likely.tests are the tests' plain adviser and their generated shots. Keep
  the model and rules/reading.stet apart from the code that they check.

It uses Stet's look, icons, tabs, toasts, menus, extra/data_table, extra/sortable and the file button
from uploads. These parts might have fitted, and were left:

- **extra/data_table for the shot list,** since its order is the director's own, and extra/sortable
  doesn't suit a table.
- **combobox's MultiSelect,** since a camera's menus are short enough to show whole, and are easier
  to check against a manual that way.
- **uploads' queue and list,** since the song is never sent anywhere.
- **dialog and extra/undo,** since a step that replaces several answers has a toast with Undo, and
  what it replaced is kept.
