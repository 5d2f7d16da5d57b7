# Slow Motion in Sync

A shot adviser for music videos. To make a singer drift in slow motion with her lips still on the
song, you shoot fast and play the song faster on set. This page finds a camera speed, a shutter time
and a playback speed at which she can still sing the words and the lamps don't flicker.

Answer the five tabs (feel, song, lyric, camera and lights), or start from an example. The **set
card** gives the settings, the light lost and the length of each take, to copy, link to or print.
Two monitors show the shot as it's sung and as it's seen, with a click track. Below them you can pick
any other rate that works, see the shutter against the lamps' pulses, and play your own recording at
the card's speed. If nothing works, the page says what must change and offers changes to try.

It's written in Stet, whose pages are experimental, and has only been tried in Chromium. It has no
server. The tests and `stet run` need Node 22.15 or later.

    stet run --watch    # serves it at http://127.0.0.1:8080
    stet test           # runs the tests, some of them in Chromium
    stet prove          # proves the claims
    stet release        # writes the site to site/dist

## What's proved

These hold for any answers that the page accepts. The claims are in site/src/rules/.

- **Playback speed is exactly the shooting rate divided by the final rate,** as a fraction in its
  lowest terms (setting.stet, fraction.stet).
- **No advised setting exceeds the singer's stated pace,** for the syllables and beats that were
  given. That includes a rate that the director picked (adviser.stet, song.stet).
- **Every advised shutter time spans whole pulses of every listed lamp,** and fits in a frame. The
  camera has that rate and that shutter setting (adviser.stet, camera.stet, lamps.stet).
- **The adviser misses no rate that would work,** so it gives up only when none does.
- **The lamps or the camera are blamed just when they allow no steady slow motion.** It's the lamps
  just when no camera at all could manage it. Otherwise it's the camera's frame rates if no shutter
  could be steady at any of them, or else its shutter (obstacles.stet).
- **A suggested change leaves the song, the lyric and her pace alone** (fixes.stet).

The proofs are about calls that return. That the arithmetic never overflows is only tested, with
generated shots and one at the limits.

## What's only tested

- That the best match is the nearest to the feel, and its shutter the nearest to the blur.
- The light lost, the length of a take, the tempo on set, and the values in the camera's menus.
- That there's a suggested change whenever the lamps or the camera are blamed, and that it helps.
- All that's drawn or worded: the card, the verdicts, the map, the table, the pulses and the
  monitors. Page tests read these back, and also cover saving, links, printing and Undo.
- The guess at a lyric's syllables, which knows only English spelling and can be wrong.
- The click track's timing and the player's speed. No test listens to the sound itself.

## What the page decides, where the brief is silent

- Slow motion starts at a tenth slower than life, so 25 fps isn't advised for a 24 fps video.
- The nearest speed comes first, and then the nearest shutter at that speed. Nearness goes by ratio,
  and of two speeds that tie, the slower playback wins. The card says so if its speed is more than a
  tenth from the feel, or its shutter more than half again from the blur.
- A picked rate is used while it works. Choosing another feel drops it.
- Her pace is compared with the line's average, in syllables a second. A pace is shown rounded up,
  so one that's over her limit never looks as if it meets it.
- Light lost is measured against a shot at the final rate with a 180° shutter.
- A take includes the count-in, and its length on screen doesn't.
- Rates such as 23.976 and 59.94 are exactly 1000/1001 of 24 and 60.
- A lamp pulses a whole number of times a second. "Whole pulses" is strict, even for a lamp so fast
  that a part of a pulse wouldn't show.
- Lamps and cameras are taken at their word. Real mains drifts, and a shutter's label may be
  rounded, so shoot a test.
- The shot is saved in the browser, and with several tabs the last edit wins. A link holds the whole
  shot, lyric included. Opening one leaves your saved shot alone until you edit something.

## The code

- site/src/rules/ has plain functions and their claims, with no vars or views. Start at adviser.stet.
- site/src/views/ has each part of the page, with its styles and page tests.
- site/src/app.stet holds the shot, and saved/ records its saved layout.

It uses Stet's look, icons, tabs, toasts, extra/data_table and the file button from uploads. These
parts might have fitted, and were left:

- **combobox's MultiSelect,** since a camera's menus are short enough to show whole, and are easier
  to check against a manual that way.
- **uploads' queue and list,** since the song is never sent anywhere.
- **dialog and extra/undo,** since the one step that needs taking back has a toast with Undo.
