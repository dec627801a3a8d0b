# Reviews

## 2027-01-08, at b8c844d

One bug was found. Each case begins with no picks, at 96 BPM, with limits of ±8% and ±3 st and recutting off, unless it says otherwise.

### Bug: a key change can swing a finalist's fit by 30 points, and reverse the finalists' order

**Input.** Type `B5 E5 F#5 E5`. Under Lead, star Sunday Anthem and Willow Hook, which are both at 0 st, with fits of 82 and 74. Press Key up.

**The right answer** is 81 and 73, with the likely key a semitone higher. The chords and the loops have all moved together, so they sound as they did, and only the shift's one point is new. The ticket says that the finalists "sit on the new chords as they did on the old", and its own cases change by just that point.

**What the page did.** The hint went down a tone, from "likely in D major" to "likely in C major". Sunday Anthem fell to 51, since its "Off key" went from 0% to 60%, and Willow Hook, at 73, now beats it. Nothing says why. The clashes and the notes were right.

It goes both ways, and happens with other chords too:

| Chords | Press | Likely key | Starred bass line | Fit | Should be |
|-|-|-|-|-|-|
| `B5 E5 F#5 E5` | Key up | D, then C major | Bramble Walk, +2 st | 62, then 83 | 1 lower |
| `Dm7b5 G7` | Key down | C, then D major | Juniper Walk, +2 st | 60, then 36 | 1 higher |
| `Esus2 Bsus2` | Key up | D, then C major | Satin Slap, +2 st | 80, then 67 | 1 lower |
| `Em F#` | Key up | D, then C major | Neon Dub, +1 st | 51, then 31 | 1 lower |

Of 41 charts that were taken through all twelve keys, many of them chosen to be awkward, 16 had a likely key that didn't keep step. They included every one made of power chords or sus chords. Typing the chords shows the same thing: `E5 A5 B5` is "likely in D major" and `A5 D5 E5` in C major, though they're the same riff a fourth apart.

### For the owner to decide

Each of these was seen. None breaks a stated rule, but each could hurt a user.

1. **Should a key change bring back a pick that was dropped?** Star Gravel Octaves over `Am F C G`, press Key up, and choose "Back to the best", which is −3 st with a fit of 88. Press Key down and Key up. It's "your pick" again, at +1 st with a fit of 75.
2. **Should picks depend on how the chords are spelled?** Star Gravel Octaves at +1 st over `Bbm Gb Db Ab`, and type `A#m F# C# G#` or `Bbmin Gb Db Ab`. The finalist moves to −3 st, with no warning on its card. Key up and Key down respell chords, so one song can have two sets of picks.
3. **Should a pick that's carried past the pitch limit replace one that's allowed?** Star Gravel Octaves over `Am F C G`, press Key up, choose −3 st, and press Key down. The pick at 0 st is replaced by one at −4 st, which is ruled out, and there's no undo.
4. **Should more stray endings be refused?** `Bm7 b5 E7` is refused as a guess, but `Bm7 b5/F E7` and `G7 b9b13 Cm` are read as three bars, with a chord on B in the middle. Key up then writes that into the field, as `Cm7 C5/Gb F7`.
5. **Should an empty bar hold the chord before it?** `| Am | | F | |` is read as two bars, and only the hint's count and the roll show it.
6. **Should a typo leave half a chart in use?** Type `Bm G H A` over a song. The hint says "Still using the last chords", but those are `Bm G`, and not the song that was there.
7. **Should the search wait for a pause in typing?** With recutting on, at ±50% and ±6 st, typing a plain 32-bar chart kept the page busy for 30 s in all. A 16-bar chart at the usual limits took 3 s.

### What was tried

All of it was on the built page in headless Chromium, except the walk through twelve keys, which called the functions. Nobody listened by ear, and no real phone was used.

- **The proved rules,** on 60 random songs of 1 to 32 bars at 30 to 300 BPM, with random limits and picks, and recutting off and on. Each pick's MIDI file was read before a key change, after it, and after the step back. All 180 files kept to the limits, and had the clashes that the page showed, by a separate count. Every note followed the key where the limit allowed it, and every pick came back.
- **About 40 odd charts,** most of them moved up and down, with dashes, commas, open brackets, lower case, `♯`, `Cb` and `E#`, and words that look like chords. Several lines were also inserted at once.
- **Saved work,** with two tabs, reloads, a refused chart, full storage, and saved text that was cut short.
- **The controls,** with real keys and clicks: shortcuts behind a dialog, undo after a key change, Play and Stop 15 times, 13 key changes during play with a layer, a tempo that no loop reaches, and a phone's screen both ways up.

## 2027-01-08, at 1126e19

A second review, of what the one above didn't try. The code is the same, so that one's bug and questions still stand. One more bug was found.

### Bug: "Tap it in" gives a wrong tempo when the search is slow, and doesn't say so

**Input.** Choose the Blues example, set the limits to ±50% and ±6 st, and allow recutting. Click "Tap it in" eight times, half a second apart.

**The right answer** is 120 BPM, which is what the same taps give at the usual limits. The browser's own times for the clicks came to 120.0 as well. The limits should have no say in the song's tempo.

**What the page did.** It entered 63 to 79 BPM in five tries, with the usual hint under it. That tempo is saved, and the loops are searched, stretched and played at it. In one try the open loop was listed as "Double time · +22.3%", for a song at 63.

It happens with a short chart, with recutting off, and at the usual limits too. The smaller errors are the worse ones, since they look right.

| Chords | Limits | Recutting | Tapped | Entered |
|-|-|-|-|-|
| `Am F C G` | ±50%, ±6 st | On | 140 | 125, 107, 94 |
| `Am F C G` eight times | ±20%, ±6 st | On | 120 | 77, 85, 79 |
| `Am F C G` eight times | ±50%, ±6 st | Off | 140 | 83, 84, 80 |
| The Blues example | ±30%, ±6 st | On | 120 | 93, 112, 120 |
| 32 varied bars, with each tap up to 15 ms out | ±8%, ±3 st | On | 175 to 177 | 168, 168, 174 |
| The Blues example, with the processor slowed four times, as for a phone | ±8%, ±3 st | Off | 120, and 140 | 107, and 105 |

The numbers vary from run to run and with the machine. These were mouse events sent to Chromium on time, without waiting for the page to answer, as a hand would send them. At full speed and the usual limits, the Pop and Blues examples were always right.

### For the owner to decide

These go on from the seven above. Each was seen, and none breaks a stated rule.

8. **Should a star replace a pick that's ruled out for now?** At 96 BPM over `Am F C G`, open Gravel Octaves and choose −3 st in the grid. Lower the pitch limit to ±2, star the loop, and raise the limit again. The pick is now 0 st. README.md says both that a star picks what's shown, and that a pick returns once it's allowed.
9. **Should the sound go on when the loop that's playing leaves the limits?** Audition Rusty Pocket over those chords, and change the tempo from 96 to 90. Juniper Octaves plays in its place, with no notice but the panel's change.
10. **Should a bar of three chords be explained, or refused?** `C G Am | F` gives C two beats and the others one each, which neither the help nor README.md says. `C / / | G / /`, which is how a waltz is written, is taken as two bars of 4/4.
11. **Should notes be named as the song spells them?** `G#m E B F#`, from the ticket's first case, is "likely in A♭ minor", and the roll calls the third of its E chord A♭. `Db Ab Bbm Gb` is "likely in C♯ major".
12. **Should the search wait for a slider to stop,** as question 7 asks about typing? With recutting on, 42 repeats of the arrow key took the stretch limit from 8 to 50 in under 2 s. The page then took 17 s to catch up with 16 bars at ±3 st, and 62 s with 32 bars at ±6 st.

### What was tried

All of it was on the built page in headless Chromium. Nobody listened by ear, and no real phone was used.

- **The sound against the MIDI file,** for 18 versions that cover all six instruments and all three feels, as written and recut. Each of 1,023 notes was in the recording at its time, and at its pitch unless it was a drum. The sound kept up with nine layers, and still stopped and started after 150 quick presses of Play and Stop.
- **What the page shows,** through 900 random changes to the song, limits, filters, sorting, scrolling, stars and picks. Every row that was drawn kept to the limits, the filters and the order, and no drum loop was shifted or recut. The open loop's row, roll, grid and score sheet agreed, and the panel and the finalists were the same after each of 29 reloads.
- **The fields and controls:** 22 odd tempos, a dozen more odd charts, line breaks inserted beside `♯` and `Δ`, shortcuts while a button, a slider or a switch has the focus, shortcuts with Ctrl and Alt, leaving the page and coming back, and windows from 320 to 1,440 pixels wide.
- **The busyness handles** followed the mouse, even from the same end. With simulated touch, 4 of 30 drags stopped one step short, and a few made with no pause between them were missed. That may be the simulation, so try it on a phone.
