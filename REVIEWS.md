# Reviews

## 2027-01-08, at b8c844d

One bug was found. Each case begins with no picks, at 96 BPM, with limits of ±8% and ±3 st and recutting off, unless it says otherwise.

### Bug: a key change can swing a finalist's fit by 30 points, and reverse the finalists' order

**Input.** Type `B5 E5 F#5 E5`. Under Lead, star Sunday Anthem and Willow Hook, which are both at 0 st, with fits of 82 and 74. Press Key up.

**The right answer** is 81 and 73, with the likely key a semitone higher. The chords and the loops have all moved together, so they sound as they did, and only the shift's one point is new. The ticket says that the finalists "sit on the new chords as they did on the old", and its own cases change by just that point.

**What the page did.** The hint went down a tone, from "likely in D major" to "likely in C major". Sunday Anthem fell to 51, since its "Off key" went from 0% to 60%, and Willow Hook, at 73, now beats it. Nothing says why. The clashes and the notes were right.

It goes both ways, and happens with other chords too:

| Chords | Press | Likely key | Starred bass line | Fit | Should be |
|-|-|-|-|-|-|
| `B5 E5 F#5 E5` | Key up | D, then C major | Bramble Walk, +2 st | 62, then 83 | 1 lower |
| `Dm7b5 G7` | Key down | C, then D major | Juniper Walk, +2 st | 60, then 36 | 1 higher |
| `Esus2 Bsus2` | Key up | D, then C major | Satin Slap, +2 st | 80, then 67 | 1 lower |
| `Em F#` | Key up | D, then C major | Neon Dub, +1 st | 51, then 31 | 1 lower |

Of 41 charts that were taken through all twelve keys, many of them chosen to be awkward, 16 had a likely key that didn't keep step. They included every one made of power chords or sus chords. Typing the chords shows the same thing: `E5 A5 B5` is "likely in D major" and `A5 D5 E5` in C major, though they're the same riff a fourth apart.

### For the owner to decide

Each of these was seen. None breaks a stated rule, but each could hurt a user.

1. **Should a key change bring back a pick that was dropped?** Star Gravel Octaves over `Am F C G`, press Key up, and choose "Back to the best", which is −3 st with a fit of 88. Press Key down and Key up. It's "your pick" again, at +1 st with a fit of 75.
2. **Should picks depend on how the chords are spelled?** Star Gravel Octaves at +1 st over `Bbm Gb Db Ab`, and type `A#m F# C# G#` or `Bbmin Gb Db Ab`. The finalist moves to −3 st, with no warning on its card. Key up and Key down respell chords, so one song can have two sets of picks.
3. **Should a pick that's carried past the pitch limit replace one that's allowed?** Star Gravel Octaves over `Am F C G`, press Key up, choose −3 st, and press Key down. The pick at 0 st is replaced by one at −4 st, which is ruled out, and there's no undo.
4. **Should more stray endings be refused?** `Bm7 b5 E7` is refused as a guess, but `Bm7 b5/F E7` and `G7 b9b13 Cm` are read as three bars, with a chord on B in the middle. Key up then writes that into the field, as `Cm7 C5/Gb F7`.
5. **Should an empty bar hold the chord before it?** `| Am | | F | |` is read as two bars, and only the hint's count and the roll show it.
6. **Should a typo leave half a chart in use?** Type `Bm G H A` over a song. The hint says "Still using the last chords", but those are `Bm G`, and not the song that was there.
7. **Should the search wait for a pause in typing?** With recutting on, at ±50% and ±6 st, typing a plain 32-bar chart kept the page busy for 30 s in all. A 16-bar chart at the usual limits took 3 s.

### What was tried

All of it was on the built page in headless Chromium, except the walk through twelve keys, which called the functions. Nobody listened by ear, and no real phone was used.

- **The proved rules,** on 60 random songs of 1 to 32 bars at 30 to 300 BPM, with random limits and picks, and recutting off and on. Each pick's MIDI file was read before a key change, after it, and after the step back. All 180 files kept to the limits, and had the clashes that the page showed, by a separate count. Every note followed the key where the limit allowed it, and every pick came back.
- **About 40 odd charts,** most of them moved up and down, with dashes, commas, open brackets, lower case, `♯`, `Cb` and `E#`, and words that look like chords. Several lines were also inserted at once.
- **Saved work,** with two tabs, reloads, a refused chart, full storage, and saved text that was cut short.
- **The controls,** with real keys and clicks: shortcuts behind a dialog, undo after a key change, Play and Stop 15 times, 13 key changes during play with a layer, a tempo that no loop reaches, and a phone's screen both ways up.
