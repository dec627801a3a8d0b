# Loops for This Song

A loop browser that starts from your song. It tries each of 800 generated loops in half, normal and double time, at every pitch that you allow, and ranks them by how they sit on your chords. It runs in the browser, with no server.

1. **Enter the tempo and chords.** `Am F C/E G7` gives each chord a bar. In `Am | F G | C / / E7 | %`, chords share their bar, `/` holds a chord and `%` repeats a bar. "Key down" and "Key up" move the song to another key, with your picks.
2. **Set the limits** on stretch and pitch, and narrow by instrument and busyness. If nothing is clash-free, allow recutting, which reorders a loop's bars to follow your chords.
3. **Play a result** over the chords. The panel shows it bar by bar, with every version that was tried, and you can pick another.
4. **Star your finalists,** and switch between them with the keys 1 to 9 without losing the beat. Layer one to keep it playing under the others, and download the winner as MIDI.

Press `v` to go to the open version in the panel's grid, and `?` for the other keys. The song, the limits, the picks and the finalists are kept in the browser. Each tab has its own song and limits, and all tabs share the picks and the finalists. Once their tabs are closed, only the song that was last changed is left. A reload forgets the layers, the filters and which loop is open.

    stet run --watch     # serves it on this computer
    stet prove           # proves the claims
    stet test            # runs the tests, of which the page's need Chromium
    stet test --scripts  # also runs the built page, which needs Python 3.10
    stet release         # writes the site to site/dist

It's written in Stet, whose pages are experimental, and has been tried only in Chromium. Sound needs https, or a server on your own computer.

## Moving to another key

"Key down" and "Key up", beside the chords, move the song by a semitone, and so do the keys `d` and `u`. They're off while the field's chords are refused. The tempo, the limits, the filters, the stars and the layers stay as they are, and a song that's playing keeps its beat.

- **Every root and bass note moves in the field itself,** and the rest of the line stays as it was typed. So two steps up turn `am7 D7(b9)/F♯ | %` into `Bm7 E7(b9)/G# | %`.
- **A moved note is a capital letter,** with `#` or `b` only for a black note. It's a flat if the new likely key is C, F, B♭, E♭ or A♭ major, or D, G, C, F, B♭ or E♭ minor, and otherwise a sharp. So `C# Db` in one bar becomes one held chord, which a recut no longer cuts in two.
- **An ending gets brackets where it would be read as part of the root.** `Bb#11` goes up to `B(#11)`, and `C#b5` to `D(b5)`, since `Db5` is another chord.
- **The picks go with the song,** whether or not their loops are starred. Each keeps its feel and its kind, and its shift follows the key, except that drums are never shifted. It replaces any pick that its loop had for the new chords, and the old chords keep their own. Typing chords by hand carries nothing over.
- **A pick that you dropped can come back,** since the key that it was carried from still has it. Choose "Back to the best" after Key up, and Key down and Key up carry it there again.
- **A pick that's carried past the pitch limit** is ruled out like any other, and returns with the key or a wider limit. It still replaces the pick that was there, even one that's allowed, and there's no undo.
- **Past six semitones, a pick changes octave,** since no limit goes further. So +7 is shown and played as −5, and twelve steps bring a pick at 0 back to 0. A step the other way brings a pick back as it was, even one at ±6.

## How notes and keys are named

- **A black note is named as the chords first spell it,** as a root or a bass note. That goes for the roll, the pitch meter and the likely key. So `A#m F# C# G#` is in A♯ minor, and `Bbm Gb Db Ab` in B♭ minor. The meter names a drum by its pitch, in the same way.
- **If the chords don't spell it,** a note of the likely key takes that key's sharps or flats. Any other is C♯, E♭, F♯, A♭ or B♭. A white note is always its plain letter, even if it's typed as `Cb` or `E#`.
- **The likely key has one name on the whole page,** even where it's a loop's own key, or the one that a loop is shifted to. Any other key, and a likely key whose tonic the chords don't spell, is named by those five, except that it's D♭ major and G♯ minor.
- **The key buttons** have their own rule for spelling chords, which is given above.

## Recutting

"Allow recutting" is a third limit, and starts off. While it's on, each allowed feel and shift of a pitched loop is tried both as written and recut. Drums are never recut.

- **A recut lasts as long as the version as written.** That time is cut into pieces at the song's bar lines, at the loop's bar lines, and on a third beat where the chord differs from the second beat's.
- **Each piece is filled from the same place in one of the loop's bars,** so the groove stays. Over that piece alone, the bar has the fewest clashes, then for a bass the fewest missed roots, and then the least note time off the chord. A tie goes to the bar that would have played there as written, or else to the earliest.
- **A note that's held across a cut** carries on if both pieces come from the same bar. Otherwise it ends there, and a piece that begins in the middle of a note strikes it afresh. A bar that's played twice running begins again, so nothing is held across one of the loop's bar lines.
- **A recut is scored from its own notes,** and costs 3 more points of fit, even if no piece moved. The best version is chosen from both kinds, and a tie goes to one as written.
- **A pick remembers its kind.** Turning the switch on never changes a pick, and turning it off rules a recut pick out until it's on again.
- **The list offers to turn it on** when the chosen instrument has results and none is clash-free, whatever the other filters hide. "All" counts every result, drums included.
- **The roll** numbers each piece with the loop's bar that it came from, counting from 1. The row, the panel, the finalist's card and the MIDI file's name say "recut". In the grid, each feel that's within reach has a second row for its recuts.

## While the list catches up

The fields take each key at once, and the search goes on between keys. A new change drops the search that's under way, so the list catches up one search after your last change. The rule is that it takes no longer than two searches and half a second.

- **Until then the list says "Out of date",** and it, the panel and the finalists are dimmed. They show the last search that was finished.
- **What you play, star or download is scored afresh,** for the song and the limits on the screen, so it can be another version than the dimmed one. If a loop is now outside the limits, its own play, star and MIDI buttons do nothing. Nor does a version in the grid that's now ruled out.
- **A song that's playing follows each change** without waiting for the list. Sound that you start meanwhile does wait, since the top result may change.

With recutting on, a change to the Blues example at the usual limits shows in about 0.15 s, most of which is drawing. The largest search is 32 bars at ±50% and ±6 st. It takes about 1 s if the chords repeat, and 2 s with a new chord on every beat. These times are from headless Chromium on a small virtual machine, and a slower one took up to four times as long.

## What the brief left open

- **Stretch is the change of speed,** after any halving or doubling. So ±10% takes a loop at 100 down to 90, though that makes it 11% longer.
- **A clash** is a first or third beat on which a note sounds that's outside the chord, and a semitone from one of its notes. In the bass, any note outside the chord clashes. A held note counts, and a beat counts once.
- **If no note sounds on a strong beat,** whatever the loop strikes first before the next one stands in for it. Those notes are judged in the same way, against the chord that's playing when they're struck. The beat is a rest only if nothing stands in.
- **A loop's best version** has the fewest clashes a bar, and then the highest fit. So 4 clashes in 8 bars of half time beat 3 in 4 bars.
- **A pick** replaces the best version. Starring a loop picks the version that's shown, and so does choosing one in the grid, even the best. Removing a star leaves the pick, and "Back to the best" drops it. Picks are kept for each set of chords, and come back with them, so a finalist with no pick for these chords follows its best.
- **Two charts share their picks** when every beat has the same root, bass note and notes, so `Bbm Gb` and `A#min F#` do. Picks that an earlier page saved under two spellings are put together, and if both had one for a loop, only one is kept.
- **While the limits or the tempo rule a pick out,** the best version is used, and a finalist's card says so. The pick returns once it's allowed again, unless you star the loop meanwhile, which picks the version that's shown in its place.
- **If the open loop leaves the limits,** the top result opens in its place until it's allowed again. During play the sound goes on with that one, and the only notice is that the panel changes.
- **Fit** is 100, less points for clashes, time off the chord or the key, roots that a bass misses, stretch, shift and recutting, and is never under 0. The weights are a matter of taste, and are in `fitting/scoring.stet`.
- **The likely key** is a guess, which affects the fit but never the clashes. It's the major or minor key that has the most of the chords' notes, leaving out flat sevenths. A tie goes to the key whose home chord opens the chart, and then to the one whose home chord is heard the longest. After that it prefers a key whose tonic is the first chord's root, then major to minor, and then the tonic that's the fewest semitones above that root.
- **A short loop** repeats, and starts again with the chords. Under a long one, the chords repeat until it has all been heard.
- **A switch during play** picks up the notes that have already begun, but a drum waits for its next hit. Two loops that have the same note both play it.
- **Busyness** is hits a bar as they're heard, so double time doubles it.
- **Chords share their bar** evenly if there are two or four. Of three, the first has two beats and the others one each. A `/` counts as one of them, and every bar has four beats, so the waltz `C / / | G / /` is two bars of 4/4.
- **An empty bar** is skipped, and doesn't hold the chord before it, so `C | | F` is two bars.
- **A line break** that's pasted or dropped ends a bar if the chart has bar lines, and is a space if it doesn't.
- **A chart that would be a guess is refused,** with advice, and the last chords stay in use. That's one with a lone `/` and no bar lines, or with `b5`, `b9` or `b13` as a word of its own, or a word that begins with `♭`. Other chords may be in lower case, and that includes longer stray endings. So `Bm7 b5/F E7` and `G7 b9b13 Cm` are each three bars, with a chord on B in the middle, which a key change writes out as one. A saved chart that's refused stays in its field, and the first visit's chords are used until it's mended. Its hint names them.
- **The last chords** are the last that could be read as you typed. So a typo can leave half a chart in use: type `Bm G H A` over a song, and that's `Bm G`, and not the song that was there.
- **`C(9)` is Cadd9,** and `Cm(9)` is Cmadd9. Other brackets change nothing, so `Cmaj(9)`, `C(11)` and `C(13)` have their sevenths.
- **"Tap it in"** enters the average of the last eight taps, to a whole number, and a pause of over two seconds begins a new count. A tap is timed from when it was made, however busy the page is.
- **A song** is up to 32 bars of 4/4, at 30 to 300 BPM, with up to two decimals.

## The rules, and what's proved

A loop's *version* is a feel (half, normal or double time), a shift, and a kind (as written or recut). A *result* is a version with its notes and its score.

| Rule | Proved | Only tested |
|-|-|-|
| Every result is within the limits | No result is outside the limits that it was searched with, so none is recut while the switch is off. The search leaves out no loop that could be brought within them. A result's stretch is the real one, to a tenth of a percent | That the search gets the tempo, the limits and the switch as you set them. That what you play, star or download keeps to the song and the limits on the screen while the list is out of date |
| Drums are never transposed or recut | No drum result is a recut. Every note of a drum result has the pitch that it was written with, and the synthesizer chooses the drum of that pitch | That each drum sounds like itself |
| A shift moves every note by the same whole number of semitones | A result that's as written has all of its loop's notes, in order, each moved by its shift. Every note of a recut is moved by its shift too | That each instrument is in tune |
| A recut is made of its loop's own notes | Every note is all or part of one of the loop's, with its accent, at its place in the bar that its piece came from. At each moment it has just the pitches that this bar has there. It changes bar only at a cut, and lasts as long as the version as written | Whether a note is held across a cut or struck afresh, and that the roll shows the right bars |
| A recut has the fewest clashes that it could | No other choice of bars for its pieces gives fewer clashes. It never has more than the same feel and shift as written | The choice among bars with equally few clashes, by roots, time off the chord and order |
| The audition plays exactly the version that was scored | A result is scored from its own notes. The synthesizer is given those same notes at the song's tempo, in step with the chords that they were scored over. It holds every note that's due and no other, even after a switch, and even where two loops have the same note | That each note is played only once, and becomes the right sound at the right time. That the open loop and its layers are the ones played, and that each change is heard |
| As written, a loop repeats to fill the chart | Every repeat has the loop's rhythm and accents, at the feel's speed. The repeats fill the fewest rounds of the chords that hold the whole loop, and no note runs past their end | |
| Clashes are counted on strong beats | A strong beat counts exactly when a note that sounds on it, or stands in for it, clashes, as defined above. In a pitched loop, it's a rest exactly when there's no such note. So half a bar of nothing but clashing notes always counts, however they're timed. Drums never clash | What the lamps, the roll, the grid and the filter show |
| A loop is listed as its pick, or else its best | The search lists a loop once, as its pick if the limits allow that. Otherwise no allowed version has fewer clashes a bar, or as few and a higher fit, and a recut never wins a tie with a version as written. The results are in order of fit, and then of clashes | That a star or the grid makes a pick, which is kept, and used only over its own chords |
| Spelling never changes the picks | Two charts have the same entry in the saved picks exactly when every beat has the same root, bass note and notes | That the page uses that entry, and that picks which were saved by their spelling come back |
| A key change moves every chord by the same semitone | This is checked on every press: the new line is read back, and isn't used unless each beat's root, bass and notes have all moved by that semitone. Given that check, a step there and back leaves every beat's notes as they were | That every chart passes the check. The spelling, and that the rest of the line stays as typed |
| The picks go with the key | Each carried pick keeps its feel and its kind, and its shift moves by the step, unless it's a drum loop's. A shift that has added up to more than ±6 becomes the same notes in a nearer octave. Other loops keep the picks that they had for the new chords. A step there and back restores every pick, but can add some too: a loop that had none brings back any that it had in the other key | That the page carries them from the old chords to the new, saves them, and leaves the old chords' alone. That a carried pick clashes as it did, is as far off the chord and the key, and is recut from the same bars |
| The likely key moves with the chords | When every chord moves by a semitone and keeps its ending, as at a key change, the likely key moves by that semitone, and stays major or minor | Which key is guessed. That it also moves when the new chords are typed with other endings, such as `ø` for `m7b5` |
| An example never replaces your song unasked | An example is loaded only if the page has found one in the form already, or you've agreed | Telling an example from your song |

Several of these rules share the same gaps:

- **Reading the chords is only tested.** The proofs are about the chords as the page read them, which may not be the ones that you meant.
- **What the page shows is only tested.** So are the filters, the offer to recut, saving, MIDI files, the names of notes and keys, tapped tempos and how soon the list catches up.
- **The points of a fit are only tested,** and so is the guess at the key, which they depend on. The best version and the order are proved from those points.
- **The proofs don't rule out a panic,** which stops a step with an error. That the loops being played were scored for this song, and that none is played twice, is checked on every call.

This is what the tests do:

- **The search** is compared with a slow model on generated songs, for its versions, clashes, points, picks and order, with recutting off and on.
- **Recuts** are compared note by note with a model that listens a tick at a time, on the library's loops and on generated ones.
- **Chords** are compared with a model that spells them in degrees, and generated lines are read back, with and without stray marks.
- **Key changes** are compared with a model that builds each line from its parts, and tried on every short chart that a set of awkward scraps can make. The likely key of generated lines is followed through all twelve keys.
- **The synthesizer's** samples are measured, and a whole band is compared with its notes recorded one at a time.
- **Every library loop's MIDI file** is read back, as written and recut, and compared with the scored notes.
- **Page tests** see the synthesizer's voices, but only on its first tick.
- **`test/listen.py`** records the built page in Chromium. It checks a bass line's pitches and times, through a new tempo and a new pick, the chords at a second sample rate, that a busy page loses none of the first beat, a recut's pitches and times, and that a key change keeps the beat.
- **`test/speed.py`** checks that a change to the Blues example takes under half a second of processor time at its best of twelve, and runs the largest search and a key change on it.
- **`test/catch_up.py`** sends up to 30 keys a second to each control that starts a search, on 32 bars, and times how long the list takes to catch up.
- **`test/out_of_date.py`** holds the search back, and plays, stars and downloads from the list that's out of date.
- **`test/tap.py`** taps tempos with the mouse, a finger and the Enter key, while the built page is held up.
- **`test/drop.py`** drops two lines of chords on the built page.

## The code

In `site/src`, the first four folders are plain functions, with no vars or views.

| Folder | Has |
|-|-|
| `music` | Pitches, chords, charts, keys, their names, transposing, songs and loops. Its `proofs` folder has the lemmas about the likely key |
| `library` | The styles, and the composer that makes loops from them |
| `fitting` | Limits, arranging, recutting, scoring, the search, and carrying picks to a new key. Start at `fits.stet`. Its `proofs` folder has the lemmas about recuts |
| `audio` | The mix, the synthesizer and the MIDI writer |
| `state` | What the page knows and saves |
| `views` | What it draws |

The page uses Stet's look, data table, range slider, dialog, shortcuts, toasts, tooltips and icons. It leaves these:

- **Tabs, and the table's own filters.** The instruments narrow one list, and their counts follow the other filters, so they're the look's segmented buttons.
- **The data table, for the versions tried.** That's a grid of buttons, with nothing to sort or filter.
- **The combobox.** Chords are typed or pasted as a whole line.
- **Sortable.** Finalists stay in the order that they were starred, which gives them their number keys.
