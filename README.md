# Loops for This Song

This page finds a loop that suits the song you're working on. You enter the song's tempo and chords, and limit how far a loop may be stretched or shifted in pitch. It tries each of 800 generated loops against the chords and ranks them. You can then hear them over the chords, and download the winner as a MIDI file. It runs in the browser, with no server.

## Running it

The page is written in Stet. Run the first of these commands in the project's folder, and open the address that it prints.

    stet run --watch     # serves it on this computer
    stet prove           # proves the claims
    stet test            # runs the tests, of which the page's need Chromium
    stet test --scripts  # also runs the built page, which needs Python 3.10
    stet release         # writes the site to site/dist

Stet's pages are experimental, and this one has been tried only in Chromium. Sound needs https, or a server on your own computer.

## From a song to a bass line

This example starts from a first visit, when the list shows bass lines and the limits are ±8% and ±3 semitones (st).

1. Type `100` under Tempo and `D C G G` under Chords. Slate Octaves leads the list, with a *fit* of 61 out of 100. Every bass line has a *clash*, which is a wrong note on a *strong beat*, the first or third of a bar.
2. Press "Turn on recutting". A *recut* cuts a loop into pieces, and plays them in an order that follows your chords. Velvet Tresillo now leads, with a fit of 96 and no clashes.
3. Press Play to hear it over the chords. It's the *open* loop, so the panel beside the list draws it bar by bar in a piano roll. The grid below that shows every way of playing it that was tried.
4. Press the star in the panel. That makes the loop a *finalist*, on the short list at the bottom of the page.
5. Press MIDI. The browser downloads `Velvet Tresillo, 100 BPM, 0 st, recut.mid`.

You can narrow the list by instrument and busyness. The keys 1 to 9 switch between finalists without losing the beat, and a finalist that you *layer* keeps playing under the others. Press `v` to go to the open loop's place in the grid, and `?` for the other keys.

The rest of this file uses a few more words.

- A *version* of a loop has a *feel* (half, normal or double time), a *shift* in semitones, and a *kind* (as written or recut).
- A *result* is a version with its notes and its score.
- A *pick* is a version that you chose, which is used in place of the loop's best.
- A *chart* is the line of chords, and the *likely key* is the page's guess at their key.

## What's proved, and what's only tested

| Rule | Proved | Only tested |
|-|-|-|
| Every result is within the limits | No result is outside the limits that it was searched with, so none is recut while recutting is off. The search leaves out no loop that could be brought within them. A result's stretch is the real one, to a tenth of a percent | The search gets the tempo and the limits as you set them. What you play, star or download keeps to them while the list is out of date |
| Drums are never transposed or recut | No drum result is a recut. Each of its notes has the pitch that it was written with, and the synthesizer chooses the drum of that pitch | Each drum sounds like itself |
| A shift moves every note alike | A result that's as written has all of its loop's notes, in order, each moved by its shift. Every note of a recut is moved by its shift too | Each instrument is in tune |
| The audition plays exactly the version that was scored | A result is scored from its own notes. The synthesizer is given those notes at the song's tempo, in step with the chords that they were scored over. It holds every note that's due and no other, even after a switch, or where two loops have the same note | Each note is played once, as the right sound at the right time. The open loop and its layers are the ones played, and each change is heard |
| As written, a loop repeats to fill the chart | Every repeat has the loop's rhythm and accents, at the feel's speed. The repeats fill the fewest rounds of the chords that hold the whole loop, and no note runs past their end | |
| Clashes are counted on strong beats | A strong beat counts exactly when the rule under "Clashes and fit" says so, and is a rest exactly when it has no note to judge or the loop is drums. So half a bar of nothing but clashing notes always counts. Drums never clash | The list, the roll, the grid and the filter show those clashes |
| A loop is listed as its pick, or else its best | The search lists a loop once, as its pick if the limits allow that. Otherwise no allowed version has fewer clashes a bar, or as few and a higher fit, and a recut never wins a tie with a version as written. The results are in order of fit, and then of clashes | A star or the grid makes a pick, which is kept, and used only over its own chords |
| A recut is made of its loop's own notes | Every note is all or part of one of the loop's, with its accent, at its place in the bar that it came from. At each moment the recut has just the pitches that this bar has there. It changes bar only at a cut, and lasts as long as the version as written | Notes are held or struck afresh at a cut as the rules say, and the roll shows the right bars |
| A recut has the fewest clashes that it could | No other choice of bars gives fewer clashes. It never has more than the same feel and shift as written | The right bar is chosen among those with equally few clashes |
| Spelling never changes the picks | Two charts have the same entry in the saved picks exactly when every beat has the same root, bass note and notes | The page uses that entry, and picks that were saved by their spelling come back |
| A key change moves every chord by the same semitone | This is checked on every press: the new line is read back, and isn't used unless each beat's root, bass and notes have all moved by that semitone. Given that check, a step there and back leaves every beat's notes as they were | Every chart passes the check. The spelling is right, and the rest of the line stays as typed |
| The picks go with the key | Each carried pick keeps its feel and its kind, and its shift moves by the step, unless it's a drum loop's. Past ±6 it becomes the same notes in a nearer octave. Other loops keep their picks for the new chords. A step there and back restores every pick, but a loop that had none brings back any that it had in the other key | The page carries and saves them, and leaves the old chords' picks alone. A carried pick clashes as it did, is as far off the chord and the key, and is recut from the same bars |
| The likely key moves with the chords | When every chord moves by a semitone and keeps its ending, the likely key moves by that semitone, and stays major or minor | The right key is guessed. It also moves when the chords are typed with other endings, such as `ø` for `m7b5` |
| An example never replaces your song unasked | An example is loaded only if the page has found one in the form already, or you've agreed | The page can tell an example from your song |

These gaps apply to several of the proofs.

- **Reading the chords is only tested.** The proofs are about the chords as the page read them, which may not be the ones that you meant.
- **What the page shows is only tested.** So are the filters, the offer to recut, saving, MIDI files, the names of notes and keys, tapped tempos and how soon the list catches up.
- **The points of a fit are only tested.** The best version and the order are proved from those points.
- **The proofs don't rule out a panic,** which stops a step with an error. That the loops being played were scored for this song, and that none is played twice, is checked on every call.

The tests compare the search, recuts, chords and key changes with slow models, on generated songs and loops. They measure the synthesizer's samples, and read back every library loop's MIDI file. Page tests use the controls, and follow the example above, but see only the first tick of the sound. The scripts in `test/` run the built page in Chromium, to record its sound, time its searches, tap tempos, drop text on it, and use it while its list is out of date.

## The page's rules

### The tempo and the chords

- A song is up to 32 bars of 4/4, at 30 to 300 BPM, with up to two decimals.
- "Tap it in" enters the average of the last eight taps, to a whole number. A pause of over two seconds begins a new count. A tap is timed from when it was made, however busy the page is.
- Without bar lines, as in `Am F C/E G7`, each chord has a bar. In `Am | F G | C / / E7 | %`, chords share their bar, `/` holds a chord and `%` repeats a bar.
- Two or four chords share a bar evenly. Of three, the first has two beats and the others one each. A `/` counts as one of them, so the waltz `C / / | G / /` is two bars of 4/4.
- An empty bar is skipped, so `C | | F` is two bars.
- A line break that's pasted or dropped ends a bar if the chart has bar lines, and is a space if it doesn't.
- `C(9)` is Cadd9, and `Cm(9)` is Cmadd9. Other brackets change nothing, so `Cmaj(9)`, `C(11)` and `C(13)` have their sevenths.
- A chart that would be a guess is refused, with advice. That's one with a lone `/` and no bar lines, or with `b5`, `b9` or `b13` as a word of its own, or a word that begins with `♭`.
- Other chords may be in lower case, even longer stray endings. So `Bm7 b5/F E7` and `G7 b9b13 Cm` are each three bars, with a chord on B in the middle, which a key change writes out as one.
- While a chart is refused, the last one that could be read as you typed stays in use. So typing `Bm G H A` over a song leaves `Bm G` in use, and not the song that was there.

### Limits and versions

- Stretch is the change of speed, after any halving or doubling. So ±10% takes a loop at 100 down to 90, though that makes it 11% longer.
- Each loop is tried in every feel and at every shift that the limits allow. Drums are never shifted or recut.
- A short loop repeats, and starts again with the chords. Under a long one, the chords repeat until it has all been heard.
- A loop's best version has the fewest clashes a bar, and then the highest fit. So 4 clashes in 8 bars of half time beat 3 in 4 bars. A tie between the two kinds goes to the version as written.
- Busyness is hits a bar as they're heard, so double time doubles it.

### Clashes and fit

- A strong beat clashes if a note sounds on it that's outside the chord, and a semitone from one of the chord's notes. In the bass, any note outside the chord clashes. A held note counts, and a beat counts once.
- If no note sounds on a strong beat, whatever the loop strikes first before the next one stands in for it, and is judged against the chord that's playing then. The beat is a rest only if nothing stands in.
- Fit is 100, less points for clashes, time off the chord or the likely key, roots that a bass misses, stretch, shift and recutting. It's never under 0. The weights are a matter of taste, and are in `fitting/scoring.stet`.
- The likely key affects the fit, but never the clashes. It's the major or minor key that has the most of the chords' notes, leaving out flat sevenths. A tie goes to the key whose home chord opens the chart, and then to the one whose home chord is heard the longest. After that it prefers a key whose tonic is the first chord's root, then major to minor, and then the tonic that's the fewest semitones above that root.

### Recutting

- "Allow recutting" is a third limit, and starts off. While it's on, each version of a pitched loop is tried both as written and recut.
- The list offers to turn it on when the chosen instrument has results and none is clash-free, whatever the other filters hide. "All" counts every result, drums included.
- A recut lasts as long as the version as written. That time is cut into pieces at the song's bar lines, at the loop's bar lines, and on a third beat whose chord differs from the second beat's. Two spellings count as different, so `C# Db` in one bar is cut in two.
- Each piece is filled from the same place in one of the loop's bars, so the groove stays. Over that piece alone, the bar has the fewest clashes, then for a bass the fewest missed roots, and then the least note time off the chord. A tie goes to the bar that would have played there as written, or else to the earliest.
- A note that's held across a cut carries on if both pieces come from the same bar. Otherwise it ends there, and a piece that begins in the middle of a note strikes it afresh. Nothing is held across one of the loop's bar lines, even if a bar is played twice running.
- A recut is scored from its own notes, and costs 3 more points of fit, even if no piece moved.
- The roll numbers each piece with the loop's bar that it came from, counting from 1. The row, the panel, the finalist's card and the MIDI file's name say "recut". In the grid, each feel that's within reach has a second row for its recuts.

### Picks

- Starring a loop picks the version that's shown, in place of any earlier pick. Choosing a version in the grid picks it too, even if it's the best. Removing a star leaves the pick, and "Back to the best" drops it.
- Picks are kept for each set of chords, and come back with them. A finalist with no pick for these chords follows its best.
- Two charts share their picks when every beat has the same root, bass note and notes, as `Bbm Gb` and `A#min F#` do.
- A pick remembers its kind, so turning recutting on never changes one.
- While the tempo or a limit rules a pick out, as turning recutting off does to a recut, the best version is used, and a finalist's card says so. The pick returns once it's allowed again, unless you've replaced it meanwhile.

### Moving to another key

- "Key down" and "Key up" move the song by a semitone, and so do the keys `d` and `u`. They're off while the chart is refused. The tempo, the limits, the filters, the stars and the layers stay as they are, and a song that's playing keeps its beat.
- Every root and bass note moves in the field itself, and the rest of the line stays as it was typed. So two steps up turn `am7 D7(b9)/F♯ | %` into `Bm7 E7(b9)/G# | %`.
- A moved note is a capital letter, with `#` or `b` only for a black note. It's a flat if the new likely key is C, F, B♭, E♭ or A♭ major, or D, G, C, F, B♭ or E♭ minor, and otherwise a sharp. So `C# Db` in one bar becomes one held chord.
- An ending gets brackets where it would be read as part of the root. `Bb#11` goes up to `B(#11)`, and `C#b5` to `D(b5)`, since `Db5` is another chord.
- The picks go with the song, whether or not their loops are starred. Each keeps its feel and its kind, and a pitched loop's shift follows the key. Typing chords by hand carries nothing over.
- A carried pick replaces any that its loop had for the new chords, with no undo, even if it's now past the pitch limit and the other wasn't.
- The old chords keep their own picks, so one that you dropped can come back. Choose "Back to the best" after Key up, and Key down and Key up carry it there again.
- Past six semitones, a pick changes octave, since no limit goes further. So +7 is shown and played as −5, and twelve steps bring a pick at 0 back to 0. A step the other way brings a pick back as it was, even one at ±6.

### The names of notes and keys

- In the roll, the pitch meter and the likely key, a black note is named as the chords first spell it, as a root or a bass note. So `A#m F# C# G#` is in A♯ minor, and `Bbm Gb Db Ab` in B♭ minor. The meter names a drum by its pitch, in the same way.
- If the chords don't spell it, a note of the likely key takes that key's sharps or flats. Any other is C♯, E♭, F♯, A♭ or B♭.
- A white note is always its plain letter, even if it's typed as `Cb` or `E#`.
- The likely key has one name on the whole page, even where it's a loop's own key, or the one that a loop is shifted to. Any other key, and a likely key whose tonic the chords don't spell, is named by those five black notes, except that it's D♭ major and G♯ minor.

### Playing

- A switch during play picks up the notes that have already begun, but a drum waits for its next hit. Two loops that have the same note both play it.
- If the open loop leaves the limits, the top result opens in its place until it's allowed again. The sound goes on with that one, and the only notice is that the panel changes.

### While the list catches up

- The fields take each key at once, and the search goes on between keys. A new change drops the search that's under way. After your last change, the list catches up within two searches and half a second.
- Until then the list says "Out of date". It, the panel and the finalists are dimmed, and show the last search that was finished.
- What you play, star or download is scored afresh, for the song and the limits on the screen, so it can be another version than the dimmed one. If a loop is now outside the limits, its own play, star and MIDI buttons do nothing. Nor does a version in the grid that's now ruled out.
- A song that's playing follows each change without waiting for the list. Sound that you start meanwhile does wait, since the top result may change.

With recutting on, a change to the Blues example at the usual limits shows in about 0.15 s. The largest search, of 32 bars at ±50% and ±6 st, takes 1 to 2 s. These times are from headless Chromium on a small virtual machine, and a slower one took up to four times as long.

### What's saved

- The song, the limits, the picks and the finalists are kept in the browser. A reload forgets the layers, the filters and which loop is open.
- Each tab has its own song and limits, and all tabs share the picks and the finalists. Once their tabs are closed, only the song that was last changed is left.
- A saved chart that's now refused stays in its field. The first visit's chords are used until it's mended, and the hint names them.
- Picks that an earlier page saved under two spellings of a chart are put together. If both had one for a loop, only one is kept.

## The code

The code is in `site/src`. The first four of these folders are plain functions, with no vars or views, and a `proofs` folder inside one has its lemmas.

| Folder | What it has |
|-|-|
| `music` | It has pitches, chords, charts, keys, songs and loops. All the names of notes are in `naming.stet`, and `transposing.stet` moves a chart to another key |
| `library` | It has the styles, and the composer that makes loops from them |
| `fitting` | Start at `fits.stet`. A version's notes come from `arranging.stet` or `recutting.stet`, in the units of `timing.stet`. `clashing.stet` has the clash rule, and `scoring.stet` the points. `straying.stet` measures what scoring and recutting both go by |
| `audio` | It has the mix, the synthesizer and the MIDI writer |
| `state` | `desk.stet` has the song and the limits. `picks.stet` makes and carries picks, and `saved_picks.stet` has their formats. What's drawn comes from `last_search.stet`, which can be out of date. What's played, starred or downloaded comes from `fresh.stet`, which can't |
| `views` | It has what the page draws |

A file's tests are beside it, in a `.tests` file of the same name. The page tests share `page_steps.tests`, and the scripts share `test/chromium.py`. Spec functions and slow models are kept apart from the code that they check, so that one slip can't change both.

The page uses Stet's look, data table, range slider, dialog, shortcuts, toasts, tooltips and icons. It leaves out these parts.

- **Tabs, and the table's own filters.** The instruments narrow one list, and their counts follow the other filters, so they're the look's segmented buttons.
- **The data table, for the versions tried.** That's a grid of buttons, with nothing to sort or filter.
- **The combobox.** Chords are typed or pasted as a whole line.
- **Sortable.** Finalists stay in the order that they were starred, which gives them their number keys.
