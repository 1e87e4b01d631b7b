# Self-Playing Violin

This program tells the builder of a mechanical violin which tunes it can play. Each of the violin's
four strings has a sliding finger and a spinning bow wheel, which have to be ready before each note
is due. You give the program their speeds and a score. It chooses a string for each note, and lists
the passages that can't be played. It can also draw the movements, let you hear the result, and find
the slowest parts that will do.

## Checking a tune
Build the program from the top of this project with `stet build -o tmp/violin`. Then give it a
machine file and a score. This tune is a little too hard for the standard violin:

    $ tmp/violin examples/standard.machine examples/hurdles.score
    Not playable as written: 25 notes, 1 in another octave, 3 left out
      string 1 (G3): 11 notes, 3 cut short
      string 2 (D4): 8 notes, 1 cut short
      string 3 (A4): 2 notes, 0 cut short
      string 4 (E5): 1 note, 0 cut short

    Bars 3 to 4, 0:03.750 to 0:07.272
      0:03.750, bar 3, line 5: C4 is left out
        string 1 (G3): from G3 to C4, the finger takes 83 ms but has 35 (needs finger 2321)
      0:03.863, bar 3, line 5: A3 is left out
        string 1 (G3): from A3 to C4, the finger takes 47 ms but has 35 (needs finger 1312)
      0:04.545, bar 3, line 5: B3 is left out
        string 1 (G3): it's busy with G3
      0:06.363, bar 4, line 6: D3 is out of range, and is moved up 1 octave to D4

The first line is the verdict, and the next four say what each string plays. A note is "cut short" if
its bow lifts early to prepare the next, and it still counts as played as written. The rest lists
each note that isn't played as written:
- A note that the parts are too slow for is left out. The report says what stops each string that
  reaches it, and which speed would help.
- A note that no string reaches is moved to the nearest octave that one does, or up if there's a tie.

The strings are chosen to leave out the fewest notes, then to keep the bows down longest, and then to
stay in the lowest positions.

The program exits with 0 if the tune is played as written, and with 1 if a note is moved or left
out. It exits with 2 if the input can't be used, and with 3 if an output can't be written.

## The machine
A machine file has a line for each of the four strings, with its settings in this order:

    string G3 to G5  length 328  finger 1000  wheel 600  spin 4000  drop 10

| Setting | Meaning |
|-|-|
| `G3 to G5` | the open string and its highest note, within C2 to C8 |
| `length` | the open string's length, in mm |
| `finger` | the carriage's speed, in mm/s |
| `wheel` | the top speed of the wheel's rim, in mm/s |
| `spin` | how quickly the rim changes speed, in mm/s each second |
| `drop` | the time to lower the wheel onto the string, in ms |

The three rates go from 1 to 1,000,000, and `drop` from 1 to 10,000.

Between two notes on a string, the bow lifts, the finger slides while the wheel changes speed, and
once both are ready the wheel drops. The earlier note is cut short if that needs the time.

## The score
A score is words with spaces or line breaks between them. In both files, a word that begins with `#`
starts a comment.

| Word | Meaning |
|-|-|
| `C4` `F#5` `Bb3` `r` | a note, where C4 is middle C, or a rest |
| `C4/8` `C4/4.` `C4/12` `C4/2+8` | with a length: an eighth, dotted, a triplet eighth, tied. It lasts until the next length, and starts as `/4` |
| `G3+D4/2` | a chord |
| `C5~E5` | a slide: the bow is down from the start, and the finger has to reach E5 by halfway |
| `pp` `p` `mp` `mf` `f` `ff` | a rim speed of 100, 160, 240, 320, 440 or 600 mm/s. It starts as `mf` |
| `tempo 120` | quarter notes a minute, for all voices. It starts as 120 |
| `hold 60` | the percentage of each note that has to sound, from 50 to 100. It starts as 60 |
| `\|` | a bar line, which only numbers the bars for the report and the chart |
| `voice` | begins another voice, from the start of the tune |

If a slide starts on the pitch and at the loudness of the string's last note, just as that ends, the
bow stays down between them.

## Options
`--audio FILE` saves the sound as a WAV file, in 16-bit mono at 48 kHz, and `--chart FILE` draws the
movements as an SVG file. If either names standard output, as /dev/stdout does, that gets the file
alone, and the report goes to standard error.

`--pace N` takes every tempo at exactly N percent, from 10 to 400, for the report, the audio and the
chart.

`--gap N` parts the notes, by lifting the bow N milliseconds before each one's written end, from 0 to
1,000. That's real time, at any tempo and pace. A string can prepare its next note in the gap, so a
tune changes string less often, and only a note that loses more than its gap is "cut short". There's
no gap where the bow stays down into a slide. A note still sounds for its `hold`, so a short one may
get less of a gap, and one at `hold 100` gets none. The report doesn't say so.

`--width N` sets how many part-made plans the search may keep, and is 2,000 unless you give it. A
machine that's slow for its tune may need more, and then the best plan may be missed. If that may
have cost a note, the report says that the search was narrowed. It calls the tune "Undecided" if
there may still be a way to play it.

## Limits of the sound
The report doesn't warn of any of these.
- **A gap isn't silent.** The bow lifts, but the string rings on through the gap, most of all on low
  notes. At the end of a 50 ms gap, a G3 is still at about 60% of its bowed level, and an A4 at 8%.
- **A lower note's harmonic may weaken a note or a unison above it.** A loud D4 can leave two quiet
  D5s at a tenth of the strength of one.
- **Very quick slides with the bow kept down can leave the tone rough,** or rarely an octave high,
  until the bow lifts. That takes a `finger` of at least a twentieth of the string's `length` times
  its open pitch in hertz. For a G3 string, at 196 Hz, that's 3,200 mm/s if it's 328 mm long, but
  only 490 mm/s if it's 50. The limit comes from trials, and isn't proved.

## Fitting the machine to its tunes
To learn how slow a part may be, give `--fit SETTING` and one or more scores. In place of the report,
it prints each tune's *figure*. That's the lowest `finger`, `wheel` or `spin`, the longest `drop` or
the highest `pace` at which no note has to be left out. All four strings take the setting, or with
`--string N` only that one does. Everything else stays as it's given.

    $ tmp/violin examples/standard.machine examples/round.score examples/hurdles.score --fit finger
    examples/round.score: finger 222, set by G3 at 0:20.357, bar 10, line 12
    examples/hurdles.score: no finger will do, stopped by B3 at 0:04.545, bar 3, line 5
      0:06.363, bar 4, line 6: D3 is out of range, and is moved up 1 octave to D4
    1 of 2 tunes: finger 222

- "Set by" names the first note that no choice of strings gets through, one step beyond the figure.
  It's omitted if the setting's range ends there. "Stopped by" names the first such note at the most
  generous value. When pace is fitted, the times are those at 100.
- "Undecided at this --width" means that a larger `--width` is needed to settle the tune.
- A figure is for the tune with its notes moved into range, and those are listed under its line.
- With several scores, the last line counts those with a figure, and gives the one that serves them
  all.

Several settings, as in `--fit finger,spin`, are fitted in turn. Later ones are at their most
generous meanwhile, and earlier ones at the figure that served all the tunes. A tune without a figure
drops out of later turns. Pace is fitted by itself, without `--pace` or `--string`, and no fit takes
`--audio`, `--chart` or `--gap`. Its figures hold at any gap.

On a violin that's built to the figures, an ordinary run at the same `--width` leaves no note out of
the tunes that got them all. Nor does it if the last setting is made more generous, unless that's
pace. Its plan may not be the very best, but it still prefers losing little sounding time, and then
low positions.

A fit exits with 0 if every tune gets every figure and no note is moved, and otherwise with 1. The
codes 2 and 3 mean what they do for a report.

## What's proved and what's only tested
The proofs hold for any machine and any notes. A violin "can play" a tune if some choice of strings
plays every note, within the speeds and distances that are described above.

**These are proved:**
- A tune that the violin can play is never called "Not playable", and a tune is only called
  "Playable" if each note is played as it's written.
- The report begins with that verdict and the true numbers of notes that are moved and left out, and
  the exit code agrees. The notes that it has to list are exactly those. A note is only moved if no
  string reaches it, and then to the nearest octave.
- The finger's place for a pitch is within 1.01 micrometers of equal temperament's.
- Unless its bow stays down into a slide, a note gets the whole gap, or all that its `hold` leaves. A
  gap doesn't change whether the violin can play the tune, though it can change the strings, and
  which notes are left out.
- At a tune's figure, the violin can play every note. One step beyond, it can't, and "set by" names
  the first note that stops it. Except for pace, no value further beyond will do either, and the
  figure for several tunes serves each that got one.
- If a fit's search gets through the notes on this very violin and at this width, an ordinary run
  leaves none out. If it finds a note that nothing gets through, the tune isn't "Undecided".
- While a simulated string sounds, it's given the planned finger and bow. Playing the strings, mixing
  them and filtering them never allocates memory.

**These are checked on every run.** The searches for the best plan and for a figure aren't proved, so
proved checks judge their answers.
- Each string tests every note that it's given, and the program stops if it refuses one. So a string
  plays one note at a time, in its range, when it's due and for at least its `hold`. No part goes
  faster than the machine allows. Unless a slide is written, a bow only drops once the finger and the
  wheel are ready.
- If the search says that notes have to be left out, a proved search has to confirm it, or the
  program stops. That's why a tune that can be played is never called "Not playable".
- A figure is tried, and so is the step beyond. The tune is undecided if they don't bear it out.

**These are only tested,** mostly on random machines and tunes, and against slow models:
- That those checks never stop the program, that the plan is the best one, and that a narrowed search
  is right about how few notes could be left out.
- That a fit settles a tune, that a fitted pace is the highest and serves all the tunes, and that a
  run leaves no note out with a gap, or with a setting that's more generous than the figure.
- Reading the files and options, timing the notes, handing them to a fit, and deciding where each
  output goes.
- The report after its first line, a fit's lines and exit code, and the chart.
- The sound itself. Each pitch is within 3 cents, four strings at `ff` don't clip, strings in unison
  don't cancel each other, and it's made faster than it plays.
- That the output is the same on any number of cores.

`stet prove --list-claims` lists every claim, and `stet test --thorough --scripts` runs every test.

## For programmers
NOTES.md has the rules that must always hold. The modules in src/ go in this order:

| Job | Modules |
|-|-|
| Read the command line and the files | `main`, `options`, `machine`, `score` |
| Say what a string and a violin can play | `track`, `playable` |
| Plan a tune | `plan`, `octave`, and `choice`, which explains when it asks `search`, `way` and `retrace` |
| Fit the machine | `fit`, `figure`, `way` |
| Make the sound, with four integer waveguides | `sound`, `instrument`, `player`, `waveguide`, `unison`, `body` |
| Write the results | `outputs`, `report`, `fit_report`, `chart` |

The files src/plain_* are slow versions of the search, the sound and the chart. The quick ones have
to match them exactly, so keep the two apart.

On four cores with AVX-512, the hour of duets in test/concert.py takes about 0.5 s and 50 MB with its
audio and chart, and about 0.4 s to fit. `STET_CORES` limits how many cores are used.
