# Self-Playing Violin

Tells the builder of a mechanical violin which tunes it can play. Each of its four strings has a
sliding finger and a spinning bow wheel, which have to be ready before each note is due. Give the
tool their speeds and a score, and it assigns the notes to strings, lists the passages that can't be
played, draws the movements, and lets you hear the result.

    stet build -o tmp/violin
    tmp/violin examples/standard.machine examples/round.score --audio tmp/round.wav --chart tmp/round.svg
    tmp/violin examples/standard.machine examples/hurdles.score

The second tune is too hard, and its report says why, and which setting would help:

    Not playable as written: 25 notes, 1 in another octave, 3 left out
      ...
    Bars 3 to 4, 0:03.750 to 0:07.272
      0:03.750, bar 3, line 5: C4 is left out
        string 1 (G3): from G3 to C4, the finger takes 83 ms but has 35 (needs finger 2321)
      ...
      0:06.363, bar 4, line 6: D3 is out of range, and is moved up 1 octave to D4

It exits with 0 if the tune is played as written, 1 if a note is moved or left out, 2 if the input
can't be used, and 3 if an output can't be written. If `--audio` or `--chart` names standard output,
as /dev/stdout does, that gets the file alone, and the report goes to standard error.

`--pace N` takes every tempo at exactly N percent, from 10 to 400, for the report, the audio and the
chart.

`--gap N` parts the notes, by lifting the bow N milliseconds before each one's written end, from 0 to
1,000. That's real time, at any tempo and pace. A string can prepare its next note in the gap, so a
tune changes string less often, and only a note that loses more than its gap is "cut short". There's
no gap where the bow stays down into a slide. A note still sounds for its `hold`, so a short one may
get less of a gap, and one at `hold 100` gets none.

## Fitting the machine to its tunes
`--fit SETTING` takes one or more scores, and prints each one's figure instead of the report. That's
the lowest `finger`, `wheel` or `spin`, the longest `drop` or the highest `pace` at which no note has
to be left out. All four strings take it, or with `--string N` only that one. All else stays as given.

    $ tmp/violin examples/standard.machine examples/round.score examples/hurdles.score --fit finger
    examples/round.score: finger 222, set by G3 at 0:20.357, bar 10, line 12
    examples/hurdles.score: no finger will do, stopped by B3 at 0:04.545, bar 3, line 5
      0:06.363, bar 4, line 6: D3 is out of range, and is moved up 1 octave to D4
    1 of 2 tunes: finger 222

- "Set by" names the first note that no choice of strings gets through, one step beyond the figure.
  It's omitted if the setting's range ends there. "Stopped by" names the first such note at the most
  generous value. When pace is fitted, the times are those at 100.
- "Undecided at this --width" means that a larger `--width` is needed to settle the tune.
- A figure is for the tune with its notes moved into range, and those are listed under its line.
- With several scores, the last line counts those with a figure, and gives the one that serves them
  all.

Several settings, as in `--fit finger,spin`, are fitted in turn. Later ones are at their most
generous meanwhile, and earlier ones at the figure that served all the tunes. A tune without a figure
drops out of later turns. Pace is fitted by itself, without `--pace` or `--string`, and no fit takes
`--audio`, `--chart` or `--gap`. Its figures hold at any gap.

On a violin that's built to the figures, an ordinary run at the same `--width` leaves no note out of
the tunes that got them all. Nor does it if the last setting is made more generous, unless that's
pace. Its plan may not be the very best, but it still prefers losing little sounding time, and then
low positions.

A fit exits with 0 if every tune gets every figure and no note is moved, and else with 1. 2 and 3 are
as above.

## The machine
A machine file has a line for each of the four strings, with its settings in this order:

    string G3 to G5  length 328  finger 1000  wheel 600  spin 4000  drop 10

| Setting | Meaning |
|-|-|
| `G3 to G5` | the open string and its highest note, within C2 to C8 |
| `length` | the open string's length, in mm |
| `finger` | the carriage's speed, in mm/s |
| `wheel` | the top speed of the wheel's rim, in mm/s |
| `spin` | how quickly the rim changes speed, in mm/s each second |
| `drop` | the time to lower the wheel onto the string, in ms |

The three rates go from 1 to 1,000,000, and `drop` from 1 to 10,000.

Between two notes on a string, the bow lifts, the finger slides while the wheel changes speed, and
once both are ready the wheel drops. The earlier note is cut short if that needs the time.

## The score
A score is words with spaces or line breaks between them. In both files, a word that begins with `#`
starts a comment.

| Word | Meaning |
|-|-|
| `C4` `F#5` `Bb3` `r` | a note, where C4 is middle C, or a rest |
| `C4/8` `C4/4.` `C4/12` `C4/2+8` | with a length: an eighth, dotted, a triplet eighth, tied. It lasts until the next length, and starts as `/4` |
| `G3+D4/2` | a chord |
| `C5~E5` | a slide: the bow is down from the start, and the finger has to reach E5 by halfway |
| `pp` `p` `mp` `mf` `f` `ff` | a rim speed of 100, 160, 240, 320, 440 or 600 mm/s. It starts as `mf` |
| `tempo 120` | quarter notes a minute, for all voices. It starts as 120 |
| `hold 60` | the percentage of each note that has to sound, from 50 to 100. It starts as 60 |
| `\|` | a bar line, which only numbers the bars for the report and the chart |
| `voice` | begins another voice, from the start of the tune |

If a slide starts on the pitch and at the loudness of the string's last note, just as that ends, the
bow stays down between them. Very quick slides of this kind can leave the tone rough, or rarely an
octave high, until the bow lifts. That takes a `finger` of at least a twentieth of the string's
`length` times its open pitch in hertz. For a G3 string, at 196 Hz, that's about 10 lengths a second:
3,200 mm/s if it's 328 mm long, but only 490 mm/s if it's 50. The limit comes from trials, and isn't
proved.

A lower note's harmonic may weaken a note or a unison above it, as a loud D4 can a quiet D5. The
report doesn't say so.

## How it works
Dynamic programming (src/search.stet) finds the assignment that leaves out the fewest notes, then
has its bows down longest, then stays in the lowest positions. So a bow that stays down into a slide
gains the gap before it. If the machine is slow for the tune, there may be more part-made plans than
`--width` (2,000) allows, so the best may be missed.

If narrowing may have left out more notes than it had to, the report says that the search was
narrowed, and calls the tune "Undecided" if there may be a way to play it. Where this search finds
that notes have to be left out, a proved one (src/way.stet) confirms that no choice of
strings gets through them all.

A fit only asks whether every note can be played, so it has a search of its own (src/way.stet), which
needs far fewer part-made plans. It finds a machine's figure by bisection. It tries each pace from
the top, since rounding to microseconds can stop a tune at one pace and not at the next.

Before an ordinary run settles for a narrowed plan that leaves notes out, it asks whether a fit at
that width would play them all, either on this violin or at a figure that this violin meets. If so,
src/retrace.stet makes a new plan from the last note to the first. It keeps the 32 cheapest
part-made plans that the fit's search has a way into, and that search may then go beyond `--width`.
If instead a fit's search finds a note that no choice of strings gets through, on this violin, the
plan stays, the tune is "Not playable as written", and at least one note has to be left out.

The planned movements drive four integer waveguides at 96 kHz (src/waveguide.stet), which are mixed
to 48 kHz, 16-bit mono. Strings on one pitch could cancel it, so the mix measures their phases, and
turns over any that are too far out of step (src/unison.stet).

## Speed
These are for the hour of duets in test/concert.py, which has about 30,000 notes, on four cores with
AVX-512. On one core the first takes about 1.9 s.

| Run | Time | Memory |
|-|-|-|
| the standard violin, with audio and chart | 0.5 s | 51 MB |
| `finger 300`, the report alone | 0.03 s | 10 MB |
| `finger 100`, the report alone | 0.15 s | 14 MB |
| `--fit finger,spin` or `--fit pace`, without the chords, one of which stops it | 0.4 s | 9 MB |

A run that the search leaves undecided also takes about one of a fit's trials. If the tune can be
played, but the width is too small even for a fit's search, it takes hundreds: about a second for
the hour at `--width 1`.

The search and the sound both go in order, but both soon forget their past. So each core starts its
own part of the tune a little early, and a part is done again if it didn't begin just as the last
one ended. The output is the same on any number of cores, and `STET_CORES` limits how many are used.
A tune that never forgets, such as one long note, gains little from them. One that's all in unison
takes about twice as long to sound.

About half of the audio's memory holds the sound of the high notes that come often
(src/recordings.stet), which saves about a third of its time on one core.

## What's proved
These hold for any machine and any notes, and so at any pace and gap. Reading the files and the
options, and timing the notes, are only tested, though a score's times are proved not to overflow.
A violin "can play" a tune if some choice of strings plays every note, even one that a narrowed
search misses.

**The movements**
- A string plays one note at a time, and only notes in its range.
- The finger's place for a pitch is within 1.01 micrometers of equal temperament's.
- Unless a slide is written, a bow starts to drop only once the finger has arrived and the wheel is
  up to speed, and the finger then stays still until the bow lifts.
- No carriage or wheel goes faster, and no wheel changes speed faster, than the machine allows.
- A note that's played starts when it's due, and isn't cut shorter than its `hold`.
- A note gets the whole gap, or else all that its `hold` leaves. The bow lifts that long before the
  written end, or sooner only if the string's next note needs the time.
- The bow stays down, with no gap, into a slide that carries straight on from a note on the same
  string. The two may be given different strings, though, and a gap can change whether they are.
- What the searches are charged for two notes in a row on a string is just the sounding time that the
  first loses, or gains by staying down through its gap. Adding that up is only tested.

**The verdict**
- A tune that the violin can play is never called "Not playable". What it can play is stated in
  distances and speeds, for a mechanism that works as described above.
- A tune is only called "Playable" if each of its notes is played as it's written.
- If a fit's search finds a way through the notes on this very violin, at this width, an ordinary run
  leaves none out. That it still leaves none out with a gap, or with one setting more generous than
  the tune's figure, is only tested.
- If that search finds a note that no choice of strings gets through, the tune isn't "Undecided", and
  a plan that leaves notes out counts at least one as having to be. Printing that count is only
  tested.
- A gap doesn't change a note's pitch, loudness or written times, or whether the violin can play the
  tune. It can change which strings are chosen, and which notes are left out.
- A note that some string reaches keeps its octave. Any other goes to the nearest octave that a
  string reaches, if there is one, and up if there's a tie.
- A report that's printed in full begins with that verdict, and the true numbers of notes that are
  moved and left out. The exit code is then 0 for "Playable", and 1 for the other two.
- If an output is found to be standard output, the report adds nothing there. Finding that is only
  tested.
- The report's entries are exactly the notes that are left out or in another octave, and each says
  which it is, and how many octaves. The plan gives the report and the chart the score's own note.
  Joining the entries up and printing them is only tested.

**A fit**

These are about finding a figure. Handing the fit its options and each tune's notes, moved into
range, is only tested. So is printing each answer on the right tune's line.
- At a tune's figure, the violin can play every note.
- One step beyond, it can't, and "set by" names the first note that no choice of strings gets
  through. It's omitted only at the range's end. "Stopped by" names the first such note at the most
  generous value.
- Each value that's tried changes just the one setting, on just the chosen strings.
- A quicker violin can play whatever a slower one can. So no value beyond a figure will do either,
  and the figure for several tunes serves each that got one. Neither is proved for pace.
- Each turn starts from the violin that's built to the last turn's figure.

**The sound**
- For each half millisecond that a string is sounded, it's given the planned finger and bow. So it's
  bowed only during a note and at that note's loudness, with the finger at the note's pitch unless
  it's in the first half of a slide. No time is skipped while the bow is down, and a recording only
  stands in for a note of its own pitch and loudness.
- Whatever phases a unison's strings are measured to have, the choice of which to turn over leaves
  them all within 135 degrees of each other. Measuring them and turning them is only tested.
- The samples that come of this are only tested. That includes their tuning, stopping the string dead
  only as a new bow lands, and joining the cores' parts of the sound at the right times.
- Playing the strings, mixing them and filtering them through the body never allocates. The buffers
  and saved states for each chunk of the tune are allocated.

## What's checked on every run
The search for the best plan isn't proved, and nor is src/retrace.stet, which stops the program if
it meets a dead end. Two proved checks judge their answers, and the program stops if either refuses:
- A string tests each note that it's given. What's said of the movements rests on that, apart from
  the finger's place.
- If the search says that notes have to be left out, src/way.stet has to find a run of notes
  that no choice of strings gets through. "Not playable" rests on that, or else on a fit's search,
  which is proved, and on a check that the notes are in order.

The search for a fit's figure isn't proved either. A proved check tries the value that it finds, and
the one beyond, and the tune is called undecided if they don't bear it out.

## What's only tested
- That those checks never stop the program.
- That the search finds the best plan, and that a narrowed one is right about how few notes could be
  left out. On random tunings and lengths, it's compared with trying every assignment for 7 notes,
  and with a model that prunes nothing for up to 79. It also has to play tunes of 1,200 notes that
  are made to be only just playable.
- That the quick search, sound and chart give exactly what plain versions do (src/plain_*). They're
  compared on random machines and tunes, and by digests of the hour of duets.
- That no note is left out where one setting is more generous than the tune's own figure, as on a
  violin that's built for several tunes, and that a tune stays undecided if no fit gives it such a
  figure.
- That a retraced plan is a good one. It's the very best for at least 98 of 100 short random tunes
  on slow wheels.
- That a fit settles a tune, rather than calling it undecided. Its figures are compared with the
  search for the best plan, on random machines and tunes, and on the hour of duets.
- That a fitted pace is the highest, and that the pace for several tunes serves them all. Each run
  tries both, but takes them on trust where `--width` leaves a trial undecided.
- That later settings are at their most generous, that the figure for all the tunes is no more than
  they need, which tunes drop out, and the lines and the exit code that a fit gives.
- That the output is the same on 1, 2, 3, 4 and 13 cores.
- Reading the files, the report's reasons for a note that's left out, its count of those that are
  cut short, and the chart.
- The sound: each pitch is within 3 cents, the tone matches a plain version in floats, four strings
  at `ff` don't clip, and it's made faster than it plays. Whatever came before on its string, a note
  settles into the tone that it has alone. That isn't always so after a violent slide, as "The
  score" says. Random runs of slides are tried just below the limit that it gives.
- That two to four strings on one pitch make it at least half as strong as the loudest does alone,
  from 0.2 s after the last reaches it. It's tried at random pitches, times and loudnesses, and on
  strings that drift apart.
