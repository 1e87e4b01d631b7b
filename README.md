# Self-Playing Violin

Tells the builder of a mechanical violin which tunes it can play. Each of its four strings has a
sliding finger and a spinning bow wheel, which have to be ready before each note is due. Give the
tool their speeds and a score, and it assigns the notes to strings, lists the passages that can't be
played, draws the movements, and lets you hear the result.

    stet build -o tmp/violin
    tmp/violin examples/standard.machine examples/round.score --audio tmp/round.wav --chart tmp/round.svg
    tmp/violin examples/standard.machine examples/hurdles.score

The second tune is too hard, and its report says why, and which setting would help:

    Not playable as written: 25 notes, 1 in another octave, 3 left out
      ...
    Bars 3 to 4, 0:03.750 to 0:07.272
      0:03.750, bar 3, line 5: C4 is left out
        string 1 (G3): from G3 to C4, the finger takes 83 ms but has 35 (needs finger 2321)
      ...
      0:06.363, bar 4, line 6: D3 is out of range, and is moved up 1 octave to D4

It exits with 0 if the tune is played as written, 1 if a note is moved or left out, 2 if the input
can't be used, and 3 if an output can't be written.

## The machine
A machine file has a line for each of the four strings, with its settings in this order:

    string G3 to G5  length 328  finger 1000  wheel 600  spin 4000  drop 10

| Setting | Meaning |
|-|-|
| `G3 to G5` | the open string and its highest note, within C2 to C8 |
| `length` | the open string's length, in mm |
| `finger` | the carriage's speed, in mm/s |
| `wheel` | the top speed of the wheel's rim, in mm/s |
| `spin` | how quickly the rim changes speed, in mm/s each second |
| `drop` | the time to lower the wheel onto the string, in ms |

Between two notes on a string, the bow lifts, the finger slides while the wheel changes speed, and
once both are ready the wheel drops. The earlier note is cut short if that needs the time.

## The score
A score is words with spaces or line breaks between them. In both files, a word that begins with `#`
starts a comment.

| Word | Meaning |
|-|-|
| `C4` `F#5` `Bb3` `r` | a note, where C4 is middle C, or a rest |
| `C4/8` `C4/4.` `C4/12` `C4/2+8` | with a length: an eighth, dotted, a triplet eighth, tied. It lasts until the next length, and starts as `/4` |
| `G3+D4/2` | a chord |
| `C5~E5` | a slide: the bow is down from the start, and the finger has to reach E5 by halfway |
| `pp` `p` `mp` `mf` `f` `ff` | a rim speed of 100, 160, 240, 320, 440 or 600 mm/s. It starts as `mf` |
| `tempo 120` | quarter notes a minute, for all voices. It starts as 120 |
| `hold 60` | the percentage of each note that has to sound, from 50 to 100. It starts as 60 |
| `\|` | a bar line, which only numbers the bars for the report and the chart |
| `voice` | begins another voice, from the start of the tune |

If a slide starts on the pitch and at the loudness of the string's last note, just as that ends, the
bow stays down between them.

## How it works
Dynamic programming (src/search.stet) finds the assignment that leaves out the fewest notes, then
loses the least sounding time, then stays in the lowest positions. If a tune is far beyond the
machine, there may be more part-made plans than `--width` (2,000) allows. The report then says that
the search was narrowed, and calls the tune "Undecided" if a way to play it may have been missed.

The planned movements drive four integer waveguides at 96 kHz (src/waveguide.stet), which are mixed
to 48 kHz, 16-bit mono.

## Speed
These are for the hour of duets in test/concert.py, which has about 30,000 notes, on four cores with
AVX-512. On one core the first takes about 1.9 s.

| Run | Time | Memory |
|-|-|-|
| the standard violin, with audio and chart | 0.5 s | 51 MB |
| `finger 300`, the report alone | 0.03 s | 10 MB |
| `finger 100`, the report alone | 0.15 s | 14 MB |

The search and the sound both go in order, but both soon forget their past. So each core starts its
own part of the tune a little early, and a part is done again if it didn't begin just as the last
one ended. The output is the same on any number of cores, and `STET_CORES` limits how many are used.
A tune that never forgets, such as one long note, gains little from them.

About half of the audio's memory holds the sound of the high notes that come often
(src/recordings.stet), which saves about a seventh of its time.

## What's proved
For every plan, whatever the machine and the score:
- A string plays one note at a time, and only notes in its range.
- Unless a slide is written, a bow starts to drop only once the finger has arrived and the wheel is
  up to speed, and the finger then stays still until the bow lifts.
- No carriage or wheel goes faster, and no wheel changes speed faster, than the machine allows.
- A note that's played starts when it's due, and isn't cut shorter than its `hold`.
- A note that some string reaches keeps its octave.
- The list of passages has exactly the notes that the strings leave out or play in another octave.

The first four rest on a check in every run: a string tests each note that the search gives it, and
the program stops if it can't be played. It's also proved that the waveguides never allocate.

## What's only tested
- That the search finds the best plan, and so never calls a playable tune unplayable. It's compared
  with trying every assignment, on short random tunes.
- That the quick search, sound and chart give exactly what plain versions do (src/plain_*). They're
  compared on random machines and tunes, and by digests of the hour of duets.
- Reading the two files, the finger's place for each pitch, printing the report, and the chart.
- The sound: each pitch is within 3 cents, the tone matches a plain version in floats, four strings
  at `ff` don't clip, and it's made faster than it plays.
