# Reviews

## 2027-01-09, after `--gap` (f6760a3)
No bug was found.

### What was tried
- About 44,000 random tunes of around a dozen notes, on random machines, paces and gaps, against a
  model that tries every assignment. The plan's cost, the report's entries and "cut short" counts,
  the chart's bow times, a narrowed search's bound and a fit's figure and named note all agreed.
- About 17,000 fits of longer tunes, in up to three settings, at widths from 3 to 2,000. No violin
  that was built to the figures left a note out, with or without a gap. No run took over 4 s.
- 1,500 random tunes with audio, chart and gaps, on one core and on three. The bytes were the same.
- The pitch and tone after joined slides, on strings of 50 to 690 mm, and four strings in unison at
  `ff` on every pitch, which don't clip.
- The hour of duets at `finger 1`, `spin 1` and `drop 10000` (about 1 s each), a million notes
  (0.2 s, or 4 s to fit two settings), an empty score, and a note of 13 hours.
- Bad values for `--gap` and `--fit`, the same score twice, swapped inputs, a score from a pipe, a
  full disk, and outputs that are links to an input or to each other.

### For the owner to decide
README.md or NOTES.md allows each of these, but they could hurt a user. Unless it says otherwise, the
machine is examples/standard.machine.

1. **A gap can break a slide that was joined without it.** In bar 8 of examples/round.score,
   `D5 D5~G5` is one bow on string 3, from 0:15.535 to 0:17.142. With `--gap 50`, D5 is on string 2
   and lifts at 0:16.021, and the slide gets a new bow on string 1. `E5 E5 E5~D5` is parted too. The
   ticket says "Where the bow stays down into a slide, it still does", but that's only so if the two
   still share a string. Should the choice of strings prefer keeping them together?
2. **A report can say "Undecided", and blame notes that can be played, where a fit has no doubt.**
   Take `spin 1` and this tune, whose first three lines are "Playable as written" by themselves:

       f A4/4 A4 E5 E5 | F#5 F#5 E5/2 | D5/4 D5 C#5 C#5 | B4 B4 A4/2 |
       mf E5/4 E5 D5 D5 | C#5 C#5 B4/2 | p E5/4 E5 D5 D5 | C#5 C#5 B4/2 |
       f A4/4 A4 E5 E5 | F#5 F#5 E5/2 | D5/4 D5 C#5 C#5 | B4 B4 A4/2 |
       G3+A3

   No violin in this tuning can play the last chord, and one note has to be left out, as
   `--width 1000000` shows. The report says "Undecided", leaves out 6, and asks for more spin in
   bar 7. With `--gap 50` it leaves out 2. Likewise the round is "Undecided" at `spin 10`, though
   `--fit spin` at the same width shows that it needs 588. The report does say that it was narrowed.
3. **`hold` shortens a gap, and nothing says so.** This is the open question in NOTES.md. It happens
   at the usual hold too: `G3/16 G3 G3` with `--gap 100` gets gaps of 50 ms. `hold 100 G3 r G3 r`
   with `--gap 50` gets none, even before the rests.
4. **A gap isn't silent in the audio, least of all on low notes.** In `G3 G3` with `--gap 50`, the
   last 5 ms of the gap still peak at about 60% of the bowed level. For `A4 A4` it's 8%. The bow
   lifts on time, but the ticket's aim was that repeated notes shouldn't run together.
5. **On a very short string, a slide can spoil the tone below the README's 10,000 mm/s.** Use
   `string G3 to G5 length 50 finger 5000 wheel 600 spin 1000000 drop 10`, with the other three
   `C8 to C8`, and play `tempo 960 r/80 C4/1 C4~C#5/24 C#5~A4/128 A4~D4/48 D4~Eb4/1+1+1+1`. The Eb4
   is in tune, but its second harmonic stays at 40% of its usual strength. That was 2 of 1,500 random
   runs of slides. None was seen below 10,000 mm/s on strings of 100 mm or more.
