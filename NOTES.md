# Notes

## Rules that always hold
These hold at every pace and gap.

1. A string plays one note at a time, and only notes in its own range.
2. A bow touches down only after its finger has arrived, unless a slide is written.
3. No carriage or wheel is asked to go faster than the builder said that it can.
4. A note that's played sounds when it's due, for at least as long as the score asks. Its bow lifts
   early only for `--gap`, or to prepare its string's next note.
5. No note is moved to another octave, or left out, without being reported.
6. A tune that the violin can play is never called unplayable.
7. The audio is the planned notes, in tune, and is made in integers faster than it plays.
8. A violin built to a fit's figures plays every note of the tunes that got them all, and an ordinary
   run at the fit's `--width` leaves none out, even if a very small width makes that slower. One step
   beyond a tune's figure, no choice of strings can play them all.
9. The output is the same on any number of cores.
10. The report, the audio and the chart agree on when each bow lifts.
11. Strings that hold one pitch together don't cancel it, whenever each came in. From 0.2 s after the
    last one reaches it, they make it at least half as strong as the loudest of them does alone.

## Other rules

### The files
- A line of either file ends with LF, CR LF or CR.
- Each voice starts afresh with `/4`, `mf` and `hold 60`, in bar 1, and is refused beyond 100,000,000
  whole notes.
- A length's divisor is at most 128, and has to divide 40,320, so /11 and /13 are refused.
- A pace may take a tempo below 1 or above 1,000.
- Times are rounded down to microseconds, but the time between two tempo marks is never less than one.

### The movements
- Before the tune, each finger is parked at its first note, and each wheel is up to speed.
- A finger never leaves its string. It plays the open string from the nut, and has to travel there.
- Carriages move at a steady speed, with no time to start or stop, and a bow lifts at once.
- A wheel keeps its speed between notes. A note that's too loud for it isn't played more softly.
- A note is prepared as late as it can be, even after a gap.
- A slide starts on the beat, and takes a quarter of its note, or longer if the carriage needs it.
- A slide that's out of range moves whole, to where one string reaches both ends, and is left out if
  there's no such octave.
- Two voices on the same pitch need two strings.
- When strings are chosen, a note that's left out loses its length less its gap, and one whose bow
  stays down into a slide gains its gap. The two are still parted if that keeps the bows down longer.

### The report and a fit
- A passage in the report ends after a second with nothing wrong.
- A speed that the report asks for clears that one obstacle. The note may have others, and the speed
  may be above the 1,000,000 that a machine file allows.
- A narrowed run goes by a fit's search at the same `--width`. If that's stuck, the plan stays, and at
  least one note has to be left out. If it's undecided, so is the tune, unless the violin meets one of
  its figures. That's so even where the run has shown, to save time, that it can't be played.
- A fit names a note as the report does: in the score's octave, but with F#4 for Gb4.
- `--fit finger --fit spin` is the same as `--fit finger,spin`.
- Rounding to microseconds can, very rarely, stop a tune at a pace below its figure. The last line
  then gives the highest pace that stops none of the tunes, or says that no pace serves them all.

### The sound
- A string is damped while its next note is prepared, and is stopped dead as the bow lands, however
  quick the drop. Otherwise it rings on, so a violent slide may spoil the tone of one that's joined
  to it.
- The audio looks at the mechanisms every half millisecond, so a bow may land or lift that late.
- A string that's over a third of a period out of step with its unison is mixed upside down, until
  its next bow. Turning it over takes 3 ms. After the first 0.15 s it may drift to three eighths of a
  period, so it's only turned partway through a note that's long, or on a very short string.
- A string that rings on counts as part of a unison, but two others have to be bowing its pitch.
- The volume is the same for every tune, so a solo is quiet.

### The outputs
- The audio runs past the last note while the strings die away, and is refused beyond the 12 hours or
  so that a WAV file holds. The chart has no limit of its own, and takes at least 600 KB for each hour.
- An output is never written over an input, or over the other output. If both name one new file, the
  audio is saved before the chart is refused.
- A link to standard output, or the file that it's redirected to, counts as naming it. A device's own
  name, such as /dev/null, doesn't.
- A run that's killed leaves the old output whole, and may leave a hidden `.saving~` file beside it.
