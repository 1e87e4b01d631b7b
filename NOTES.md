# Notes

## Open questions
SPEC.md is a brief, so these were decided without the owner.

- **May a note be cut short to prepare the next one on its string?** Yes, or no scale could be
  played on one string. A note keeps at least 60% of its length, unless the score's `hold` says
  otherwise.
- **When is a note moved to another octave?** Only when no string reaches it as written. A note
  that the mechanisms are too slow for is left out, since moving it would hide what the builder
  wants to know.
- **Does a slide start on the beat, or end on it?** It starts on the beat, so that's when the bow
  is down before the finger has arrived.
- **May a violent slide spoil the next one's tone?** For now, yes. The bow stays down between joined
  slides, so the string isn't stopped. With a carriage of 10,000 mm/s or more, slides of a few
  milliseconds can leave it rough, or rarely an octave high, until the bow lifts. The report doesn't
  say so. The alternative is to stop the string at such a join, which breaks the sound.

## Rules that always hold
1. A string plays one note at a time, and only notes in its own range.
2. A bow touches down only after its finger has arrived, unless a slide is written.
3. No carriage or wheel is asked to go faster than the builder said that it can.
4. A note that's played sounds when it's due, for at least as long as the score asks.
5. No note is moved to another octave, or left out, without being reported.
6. A tune that the violin can play is never called unplayable.
7. The audio is the planned notes, in tune, and is made in integers faster than it plays.

## Other rules
- A finger never leaves its string. It plays the open string from the nut, and has to travel there.
- Carriages move at a steady speed, with no time to start or stop, and a bow lifts at once.
- Before the tune, each finger is parked at its first note, and each wheel is up to speed.
- A wheel keeps its speed between notes. A note that's too loud for it isn't played more softly.
- A note that's out of range goes to the nearest octave in range, and up if there's a tie. A slide
  moves whole, to where one string reaches both ends, and is left out if there's no such octave.
- A slide takes a quarter of its note, or longer if the carriage needs it.
- Two voices on the same pitch need two strings.
- Notes that are cut short within their `hold` still count as played as written.
- A passage in the report ends after a second with nothing wrong.
- A speed that the report asks for clears that one obstacle. The note may have others, and
  the speed may be above the 1,000,000 that a machine file allows.
- Each voice starts afresh with `/4`, `mf` and `hold 60`, in bar 1.
- A line of either file ends with LF, CR LF or CR.
- A length's divisor is at most 128, and has to divide 40,320, so /11 and /13 are refused.
- A voice is refused beyond 100,000,000 whole notes. The chart has no limit of its own, and takes at
  least 600 KB for each hour.
- A string is damped while its next note is prepared, and is stopped dead as the bow lands, however
  quick the drop. Otherwise it rings on.
- The audio looks at the mechanisms every half millisecond, so a bow may land or lift that late.
- The volume is the same for every tune, so a solo is quiet. The audio runs past the last note while
  the strings die away, and is refused beyond the 12 hours or so that a WAV file holds.
- An output is never written over an input, or over the other output. If both name one new file,
  the audio is saved before the chart is refused.
- A run that's killed leaves the old output whole, and may leave a hidden `.saving~` file beside it.
