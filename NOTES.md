# Notes

## Open questions
SPEC.md is a brief, so these were decided without the owner.

- **May a note be cut short to prepare the next one on its string?** Yes, or no scale could be
  played on one string. A note keeps at least 60% of its length, unless the score's `hold` says
  otherwise.
- **When is a note moved to another octave?** Only when no string reaches it as written. A note
  that the mechanisms are too slow for is left out, since moving it would hide what the builder
  wants to know.
- **Does a slide start on the beat, or end on it?** It starts on the beat, so that's when the bow
  is down before the finger has arrived.

## Rules that always hold
1. A string plays one note at a time, and only notes in its own range.
2. A bow touches down only after its finger has arrived, unless a slide is written.
3. No carriage or wheel is asked to go faster than the builder said that it can.
4. A note that's played sounds when it's due, for at least as long as the score asks.
5. No note is moved to another octave, or left out, without being reported.
6. A tune that the violin can play is never called unplayable.
7. The audio is the planned notes, in tune, and is made in integers faster than it plays.
