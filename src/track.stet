// What one string does in a tune, and the rules of what it can do.
//
// Between two notes the bow lifts, the finger slides while the wheel changes speed, and once both
// are ready the wheel drops, to touch the string just as the note is due.
import ./machine { Mechanism, Place }
import ./pitch { Pitch }
import ./score { Note }

// The same range as a score's times, but a first bow begins to drop before the tune starts.
type Time = Int where -(1 << 60) <= it <= 1 << 60

// A finger's place or a wheel's rim speed, changing at a steady rate.
pub data Move { from: Place, to: Place, starts: Time, ends: Time }

pub fn Move.at(self, time: Int) -> Place {
  claim never panics
  claim if time >= @ends { result == @to }

  if time >= @ends { return @to }
  if time <= @starts { return @from }
  (done, whole) = (time - @starts, @ends - @starts)
  if done < 1 << 40 { return @from + (@to - @from) * done / whole }
  @from + Int(i128(@to - @from) * done / whole)
}

// One note, with the movements that prepare and play it.
pub data Stroke {
  index: Size,  // the note's position in the score
  note: Note,
  approach: Move,  // the finger's, before the bow touches down
  spin: Move,
  slide: Move,  // the finger's, once the bow is down. It goes nowhere unless a slide is written.
  lifts: Time,
}

pub data Pose { finger: Place, rim_speed: Place, is_bowing: Bool }

// Says where things are at a time before the string's next stroke begins its approach.
pub fn Stroke.pose_at(self, time: Int) -> Pose {
  Pose {
    finger: @finger_at(time),
    rim_speed: @spin.at(time),
    is_bowing: @note.start <= time < @lifts,
  }
}

// Whether the bow drops for this stroke, and hasn't stayed down from the one before.
pub fn Stroke.is_new_bow(self) -> Bool { @approach.starts < @note.start }

pub fn Stroke.finger_at(self, time: Int) -> Place {
  if time < @note.start { @approach.at(time) } else { @slide.at(time) }
}

// Why a string can't play a note, however long it has to prepare.
pub type Inability = out_of_range | too_loud | slide_too_long

// These two say what a string can play in terms of distances and speeds, as README.md does. The
// functions that work with rounded times are proved to allow no more, and no less.
pub spec fn can_play(string: Mechanism, note: Note) -> Bool {
  string.open <= note.from <= string.highest
    and string.open <= note.to <= string.highest
    and note.loudness.rim_speed <= string.wheel_speed
    and can_travel(string, note.from, note.to, (note.end - note.start) / 2)
}

pub spec fn can_follow(string: Mechanism, before: Note, note: Note) -> Bool {
  change = (Int(note.loudness.rim_speed) - before.loudness.rim_speed).abs()
  if note.from != note.to and note.from == before.to and note.start == before.end and change == 0 {
    return true
  }

  micros = note.start - before.release - string.drop_time
  can_travel(string, before.to, note.from, micros)
    and change * 1_000_000 <= micros * string.wheel_acceleration
}

spec fn can_travel(string: Mechanism, from: Pitch, to: Pitch, micros: Int) -> Bool {
  string.reaches(from)
    and string.reaches(to)
    and (string.place_of(to) - string.place_of(from)).abs() * 1000 <= micros * string.finger_speed
}

pub fn inability(string: Mechanism, note: Note) -> Inability? {
  claim (result is none) == can_play(string, note)

  if not (string.reaches(note.from) and string.reaches(note.to)) { return :out_of_range }
  if note.loudness.rim_speed > string.wheel_speed { return :too_loud }
  if note.is_slide() and slide_time(string, note) > slide_allowance(note) { return :slide_too_long }
  none
}

// The least time in which the finger can make the note's slide.
pub fn slide_time(string: Mechanism, note: Note) -> Int {
  string.travel_time(string.place_of(note.from), string.place_of(note.to))
}

// A slide has to arrive in time for its second pitch to be heard.
pub fn slide_allowance(note: Note) -> Int { (note.end - note.start) / 2 }

// The bow stays down for a slide that carries straight on from the note before.
fn is_joined(before: Note, note: Note) -> Bool {
  note.is_slide()
    and before.end == note.start
    and before.to == note.from
    and before.loudness == note.loudness
}

pub fn approach_time(string: Mechanism, before: Note, note: Note) -> Int {
  string.travel_time(string.place_of(before.to), string.place_of(note.from))
}

pub fn spin_time(string: Mechanism, before: Note, note: Note) -> Int {
  string.spin_time(before.loudness.rim_speed, note.loudness.rim_speed)
}

// How long the bow has to be off the string between two notes.
pub fn preparation_time(string: Mechanism, before: Note, note: Note) -> Int {
  if is_joined(before, note) { return 0 }
  max(approach_time(string, before, note), spin_time(string, before, note)) + string.drop_time
}

// When the bow stops sounding `before`, if `note` comes next on its string.
fn lift_time(string: Mechanism, before: Note, note: Note) -> Int {
  if is_joined(before, note) { return before.end }
  min(before.gap_start(), note.start - preparation_time(string, before, note))
}

// Returns how much of `before` is lost, beyond its gap, if `note` comes next on its string. That's
// negative if the bow stays down through the gap, and none if it's more than the score allows.
pub fn net_time_lost(string: Mechanism, before: Note, note: Note) -> Int? {
  claim if can_play(string, before) and can_play(string, note) {
    (result is not none) == can_follow(string, before, note)
  }

  lifts = lift_time(string, before, note)
  if lifts >= before.release { before.gap_start() - lifts } else { none }
}

// A stroke depends only on its note and that one's neighbors, so it's worked out when it's wanted.
pub type Track {
  pub readonly string: Mechanism,
  pub readonly notes: Frozen<List<Note>>,  // all of the tune's
  pub readonly indexes: List<u32>,         // of those that this string plays
}
  claim every index in @indexes { index < @notes.size }
  claim every index in @indexes { inability(@string, @notes[index]) is none }
  claim every at in 1..@indexes.size {
    net_time_lost(@string, @notes[@indexes[at - 1]], @notes[@indexes[at]]) is not none
  }

pub fn Track.new(string: Mechanism, take notes: Frozen<List<Note>>) -> Track {
  Track { string, notes, indexes: [] }
}

pub fn Track.accepts(self, index: Size) -> Bool {
  note = @notes[index]
  if inability(@string, note) is not none { return false }
  last = @indexes.last() else return true
  net_time_lost(@string, @notes[last], note) is not none
}

// Adds a note after the others. The last of them is cut short if that's needed.
pub fn Track.add(edit self, index: Size) {
  require index < @notes.size, @accepts(index)

  claim @string == old @string and @notes == old @notes
  claim @indexes.size == old @indexes.size + 1 and @indexes[@indexes.size - 1] == index
  claim every at, earlier in old @indexes { @indexes[at] == earlier }

  @indexes.push(u32(index))
}

pub fn Track.size(self) -> Size { @indexes.size }

pub fn Track.note(self, at: Size) -> read Note { @notes[@indexes[at]] }

// When a stroke's approach starts.
pub fn Track.prepares(self, at: Size) -> Int {
  note = @note(at)
  note.start
    - (if at == 0 { @string.drop_time } else { preparation_time(@string, @note(at - 1), note) })
}

pub fn Track.lifts(self, at: Size) -> Int {
  note = @note(at)
  if at + 1 >= @size() { return note.gap_start() }
  lift_time(@string, note, @note(at + 1))
}

// Whether just `count` strokes have begun their approach at a time.
pub spec fn has_begun(track: Track, count: Int, time: Int) -> Bool {
  0 <= count <= track.size()
    and (count == 0 or track.prepares(count - 1) <= time)
    and (count == track.size() or time < track.prepares(count))
}

// How many strokes have begun their approach at a time.
pub fn Track.begun_by(self, time: Int) -> Size {
  claim has_begun(self, result, time)

  started = @indexes.partition_point(index => @notes[index].start <= time)
  if started < @size() and @prepares(started) <= time { started + 1 } else { started }
}

pub fn Track.stroke(self, at: Size) -> Stroke {
  require at < @size()

  claim never panics
  claim result.index == @indexes[at] and result.note == @note(at)
  claim result.approach.starts == @prepares(at) and result.lifts == @lifts(at)
  claim is_in_range(@string, result)
  claim is_prepared(@string, result)
  claim is_within_speeds(@string, result)
  claim result.note.release <= result.lifts <= result.note.end
  claim if at == @size() - 1 { result.lifts == result.note.end - result.note.gap }

  note = @note(at)
  place = @string.place_of(note.from)
  rim_speed = note.loudness.rim_speed

  // Before the tune, the finger is parked at its first note, and the wheel is up to speed.
  var last_place = place, last_rim_speed = rim_speed
  if at > 0 {
    last_place = @string.place_of(@note(at - 1).to)
    last_rim_speed = @note(at - 1).loudness.rim_speed
  }

  prepares = @prepares(at)
  arrives = prepares + @string.travel_time(last_place, place)
  is_up_to_speed = prepares + @string.spin_time(last_rim_speed, rim_speed)
  Stroke {
    index: @indexes[at],
    note,
    approach: Move { from: last_place, to: place, starts: prepares, ends: arrives },
    spin: Move { from: last_rim_speed, to: rim_speed, starts: prepares, ends: is_up_to_speed },
    slide: slide_of(@string, note),
    lifts: @lifts(at),
  }
}

// A slide takes a quarter of its note, unless the carriage needs longer.
fn slide_of(string: Mechanism, note: Note) -> Move {
  claim is_no_faster(result, 1000, string.finger_speed)

  time = if note.is_slide() {
    max(slide_time(string, note), (note.end - note.start) / 4)
  } else {
    0
  }

  Move {
    from: string.place_of(note.from),
    to: string.place_of(note.to),
    starts: note.start,
    ends: note.start + time,
  }
}

// The finger stops the string at the note's pitches, which are in the string's range.
spec fn is_in_range(string: Mechanism, stroke: Stroke) -> Bool {
  string.open <= stroke.note.from <= string.highest
    and string.open <= stroke.note.to <= string.highest
    and stroke.slide.from == string.place_of(stroke.note.from)
    and stroke.slide.to == string.place_of(stroke.note.to)
}

// The finger and the wheel are ready before the bow starts to drop. Only in a slide may the bow
// skip its drop, or the finger move while the bow is down.
spec fn is_prepared(string: Mechanism, stroke: Stroke) -> Bool {
  Stroke { note, approach, spin, slide, .. } = stroke
  ready = max(approach.ends, spin.ends)
  approach.to == slide.from
    and spin.to == note.loudness.rim_speed
    and spin.starts == approach.starts
    and approach.starts <= approach.ends
    and ready <= note.start
    and slide.starts == note.start
    and 2 * (slide.ends - note.start) <= note.end - note.start
    and (note.from != note.to
      or (ready + string.drop_time <= note.start and slide.ends == note.start))
}

// `scale` makes the move's units those of `rate` times a microsecond.
spec fn is_no_faster(move: Move, scale: Int, rate: Int) -> Bool {
  (move.to - move.from).abs() * scale <= (move.ends - move.starts) * rate
}

spec fn is_within_speeds(string: Mechanism, stroke: Stroke) -> Bool {
  is_no_faster(stroke.approach, 1000, string.finger_speed)
    and is_no_faster(stroke.slide, 1000, string.finger_speed)
    and is_no_faster(stroke.spin, 1_000_000, string.wheel_acceleration)
    and max(stroke.spin.from, stroke.spin.to) <= string.wheel_speed
}

// Nothing jumps between two strokes, or moves before the bow has lifted. A bow that lifts at all
// has the time to drop again.
spec fn carries_on(string: Mechanism, before: Stroke, after: Stroke) -> Bool {
  after.approach.from == before.slide.to
    and after.spin.from == before.spin.to
    and before.lifts <= after.approach.starts
    and (before.lifts == after.note.start
      or max(after.approach.ends, after.spin.ends) + string.drop_time <= after.note.start)
}

pub proof fn each_stroke_carries_on(track: Track, at: Size) {
  require 0 < at < track.size()

  claim carries_on(track.string, track.stroke(at - 1), track.stroke(at))
}

pub proof fn never_plays_two_notes_at_once(track: Track, earlier: Size, later: Size) {
  require earlier < later < track.size()

  claim track.stroke(earlier).lifts <= track.stroke(later).note.start

  proof lifts_before_any_later_approach(track, earlier, later)
}

proof fn lifts_before_any_later_approach(track: Track, earlier: Size, later: Size) {
  require earlier < later < track.size()

  claim track.lifts(earlier) <= track.prepares(later) <= track.note(later).start

  if earlier + 1 < later {
    proof lifts_before_any_later_approach(track, earlier, later - 1)
  }
}

// The second rule as a listener would put it: whenever the bow is on the string, and isn't partway
// through a written slide, the finger is at the note and the wheel is at its speed.
pub proof fn bows_only_the_written_note(track: Track, at: Size, time: Int) {
  require at < track.size()

  spec stroke = track.stroke(at)
  spec note = stroke.note
  spec pose = stroke.pose_at(time)
  claim if note.start <= time < note.release { pose.is_bowing }
  claim if pose.is_bowing { note.start <= time < note.end }
  claim if pose.is_bowing { pose.rim_speed == note.loudness.rim_speed }
  claim if pose.is_bowing and (note.from == note.to or 2 * time >= note.start + note.end) {
    pose.finger == track.string.place_of(note.to)
  }
}

// Unless it stays down into a slide, the bow is off the string for the whole of a note's gap. It
// lifts sooner only if the next note needs the time. The search is charged for just the time that
// the bow loses, and credited with any that it gains.
pub proof fn lifts_for_the_gap(track: Track, at: Size) {
  require at < track.size()

  spec note = track.note(at)
  spec lifts = track.stroke(at).lifts
  spec is_last = at == track.size() - 1
  claim if not is_last and slides_on(note, track.note(at + 1)) {
    lifts == note.end and not track.stroke(at + 1).is_new_bow()
  } else {
    lifts <= note.end - note.gap
  }

  claim if lifts < note.end - note.gap {
    not is_last and has_no_time_to_spare(track.string, track.stroke(at + 1), lifts)
  }

  claim if not is_last {
    net_time_lost(track.string, note, track.note(at + 1)) == note.end - note.gap - lifts
  }
}

spec fn slides_on(before: Note, note: Note) -> Bool {
  note.from != note.to
    and note.from == before.to
    and note.start == before.end
    and note.loudness.rim_speed == before.loudness.rim_speed
}

spec fn has_no_time_to_spare(string: Mechanism, stroke: Stroke, lifted: Int) -> Bool {
  Stroke { note, approach, spin, .. } = stroke
  lifted
      + string.drop_time
      + max(
        string.travel_time(approach.from, approach.to),
        string.spin_time(u16(spin.from), u16(spin.to)),
      )
    == note.start
}

// Only the last stroke to have begun can have its bow down.
pub proof fn only_the_latest_stroke_bows(track: Track, begun: Size, at: Size, time: Int) {
  require has_begun(track, begun, time), at < track.size()

  claim if track.note(at).start <= time < track.lifts(at) { at == begun - 1 }

  if at < begun - 1 { proof lifts_before_any_later_approach(track, at, begun - 1) }
  if begun < at { proof lifts_before_any_later_approach(track, begun, at) }
}
