import ./samples
import ./score

// A4 is 164 mm from the nut of this string, so the finger takes 164 ms to get there.
const a3_string = Mechanism {
  open: 57,
  highest: 81,
  length: 328,
  finger_speed: 1000,
  wheel_speed: 440,
  wheel_acceleration: 1000,
  drop_time: 36_000,
}

// Returns none if the string refuses any of the notes.
fn played(text: Str, string: Mechanism = a3_string, gap: score.Gap = 0) -> List<Stroke>? {
  var track = Track.new(string, Frozen.of(score.parse(text, gap: gap).notes))
  for index in 0..track.notes.size {
    if not track.accepts(index) { return none }
    track.add(index)
  }

  samples.strokes_of(track)
}

test "a note is cut short just enough to prepare the next" {
  some([first, second]) = played("A3 A4") else panic("it's playable")
  expect first.lifts == 300_000
  expect second.approach == Move { from: 0, to: 164_000, starts: 300_000, ends: 464_000 }
  expect second.lifts == 1_000_000
  expect second.pose_at(382_000) == Pose { finger: 82_000, rim_speed: 320, is_bowing: false }
  expect not second.pose_at(499_999).is_bowing and not second.pose_at(1_000_000).is_bowing
  expect second.pose_at(500_000) == Pose { finger: 164_000, rim_speed: 320, is_bowing: true }
}

test "a microsecond too slow is too slow" {
  expect played("A3 A4", Mechanism { ..a3_string, drop_time: 36_001 }) is none
  expect played("hold 61 A3 A4") is none
}

test "a rest gives time to prepare" {
  some([first, _]) = played("hold 100 A3 r A5") else panic("it's playable")
  expect first.lifts == 500_000
}

test "the wheel changes speed while the finger moves" {
  some([first, second]) = played("p A3 mf B3") else panic("it's playable")
  expect first.lifts == 304_000
  expect second.spin == Move { from: 160, to: 320, starts: 304_000, ends: 464_000 }
  expect played("pp A3 mf A3") is none
}

test "a string refuses a note that's out of range, too loud or too long a slide" {
  (text, wanted) = each(
    ("G#3", Inability.out_of_range),
    ("A#5", Inability.out_of_range),
    ("A5~A#5", Inability.out_of_range),
    ("G#3~A3", Inability.out_of_range),
    ("ff A3", Inability.too_loud),
    ("A3~A4/8", Inability.slide_too_long),
  )
  expect inability(a3_string, score.parse(text).notes[0]) == wanted
}

test "a string never plays two notes at once" {
  expect played(each("A3+A3", "A3+B3", "A3/1 voice r A3~B3")) is none
}

test "in a slide the bow is down while the finger moves" {
  some([first, second]) = played("hold 100 A3 A3~A4") else panic("it's playable")
  expect first.lifts == 500_000
  expect second.pose_at(500_000) == Pose { finger: 0, rim_speed: 320, is_bowing: true }
  expect second.pose_at(582_000) == Pose { finger: 82_000, rim_speed: 320, is_bowing: true }
  expect second.pose_at(664_000).finger == 164_000
}

test "a slide from another pitch, or at another loudness, needs a new bow" {
  expect played(each("hold 100 B3 A3~A4", "hold 100 A3 f A3~A4")) is none
}

test "a slide that has time to spare takes a quarter of its note" {
  some([stroke]) = played("A3~A4/1") else panic("it's playable")
  expect stroke.slide == Move { from: 0, to: 164_000, starts: 0, ends: 500_000 }
}

// In milliseconds.
fn lifts_in(text: Str, gap: score.Gap) -> List<Int>? {
  (try played(text, gap: gap)).map(stroke => stroke.lifts / 1000)
}

test "the bow lifts for a gap before a note, before a rest and at the end" {
  expect lifts_in("A3 A3 r A3", 50) == [450, 950, 1950]
}

test "the next note is prepared in the gap, and may need more" {
  expect lifts_in("A3 A3", each(35, 36))?.first() == 464
  expect lifts_in("A3 A3", 37)?.first() == 463
  expect lifts_in("A3 A4", 50) == [300, 950]
}

test "a note keeps its hold, however long the gap" {
  expect lifts_in("A3 A3 hold 100 A3", 1000) == [300, 800, 1500]
}

test "there's no gap where the bow stays down into a slide, and its finger moves as before" {
  text = "A3 A3~B3 B3~A3 f A3~B3"
  expect lifts_in(text, 200) == [500, 1000, 1300, 1800]
  expect played(text, gap: 200).map(all => all.map(stroke => stroke.slide))
    == played(text).map(all => all.map(stroke => stroke.slide))
}
