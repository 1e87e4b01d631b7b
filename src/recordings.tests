import ./samples

fn on_e_string(text: Str) -> Track { samples.plan_for(text).tracks[3] }

fn recorded_marks(text: Str) -> List<Int> {
  Recordings.of(on_e_string(text)).all.map(each => each.marks.size).filter(size => size > 0)
}

test "a sound is recorded for as long as eight notes can use it" {
  expect recorded_marks("E7/16 r ".repeat(7)) == []
  expect recorded_marks("E7/16 r ".repeat(7) + "E7/4") == [8]
  expect recorded_marks("E7/16 r ".repeat(7) + "p E7/4") == []
  expect recorded_marks("E7~F#6/4 ".repeat(8)) == []
}

test "a string that has been damped for long enough has a recording's first waves" {
  played = on_e_string("E7/16 r ".repeat(8))
  recordings = Recordings.of(played)
  (recording, last_mark) = recordings.for_stroke(played.stroke(0))
  period = waveguide.period_of(played.string, played.stroke(0).slide.to)
  var guide = Waveguide.new(), out = List<Row>.filled(60 * block_rows, [0; row_samples])
  guide.hold(period, :bowed(320), edit out)
  expect not guide.has(recording.marks[0])
  guide.hold(period, :damped, edit out)
  expect guide.has(recording.marks[0]) and last_mark == 7
  expect out.last() == [waveguide.resting_motion; row_samples]
}
