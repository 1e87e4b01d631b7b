import ./samples

fn octaves_for(text: Str, violin: Machine = samples.standard()) -> List<Int> {
  samples.plan_for(text, violin).outcomes.map(outcome => Int(outcome.octaves))
}

test "a note that's out of range goes to the nearest octave that isn't" {
  expect octaves_for("G3 F#3 G2 F#2 C0 E7 F7 B9") == [0, 1, 1, 2, 4, 0, -1, -3]
}

test "a slide is moved whole, to an octave where one string reaches both ends" {
  expect octaves_for("F3~G3/1 C4~A5 G3~G6") == [1, 1, 0]
}

test "a note between two strings' ranges goes up, if down is no nearer" {
  violin = machine.parse(
    ["C3 to D3", "C5 to D5", "C5 to D5", "C5 to D5"]
      .map(range => "string {range} length 328 finger 1000 wheel 600 spin 4000 drop 10\n")
      .join("")
  )
  expect octaves_for("C4 E4", violin) == [1, 0]
}

test "a note is moved as many octaves as the highest or lowest string needs" {
  (range, text, octaves) = each(("C8 to C8", "C0", 8), ("B2 to B2", "B9", -7))
  violin = machine.parse("string {range} length 50 finger 1 wheel 600 spin 1 drop 1\n".repeat(4))
  expect octaves_for(text, violin) == [octaves]
}
