const standard: Str = embed "../examples/standard.machine"

test "the standard violin's file is read" {
  strings = parse(standard).strings
  expect strings.map(string => string.open) == [55, 62, 69, 76]
  expect strings[0] == Mechanism {
    open: 55,
    highest: 79,
    length: 328,
    finger_speed: 1000,
    wheel_speed: 600,
    wheel_acceleration: 4000,
    drop_time: 10_000,
  }
}

test "an octave halves the string, and a fifth takes about a third" {
  string = parse(standard).strings[0]
  expect string.place_of(55) == 0
  expect string.place_of(62) == 109_086
  expect string.place_of(67) == 164_000
  expect string.place_of(79) == 246_000
}

test "on a violin's string, each place is the true one rounded down" {
  string = Mechanism { ..parse(standard).strings[0], open: lowest_pitch, highest: highest_pitch }
  for wanted in lowest_pitch..=highest_pitch {
    left = F64(0.5).pow(F64(wanted - lowest_pitch) / 12.0)
    expect F64(string.place_of(wanted)) == (328_000.0 * (1.0 - left)).floor()
  }
}

test "times are rounded up, and are the same in both directions" {
  string = Mechanism { ..parse(standard).strings[0], finger_speed: 300 }
  expect string.travel_time(0, 100_000) == 333_334 and string.travel_time(100_000, 0) == 333_334
  expect string.travel_time(7, 7) == 0
  expect string.spin_time(100, 600) == 125_000 and string.spin_time(600, 100) == 125_000
}

test "a violin has four strings" {
  count = each(0, 3, 5)
  expect parse("{example_line}\n".repeat(count)) fails Mistake {
    line: none,
    message: "a violin has 4 strings, not {count}",
  }
}

test "a wrong line is refused" {
  (good, bad, message) = each(
    ("G3 to", "G3", "expected 'to' next"),
    ("G3 to", "A5 to", "a string's range has to go upward, within C2 to C8"),
    ("G3 to", "B1 to", "a string's range has to go upward, within C2 to C8"),
    ("G5", "C#8", "a string's range has to go upward, within C2 to C8"),
    ("finger 1000", "finger 0", "finger needs a whole number from 1 to 1,000,000"),
    ("wheel 600", "", "expected 'wheel' next"),
    ("drop 10", "drop 0", "drop needs a whole number from 1 to 10,000"),
    ("drop 10", "drop 10 ms", "'ms' is past the last setting"),
  )
  expect parse("\n" + example_line.replace(good, bad)) fails Mistake { line: 2, message }
}
