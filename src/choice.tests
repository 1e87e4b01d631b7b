// What the command says of tunes that crowd the search for the best plan.
import server/scenarios { CommandResult, read_file, run_command, write_file }
import ./main { with_files }
import ./samples

test "a violin that's built to its figure, or better, plays the whole tune" with scenarios {
  violin = samples.standard_text_but("spin 4000", "spin {each(1, 15)}")
  with_files(samples.twinkle, violin, () => {
    expect run_command("m s --fit spin") == CommandResult { stdout: "s: spin 1\n" }
    result = run_command("m s --chart c")
    expect result.exit_code == 0
    expect result.stdout.starts_with("Playable as written: 42 notes, 0 in another octave, 0 left")

    // The legend has a bow too.
    expect (read_file("c") else "").count("class='bow'") == 42 + 1
  })
}

test "the study is fitted for spin, and played at its figure at each pace" with scenarios {
  with_files(samples.study, () => {
    expect run_command("m s --fit spin") == CommandResult { stdout: "s: spin 1\n" }
    (spin, options) = each((1, ""), (2, " --pace 150"))
    write_file("m", samples.standard_text_but("spin 4000", "spin {spin}"))
    expect run_command("m s{options}") == CommandResult {
      stdout: """
        Playable as written: 48 notes, 0 in another octave, 0 left out
          string 1 (G3): 7 notes, 6 cut short
          string 2 (D4): 7 notes, 6 cut short
          string 3 (A4): 7 notes, 6 cut short
          string 4 (E5): 27 notes, 26 cut short

        """,
    }
  })
}

test "25 of the study in a row are played at its figure for spin" with scenarios {
  violin = samples.standard_text_but("spin 4000", "spin 1")
  with_files(samples.study.repeat(25), violin, () => {
    expect run_command("m s") == CommandResult {
      stdout: """
        Playable as written: 1,200 notes, 0 in another octave, 0 left out
          string 1 (G3): 175 notes, 150 cut short
          string 2 (D4): 175 notes, 150 cut short
          string 3 (A4): 175 notes, 150 cut short
          string 4 (E5): 675 notes, 650 cut short

        """,
    }
  })
}

test "at its figure, a tune's moved note is listed, and none is left out" with scenarios {
  violin = samples.standard_text_but("spin 4000", "spin 1")
  with_files(samples.study.replace("G3/2", "G2/2"), violin, () => {
    expect run_command("m s") == CommandResult {
      exit_code: 1,
      stdout: """
        Not playable as written: 48 notes, 1 in another octave, 0 left out
          string 1 (G3): 7 notes, 6 cut short
          string 2 (D4): 7 notes, 6 cut short
          string 3 (A4): 7 notes, 6 cut short
          string 4 (E5): 27 notes, 26 cut short

        Bar 10, 0:19.000 to 0:20.000
          0:19.000, bar 10, line 5: G2 is out of range, and is moved up 1 octave to G3

        """,
    }
  })
}

test "a width that's enough for a fit plays every note on slow wheels" with scenarios {
  tune = "f E5/4 G5 F#5 E5 | F#5 G5 E5/2 |\nmf A4/2 mp D4 | p G3/1 |\n"
  violin = samples.standard_text_but("spin 4000", "spin 1")
  with_files(tune, violin, () => {
    expect run_command("m s --width 50") == CommandResult {
      stdout: """
        Playable as written: 10 notes, 0 in another octave, 0 left out
          string 1 (G3): 1 note, 0 cut short
          string 2 (D4): 1 note, 0 cut short
          string 3 (A4): 1 note, 0 cut short
          string 4 (E5): 7 notes, 6 cut short

        """,
    }
  })
}

test "a width that's enough for a fit plays every note with slow fingers" with scenarios {
  violin = samples.standard_text_but("finger 1000", "finger 1")
  with_files("E5/8 E5 E5 E5 E5 E5 E5 E5 |\nB4/2 F4 | A3/1 |\n", violin, () => {
    expect run_command("m s --width 10") == CommandResult {
      stdout: """
        Playable as written: 11 notes, 0 in another octave, 0 left out
          string 1 (G3): 1 note, 0 cut short
          string 2 (D4): 1 note, 0 cut short
          string 3 (A4): 1 note, 0 cut short
          string 4 (E5): 8 notes, 7 cut short

        """,
    }
  })
}

test "a tune is played at the figure for several, even if that's undecided for it" with scenarios {
  (setting, figure, tune) = each(
    ("drop", 10, "G3/8 f A3/4 D4/8 hold 100 Ab4/4 C4/16 C6/8"),
    ("pace", 100, "Eb5/2 voice F5/4 p C4/4 voice D4/16 A5/8"),
  )
  with_files(tune, () => {
    // This sets the figure to what the standard violin has.
    write_file("hard", "G3/80 G3")
    fitted = run_command("m s hard --fit {setting} --width 1")
    expect fitted.exit_code == 0 and fitted.stdout.ends_with("2 of 2 tunes: {setting} {figure}\n")
    expect run_command("m s --width 1").exit_code == 0
  })
}

test "a tune that only a fit on a slower violin gets through is played at width 1" with scenarios {
  with_files("G3/8 f A3/4 D4/8 hold 100 Ab4/4 C4/16 C6/8\n", () => {
    expect run_command("m s --width 1") == CommandResult {
      stdout: """
        Playable as written: 6 notes, 0 in another octave, 0 left out
          string 1 (G3): 4 notes, 2 cut short
          string 2 (D4): 1 note, 0 cut short
          string 3 (A4): 0 notes, 0 cut short
          string 4 (E5): 1 note, 0 cut short

        """,
    }
  })
}

test "a tune that no spin will do for isn't undecided" with scenarios {
  violin = samples.standard_text_but("spin 4000", "spin 20")
  with_files(samples.twinkle + "G3+A3\n", violin, () => {
    expect run_command("m s") == CommandResult {
      exit_code: 1,
      stdout: """
        Not playable as written: 44 notes, 0 in another octave, 1 left out
          string 1 (G3): 17 notes, 7 cut short
          string 2 (D4): 7 notes, 6 cut short
          string 3 (A4): 13 notes, 6 cut short
          string 4 (E5): 6 notes, 0 cut short

        Bar 13, 0:24.000 to 0:25.000
          0:24.000, bar 13, line 4: A3 is left out
            string 1 (G3): it's busy with G3

        """,
    }
  })
}

test "the round isn't undecided on wheels that are slower than its figure" with scenarios {
  violin = samples.standard_text_but("spin 4000", "spin 10")
  with_files(samples.round, violin, () => {
    expect run_command("m s") == CommandResult {
      exit_code: 1,
      stdout: """
        Not playable as written: 67 notes, 0 in another octave, 2 left out
        The search was narrowed. A larger --width might leave out fewer, but not fewer than 1.
          string 1 (G3): 28 notes, 25 cut short
          string 2 (D4): 6 notes, 1 cut short
          string 3 (A4): 15 notes, 0 cut short
          string 4 (E5): 16 notes, 0 cut short

        Bar 10, 0:20.357 to 0:21.428
          0:20.357, bar 10, line 12: G3 is left out
            string 1 (G3): from D4 to G3, the wheel takes 12000 ms but has 204 (needs spin 588)
          0:20.357, bar 10, line 12: D4 is left out
            string 1 (G3): from D4 to D4, the wheel takes 12000 ms but has 204 (needs spin 588)
            string 2 (D4): from D5~G5 to D4, the wheel takes 20000 ms but has 3632 (needs spin 56)

        """,
    }
  })
}

test "an undecided tune exits with 1, and says that the search was narrowed" with scenarios {
  with_files(samples.undecided_at_1.replace(" voice", "\nvoice"), () => {
    expect run_command("m s --width 1") == CommandResult {
      exit_code: 1,
      stdout: """
        Undecided: 5 notes, 0 in another octave, 1 left out
        The search was narrowed. A larger --width might leave out fewer, but not fewer than 0.
          string 1 (G3): 1 note, 0 cut short
          string 2 (D4): 1 note, 0 cut short
          string 3 (A4): 0 notes, 0 cut short
          string 4 (E5): 2 notes, 0 cut short

        Bar 1, 0:00.500 to 0:01.000
          0:00.500, bar 1, line 2: E7 is left out
            string 4 (E5): it's busy with E5

        """,
    }
  })
}
