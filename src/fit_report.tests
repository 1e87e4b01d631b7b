import server/scenarios { CommandResult, run_command }
import ./main { with_files }
import ./samples

const scores: List<(Text, Text)> = [
  ("leaps.score", samples.leaps),
  ("ode.score", samples.ode),
  ("open.score", "G3 D4 A4 E5\n"),
  ("chord.score", "A3/2 D4 |\nB3+G3/1 | D3\n"),
  ("low.score", "tempo 100\nG3/8 B3 D3 C3 |\ntempo 150 A3 C4 G3/4\n"),
  ("accents.score", "tempo 132\nG3/16 C4 A3 C4 D4/4 |\nff G3/8 pp A3 ff B3/4\n"),
  ("swell.score", "p A3/4 f B3 p A3~C#4/2\n"),
  ("stops.score", "tempo 144\nG3+E4/8 A3+G4 B3+D4 A3+F#4 | G3+G4/2\n"),
]

test "a fit prints a tune's figure, and the note that sets it" with scenarios {
  with_files(others: scores, () => {
    expect run_command("m leaps.score --fit finger") == CommandResult {
      stdout: """
        leaps.score: finger 2710, set by C#4 at 0:00.681, bar 1, line 2

        """,
    }
  })
}

test "a fit gives each score a line and its moved notes, and then counts them" with scenarios {
  with_files(others: scores, () => {
    expect run_command("m ode.score open.score chord.score low.score --fit finger")
      == CommandResult {
        exit_code: 1,
        stdout: """
          ode.score: finger 66, set by D4 at 0:04.000, bar 3, line 2
          open.score: finger 1
          chord.score: no finger will do, stopped by G3 at 0:02.000, bar 2, line 2
            0:04.000, bar 3, line 2: D3 is out of range, and is moved up 1 octave to D4
          low.score: finger 1176, set by G3 at 0:01.600, bar 2, line 3
            0:00.600, bar 1, line 2: D3 is out of range, and is moved up 1 octave to D4
            0:00.900, bar 1, line 2: C3 is out of range, and is moved up 1 octave to C4
          3 of 4 tunes: finger 1176

          """,
      }
  })
}

test "a fit names a moved note as written, and only its first turn lists it" with scenarios {
  with_files("r F7", () => {
    expect run_command("m s --fit wheel,drop --pace 50") == CommandResult {
      exit_code: 1,
      stdout: """
        s: wheel 320, set by F7 at 0:01.000, bar 1, line 1
          0:01.000, bar 1, line 1: F7 is out of range, and is moved down 1 octave to F6
        s: drop 10000

        """,
    }
  })
}

test "one string is fitted by itself" with scenarios {
  violin = samples.standard_text_but("finger 1000", "finger 3000")
  with_files(violin: violin, others: scores, () => {
    expect run_command("m stops.score --fit finger --string 2") == CommandResult {
      stdout: """
        stops.score: finger 1122, set by D4 at 0:00.416, bar 1, line 2

        """,
    }
  })
}

test "a fit is at the pace that's given" with scenarios {
  with_files(others: scores, () => {
    expect run_command("m leaps.score swell.score --fit drop --pace 40") == CommandResult {
      stdout: """
        leaps.score: drop 17, set by C#4 at 0:01.704, bar 1, line 2
        swell.score: drop 430, set by B3 at 0:01.250, bar 1, line 1
        2 of 2 tunes: drop 17

        """,
    }
  })
}

test "several settings are fitted in turn" with scenarios {
  with_files(others: scores, () => {
    expect run_command("m accents.score chord.score swell.score --fit finger,spin")
      == CommandResult {
        exit_code: 1,
        stdout: """
          accents.score: finger 2321, set by C4 at 0:00.113, bar 1, line 2
          chord.score: no finger will do, stopped by G3 at 0:02.000, bar 2, line 2
            0:04.000, bar 3, line 2: D3 is out of range, and is moved up 1 octave to D4
          swell.score: finger 168, set by B3 at 0:00.500, bar 1, line 1
          2 of 3 tunes: finger 2321
          accents.score: spin 6180, set by A3 at 0:01.136, bar 2, line 3
          swell.score: spin 1474, set by B3 at 0:00.500, bar 1, line 1
          2 of 3 tunes: spin 6180

          """,
      }
  })
}

test "a fit ends when no tune is left" with scenarios {
  with_files("G3+A3", () => {
    line = "s: no spin will do, stopped by A3 at 0:00.000, bar 1, line 1\n"
    expect run_command("m s --fit spin,drop") == CommandResult { exit_code: 1, stdout: line }
    expect run_command("m s ./s --fit spin --fit drop")
      == CommandResult { exit_code: 1, stdout: "{line}./{line}0 of 2 tunes\n" }
  })
}

test "a fitted pace shows the times at 100" with scenarios {
  with_files(others: scores, () => {
    expect run_command("m leaps.score ode.score --fit pace") == CommandResult {
      stdout: """
        leaps.score: pace 42, set by C#4 at 0:00.681, bar 1, line 2
        ode.score: pace 400
        2 of 2 tunes: pace 42

        """,
    }
  })
}

test "no pace is given for all the tunes if each would stop one" with scenarios {
  with_files(samples.joined_by_rounding, others: scores, () => {
    expect run_command("m s leaps.score --fit pace").stdout
      .ends_with("\n2 of 2 tunes: no pace serves them all\n")
  })
}

test "a fit that the width keeps from being settled is undecided" with scenarios {
  with_files(samples.needs_width, () => {
    expect run_command("m s --fit wheel,drop --width 1")
      == CommandResult { exit_code: 1, stdout: "s: undecided at this --width\n" }
  })
}
