// These tests run the real main on a simulated machine.
import server/scenarios { CommandResult, read_file, read_file_bytes, run_command, write_file }
import ./samples

// The scene starts with the score in the file s, and the violin in m.
fn with_files(
  tune: Str = "",
  violin: Str = samples.standard_text,
  others: [(Text, Text)] = [],
  scene: fn(),
) {
  var files: List<(Str, [u8])> = [("m", violin.bytes), ("s", tune.bytes)]
  for other in others { files.push((other.0, other.1.bytes)) }
  scenarios.run(main, autostart: false, files: files, scene)
}

fn refusal(message: Str) -> CommandResult {
  CommandResult { exit_code: 2, stderr: "violin: {message}\n" }
}

test "a playable tune exits with 0" with scenarios {
  with_files("G3 A3 E5", () => {
    expect run_command("m s") == CommandResult {
      stdout: """
        Playable as written: 3 notes, 0 in another octave, 0 left out
          string 1 (G3): 2 notes, 1 cut short
          string 2 (D4): 0 notes, 0 cut short
          string 3 (A4): 0 notes, 0 cut short
          string 4 (E5): 1 note, 0 cut short

        """,
    }
  })
}

test "a note that's moved or left out exits with 1" with scenarios {
  with_files(each("F3", "G3+A3"), () => {
    result = run_command("m s")
    expect result.exit_code == 1 and result.stdout.starts_with("Not playable as written")
  })
}

test "an undecided tune exits with 1, and says that the search was narrowed" with scenarios {
  with_files(samples.undecided_at_1.replace(" voice", "\nvoice"), () => {
    expect run_command("m s --width 1") == CommandResult {
      exit_code: 1,
      stdout: """
        Undecided: 5 notes, 0 in another octave, 1 left out
        The search was narrowed. A larger --width might leave out fewer, but not fewer than 0.
          string 1 (G3): 1 note, 0 cut short
          string 2 (D4): 1 note, 0 cut short
          string 3 (A4): 0 notes, 0 cut short
          string 4 (E5): 2 notes, 0 cut short

        Bar 1, 0:00.500 to 0:01.000
          0:00.500, bar 1, line 2: E7 is left out
            string 4 (E5): it's busy with E5

        """,
    }
  })
}

test "an empty score is playable" with scenarios {
  with_files("", () => {
    expect run_command("m s").stdout.starts_with("Playable as written: 0 notes")
  })
}

test "the report lists notes that are moved, out of reach, or moved and left out" with scenarios {
  tune = """
    # Moved down, and out of every string's reach.
    A7/4 G3~A6 r/2 |
    r/1 |
    G3/2 r |
    voice r/1 | r | r/4 Bb2 r/2 |

    """
  with_files(tune, () => {
    expect run_command("m s") == CommandResult {
      exit_code: 1,
      stdout: """
        Not playable as written: 4 notes, 1 in another octave, 2 left out
          string 1 (G3): 1 note, 0 cut short
          string 2 (D4): 0 notes, 0 cut short
          string 3 (A4): 0 notes, 0 cut short
          string 4 (E5): 1 note, 0 cut short

        Bar 1, 0:00.000 to 0:01.000
          0:00.000, bar 1, line 2: A7 is out of range, and is moved down 1 octave to A6
          0:00.500, bar 1, line 2: G3~A6 is left out
            no string reaches it in any octave

        Bar 3, 0:04.500 to 0:05.000
          0:04.500, bar 3, line 5: Bb2 is out of range, and is moved up 1 octave to Bb3, which is left out
            string 1 (G3): it's busy with G3

        """,
    }
  })
}

test "the report says where the wheel, a slide or the bow's drop is too slow" with scenarios {
  tune = "f A3/4 r/2. |\nmf G3~G4/8 r/8 r/2. |\nhold 100 G3/2 G3/4 r |\n"
  violin = samples.standard_text_but("wheel 600", "wheel 400")
  with_files(tune, violin, () => {
    expect run_command("m s") == CommandResult {
      exit_code: 1,
      stdout: """
        Not playable as written: 4 notes, 0 in another octave, 3 left out
          string 1 (G3): 1 note, 0 cut short
          string 2 (D4): 0 notes, 0 cut short
          string 3 (A4): 0 notes, 0 cut short
          string 4 (E5): 0 notes, 0 cut short

        Bar 1, 0:00.000 to 0:00.500
          0:00.000, bar 1, line 1: A3 is left out
            string 1 (G3): the wheel is too slow for f (needs wheel 440)

        Bar 2, 0:02.000 to 0:02.250
          0:02.000, bar 2, line 2: G3~G4 is left out
            string 1 (G3): the slide takes 164 ms but has 125 (needs finger 1312)

        Bar 3, 0:05.000 to 0:05.500
          0:05.000, bar 3, line 3: G3 is left out
            string 1 (G3): from G3 to G3, the bow's drop takes 10 ms but has 0

        """,
    }
  })
}

test "a viola plays a score with CR LF, and a tempo mark in its second voice" with scenarios {
  tune = "# A viola, and a tempo mark in the second voice.\r\n"
    + "C3/4. D3/8 E3/12 F3 G3 C4/4 | G4/2+8 r/8 F#4/4 |\r\n"
    + "voice r/1 | tempo 90 p E3/2.. r/8 |\r\n"
  viola = ["C3 to C5", "G3 to G5", "D4 to D6", "A4 to A6"]
    .map(range => "string {range} length 370 finger 1000 wheel 600 spin 4000 drop 10\n")
    .join("")
  with_files(tune, viola, () => {
    expect run_command("m s") == CommandResult {
      stdout: """
        Playable as written: 9 notes, 0 in another octave, 0 left out
          string 1 (C3): 6 notes, 4 cut short
          string 2 (G3): 1 note, 0 cut short
          string 3 (D4): 2 notes, 0 cut short
          string 4 (A4): 0 notes, 0 cut short

        """,
    }
  })
}

test "input that can't be used exits with 2" with scenarios {
  with_files("C4\nC4/11", () => {
    expect run_command("m s") == refusal("s:2: '/11' isn't a length, such as /4, /8. or /2+8")
    expect run_command("m x") == refusal("x: no such file or folder")
    expect run_command("m s --width 0").exit_code == 2
    write_file("m", "")
    expect run_command("m s") == refusal("m: a violin has 4 strings, not 0")
  })
}

test "writes audio, even of a tune that isn't played as written" with scenarios {
  with_files("F3/8", () => {
    expect run_command("m s --audio a.wav").exit_code == 1
    saved = read_file_bytes("a.wav") else panic("it was written")
    expect saved.starts_with("RIFF") and saved.le32(40) == u32(saved.size - 44)
  })
}

test "an output never replaces an input" with scenarios {
  with_files("A4", () => {
    expect run_command("m s --audio ./s") == refusal("writing ./s would overwrite s")
    expect run_command("m s --audio m") == refusal("writing m would overwrite m")
    expect run_command("m s --chart s") == refusal("writing s would overwrite s")
    expect read_file("s") == "A4"
  })
}

test "the audio isn't written if the chart would replace an input" with scenarios {
  with_files("G3 D4\n", () => {
    expect run_command("m s --audio a.wav --chart ./s") == refusal("writing ./s would overwrite s")
    expect read_file_bytes("a.wav") is none
    expect read_file("m") == samples.standard_text and read_file("s") == "G3 D4\n"
  })
}

test "a chart in a missing folder exits with 3, and there's no report" with scenarios {
  with_files("G3 D4\n", () => {
    result = run_command("m s --chart missing/c.svg")
    expect result.exit_code == 3 and result.stdout == "" and result.stderr.contains("missing")
  })
}

test "an output that can't be written exits with 3" with scenarios {
  with_files("A4/8", () => { expect run_command("m s --audio no/a.wav").exit_code == 3 })
}

test "a tune that's too long for a WAV file is refused" with scenarios {
  with_files("tempo 1" + " A4/1".repeat(200), () => {
    expect run_command("m s --audio a.wav")
      == refusal("the tune is too long for a WAV file, which holds about 12 hours")
    expect read_file("a.wav") is none
    expect run_command("m s").exit_code == 0
  })
}

test "writes a chart, but not over the audio" with scenarios {
  with_files("A4/8", () => {
    expect run_command("m s --chart c.svg").exit_code == 0
    expect (read_file("c.svg") else "").starts_with("<svg")
    expect run_command("m s --audio x --chart x") == refusal("writing x would overwrite x")
  })
}

test "standard output gets a chart alone, and the report goes to standard error" with scenarios {
  with_files(each("C5\n", "F3\n"), () => {
    saved = run_command("m s --chart x")
    printed = run_command("m s --chart /dev/stdout")
    expect printed.exit_code == saved.exit_code and printed.stderr == saved.stdout
    expect read_file("x") == printed.stdout
  })
}

test "a file that's named for both outputs is left as it was" with scenarios {
  with_files("A4/8", () => {
    write_file("x", "kept")
    expect run_command("m s --audio x --chart x") == refusal("writing x would overwrite x")
    expect read_file("x") == "kept"
  })
}

test "whatever the outputs are called, both are written or no file is harmed" with scenarios {
  (audio, chart) = (each("m", "s", "x", "./x", "new"), each("m", "./s", "x", "new", "other"))
  with_files("A4/32", () => {
    write_file("x", "kept")
    exit_code = run_command("m s --audio {audio} --chart {chart}").exit_code
    expect read_file("m") == samples.standard_text and read_file("s") == "A4/32"
    if audio is "m" | "s" or chart is "m" | "./s" or audio.trim_prefix("./") == chart {
      expect exit_code == 2 and read_file("x") == "kept"
    } else {
      expect exit_code == 0
      expect (read_file_bytes(audio) else []).starts_with("RIFF")
      expect (read_file(chart) else "").starts_with("<svg")
    }
  })
}

test "the report follows the pace" with scenarios {
  with_files(samples.leaps, () => {
    expect run_command("m s --pace 50") == CommandResult {
      exit_code: 1,
      stdout: """
        Not playable as written: 9 notes, 0 in another octave, 2 left out
          string 1 (G3): 6 notes, 3 cut short
          string 2 (D4): 1 note, 0 cut short
          string 3 (A4): 0 notes, 0 cut short
          string 4 (E5): 0 notes, 0 cut short

        Bar 1, 0:00.227 to 0:01.363
          0:00.227, bar 1, line 2: C4 is left out
            string 1 (G3): from G3 to C4, the finger takes 83 ms but has 80 (needs finger 1017)
          0:01.136, bar 1, line 2: G3 is left out
            string 1 (G3): from G3 to C#4, the finger takes 97 ms but has 80 (needs finger 1188)

        """,
    }
  })
}

test "so do the audio and the chart" with scenarios {
  with_files("G3/32 A3~B3 F3", () => {
    write_file("slow", "tempo 60 G3/32 A3~B3 F3")
    expect run_command("m s --pace 50 --audio a --chart c")
      == run_command("m slow --audio slow-a --chart slow-c")
    expect read_file_bytes("a") is some(audio) and read_file_bytes("slow-a") == audio
    expect read_file("c") is some(drawn) and read_file("slow-c") == drawn
  })
}

test "a pace that's out of range is refused" with scenarios {
  with_files("A4", () => {
    result = run_command("m s --pace {each("9", "401", "50.5")}")
    expect result.exit_code == 2 and result.stdout == "" and result.stderr.contains("--pace")
  })
}

test "joined slides that are shorter than the audio's half millisecond are played" with scenarios {
  violin = samples.standard_text_but("finger 1000", "finger 1000000")
  with_files("tempo 1000 G3/128" + " G3~G#3 G#3~G3".repeat(40), violin, () => {
    expect run_command("m s --pace 400 --audio a --chart c").exit_code == 0
  })
}

const scores: List<(Text, Text)> = [
  ("leaps.score", samples.leaps),
  ("ode.score", samples.ode),
  ("open.score", "G3 D4 A4 E5\n"),
  ("chord.score", "A3/2 D4 |\nB3+G3/1 | D3\n"),
  ("low.score", "tempo 100\nG3/8 B3 D3 C3 |\ntempo 150 A3 C4 G3/4\n"),
  ("accents.score", "tempo 132\nG3/16 C4 A3 C4 D4/4 |\nff G3/8 pp A3 ff B3/4\n"),
  ("swell.score", "p A3/4 f B3 p A3~C#4/2\n"),
  ("stops.score", "tempo 144\nG3+E4/8 A3+G4 B3+D4 A3+F#4 | G3+G4/2\n"),
  ("bad.score", "C4 D4\nH4\n"),
]

test "a fit prints a tune's figure, and the note that sets it" with scenarios {
  with_files(others: scores, () => {
    expect run_command("m leaps.score --fit finger") == CommandResult {
      stdout: """
        leaps.score: finger 2710, set by C#4 at 0:00.681, bar 1, line 2

        """,
    }
  })
}

test "each score has a line and its moved notes, and the last line counts them" with scenarios {
  with_files(others: scores, () => {
    expect run_command("m ode.score open.score chord.score low.score --fit finger")
      == CommandResult {
        exit_code: 1,
        stdout: """
          ode.score: finger 66, set by D4 at 0:04.000, bar 3, line 2
          open.score: finger 1
          chord.score: no finger will do, stopped by G3 at 0:02.000, bar 2, line 2
            0:04.000, bar 3, line 2: D3 is out of range, and is moved up 1 octave to D4
          low.score: finger 1176, set by G3 at 0:01.600, bar 2, line 3
            0:00.600, bar 1, line 2: D3 is out of range, and is moved up 1 octave to D4
            0:00.900, bar 1, line 2: C3 is out of range, and is moved up 1 octave to C4
          3 of 4 tunes: finger 1176

          """,
      }
  })
}

test "a fitted pace shows the times at 100" with scenarios {
  with_files(others: scores, () => {
    expect run_command("m leaps.score ode.score --fit pace") == CommandResult {
      stdout: """
        leaps.score: pace 42, set by C#4 at 0:00.681, bar 1, line 2
        ode.score: pace 400
        2 of 2 tunes: pace 42

        """,
    }
  })
}

test "several settings are fitted in turn" with scenarios {
  with_files(others: scores, () => {
    expect run_command("m accents.score chord.score swell.score --fit finger,spin")
      == CommandResult {
        exit_code: 1,
        stdout: """
          accents.score: finger 2321, set by C4 at 0:00.113, bar 1, line 2
          chord.score: no finger will do, stopped by G3 at 0:02.000, bar 2, line 2
            0:04.000, bar 3, line 2: D3 is out of range, and is moved up 1 octave to D4
          swell.score: finger 168, set by B3 at 0:00.500, bar 1, line 1
          2 of 3 tunes: finger 2321
          accents.score: spin 6180, set by A3 at 0:01.136, bar 2, line 3
          swell.score: spin 1474, set by B3 at 0:00.500, bar 1, line 1
          2 of 3 tunes: spin 6180

          """,
      }
  })
}

test "one string is fitted by itself" with scenarios {
  violin = samples.standard_text_but("finger 1000", "finger 3000")
  with_files(violin: violin, others: scores, () => {
    expect run_command("m stops.score --fit finger --string 2") == CommandResult {
      stdout: """
        stops.score: finger 1122, set by D4 at 0:00.416, bar 1, line 2

        """,
    }
  })
}

test "a fit is at the pace that's given" with scenarios {
  with_files(others: scores, () => {
    expect run_command("m leaps.score swell.score --fit drop --pace 40") == CommandResult {
      stdout: """
        leaps.score: drop 17, set by C#4 at 0:01.704, bar 1, line 2
        swell.score: drop 430, set by B3 at 0:01.250, bar 1, line 1
        2 of 2 tunes: drop 17

        """,
    }
  })
}

test "a fit ends when no tune is left" with scenarios {
  with_files("G3+A3", () => {
    line = "s: no spin will do, stopped by A3 at 0:00.000, bar 1, line 1\n"
    expect run_command("m s --fit spin,drop") == CommandResult { exit_code: 1, stdout: line }
    expect run_command("m s ./s --fit spin --fit drop")
      == CommandResult { exit_code: 1, stdout: "{line}./{line}0 of 2 tunes\n" }
  })
}

test "a moved note is named as written, and only the first turn lists it" with scenarios {
  with_files("r F7", () => {
    expect run_command("m s --fit wheel,drop --pace 50") == CommandResult {
      exit_code: 1,
      stdout: """
        s: wheel 320, set by F7 at 0:01.000, bar 1, line 1
          0:01.000, bar 1, line 1: F7 is out of range, and is moved down 1 octave to F6
        s: drop 10000

        """,
    }
  })
}

test "a fit that the width keeps from being settled is undecided" with scenarios {
  with_files(samples.needs_width, () => {
    expect run_command("m s --fit wheel,drop --width 1")
      == CommandResult { exit_code: 1, stdout: "s: undecided at this --width\n" }
  })
}

test "no pace is given for all the tunes if each would stop one" with scenarios {
  with_files(samples.joined_by_rounding, others: scores, () => {
    expect run_command("m s leaps.score --fit pace").stdout
      .ends_with("\n2 of 2 tunes: no pace serves them all\n")
  })
}

test "what a fit can't use exits with 2, and only the fault is printed" with scenarios {
  (rest, fault) = each(
    ("bad.score --fit wheel", "bad.score:2"),
    ("missing --fit wheel", "missing"),
    ("--fit bow", "--fit takes finger, wheel, spin, drop or pace, not 'bow'"),
    ("--fit finger,", "--fit takes"),
    ("--fit=", "--fit"),
    ("--fit spin,drop,spin", "--fit has spin twice"),
    ("--fit spin --fit spin", "--fit has spin twice"),
    ("--fit spin --string 0", "--string"),
    ("--fit spin --string 5", "--string"),
    ("--fit spin --pace 401", "--pace"),
    ("--gap 50 --fit finger", "--gap"),
    ("--gap 0 --fit pace", "--gap"),
    ("--fit spin --audio x", "--audio"),
    ("--fit spin --chart x", "--chart"),
    ("--fit spin,pace", "--fit pace"),
    ("--fit pace --pace 100", "--pace"),
    ("--fit pace --string 1", "--string"),
    ("--string 1 --chart x", "--string needs --fit"),
    ("open.score --chart x", "several scores need --fit"),
  )
  with_files(others: scores, () => {
    result = run_command("m ode.score {rest}")
    expect result.exit_code == 2 and result.stdout == "" and result.stderr.contains(fault)
    expect read_file("x") is none
  })
}

test "a violin that's built to its figure, or better, plays the whole tune" with scenarios {
  violin = samples.standard_text_but("spin 4000", "spin {each(1, 15)}")
  with_files(samples.twinkle, violin, () => {
    expect run_command("m s --fit spin") == CommandResult { stdout: "s: spin 1\n" }
    result = run_command("m s --chart c")
    expect result.exit_code == 0
    expect result.stdout.starts_with("Playable as written: 42 notes, 0 in another octave, 0 left")

    // The legend has a bow too.
    expect (read_file("c") else "").count("class='bow'") == 42 + 1
  })
}

test "the study is fitted for spin, and played at its figure at each pace" with scenarios {
  with_files(samples.study, () => {
    expect run_command("m s --fit spin") == CommandResult { stdout: "s: spin 1\n" }
    (spin, options) = each((1, ""), (2, " --pace 150"))
    write_file("m", samples.standard_text_but("spin 4000", "spin {spin}"))
    expect run_command("m s{options}") == CommandResult {
      stdout: """
        Playable as written: 48 notes, 0 in another octave, 0 left out
          string 1 (G3): 7 notes, 6 cut short
          string 2 (D4): 7 notes, 6 cut short
          string 3 (A4): 7 notes, 6 cut short
          string 4 (E5): 27 notes, 26 cut short

        """,
    }
  })
}

test "so are 25 of it in a row" with scenarios {
  violin = samples.standard_text_but("spin 4000", "spin 1")
  with_files(samples.study.repeat(25), violin, () => {
    expect run_command("m s") == CommandResult {
      stdout: """
        Playable as written: 1,200 notes, 0 in another octave, 0 left out
          string 1 (G3): 175 notes, 150 cut short
          string 2 (D4): 175 notes, 150 cut short
          string 3 (A4): 175 notes, 150 cut short
          string 4 (E5): 675 notes, 650 cut short

        """,
    }
  })
}

test "at its figure, a tune's moved note is listed, and none is left out" with scenarios {
  violin = samples.standard_text_but("spin 4000", "spin 1")
  with_files(samples.study.replace("G3/2", "G2/2"), violin, () => {
    expect run_command("m s") == CommandResult {
      exit_code: 1,
      stdout: """
        Not playable as written: 48 notes, 1 in another octave, 0 left out
          string 1 (G3): 7 notes, 6 cut short
          string 2 (D4): 7 notes, 6 cut short
          string 3 (A4): 7 notes, 6 cut short
          string 4 (E5): 27 notes, 26 cut short

        Bar 10, 0:19.000 to 0:20.000
          0:19.000, bar 10, line 5: G2 is out of range, and is moved up 1 octave to G3

        """,
    }
  })
}

test "a width that's enough for a fit is enough for slow wheels" with scenarios {
  tune = "f E5/4 G5 F#5 E5 | F#5 G5 E5/2 |\nmf A4/2 mp D4 | p G3/1 |\n"
  violin = samples.standard_text_but("spin 4000", "spin 1")
  with_files(tune, violin, () => {
    expect run_command("m s --width 50") == CommandResult {
      stdout: """
        Playable as written: 10 notes, 0 in another octave, 0 left out
          string 1 (G3): 1 note, 0 cut short
          string 2 (D4): 1 note, 0 cut short
          string 3 (A4): 1 note, 0 cut short
          string 4 (E5): 7 notes, 6 cut short

        """,
    }
  })
}

test "and for slow fingers" with scenarios {
  violin = samples.standard_text_but("finger 1000", "finger 1")
  with_files("E5/8 E5 E5 E5 E5 E5 E5 E5 |\nB4/2 F4 | A3/1 |\n", violin, () => {
    expect run_command("m s --width 10") == CommandResult {
      stdout: """
        Playable as written: 11 notes, 0 in another octave, 0 left out
          string 1 (G3): 1 note, 0 cut short
          string 2 (D4): 1 note, 0 cut short
          string 3 (A4): 1 note, 0 cut short
          string 4 (E5): 8 notes, 7 cut short

        """,
    }
  })
}

test "a tune is played at the figure for several, even if that's undecided for it" with scenarios {
  (setting, figure, tune) = each(
    ("drop", 10, "G3/8 f A3/4 D4/8 hold 100 Ab4/4 C4/16 C6/8"),
    ("pace", 100, "Eb5/2 voice F5/4 p C4/4 voice D4/16 A5/8"),
  )
  with_files(tune, () => {
    // This sets the figure to what the standard violin has.
    write_file("hard", "G3/80 G3")
    fitted = run_command("m s hard --fit {setting} --width 1")
    expect fitted.exit_code == 0 and fitted.stdout.ends_with("2 of 2 tunes: {setting} {figure}\n")
    expect run_command("m s --width 1").exit_code == 0
  })
}

test "a tune that only a fit on a slower violin gets through is played at width 1" with scenarios {
  with_files("G3/8 f A3/4 D4/8 hold 100 Ab4/4 C4/16 C6/8\n", () => {
    expect run_command("m s --width 1") == CommandResult {
      stdout: """
        Playable as written: 6 notes, 0 in another octave, 0 left out
          string 1 (G3): 4 notes, 2 cut short
          string 2 (D4): 1 note, 0 cut short
          string 3 (A4): 0 notes, 0 cut short
          string 4 (E5): 1 note, 0 cut short

        """,
    }
  })
}

test "with a gap, the Ode mostly stays on one string" with scenarios {
  (gap, on_g, on_d, on_a) =
    each((50, 0, 13, "2 notes"), (30, 3, 10, "2 notes"), (0, 6, 8, "1 note"))
  with_files(samples.ode, () => {
    expect run_command("m s --gap {gap}") == CommandResult {
      stdout: """
        Playable as written: 15 notes, 0 in another octave, 0 left out
          string 1 (G3): {on_g} notes, 0 cut short
          string 2 (D4): {on_d} notes, 0 cut short
          string 3 (A4): {on_a}, 0 cut short
          string 4 (E5): 0 notes, 0 cut short

        """,
    }
  })
}

const slide_and_rest: Str = "G3/4 G3~B3 B3/2 | B3/4 C4 r/2\n"

test "only a note that loses more than its gap is cut short, at any pace" with scenarios {
  (tune, options) =
    each(("G3/4 G3 A3 B3 | C4/2\n", "--gap 42 --pace 200"), (slide_and_rest, "--gap 10"))
  with_files(tune, () => {
    expect run_command("m s {options}") == CommandResult {
      stdout: """
        Playable as written: 5 notes, 0 in another octave, 0 left out
          string 1 (G3): 5 notes, 1 cut short
          string 2 (D4): 0 notes, 0 cut short
          string 3 (A4): 0 notes, 0 cut short
          string 4 (E5): 0 notes, 0 cut short

        """,
    }
  })
}

test "with a gap, a passage keeps its written times" with scenarios {
  with_files("G3/4 G3 | G3 D3/2 |\n", () => {
    expect run_command("m s --gap 100") == CommandResult {
      exit_code: 1,
      stdout: """
        Not playable as written: 4 notes, 1 in another octave, 0 left out
          string 1 (G3): 3 notes, 0 cut short
          string 2 (D4): 1 note, 0 cut short
          string 3 (A4): 0 notes, 0 cut short
          string 4 (E5): 0 notes, 0 cut short

        Bar 2, 0:01.500 to 0:02.500
          0:01.500, bar 2, line 1: D3 is out of range, and is moved up 1 octave to D4

        """,
    }
  })
}

test "a gap that's out of range is refused" with scenarios {
  with_files(samples.ode, () => {
    result = run_command("m s --gap {each("1001", "-1", "2.5", "50ms", "")}")
    expect result.exit_code == 2 and result.stdout == "" and result.stderr.contains("--gap")
  })
}

// When the chart says that each bow is down, in order.
fn bowings(chart: Str) -> List<Text> {
  titles = chart.split_text("</title></polyline>").list()
  titles[..titles.size - 1].map(title => "{title.last_bytes(20)}").sorted()
}

test "the audio and the chart are those of shorter notes with rests between them" with scenarios {
  with_files(samples.ode, () => {
    // A fortieth is 50 ms, and a quarter note less that is a fifth and a fortieth.
    bars = ["F#4 F#4 G4 A4", "A4 G4 F#4 E4", "D4 D4 E4 F#4"].map(
      bar => "{bar} ".replace(" ", "/5+40 r/40 ")
    )
    write_file("parted", "{bars.join("| ")}| F#4/4+10 r/40 E4/10 r/40 E4/4+5+40 r/40")
    expect run_command("m s --gap 50 --audio a --chart c")
      == run_command("m parted --audio parted-a --chart parted-c")
    expect read_file_bytes("a") is some(audio) and read_file_bytes("parted-a") == audio
    drawn = read_file("c") else panic("it was written")
    expect read_file("parted-c") == drawn
    expect bowings(drawn).first() == "0:00.000 to 0:00.450"
    expect bowings(drawn).last() == "0:07.000 to 0:07.950"
  })
}

test "the bow stays down into a slide, in the chart and the audio" with scenarios {
  with_files(slide_and_rest, () => {
    expect run_command("m s --gap 10 --audio a --chart c").exit_code == 0
    expect bowings(read_file("c") else "") == [
      "0:00.000 to 0:00.500",
      "0:00.500 to 0:00.990",
      "0:01.000 to 0:01.990",
      "0:02.000 to 0:02.475",  // The finger needs 14.6 ms, and the drop 10.
      "0:02.500 to 0:02.990",
    ]

    // Until the last note, each bow that lifts has to do so for 10 ms anyway.
    expect run_command("m s --audio plain").exit_code == 0
    (some(audio), some(plain)) = (read_file_bytes("a"), read_file_bytes("plain")) else panic("both")
    lifts = 44 + 2 * 48 * 2990
    expect audio.size == plain.size and audio[..lifts] == plain[..lifts]
    expect audio[lifts..][..2 * 48 * 10] != plain[lifts..][..2 * 48 * 10]
  })
}

test "a gap doesn't part a slide from the note before it" with scenarios {
  with_files("E5 E5 E5~D5\n", () => {
    expect run_command("m s --gap 50 --chart c") == CommandResult {
      stdout: """
        Playable as written: 3 notes, 0 in another octave, 0 left out
          string 1 (G3): 0 notes, 0 cut short
          string 2 (D4): 0 notes, 0 cut short
          string 3 (A4): 2 notes, 0 cut short
          string 4 (E5): 1 note, 0 cut short

        """,
    }

    expect bowings(read_file("c") else "")
      == ["0:00.000 to 0:00.450", "0:00.500 to 0:01.000", "0:01.000 to 0:01.450"]
  })
}

test "even if the note before could have an open string" with scenarios {
  with_files("A4/4 A4~G4 G4/2\n", () => {
    expect run_command("m s --gap 50") == CommandResult {
      stdout: """
        Playable as written: 3 notes, 0 in another octave, 0 left out
          string 1 (G3): 0 notes, 0 cut short
          string 2 (D4): 3 notes, 0 cut short
          string 3 (A4): 0 notes, 0 cut short
          string 4 (E5): 0 notes, 0 cut short

        """,
    }
  })
}

test "nor in bar 8 of the round" with scenarios {
  with_files(samples.round, () => {
    expect run_command("m s --gap 50 --chart c").exit_code == 0
    expect (read_file("c") else "").contains("D5 mp, bar 8, 0:15.535 to 0:16.071")
  })
}

test "a tune that no spin will do for isn't undecided" with scenarios {
  violin = samples.standard_text_but("spin 4000", "spin 20")
  with_files(samples.twinkle + "G3+A3\n", violin, () => {
    expect run_command("m s") == CommandResult {
      exit_code: 1,
      stdout: """
        Not playable as written: 44 notes, 0 in another octave, 1 left out
          string 1 (G3): 17 notes, 7 cut short
          string 2 (D4): 7 notes, 6 cut short
          string 3 (A4): 13 notes, 6 cut short
          string 4 (E5): 6 notes, 0 cut short

        Bar 13, 0:24.000 to 0:25.000
          0:24.000, bar 13, line 4: A3 is left out
            string 1 (G3): it's busy with G3

        """,
    }
  })
}

test "nor is the round, on wheels that are slower than its figure" with scenarios {
  violin = samples.standard_text_but("spin 4000", "spin 10")
  with_files(samples.round, violin, () => {
    expect run_command("m s") == CommandResult {
      exit_code: 1,
      stdout: """
        Not playable as written: 67 notes, 0 in another octave, 2 left out
        The search was narrowed. A larger --width might leave out fewer, but not fewer than 1.
          string 1 (G3): 28 notes, 25 cut short
          string 2 (D4): 6 notes, 1 cut short
          string 3 (A4): 15 notes, 0 cut short
          string 4 (E5): 16 notes, 0 cut short

        Bar 10, 0:20.357 to 0:21.428
          0:20.357, bar 10, line 12: G3 is left out
            string 1 (G3): from D4 to G3, the wheel takes 12000 ms but has 204 (needs spin 588)
          0:20.357, bar 10, line 12: D4 is left out
            string 1 (G3): from D4 to D4, the wheel takes 12000 ms but has 204 (needs spin 588)
            string 2 (D4): from D5~G5 to D4, the wheel takes 20000 ms but has 3632 (needs spin 56)

        """,
    }
  })
}
