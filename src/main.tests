// These tests run the real main on a simulated machine. So do those of the options, the outputs,
// the fit's report, the choice of strings and the gap, which are each in their own file.
import server/scenarios { CommandResult, read_file, read_file_bytes, run_command, write_file }
import ./samples

// The scene starts with the score in the file s, and the violin in m.
pub fn with_files(
  tune: Str = "",
  violin: Str = samples.standard_text,
  others: [(Text, Text)] = [],
  scene: fn(),
) {
  var files: List<(Str, [u8])> = [("m", violin.bytes), ("s", tune.bytes)]
  for other in others { files.push((other.0, other.1.bytes)) }
  scenarios.run(main, autostart: false, files: files, scene)
}

fn refusal(message: Str) -> CommandResult {
  CommandResult { exit_code: 2, stderr: "violin: {message}\n" }
}

test "a playable tune exits with 0" with scenarios {
  with_files("G3 A3 E5", () => {
    expect run_command("m s") == CommandResult {
      stdout: """
        Playable as written: 3 notes, 0 in another octave, 0 left out
          string 1 (G3): 2 notes, 1 cut short
          string 2 (D4): 0 notes, 0 cut short
          string 3 (A4): 0 notes, 0 cut short
          string 4 (E5): 1 note, 0 cut short

        """,
    }
  })
}

test "a note that's moved or left out exits with 1" with scenarios {
  with_files(each("F3", "G3+A3"), () => {
    result = run_command("m s")
    expect result.exit_code == 1 and result.stdout.starts_with("Not playable as written")
  })
}

test "an empty score is playable" with scenarios {
  with_files("", () => {
    expect run_command("m s").stdout.starts_with("Playable as written: 0 notes")
  })
}

test "the report lists notes that are moved, out of reach, or moved and left out" with scenarios {
  tune = """
    # Moved down, and out of every string's reach.
    A7/4 G3~A6 r/2 |
    r/1 |
    G3/2 r |
    voice r/1 | r | r/4 Bb2 r/2 |

    """
  with_files(tune, () => {
    expect run_command("m s") == CommandResult {
      exit_code: 1,
      stdout: """
        Not playable as written: 4 notes, 1 in another octave, 2 left out
          string 1 (G3): 1 note, 0 cut short
          string 2 (D4): 0 notes, 0 cut short
          string 3 (A4): 0 notes, 0 cut short
          string 4 (E5): 1 note, 0 cut short

        Bar 1, 0:00.000 to 0:01.000
          0:00.000, bar 1, line 2: A7 is out of range, and is moved down 1 octave to A6
          0:00.500, bar 1, line 2: G3~A6 is left out
            no string reaches it in any octave

        Bar 3, 0:04.500 to 0:05.000
          0:04.500, bar 3, line 5: Bb2 is out of range, and is moved up 1 octave to Bb3, which is left out
            string 1 (G3): it's busy with G3

        """,
    }
  })
}

test "the report says where the wheel, a slide or the bow's drop is too slow" with scenarios {
  tune = "f A3/4 r/2. |\nmf G3~G4/8 r/8 r/2. |\nhold 100 G3/2 G3/4 r |\n"
  violin = samples.standard_text_but("wheel 600", "wheel 400")
  with_files(tune, violin, () => {
    expect run_command("m s") == CommandResult {
      exit_code: 1,
      stdout: """
        Not playable as written: 4 notes, 0 in another octave, 3 left out
          string 1 (G3): 1 note, 0 cut short
          string 2 (D4): 0 notes, 0 cut short
          string 3 (A4): 0 notes, 0 cut short
          string 4 (E5): 0 notes, 0 cut short

        Bar 1, 0:00.000 to 0:00.500
          0:00.000, bar 1, line 1: A3 is left out
            string 1 (G3): the wheel is too slow for f (needs wheel 440)

        Bar 2, 0:02.000 to 0:02.250
          0:02.000, bar 2, line 2: G3~G4 is left out
            string 1 (G3): the slide takes 164 ms but has 125 (needs finger 1312)

        Bar 3, 0:05.000 to 0:05.500
          0:05.000, bar 3, line 3: G3 is left out
            string 1 (G3): from G3 to G3, the bow's drop takes 10 ms but has 0

        """,
    }
  })
}

test "a viola plays a score with CR LF, and a tempo mark in its second voice" with scenarios {
  tune = "# A viola, and a tempo mark in the second voice.\r\n"
    + "C3/4. D3/8 E3/12 F3 G3 C4/4 | G4/2+8 r/8 F#4/4 |\r\n"
    + "voice r/1 | tempo 90 p E3/2.. r/8 |\r\n"
  viola = ["C3 to C5", "G3 to G5", "D4 to D6", "A4 to A6"]
    .map(range => "string {range} length 370 finger 1000 wheel 600 spin 4000 drop 10\n")
    .join("")
  with_files(tune, viola, () => {
    expect run_command("m s") == CommandResult {
      stdout: """
        Playable as written: 9 notes, 0 in another octave, 0 left out
          string 1 (C3): 6 notes, 4 cut short
          string 2 (G3): 1 note, 0 cut short
          string 3 (D4): 2 notes, 0 cut short
          string 4 (A4): 0 notes, 0 cut short

        """,
    }
  })
}

test "input that can't be used exits with 2" with scenarios {
  with_files("C4\nC4/11", () => {
    expect run_command("m s") == refusal("s:2: '/11' isn't a length, such as /4, /8. or /2+8")
    expect run_command("m x") == refusal("x: no such file or folder")
    expect run_command("m s --width 0").exit_code == 2
    write_file("m", "")
    expect run_command("m s") == refusal("m: a violin has 4 strings, not 0")
  })
}

test "the report follows the pace" with scenarios {
  with_files(samples.leaps, () => {
    expect run_command("m s --pace 50") == CommandResult {
      exit_code: 1,
      stdout: """
        Not playable as written: 9 notes, 0 in another octave, 2 left out
          string 1 (G3): 6 notes, 3 cut short
          string 2 (D4): 1 note, 0 cut short
          string 3 (A4): 0 notes, 0 cut short
          string 4 (E5): 0 notes, 0 cut short

        Bar 1, 0:00.227 to 0:01.363
          0:00.227, bar 1, line 2: C4 is left out
            string 1 (G3): from G3 to C4, the finger takes 83 ms but has 80 (needs finger 1017)
          0:01.136, bar 1, line 2: G3 is left out
            string 1 (G3): from G3 to C#4, the finger takes 97 ms but has 80 (needs finger 1188)

        """,
    }
  })
}

test "the audio and the chart follow the pace" with scenarios {
  with_files("G3/32 A3~B3 F3", () => {
    write_file("slow", "tempo 60 G3/32 A3~B3 F3")
    expect run_command("m s --pace 50 --audio a --chart c")
      == run_command("m slow --audio slow-a --chart slow-c")
    expect read_file_bytes("a") is some(audio) and read_file_bytes("slow-a") == audio
    expect read_file("c") is some(drawn) and read_file("slow-c") == drawn
  })
}
