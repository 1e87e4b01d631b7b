// These tests run the real main on a simulated machine.
import server/scenarios { CommandResult, read_file, read_file_bytes, run_command, write_file }
import ./samples

fn with_tune(tune: Str, scene: fn()) {
  scenarios.run(main, autostart: false, files: [("m", samples.standard_text), ("s", tune)], scene)
}

fn refusal(message: Str) -> CommandResult {
  CommandResult { exit_code: 2, stderr: "violin: {message}\n" }
}

test "a playable tune exits with 0" with scenarios {
  with_tune("G3 A3 E5", () => {
    expect run_command("m s") == CommandResult {
      stdout: """
        Playable as written: 3 notes, 0 in another octave, 0 left out
          string 1 (G3): 2 notes, 1 cut short
          string 2 (D4): 0 notes, 0 cut short
          string 3 (A4): 0 notes, 0 cut short
          string 4 (E5): 1 note, 0 cut short

        """,
    }
  })
}

test "a note that's moved or left out exits with 1" with scenarios {
  with_tune(each("F3", "G3+A3"), () => {
    result = run_command("m s")
    expect result.exit_code == 1 and result.stdout.starts_with("Not playable as written")
  })
}

test "so does a tune that's undecided" with scenarios {
  with_tune("E5/1 voice r E7", () => {
    result = run_command("m s --width 1")
    expect result.exit_code == 1 and result.stdout.starts_with("Undecided")
  })
}

test "an empty score is playable" with scenarios {
  with_tune("", () => {
    expect run_command("m s").stdout.starts_with("Playable as written: 0 notes")
  })
}

test "input that can't be used exits with 2" with scenarios {
  with_tune("C4\nC4/11", () => {
    expect run_command("m s") == refusal("s:2: '/11' isn't a length, such as /4, /8. or /2+8")
    expect run_command("m x") == refusal("x: no such file or folder")
    expect run_command("m s --width 0").exit_code == 2
    write_file("m", "")
    expect run_command("m s") == refusal("m: a violin has 4 strings, not 0")
  })
}

test "writes audio, even of a tune that isn't played as written" with scenarios {
  with_tune("F3/8", () => {
    expect run_command("m s --audio a.wav").exit_code == 1
    saved = read_file_bytes("a.wav") else panic("it was written")
    expect saved.starts_with("RIFF") and saved.le32(40) == u32(saved.size - 44)
  })
}

test "an output never replaces an input" with scenarios {
  with_tune("A4", () => {
    expect run_command("m s --audio ./s") == refusal("writing ./s would overwrite s")
    expect run_command("m s --audio m") == refusal("writing m would overwrite m")
    expect run_command("m s --chart s") == refusal("writing s would overwrite s")
    expect read_file("s") == "A4"
  })
}

test "an output that can't be written exits with 3" with scenarios {
  with_tune("A4/8", () => { expect run_command("m s --audio no/a.wav").exit_code == 3 })
}

test "a tune that's too long for a WAV file is refused" with scenarios {
  with_tune("tempo 1" + " A4/1".repeat(200), () => {
    expect run_command("m s --audio a.wav")
      == refusal("the tune is too long for a WAV file, which holds about 12 hours")
    expect read_file("a.wav") is none
    expect run_command("m s").exit_code == 0
  })
}

test "writes a chart, but not over the audio" with scenarios {
  with_tune("A4/8", () => {
    expect run_command("m s --chart c.svg").exit_code == 0
    expect (read_file("c.svg") else "").starts_with("<svg")
    expect run_command("m s --audio x --chart x") == refusal("writing x would overwrite x")
  })
}

test "a file that's named for both outputs is left as it was" with scenarios {
  with_tune("A4/8", () => {
    write_file("x", "kept")
    expect run_command("m s --audio x --chart x") == refusal("writing x would overwrite x")
    expect read_file("x") == "kept"
  })
}

test "whatever the outputs are called, both are written or no file is harmed" with scenarios {
  (audio, chart) = (each("m", "s", "x", "./x", "new"), each("m", "./s", "x", "new", "other"))
  with_tune("A4/32", () => {
    write_file("x", "kept")
    exit_code = run_command("m s --audio {audio} --chart {chart}").exit_code
    expect read_file("m") == samples.standard_text and read_file("s") == "A4/32"
    if audio is "m" | "s" or chart is "m" | "./s" or audio.trim_prefix("./") == chart {
      expect exit_code == 2 and read_file("x") == "kept"
    } else {
      expect exit_code == 0
      expect (read_file_bytes(audio) else []).starts_with("RIFF")
      expect (read_file(chart) else "").starts_with("<svg")
    }
  })
}

test "the report follows the pace" with scenarios {
  with_tune(samples.leaps, () => {
    expect run_command("m s --pace 50") == CommandResult {
      exit_code: 1,
      stdout: """
        Not playable as written: 9 notes, 0 in another octave, 2 left out
          string 1 (G3): 6 notes, 3 cut short
          string 2 (D4): 1 note, 0 cut short
          string 3 (A4): 0 notes, 0 cut short
          string 4 (E5): 0 notes, 0 cut short

        Bar 1, 0:00.227 to 0:01.363
          0:00.227, bar 1, line 2: C4 is left out
            string 1 (G3): from G3 to C4, the finger takes 83 ms but has 80 (needs finger 1017)
          0:01.136, bar 1, line 2: G3 is left out
            string 1 (G3): from G3 to C#4, the finger takes 97 ms but has 80 (needs finger 1188)

        """,
    }
  })
}

test "so do the audio and the chart" with scenarios {
  with_tune("G3/32 A3~B3 F3", () => {
    write_file("slow", "tempo 60 G3/32 A3~B3 F3")
    expect run_command("m s --pace 50 --audio a --chart c")
      == run_command("m slow --audio slow-a --chart slow-c")
    expect read_file_bytes("a") is some(audio) and read_file_bytes("slow-a") == audio
    expect read_file("c") is some(drawn) and read_file("slow-c") == drawn
  })
}

test "a pace that's out of range is refused" with scenarios {
  with_tune("A4", () => {
    result = run_command("m s --pace {each("9", "401", "50.5")}")
    expect result.exit_code == 2 and result.stdout == "" and result.stderr.contains("--pace")
  })
}

test "joined slides that are shorter than the audio's half millisecond are played" with scenarios {
  with_tune("tempo 1000 G3/128" + " G3~G#3 G#3~G3".repeat(40), () => {
    write_file("m", samples.standard_text.replace("finger 1000", "finger 1000000"))
    expect run_command("m s --pace 400 --audio a --chart c").exit_code == 0
  })
}
