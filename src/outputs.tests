import server/scenarios { read_file, read_file_bytes, run_command, write_file }
import ./samples

test "audio is written even of a tune that isn't played as written" with scenarios {
  with_files("F3/8", () => {
    expect run_command("m s --audio a.wav").exit_code == 1
    saved = read_file_bytes("a.wav") else panic("it was written")
    expect saved.starts_with("RIFF") and saved.le32(40) == u32(saved.size - 44)
  })
}

test "joined slides that are shorter than the audio's half millisecond are played" with scenarios {
  violin = samples.standard_text_but("finger 1000", "finger 1000000")
  with_files("tempo 1000 G3/128" + " G3~G#3 G#3~G3".repeat(40), violin, () => {
    expect run_command("m s --pace 400 --audio a --chart c").exit_code == 0
  })
}

test "a tune that's too long for a WAV file is refused" with scenarios {
  with_files("tempo 1" + " A4/1".repeat(200), () => {
    expect run_command("m s --audio a.wav")
      == refusal("the tune is too long for a WAV file, which holds about 12 hours")
    expect read_file("a.wav") is none
    expect run_command("m s").exit_code == 0
  })
}

test "a chart is written, but not over the audio" with scenarios {
  with_files("A4/8", () => {
    expect run_command("m s --chart c.svg").exit_code == 0
    expect (read_file("c.svg") else "").starts_with("<svg")
    expect run_command("m s --audio x --chart x") == refusal("writing x would overwrite x")
  })
}

test "standard output gets a chart alone, and the report goes to standard error" with scenarios {
  with_files(each("C5\n", "F3\n"), () => {
    saved = run_command("m s --chart x")
    printed = run_command("m s --chart /dev/stdout")
    expect printed.exit_code == saved.exit_code and printed.stderr == saved.stdout
    expect read_file("x") == printed.stdout
  })
}

test "an output that can't be written exits with 3" with scenarios {
  with_files("A4/8", () => { expect run_command("m s --audio no/a.wav").exit_code == 3 })
}

test "a chart in a missing folder exits with 3, and there's no report" with scenarios {
  with_files("G3 D4\n", () => {
    result = run_command("m s --chart missing/c.svg")
    expect result.exit_code == 3 and result.stdout == "" and result.stderr.contains("missing")
  })
}

test "an output never replaces an input" with scenarios {
  with_files("A4", () => {
    expect run_command("m s --audio ./s") == refusal("writing ./s would overwrite s")
    expect run_command("m s --audio m") == refusal("writing m would overwrite m")
    expect run_command("m s --chart s") == refusal("writing s would overwrite s")
    expect read_file("s") == "A4"
  })
}

test "the audio isn't written if the chart would replace an input" with scenarios {
  with_files("G3 D4\n", () => {
    expect run_command("m s --audio a.wav --chart ./s") == refusal("writing ./s would overwrite s")
    expect read_file_bytes("a.wav") is none
    expect read_file("m") == samples.standard_text and read_file("s") == "G3 D4\n"
  })
}

test "a file that's named for both outputs is left as it was" with scenarios {
  with_files("A4/8", () => {
    write_file("x", "kept")
    expect run_command("m s --audio x --chart x") == refusal("writing x would overwrite x")
    expect read_file("x") == "kept"
  })
}

test "whatever the outputs are called, both are written or no file is harmed" with scenarios {
  (audio, chart) = (each("m", "s", "x", "./x", "new"), each("m", "./s", "x", "new", "other"))
  with_files("A4/32", () => {
    write_file("x", "kept")
    exit_code = run_command("m s --audio {audio} --chart {chart}").exit_code
    expect read_file("m") == samples.standard_text and read_file("s") == "A4/32"
    if audio is "m" | "s" or chart is "m" | "./s" or audio.trim_prefix("./") == chart {
      expect exit_code == 2 and read_file("x") == "kept"
    } else {
      expect exit_code == 0
      expect (read_file_bytes(audio) else []).starts_with("RIFF")
      expect (read_file(chart) else "").starts_with("<svg")
    }
  })
}
