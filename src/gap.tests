// What --gap does to the command's report, audio and chart.
import server/scenarios { CommandResult, read_file, read_file_bytes, run_command, write_file }
import ./main { with_files }
import ./samples

test "with a gap, the Ode mostly stays on one string" with scenarios {
  (gap, on_g, on_d, on_a) =
    each((50, 0, 13, "2 notes"), (30, 3, 10, "2 notes"), (0, 6, 8, "1 note"))
  with_files(samples.ode, () => {
    expect run_command("m s --gap {gap}") == CommandResult {
      stdout: """
        Playable as written: 15 notes, 0 in another octave, 0 left out
          string 1 (G3): {on_g} notes, 0 cut short
          string 2 (D4): {on_d} notes, 0 cut short
          string 3 (A4): {on_a}, 0 cut short
          string 4 (E5): 0 notes, 0 cut short

        """,
    }
  })
}

const slide_and_rest: Str = "G3/4 G3~B3 B3/2 | B3/4 C4 r/2\n"

test "only a note that loses more than its gap is cut short, at any pace" with scenarios {
  (tune, options) =
    each(("G3/4 G3 A3 B3 | C4/2\n", "--gap 42 --pace 200"), (slide_and_rest, "--gap 10"))
  with_files(tune, () => {
    expect run_command("m s {options}") == CommandResult {
      stdout: """
        Playable as written: 5 notes, 0 in another octave, 0 left out
          string 1 (G3): 5 notes, 1 cut short
          string 2 (D4): 0 notes, 0 cut short
          string 3 (A4): 0 notes, 0 cut short
          string 4 (E5): 0 notes, 0 cut short

        """,
    }
  })
}

test "with a gap, a passage keeps its written times" with scenarios {
  with_files("G3/4 G3 | G3 D3/2 |\n", () => {
    expect run_command("m s --gap 100") == CommandResult {
      exit_code: 1,
      stdout: """
        Not playable as written: 4 notes, 1 in another octave, 0 left out
          string 1 (G3): 3 notes, 0 cut short
          string 2 (D4): 1 note, 0 cut short
          string 3 (A4): 0 notes, 0 cut short
          string 4 (E5): 0 notes, 0 cut short

        Bar 2, 0:01.500 to 0:02.500
          0:01.500, bar 2, line 1: D3 is out of range, and is moved up 1 octave to D4

        """,
    }
  })
}

// When the chart says that each bow is down, in order.
fn bowings(chart: Str) -> List<Text> {
  titles = chart.split_text("</title></polyline>").list()
  titles[..titles.size - 1].map(title => "{title.last_bytes(20)}").sorted()
}

test "a gap's audio and chart are those of shorter notes with rests between" with scenarios {
  with_files(samples.ode, () => {
    // A fortieth is 50 ms, and a quarter note less that is a fifth and a fortieth.
    bars = ["F#4 F#4 G4 A4", "A4 G4 F#4 E4", "D4 D4 E4 F#4"].map(
      bar => "{bar} ".replace(" ", "/5+40 r/40 ")
    )
    write_file("parted", "{bars.join("| ")}| F#4/4+10 r/40 E4/10 r/40 E4/4+5+40 r/40")
    expect run_command("m s --gap 50 --audio a --chart c")
      == run_command("m parted --audio parted-a --chart parted-c")
    expect read_file_bytes("a") is some(audio) and read_file_bytes("parted-a") == audio
    drawn = read_file("c") else panic("it was written")
    expect read_file("parted-c") == drawn
    expect bowings(drawn).first() == "0:00.000 to 0:00.450"
    expect bowings(drawn).last() == "0:07.000 to 0:07.950"
  })
}

test "with a gap, the bow stays down into a slide in the chart and the audio" with scenarios {
  with_files(slide_and_rest, () => {
    expect run_command("m s --gap 10 --audio a --chart c").exit_code == 0
    expect bowings(read_file("c") else "") == [
      "0:00.000 to 0:00.500",
      "0:00.500 to 0:00.990",
      "0:01.000 to 0:01.990",
      "0:02.000 to 0:02.475",  // The finger needs 14.6 ms, and the drop 10.
      "0:02.500 to 0:02.990",
    ]

    // Until the last note, each bow that lifts has to do so for 10 ms anyway.
    expect run_command("m s --audio plain").exit_code == 0
    (some(audio), some(plain)) = (read_file_bytes("a"), read_file_bytes("plain")) else panic("both")
    lifts = 44 + 2 * 48 * 2990
    expect audio.size == plain.size and audio[..lifts] == plain[..lifts]
    expect audio[lifts..][..2 * 48 * 10] != plain[lifts..][..2 * 48 * 10]
  })
}

test "a gap doesn't part a slide from the note before it" with scenarios {
  with_files("E5 E5 E5~D5\n", () => {
    expect run_command("m s --gap 50 --chart c") == CommandResult {
      stdout: """
        Playable as written: 3 notes, 0 in another octave, 0 left out
          string 1 (G3): 0 notes, 0 cut short
          string 2 (D4): 0 notes, 0 cut short
          string 3 (A4): 2 notes, 0 cut short
          string 4 (E5): 1 note, 0 cut short

        """,
    }

    expect bowings(read_file("c") else "")
      == ["0:00.000 to 0:00.450", "0:00.500 to 0:01.000", "0:01.000 to 0:01.450"]
  })
}

test "a gap doesn't part a slide from a note that could have an open string" with scenarios {
  with_files("A4/4 A4~G4 G4/2\n", () => {
    expect run_command("m s --gap 50") == CommandResult {
      stdout: """
        Playable as written: 3 notes, 0 in another octave, 0 left out
          string 1 (G3): 0 notes, 0 cut short
          string 2 (D4): 3 notes, 0 cut short
          string 3 (A4): 0 notes, 0 cut short
          string 4 (E5): 0 notes, 0 cut short

        """,
    }
  })
}

test "a gap doesn't part the slide in bar 8 of the round from the note before" with scenarios {
  with_files(samples.round, () => {
    expect run_command("m s --gap 50 --chart c").exit_code == 0
    expect (read_file("c") else "").contains("D5 mp, bar 8, 0:15.535 to 0:16.071")
  })
}
