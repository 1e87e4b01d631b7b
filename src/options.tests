import server/scenarios { read_file, run_command }
import ./samples

test "a pace that's out of range is refused" with scenarios {
  with_files("A4", () => {
    result = run_command("m s --pace {each("9", "401", "50.5")}")
    expect result.exit_code == 2 and result.stdout == "" and result.stderr.contains("--pace")
  })
}

test "a gap that's out of range is refused" with scenarios {
  with_files(samples.ode, () => {
    result = run_command("m s --gap {each("1001", "-1", "2.5", "50ms", "")}")
    expect result.exit_code == 2 and result.stdout == "" and result.stderr.contains("--gap")
  })
}

test "what a fit can't use exits with 2, and only the fault is printed" with scenarios {
  (rest, fault) = each(
    ("bad.score --fit wheel", "bad.score:2"),
    ("missing --fit wheel", "missing"),
    ("--fit bow", "--fit takes finger, wheel, spin, drop or pace, not 'bow'"),
    ("--fit finger,", "--fit takes"),
    ("--fit=", "--fit"),
    ("--fit spin,drop,spin", "--fit has spin twice"),
    ("--fit spin --fit spin", "--fit has spin twice"),
    ("--fit spin --string 0", "--string"),
    ("--fit spin --string 5", "--string"),
    ("--fit spin --pace 401", "--pace"),
    ("--gap 50 --fit finger", "--gap"),
    ("--gap 0 --fit pace", "--gap"),
    ("--fit spin --audio x", "--audio"),
    ("--fit spin --chart x", "--chart"),
    ("--fit spin,pace", "--fit pace"),
    ("--fit pace --pace 100", "--pace"),
    ("--fit pace --string 1", "--string"),
    ("--string 1 --chart x", "--string needs --fit"),
    ("open.score --chart x", "several scores need --fit"),
  )
  others: List<(Text, Text)> = [("open.score", "G3 D4 A4 E5\n"), ("bad.score", "C4 D4\nH4\n")]
  with_files(samples.ode, others: others, () => {
    result = run_command("m s {rest}")
    expect result.exit_code == 2 and result.stdout == "" and result.stderr.contains(fault)
    expect read_file("x") is none
  })
}
