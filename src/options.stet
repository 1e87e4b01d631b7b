// The command line, and which of its options go together.
part of main

// Finds out whether a mechanical violin can play a tune, and lists the passages that it can't.
// Exits with 0 if the tune is played as written, and 1 if it isn't. With --fit, it takes several
// tunes, and finds how slow a part may be, or how fast they may go.
data Options {
  machine: cli.File,
  scores: Scores,
  audio: cli.File?,            // write the sound to this WAV file
  chart: cli.File?,            // write the movement chart to this SVG file
  width: search.Width = 2000,  // how many part-made plans the search may keep
  pace: score.Pace?,           // take every tempo at this percentage
  gap: score.Gap?,             // lift the bow this many ms before each note's end
  fit: List<Text>,             // fit pace, or any of finger,wheel,spin,drop in turn
  string: StringNumber?,       // fit only this string
}

type Scores = List<cli.File> where it.size > 0
type StringNumber = Int where 1 <= it <= machine.string_count

Options is cli.Cli {
  machine as "MACHINE", scores as "SCORE", fit as "--fit SETTING"
}

// Refuses what only a fit can take, and returns the one score.
fn Options.check_for_one_tune(self) -> cli.File {
  if @string is not none { fail Failure.bad_input("--string needs --fit") }
  [only] = @scores else fail Failure.bad_input("several scores need --fit")
  only
}

// Refuses what a fit can't take, and returns what it's asked for.
fn Options.check_for_fit(self) -> fit.Request {
  if @gap is not none { fail clash("--fit", "--gap") }
  settings = parse_settings(@fit.join(","))
  if @audio is not none { fail clash("--fit", "--audio") }
  if @chart is not none { fail clash("--fit", "--chart") }
  if settings.has(:pace) {
    if settings.size > 1 { fail clash("--fit pace", "another setting") }
    if @pace is not none { fail clash("--fit pace", "--pace") }
    if @string is not none { fail clash("--fit pace", "--string") }
  }

  fit.Request { settings, string: @string.map(number => u8(number - 1)), width: @width }
}

fn clash(option: Str, other: Str) -> Failure { :bad_input("{option} can't go with {other}") }

fn parse_settings(names: Str) -> List<Setting> {
  var settings = List<Setting>()
  for name in names.split(',') {
    setting = Setting.from_name(name)
      else fail Failure.bad_input("--fit takes finger, wheel, spin, drop or pace, not '{name}'")
    if settings.has(setting) { fail Failure.bad_input("--fit has {name} twice") }
    settings.push(setting)
  }

  settings
}
