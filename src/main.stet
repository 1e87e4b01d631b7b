// The command: reads a machine and a score, plans the tune, and writes what was asked for. Or it
// fits the machine to several scores.
part options

import cli
import file_changes
import file_details
import io
import system
import unix { Stderr }
import ./chart
import ./figure { Setting, Trial, Tune }
import ./fit
import ./fit_report
import ./machine
import ./plan { Plan, Verdict }
import ./report
import ./score
import ./search
import ./sound
import ./wav
import ./words { Mistake }

// Each case holds the message for the user.
type Failure = bad_input(Text) | write_failed(Text)

fn read<T: Owned>(file: cli.File, parse: fn(Str) -> T fails Mistake) -> T {
  text = io.read_text(file.path()) catch e { fail Failure.bad_input("{e.unquoted()}") }
  parse(text) catch mistake {
    place = if mistake.line is some(line) { ":{line}" } else { "" }
    fail Failure.bad_input("{file.text()}{place}: {mistake.message}")
  }
}

fn refuse_overwriting(output: cli.File, other: cli.File) {
  is_same = io.is_same_file(output.path(), other.path()) catch e {
    fail Failure.write_failed("{e.unquoted()}")
  }

  if is_same {
    fail Failure.bad_input("writing {output.text()} would overwrite {other.text()}")
  }
}

fn refuse_shared_output(options: Options) {
  if options.chart is some(file) and options.audio is some(audio) {
    refuse_overwriting(file, audio)
  }
}

// Ask before the file is saved, which replaces it.
fn is_standard_output(file: cli.File) -> Bool {
  if file.text() is "/dev/stdout" | "/dev/fd/1" { return true }

  // If the two can't be compared, the file can still be saved.
  is_same = io.is_same_file(file.path(), "/dev/stdout") catch _ { false }
  kind = (file_details.metadata(file.path(), follow: false) catch _ { none })?.kind

  // A device's own name, such as /dev/null, doesn't count, wherever standard output leads.
  is_same and kind != :char_device
}

fn write_audio(file: cli.File, made: Plan) {
  count = wav.SampleCount.of(sound.sample_count(made))
    else fail Failure.bad_input("the tune is too long for a WAV file, which holds about 12 hours")
  if not is_standard_output(file) and save_audio(file, made, count) { return }
  io.save_or_print(file.path(), add => {
    add(wav.header(count))
    sound.render_in_turns(made, count, add)
  }) catch e {
    fail Failure.write_failed("{e.unquoted()}")
  }
}

// A plain file can be written while the cores make more sound. Returns false for anything else,
// such as a pipe, or a file that stands for a stream, which a Writer refuses before it begins.
fn save_audio(file: cli.File, made: Plan, count: wav.SampleCount) -> Bool {
  kind = (io.stat(file.path()) catch _ { return false })?.kind else :file
  if kind is not :file { return false }
  var has_begun = false
  file_changes.save_by_writer(file.path(), (edit out) => {
    has_begun = true
    out.add(wav.header(count))
    sound.render(made, count, bytes => out.add(bytes))
  }) catch e {
    if has_begun { fail Failure.write_failed("{e.unquoted()}") }
  }

  has_begun
}

fn write_chart(file: cli.File, made: Plan) {
  io.save_or_print(file.path(), add => chart.write(made, add)) catch e {
    fail Failure.write_failed("{e.unquoted()}")
  }
}

// It goes to standard error if a file has taken standard output.
fn print_report(made: Plan, is_stdout_taken: Bool) {
  claim if succeeds and not is_stdout_taken {
    io.printed() is some(out) and report.spelled_verdict(made).is_prefix_of(out)
  }

  claim if is_stdout_taken { io.printed() is some(out) and out.is_empty() }
  claim if succeeds and is_stdout_taken {
    report.spelled_verdict(made).is_prefix_of(Stderr.write.calls.flat_map(call => call.args.bytes))
  }

  if is_stdout_taken {
    return report.write(made, piece => {
      if Stderr.write(piece) is :failed(_) { fail Failure.write_failed("the report is incomplete") }
    })
  }

  io.with_stdout(add => report.write(made, add)) catch e {
    fail Failure.write_failed("the report is incomplete: {e.text()}")
  }
}

fn run(options: Options) -> Verdict {
  // The plan is for the very machine and score that were read, at the pace and gap that were given.
  claim before plan.make(planned_for, _, _, _, _) {
    last machine.parse returned found and identical(found, planned_for)
  }

  claim before plan.make(_, planned, _, pace, gap) {
    last score.read_sheet returned found
      and identical(found, planned)
      and pace == (options.pace else 100)
      and gap == (options.gap else 0)
  }

  // There's one plan. It's reported, and its verdict is the one that's returned.
  claim plan.make.calls.size <= 1
  claim before print_report(reported, _) {
    last plan.make returned made and identical(made, reported)
  }

  claim if succeeds {
    any print_report(made, _) returned _ { result == made.verdict() }
  }

  score_file = options.check_for_one_tune()
  violin = read(options.machine, machine.parse)
  sheet = read(score_file, score.read_sheet)
  for wanted in [options.audio, options.chart] {
    output = wanted else continue
    refuse_overwriting(output, options.machine)
    refuse_overwriting(output, score_file)
  }

  refuse_shared_output(options)
  is_stdout_taken = [options.audio, options.chart].any(wanted => {
    wanted is some(output) and is_standard_output(output)
  })

  pace = options.pace else score.normal_pace
  made = plan.make(violin, sheet, options.width, pace, options.gap else 0)
  if options.audio is some(file) { write_audio(file, made) }
  if options.chart is some(file) {
    // Only files that exist can be compared, and the audio's may be new.
    refuse_shared_output(options)
    write_chart(file, made)
  }

  // The report comes last, so that a pipe that closes early doesn't cost the files.
  print_report(made, is_stdout_taken)
  made.verdict()
}

// Returns whether every tune got every figure, with no note moved.
fn run_fit(options: Options) -> Bool {
  request = options.check_for_fit()
  violin = read(options.machine, machine.parse)
  tunes = options.scores.map(file => Tune { sheet: read(file, score.read_sheet), ranges: violin })
  turns = fit.in_turns(Trial { violin, pace: options.pace else score.normal_pace }, tunes, request)
  names: List<Text> = options.scores.map(file => "{file.text()}")
  io.with_stdout(add => fit_report.write(names, tunes, turns, add)) catch e {
    fail Failure.write_failed("the figures are incomplete: {e.text()}")
  }

  fit_report.is_success(tunes, turns)
}

fn report_error(exit_code: u8, message: Str) -> u8 {
  io.report(exit_code, "violin: {system.unquoted_line(message)}")
}

fn main() -> u8 {
  claim every run(_) returned verdict {
    result == if verdict is :playable { 0 } else { 1 }
  }

  claim every run_fit(_) returned is_success {
    result == if is_success { 0 } else { 1 }
  }

  claim if run failed _ { result == 2 or result == 3 }
  claim if run_fit failed _ { result == 2 or result == 3 }

  options = cli.read<Options>("violin") catch e { return cli.report(e) }
  is_well = (if options.fit.is_empty() {
    run(options) is :playable
  } else {
    run_fit(options)
  }) catch failure {
    return match failure {
      :bad_input(message) => report_error(2, message)
      :write_failed(message) => report_error(3, message)
    }
  }

  if is_well { 0 } else { 1 }
}
