// The command: reads a machine and a score, plans the tune, and writes what was asked for. Or it
// fits the machine to several scores.
part options, outputs

import cli
import file_changes
import file_details
import io
import system
import unix { Stderr }
import ./chart
import ./figure { Setting, Trial, Tune }
import ./fit
import ./fit_report
import ./machine
import ./plan { Plan, Verdict }
import ./report
import ./score
import ./search
import ./sound
import ./wav
import ./words { Mistake }

// Each case holds the message for the user.
type Failure = bad_input(Text) | write_failed(Text)

fn read<T: Owned>(file: cli.File, parse: fn(Str) -> T fails Mistake) -> T {
  text = io.read_text(file.path()) catch e { fail Failure.bad_input("{e.unquoted()}") }
  parse(text) catch mistake {
    place = if mistake.line is some(line) { ":{line}" } else { "" }
    fail Failure.bad_input("{file.text()}{place}: {mistake.message}")
  }
}

fn run(options: Options) -> Verdict {
  // The plan is for the very machine and score that were read, at the pace and gap that were given.
  claim before plan.make(planned_for, _, _, _, _) {
    last machine.parse returned found and identical(found, planned_for)
  }

  claim before plan.make(_, planned, _, pace, gap) {
    last score.read_sheet returned found
      and identical(found, planned)
      and pace == (options.pace else 100)
      and gap == (options.gap else 0)
  }

  // There's one plan. It's reported, and its verdict is the one that's returned.
  claim plan.make.calls.size <= 1
  claim before Outputs.print_report(_, reported) {
    last plan.make returned made and identical(made, reported)
  }

  claim if succeeds {
    any Outputs.print_report(_, made) returned _ { result == made.verdict() }
  }

  score_file = options.check_for_one_tune()
  violin = read(options.machine, machine.parse)
  sheet = read(score_file, score.read_sheet)
  outputs = Outputs.checked(options.audio, options.chart, inputs: [options.machine, score_file])
  pace = options.pace else score.normal_pace
  made = plan.make(violin, sheet, options.width, pace, options.gap else 0)
  outputs.write(made)
  made.verdict()
}

// Returns whether every tune got every figure, with no note moved.
fn run_fit(options: Options) -> Bool {
  request = options.check_for_fit()
  violin = read(options.machine, machine.parse)
  tunes = options.scores.map(file => Tune { sheet: read(file, score.read_sheet), ranges: violin })
  turns = fit.in_turns(Trial { violin, pace: options.pace else score.normal_pace }, tunes, request)
  names: List<Text> = options.scores.map(file => "{file.text()}")
  io.with_stdout(add => fit_report.write(names, tunes, turns, add)) catch e {
    fail Failure.write_failed("the figures are incomplete: {e.text()}")
  }

  fit_report.is_success(tunes, turns)
}

fn report_error(exit_code: u8, message: Str) -> u8 {
  io.report(exit_code, "violin: {system.unquoted_line(message)}")
}

fn main() -> u8 {
  claim every run(_) returned verdict {
    result == if verdict is :playable { 0 } else { 1 }
  }

  claim every run_fit(_) returned is_success {
    result == if is_success { 0 } else { 1 }
  }

  claim if run failed _ { result == 2 or result == 3 }
  claim if run_fit failed _ { result == 2 or result == 3 }

  options = cli.read<Options>("violin") catch e { return cli.report(e) }
  is_well = (if options.fit.is_empty() {
    run(options) is :playable
  } else {
    run_fit(options)
  }) catch failure {
    return match failure {
      :bad_input(message) => report_error(2, message)
      :write_failed(message) => report_error(3, message)
    }
  }

  if is_well { 0 } else { 1 }
}
