// Where the audio, the chart and the report go, and writing them there. It's a part of main, since
// no other module may use files.
part of main

// A `stream` is a pipe, a device, or anything else that isn't known to be a plain file.
type Destination = standard_output | plain_file | stream

data Output { file: cli.File, destination: Destination }

// Each destination is settled before anything is written, since saving a file replaces it.
data Outputs { audio: Output?, chart: Output? }

// Refuses an output that would overwrite an input, or the other output.
fn Outputs.checked(audio: cli.File?, chart: cli.File?, inputs: [cli.File]) -> Outputs {
  for wanted in [audio, chart] {
    file = wanted else continue
    for input in inputs { refuse_overwriting(file, input) }
  }

  outputs = Outputs { audio: audio.map(Output.to), chart: chart.map(Output.to) }
  outputs.refuse_sharing()
  outputs
}

fn Outputs.refuse_sharing(self) {
  if (@chart, @audio) is (some(chart), some(audio)) { refuse_overwriting(chart.file, audio.file) }
}

fn refuse_overwriting(output: cli.File, other: cli.File) {
  is_same = io.is_same_file(output.path(), other.path()) catch e {
    fail Failure.write_failed("{e.unquoted()}")
  }

  if is_same {
    fail Failure.bad_input("writing {output.text()} would overwrite {other.text()}")
  }
}

fn Output.to(file: cli.File) -> Output { Output { file, destination: destination_of(file) } }

// If the file can't be looked at, it's left to the write to say why.
fn destination_of(file: cli.File) -> Destination {
  if is_standard_output(file) { return :standard_output }
  found = io.stat(file.path()) catch _ { return :stream }
  if found is some(stat) and stat.kind is not :file { :stream } else { :plain_file }
}

fn is_standard_output(file: cli.File) -> Bool {
  if file.text() is "/dev/stdout" | "/dev/fd/1" { return true }

  // If the two can't be compared, the file can still be saved.
  is_same = io.is_same_file(file.path(), "/dev/stdout") catch _ { false }
  kind = (file_details.metadata(file.path(), follow: false) catch _ { none })?.kind

  // A device's own name, such as /dev/null, doesn't count, wherever standard output leads.
  is_same and kind != :char_device
}

// The report comes last, so that a pipe that closes early doesn't cost the files.
fn Outputs.write(self, made: Plan) {
  if @audio is some(output) { write_audio(output, made) }
  if @chart is some(output) {
    // Only files that exist can be compared, and the audio's may be new.
    @refuse_sharing()
    write_chart(output, made)
  }

  @print_report(made)
}

fn write_audio(output: Output, made: Plan) {
  count = wav.SampleCount.of(sound.sample_count(made))
    else fail Failure.bad_input("the tune is too long for a WAV file, which holds about 12 hours")
  match output.destination {
    :plain_file => save_audio(output.file, made, count)
    :standard_output | :stream => stream_audio(output.file, made, count)
  } catch e {
    fail Failure.write_failed("{e.unquoted()}")
  }
}

// A plain file can be written while the cores make more sound.
fn save_audio(file: cli.File, made: Plan, count: wav.SampleCount) {
  var has_begun = false
  file_changes.save_by_writer(file.path(), (edit out) => {
    has_begun = true
    out.add(wav.header(count))
    sound.render(made, count, bytes => out.add(bytes))
  }) catch e {
    if has_begun { fail e }

    // A name such as /dev/stderr looks like a plain file if it's redirected to one. Only the Writer
    // can tell, and it refuses before it begins.
    stream_audio(file, made, count)
  }
}

fn stream_audio(file: cli.File, made: Plan, count: wav.SampleCount) {
  io.save_or_print(file.path(), add => {
    add(wav.header(count))
    sound.render_in_turns(made, count, add)
  })
}

fn write_chart(output: Output, made: Plan) {
  io.save_or_print(output.file.path(), add => chart.write(made, add)) catch e {
    fail Failure.write_failed("{e.unquoted()}")
  }
}

fn Outputs.has_standard_output(self) -> Bool {
  @audio?.destination == :standard_output or @chart?.destination == :standard_output
}

// It goes to standard error if a file has taken standard output.
fn Outputs.print_report(self, made: Plan) {
  claim if succeeds and not @has_standard_output() {
    io.printed() is some(out) and report.spelled_verdict(made).is_prefix_of(out)
  }

  claim if @has_standard_output() { io.printed() is some(out) and out.is_empty() }
  claim if succeeds and @has_standard_output() {
    report.spelled_verdict(made).is_prefix_of(Stderr.write.calls.flat_map(call => call.args.bytes))
  }

  if @has_standard_output() {
    return report.write(made, piece => {
      if Stderr.write(piece) is :failed(_) { fail Failure.write_failed("the report is incomplete") }
    })
  }

  io.with_stdout(add => report.write(made, add)) catch e {
    fail Failure.write_failed("the report is incomplete: {e.text()}")
  }
}
