// Tells whether an output would land on another of the command's files, under any name.
part of main

const stdout_path: Path = "/dev/stdout"

fn path_of(output: cli.FileOrDash) -> Path { output.path() else stdout_path }

fn is_stdout(output: cli.FileOrDash?) -> Bool {
  path = path_of(output else return false)
  path.text() == stdout_path.text() or io.is_same_file(path, stdout_path)
}

// A dash can overwrite something only if standard output is a plain file. A terminal or a socket
// may be standard input too, and loses nothing by it.
fn path_at_risk(output: cli.FileOrDash?) -> Path? {
  file = try output
  if file.path() is none and io.stat(stdout_path)?.kind != :file { return none }
  path_of(file)
}

fn refuse_overwrites(options: Options) {
  if is_stdout(options.audio) and is_stdout(options.chart) {
    fail cli.invalid("orchestra", "the audio and the chart can't both go to standard output")
  }

  var inputs: List<Path> = [options.score.path()]
  if options.shelf is some(file) { inputs.push(file.path()) }
  if options.arrange is some(file) { inputs.push(file.path()) }
  outputs = [options.audio, options.chart].filter_map(output => path_at_risk(output))
  if outputs.any(output => inputs.any(input => io.is_same_file(output, input)))
      or (outputs is [audio_path, chart_path] and would_land_on(chart_path, earlier: audio_path)) {
    fail cli.invalid("orchestra", "an output would overwrite another of the files")
  }
}

// Whether the output that's written later is the earlier one, or is below it, as a/b is below a.
// The other way round, the earlier one has no folder, so it fails before anything is written.
fn would_land_on(later: Path, earlier: Path) -> Bool {
  // Only is_within can compare two names before either file exists. But it goes by their places in
  // the folders, and a pipe has none.
  if io.stat(later) is none and io.stat(earlier) is none {
    io.is_within(later, earlier)
  } else {
    io.is_same_file(later, earlier)
  }
}
