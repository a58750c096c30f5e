// Writes an output, so that a file is either whole or as it was.
part of main

import tasks
import ./signals

// A signal ends the program at once, except while a file is unfinished. Then it cancels the save,
// which removes that file.
fn save(output: cli.FileOrDash, fill: fn(fn([u8]) fails io.Error) fails io.Error) {
  path = output.path() else return io.with_stdout(fill)

  // A pipe leaves nothing behind, and a write to it may block for ever.
  if io.stat(path) is some(stat) and stat.kind is not :file { return io.save_or_print(path, fill) }

  signals.cancel_before_quitting(() => save_until_canceled(path, fill))
}

fn save_until_canceled(path: Path, fill: fn(fn([u8]) fails io.Error) fails io.Error) {
  io.save_or_print(path, write => fill(block => {
    // A write doesn't notice by itself that it has been canceled.
    if not tasks.yield_now() { fail io.error(path, :canceled) }
    write(block)
  }))
}
