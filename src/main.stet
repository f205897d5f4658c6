// rehearse [OPTION]... FILE...
import cli
import io
import system
import ./compile { Source }
import ./nudge { Period }
import ./program { Mistake }
import ./rehearsal { Plan }
import ./report

type Files = List<cli.File> where it.size > 0

// Rehearses a live patch on a simulated kernel, and says whether it finishes.
// The files hold the call graph, the replacement routines and the tasks.
// Exits with 0 if the patch finishes, 1 if it's held up, and 2 for an error.
data Options {
  files: Files,
  patch_at: Duration = 0s,      // how long the kernel runs before the patch
  limit: Duration = 10m,        // how long to wait for the tasks to switch
  nudge_every: Duration = 15s,  // how often to wake the sleepers that hold it up, or 0s not to
}

Options is cli.Cli {
  files as "FILE",
  patch_at as "--patch-at TIME",
  limit as "--limit TIME",
  nudge_every as "--nudge-every TIME"
}

fn run(options: Options) -> u8 {
  sources = options.files.map(file => Source { name: file.text(), text: io.read_text(file.path()) })
  compiled = compile.compile(sources)
  plan = Plan {
    patch_at: options.patch_at.micros(),
    limit: options.limit.micros(),
    nudge_every: Period.of(options.nudge_every.micros()),
  }

  patch = rehearsal.rehearse(compiled, plan)
  io.with_stdout(add => add(report.render(compiled, patch)))
  if patch.is_released { 0 } else { 1 }
}

fn main() -> u8 {
  options = cli.read<Options>("rehearse") catch e { return cli.report(e) }
  run(options) catch e {
    message = match e {
      Mistake(mistake) => "{mistake.place}: {mistake.message}"
      io.Error(error) => "{error}"
    }

    io.report(2, "rehearse: {system.unquoted_line(message)}")
  }
}
