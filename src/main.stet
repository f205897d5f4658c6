// rehearse [OPTION]... FILE...
import cli
import io
import system
import ./compile { Source }
import ./ending { Ending }
import ./nudge { Period }
import ./plan { Kill, Plan }
import ./program { Mistake, Program }
import ./rehearsal
import ./report
import ./window { Window }

type Files = List<cli.File> where it.size > 0

// Rehearses a live patch on a simulated kernel, and says whether it finishes.
// The files hold the call graph, the replacement routines and the tasks.
// Exits with 0 if the patch finishes, 1 if it or its reversal is held up, 2 for an error,
// and 3 if it's reversed. A window has the exit code of its worst start.
data Options {
  files: Files,
  patch_at: Duration = 0s,      // how long the kernel runs before the patch
  window: Duration?,            // try each start from --patch-at to this much later
  step: Duration?,              // the time between a window's starts (1s by default)
  limit: Duration = 10m,        // how long to wait for the tasks to switch
  nudge_every: Duration = 15s,  // how often to wake the sleepers that hold it up, or 0s not to
  reverse_after: Duration?,     // reverse the patch if it hasn't finished in this time
  kill: List<Text>,             // kill the tasks with this name if they hold it up
  kill_after: Duration?,        // how long after the patch starts to kill them
  slowest: Size = 10,           // how many of the last tasks to switch to list
}
  where (reverse_after else 0s) <= limit, "--reverse-after is longer than --limit",
    kill.is_empty() or kill_after is not none, "--kill needs --kill-after",
    kill_after is none or not kill.is_empty(), "--kill-after needs --kill",
    (kill_after else 1us) >= 1us, "--kill-after has to be at least 1us",
    step is none or window is not none, "--step needs --window",
    (step else default_step) >= 1us, "--step has to be at least 1us",
    (window else 0s) / (step else default_step) < 1_000_000,
    "--window and --step give more than 1,000,000 starts"

const default_step = 1s

Options is cli.Cli {
  files as "FILE",
  patch_at as "--patch-at TIME",
  window as "--window TIME",
  step as "--step TIME",
  limit as "--limit TIME",
  nudge_every as "--nudge-every TIME",
  reverse_after as "--reverse-after TIME",
  kill as "--kill NAME",
  kill_after as "--kill-after TIME",
  slowest as "--slowest N"
}

fn run(options: Options) -> u8 {
  sources = options.files.map(file => Source { name: file.text(), text: io.read_text(file.path()) })
  compiled = compile.compile(sources)

  // A file that was left off the command line mustn't make a patch look safe.
  if compiled.routines.all(routine => routine.replacement is none) {
    return io.report(2, "rehearse: there's no patch, as none of the files has a `replace`")
  }

  if compiled.boot_scripts.is_empty() {
    return io.report(2, "rehearse: none of the files has a `task`")
  }

  if compiled.first_unknown_task(options.kill) is some(name) {
    message = "can't kill {name}, as no `task` or `fork` line gives that name"
    return io.report(2, "rehearse: {system.unquoted_line(message)}")
  }

  plan = Plan {
    patch_at: options.patch_at.micros(),
    limit: options.limit.micros(),
    nudge_every: Period.of(options.nudge_every.micros()),
    reverse_after: options.reverse_after?.micros(),
    kill: options.kill_after.map(after => Kill(options.kill, after.micros())),
    slowest: options.slowest,
  }

  length = options.window else return report_start(compiled, plan)
  step = options.step else default_step
  report_window(compiled, plan, Window { length: length.micros(), step: step.micros() })
}

fn report_start(compiled: Program, plan: Plan) -> u8 {
  outcome = rehearsal.rehearse(compiled, plan)
  io.with_stdout(add => add(report.render(compiled, plan, outcome)))
  Ending.of(compiled, plan, outcome).exit_code
}

fn report_window(compiled: Program, plan: Plan, starts: Window) -> u8 {
  claim if succeeds {
    any window.survey(_, _, _) returned found { result == found.worst.ending.exit_code }
  }

  survey = window.survey(compiled, plan, starts)

  // The survey leaves tasks out, so the worst start is rehearsed again from boot to get its counts.
  // That also lists the tasks that are in no set order just as `--patch-at` does.
  worst = Plan { ..plan, patch_at: survey.worst.start }
  details = report.render(compiled, worst, rehearsal.rehearse(compiled, worst))
  io.with_stdout(add => {
    add(report.render_survey(survey))
    add(details)
  })

  survey.worst.ending.exit_code
}

fn main() -> u8 {
  options = cli.read<Options>("rehearse") catch e { return cli.report(e) }
  run(options) catch e {
    message = match e {
      Mistake(mistake) => "{mistake.place}: {mistake.message}"
      io.Error(error) => "{error}"
    }

    io.report(2, "rehearse: {system.unquoted_line(message)}")
  }
}
