// Rehearses a patch from each start in a change window, and sums up the results as it goes.
//
// One unpatched kernel is run on from start to start, so the time before the window is only
// simulated once. No start's outcome is kept, as there may be a million of them.
//
// Each task in that kernel takes time at every start, so two kinds are left out of it:
//
// - A bystander's script has no more to do with a replaced routine. That's known before anything
//   runs, so `bystanders.leave_out` rewrites the program, and even a busy one costs nothing.
// - An idle task may yet enter a replaced routine, but is waiting outside one until every patch and
//   reversal has begun. Only its clock shows that, so `Unpatched.leave_out_idle` filters the kernel
//   at each start.
//
// Either kind would switch at once, so the verdicts, times, holdouts and kills are the same without
// them. But each outcome's tally is short, and mustn't be reported.
import ./bystanders
import ./ending { Ending }
import ./nudge { Period }
import ./outcome { Outcome }
import ./plan { Plan }
import ./program { Micros, Program, Span }
import ./rehearsal { Unpatched }
import ./start_counts { StartCounts }

// It opens at the plan's `patch_at`.
pub data Window { length: Span, step: Period }

pub fn Window.count_starts(self) -> Int {
  claim (result - 1) * @step <= @length < result * @step

  @length / @step + 1
}

// How one start went. Of two with the same ending, the one with the higher severity is worse.
pub data Trial { start: Span, ending: Ending, severity: Int }

fn Trial.of(program: Program, plan: Plan, outcome: Outcome) -> Trial {
  spec verdict = outcome.reversal else outcome.patch
  claim result.start == plan.patch_at and result.ending == Ending.of(program, plan, outcome)
  claim if outcome.carries_out(plan) {
    result.severity == match result.ending {
      :finishes => outcome.patch.end - plan.patch_at
      :reversed => verdict.end - verdict.start
      :held_up | :stuck => verdict.holdouts.size
    }
  }

  ending = Ending.of(program, plan, outcome)
  last = outcome.last()
  severity = if last.is_released { last.end - last.start } else { last.holdouts.size }
  Trial { start: plan.patch_at, ending, severity }
}

fn Trial.is_worse_than(self, other: Trial) -> Bool {
  (Int(@ending), @severity) > (Int(other.ending), other.severity)
}

// The order in which the worst start comes first. It's written apart from `is_worse_than` so that
// it checks it.
spec fn goes_before(a: Trial, b: Trial) -> Bool {
  if a.ending != b.ending {
    return a.ending == :stuck
      or b.ending == :finishes
      or (a.ending == :held_up and b.ending == :reversed)
  }

  if a.severity != b.severity { a.severity > b.severity } else { a.start < b.start }
}

// A run of neighboring starts with one ending.
pub data Stretch { ending: Ending, first: Micros, last: Micros, starts: Int, longest_patch: Micros }

pub data Survey {
  worst: Trial,
  stretches: List<Stretch> = [],
  holding_patch: StartCounts = StartCounts.new(),
  holding_reversal: StartCounts = StartCounts.new(),
  killed: StartCounts = StartCounts.new(),
}

pub fn survey(program: Program, plan: Plan, window: Window) -> Survey {
  // Each start is tried in turn, with the rest of the plan, until the next is past the window.
  claim before Unpatched.rehearse(_, _, tried) {
    tried == Plan { ..plan, patch_at: tried.patch_at }
      and tried.patch_at == plan.patch_at + Unpatched.rehearse.calls.size * window.step
      and tried.patch_at <= plan.patch_at + window.length
  }

  claim Unpatched.rehearse.calls.size * window.step > window.length

  // The one that's called worst was tried, and none is worse, or as bad and earlier.
  claim any Unpatched.rehearse(_, _, tried) returned outcome {
    Trial.of(program, tried, outcome) == result.worst
  }

  claim every Unpatched.rehearse(_, _, tried) returned outcome {
    not goes_before(Trial.of(program, tried, outcome), result.worst)
  }

  // The office is never told that a window is safe if the patch could fail to finish at a start.
  claim (result.worst.ending.exit_code == 0)
    == every Unpatched.rehearse(_, _, _) returned outcome { outcome.patch.is_released }

  // No start can go better than this, so it only stays the worst if the first one went just so.
  var found = Survey { worst: Trial { start: plan.patch_at, ending: :finishes, severity: 0 } }

  // No patch or reversal begins after this time.
  all_begun_at = plan.patch_at + window.length + (plan.reverse_after else 0)

  // Only the kernel needs the trimmed code. Reading an outcome takes just the names, which the two
  // programs share, so that's done with the one that the claims above speak of.
  trimmed = bystanders.leave_out(program)
  var unpatched = Unpatched.boot(trimmed, plan.patch_at)
  for index in 0..window.count_starts() {
    invariant Unpatched.rehearse.calls.size == index
    invariant if index == 0 {
      found.worst == Trial { start: plan.patch_at, ending: :finishes, severity: 0 }
    } else {
      any Unpatched.rehearse(_, _, tried) returned ended {
        Trial.of(program, tried, ended) == found.worst
      }
    }

    attempt = Plan { ..plan, patch_at: plan.patch_at + index * window.step }
    unpatched.run_to(trimmed, attempt.patch_at)
    unpatched.leave_out_idle(all_begun_at)
    outcome = (copy unpatched).rehearse(trimmed, attempt)
    trial = Trial.of(program, attempt, outcome)
    if trial.is_worse_than(found.worst) { found.worst = trial }
    add_to_stretch(edit found.stretches, trial, outcome.patch.end - outcome.patch.start)
    found.holding_patch.add_holdouts(program, outcome.patch.holdouts)
    found.killed.add_killed(program, outcome.patch.killed_scripts)
    if outcome.reversal is some(reversal) {
      found.holding_reversal.add_holdouts(program, reversal.holdouts)
    }
  }

  found
}

fn add_to_stretch(edit stretches: List<Stretch>, trial: Trial, patch_length: Micros) {
  Trial { start, ending, .. } = trial
  if edit stretches.last() is some(current) and current.ending == ending {
    current.last = start
    current.starts += 1
    current.longest_patch = max(current.longest_patch, patch_length)
  } else {
    stretches.push(Stretch {
      ending,
      first: start,
      last: start,
      starts: 1,
      longest_patch: patch_length,
    })
  }
}

pub fn Survey.count_finishing(self) -> Int {
  @stretches.sum(stretch => if stretch.ending == :finishes { stretch.starts } else { 0 })
}

// The one with the most starts, and the earliest on a tie.
pub fn Survey.longest_finishing(self) -> Stretch? {
  finishing = @stretches.filter(stretch => stretch.ending == :finishes)
  finishing.min_by(stretch => (-stretch.starts, stretch.first))
}
