// Rehearses a patch from each start in a change window, and sums up the results as it goes.
//
// One unpatched kernel is run on from start to start, so the time before the window is only
// simulated once. No start's outcome is kept, as there may be a million of them.
import ./ending { Ending }
import ./holders { Holders }
import ./nudge { Period }
import ./program { Micros, Program, Span }
import ./rehearsal { Outcome, Plan, Unpatched }

// It opens at the plan's `patch_at`.
pub data Window { length: Span, step: Period }

pub fn Window.count_starts(self) -> Int { @length / @step + 1 }

// How one start went. Of two with the same ending, the one with the higher severity is worse.
pub data Trial { start: Span, ending: Ending, severity: Int }

fn Trial.of(plan: Plan, outcome: Outcome) -> Trial {
  ending = Ending.of(plan, outcome)
  last = outcome.last()
  severity = if last.is_released { last.end - last.start } else { last.holdouts.size }
  Trial { start: plan.patch_at, ending, severity }
}

fn Trial.is_worse_than(self, other: Trial) -> Bool {
  (Int(@ending), @severity) > (Int(other.ending), other.severity)
}

// A run of neighboring starts with one ending.
pub data Stretch { ending: Ending, first: Micros, last: Micros, starts: Int, longest_patch: Micros }

pub data Survey {
  worst: Trial,
  stretches: List<Stretch> = [],
  holding_patch: Holders = Holders.new(),
  holding_reversal: Holders = Holders.new(),
}

pub fn survey(program: Program, plan: Plan, window: Window) -> Survey {
  // No start can go better than this, so it only stays the worst if the first one went just so.
  var found = Survey { worst: Trial { start: plan.patch_at, ending: :finishes, severity: 0 } }
  var unpatched = Unpatched.boot(program, plan.patch_at)
  for index in 0..window.count_starts() {
    attempt = Plan { ..plan, patch_at: plan.patch_at + index * window.step }
    unpatched.run_to(program, attempt.patch_at)
    outcome = (copy unpatched).rehearse(program, attempt)
    trial = Trial.of(attempt, outcome)
    if trial.is_worse_than(found.worst) { found.worst = trial }
    add_to_stretch(edit found.stretches, trial, outcome.patch.end - outcome.patch.start)
    found.holding_patch.add_start(program, outcome.patch.holdouts)
    if outcome.reversal is some(reversal) {
      found.holding_reversal.add_start(program, reversal.holdouts)
    }
  }

  found
}

fn add_to_stretch(edit stretches: List<Stretch>, trial: Trial, patch_length: Micros) {
  Trial { start, ending, .. } = trial
  if edit stretches.last() is some(current) and current.ending == ending {
    current.last = start
    current.starts += 1
    current.longest_patch = max(current.longest_patch, patch_length)
  } else {
    stretches.push(Stretch {
      ending,
      first: start,
      last: start,
      starts: 1,
      longest_patch: patch_length,
    })
  }
}

pub fn Survey.count_finishing(self) -> Int {
  @stretches.sum(stretch => if stretch.ending == :finishes { stretch.starts } else { 0 })
}

// The one with the most starts, and the earliest on a tie.
pub fn Survey.longest_finishing(self) -> Stretch? {
  finishing = @stretches.filter(stretch => stretch.ending == :finishes)
  finishing.min_by(stretch => (-stretch.starts, stretch.first))
}
