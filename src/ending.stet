// How a rehearsal ends, in the terms that a window's report and the exit code use.
import ./outcome { Outcome }
import ./plan { Plan }
import ./program { Program }

// From best to worst.
pub table Ending | label: Str | exit_code: u8 {
  finishes       | "finishes" | 0
  reversed       | "reversed" | 3
  held_up        | "held up"  | 1
  stuck          | "stuck"    | 1
}

pub fn Ending.of(program: Program, plan: Plan, outcome: Outcome) -> Ending {
  spec verdict = outcome.reversal else outcome.patch
  claim (result == :finishes) == outcome.patch.is_released
  claim (result == :reversed) == (not outcome.patch.is_released and verdict.is_released)
  claim (result == :stuck)
    == (not outcome.patch.is_released
      and not verdict.is_released
      and any holdout in verdict.holdouts { verdict.is_stuck_on(program, plan, holdout) })

  if outcome.patch.is_released { return :finishes }
  last = outcome.last()
  if last.is_released { return :reversed }
  if last.count_stuck(program, plan) > 0 { :stuck } else { :held_up }
}
