import ./helpers { program_of }
import ./rehearsal { Plan }

// Patches `read` at 0s, with one task that takes these steps in it at once, and one that takes the
// others in it from 1us, on the new code.
fn ending_of(on_old: Str, on_new: Str, plan: Plan) -> Ending {
  tasks = "task a\n call read\n  {on_old}\ntask b\n run 1us\n call read\n  {on_new}"
  Ending.of(plan, rehearsal.rehearse(program_of("routine read\nreplace read\n" + tasks), plan))
}

test "with no reversal, the patch's verdict is the last" {
  plan = Plan { limit: 10 }
  expect ending_of("block 10us", "block forever", plan) == :finishes
  expect ending_of("block 11us", "block forever", plan) == :held_up
  expect ending_of("block forever", "run 1us", plan) == :stuck
}

test "after a reversal, it doesn't matter whether the patch would ever have finished" {
  plan = Plan { limit: 10, reverse_after: 5 }
  on_old = each("block 6us", "block forever")
  expect ending_of(on_old, "block 14us", plan) == :reversed
  expect ending_of(on_old, "block 15us", plan) == :held_up
  expect ending_of(on_old, "block forever", plan) == :stuck
}

test "an endless sleep is only stuck if no nudge will ever come" {
  expect ending_of("sleep forever", "run 1us", Plan { limit: 10, nudge_every: 11 }) == :held_up
  expect ending_of("sleep forever", "run 1us", Plan { limit: 10 }) == :stuck
}
