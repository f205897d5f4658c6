import ./helpers { program_of }
import ./plan { Kill, Plan }
import ./rehearsal

// Patches `read` at 0s, with one task that takes these steps in it at once, and one that takes the
// others in it from 1us, on the new code.
fn ending_of(on_old: Str, on_new: Str, plan: Plan) -> Ending {
  tasks = "task a\n call read\n  {on_old}\ntask b\n run 1us\n call read\n  {on_new}"
  compiled = program_of("routine read\nreplace read\n" + tasks)
  Ending.of(compiled, plan, rehearsal.rehearse(compiled, plan))
}

test "with no reversal, the patch's verdict is the last" {
  plan = Plan { limit: 10 }
  expect ending_of("block 10us", "block forever", plan) == :finishes
  expect ending_of("block 11us", "block forever", plan) == :held_up
  expect ending_of("block forever", "run 1us", plan) == :stuck
}

test "after a reversal, it doesn't matter whether the patch would ever have finished" {
  plan = Plan { limit: 10, reverse_after: 5 }
  on_old = each("block 6us", "block forever")
  expect ending_of(on_old, "block 14us", plan) == :reversed
  expect ending_of(on_old, "block 15us", plan) == :held_up
  expect ending_of(on_old, "block forever", plan) == :stuck
}

test "an endless sleep is only stuck if no nudge will ever come" {
  expect ending_of("sleep forever", "run 1us", Plan { limit: 10, nudge_every: 11 }) == :held_up
  expect ending_of("sleep forever", "run 1us", Plan { limit: 10 }) == :stuck
}

test "a holdout isn't stuck if a kill after the limit would end it" {
  steps = each("run forever", "sleep forever", "repeat forever\n   block 3us")
  expect ending_of(steps, "run 1us", Plan { limit: 10, kill: Kill(["a"], 11) }) == :held_up
  expect ending_of(steps, "run 1us", Plan { limit: 20, kill: Kill(["a"], 11) }) == :finishes
  expect ending_of(steps, "run 1us", Plan { limit: 10, kill: Kill(["b"], 11) }) == :stuck
}

test "a killed task isn't stuck in its loop, as it will die when its block ends" {
  plan = Plan { limit: 10, kill: Kill(["a"], 5) }
  expect ending_of("repeat forever\n   block 20us", "run 1us", plan) == :held_up
}

test "an endless block is stuck, whenever the kill comes" {
  plan = Plan { limit: 10, kill: Kill(["a"], each(5, 10, 11)) }
  expect ending_of("block forever", "run 1us", plan) == :stuck
}

test "a named child that was forked after the kill can be stuck" {
  plan = Plan { limit: 10, kill: Kill(["a/c"], 5) }
  expect ending_of("run 5us\n  fork c\n   run forever", "run 1us", plan) == :finishes
  expect ending_of("run 6us\n  fork c\n   run forever", "run 1us", plan) == :stuck
}

test "a named task can be stuck in a reversal, however late the kill" {
  plan = Plan { limit: 10, reverse_after: 5, kill: Kill(["b"], each(3, 8, 100)) }
  expect ending_of("block 6us", "run forever", plan) == :stuck
}
