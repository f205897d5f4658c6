import random { Rng }
import ./helpers { program_of }
import ./outcome { Tally, Transition }
import ./plan { Kill }
import ./program { Activity, Version }

const second = 1_000_000
const graph = "routine sys calls read other\nroutine read calls wait read\nreplace read\n"

// Rehearses a patch of `read`.
fn patching(tasks: Str, plan: Plan = Plan { limit: 60 * second }) -> Transition {
  rehearse(program_of(graph + tasks), plan).patch
}

test "a task that isn't in a replaced routine switches at once, even if it's blocked" {
  patch = patching("task a\n call sys\n  call other\n   block forever")
  expect patch.is_released and patch.end == 0
  expect patch.tally == Tally { at_start: 1, switched_at_once: 1 }
}

test "the patch finishes when the last task leaves its outermost replaced routine" {
  patch = patching("""
    task a
      call sys
        call read
          call read
            block 2s
          run 3s
        run 50s
    task b
      call read
        run 4s
    """)
  expect patch.is_released and patch.end == 5 * second
  expect patch.tally == Tally { at_start: 2, switched_later: 2 }
}

test "a task that's still inside at the limit is a holdout, and the old code is kept" {
  expect patching("task a\n call read\n  block 60s").is_released

  patch = patching("task a\n call read\n  call wait\n   block {each("60.000001s", "forever")}")
  expect not patch.is_released and patch.end == 60 * second
  expect patch.holdouts.map(held => held.stack.frames.map(frame => frame.version)) == [[:old, none]]
}

test "steps that are due when the patch is applied come before it" {
  tasks = "task a\n run 1s\n call read\n  run 1s\ntask b\n run 1s"
  expect patching(tasks, Plan { patch_at: second - 1, limit: second }).end == second - 1

  patch = patching(tasks, Plan { patch_at: second, limit: second })
  expect patch.end == 2 * second and patch.tally == Tally { at_start: 1, switched_later: 1 }
}

test "a pending task runs the old code of a routine that it enters" {
  scenario = "routine a calls b\nroutine b\n run 7s\nreplace a\nreplace b\n run 1s\n"
  tasks = "task t\n call a\n  run 1s\n  call b"
  expect rehearse(program_of(scenario + tasks), Plan { limit: 60 * second }).patch.end == 8 * second
}

test "a task that loops through a replaced routine switches between passes" {
  tasks = "task a\n repeat forever\n  call read\n   run 3s"
  expect patching(tasks, Plan { patch_at: 10 * second, limit: 60 * second }).end == 12 * second
}

test "a task that loops inside a replaced routine switches after the last pass" {
  tasks = "task a\n call read\n  repeat 3\n   run 1s\n   repeat 2\n    block 5s"
  expect patching(tasks).end == 33 * second
}

const nudging = Plan { limit: 60 * second, nudge_every: 15 * second }

test "a nudge ends a sleep, but not a block or a run" {
  patch = patching("task a\n call read\n  sleep forever\n  run 1s", nudging)
  expect patch.is_released and patch.end == 16 * second and patch.tally.nudges == 1

  held = patching("task a\n call read\n  {each("block", "run")} 40s", nudging)
  expect held.end == 40 * second and held.tally.nudges == 0
}

test "a nudge that finds a task blocked is lost, and each nudge ends only one sleep" {
  patch = patching("task a\n call read\n  block 20s\n  sleep 1h\n  sleep 1h", nudging)
  expect patch.end == 45 * second and patch.tally.nudges == 2
}

test "a nudge comes after the steps that are due at its instant" {
  expect patching("task a\n call read\n  sleep 15s", nudging).tally.nudges == 0
  expect patching("task a\n call read\n  block 30s\n  sleep 1h", nudging).end == 30 * second
}

test "a sleeper that isn't holding anything up is left asleep" {
  patch = patching("task a\n call sys\n  sleep 1h\ntask b\n call read\n  block 1h", nudging)
  expect patch.tally.nudges == 0
}

test "a child of a pending task holds up the patch after its parent has switched" {
  forking = "task a\n call read\n  run 1s\n  fork child\n   block 9s\n"
  patch = patching(forking)
  expect patch.end == 10 * second
  expect patch.tally == Tally { at_start: 1, forked: 1, switched_later: 1, exited: 1 }

  unwound = patching(forking + "   unwind\n   block forever")
  expect unwound.end == 10 * second
  expect unwound.tally == Tally { at_start: 1, forked: 1, switched_later: 2 }
}

test "a child of a task that has switched holds up nothing" {
  tasks = "task a\n run 1s\n call read\n  fork c\n   block forever\ntask b\n call read\n  run 5s"
  expect patching(tasks).end == 5 * second
  expect patching(tasks, Plan { patch_at: second, limit: 60 * second }).holdouts.size == 1
}

test "a child misses the nudge that woke its parent" {
  expect patching("task a\n call read\n  sleep 1h\n  fork c\n   sleep 1h", nudging).end
    == 30 * second
}

fn reversing(tasks: Str) -> Outcome {
  rehearse(program_of(graph + tasks), Plan { ..nudging, reverse_after: 20 * second })
}

const stuck = "task stuck\n call read\n  block forever\n"

test "a reversal waits for the tasks that have since entered the new code" {
  outcome = reversing(stuck + "task a\n run 10s\n call read\n  block 40s\ntask b\n sleep 1h")
  reversal = outcome.reversal else panic("no reversal")
  expect not outcome.patch.is_released and outcome.patch.end == 20 * second
  expect reversal.is_released and reversal.end == 50 * second
  expect reversal.tally == Tally { at_start: 2, switched_at_once: 1, switched_later: 1 }
}

test "a reversal's nudges count from its own start" {
  expect reversing(stuck + "task a\n run 1s\n call read\n  sleep 1h").reversal?.end == 35 * second
}

test "a child that was forked on the new code can hold up a reversal" {
  outcome = reversing(stuck + "task a\n run 1s\n call read\n  fork c\n   block forever")
  reversal = outcome.reversal else panic("no reversal")
  expect not reversal.is_released and reversal.end == 80 * second
  expect reversal.holdouts.map(held => held.stack.frames.map(frame => frame.version))
    == [[some(Version.new)]]
}

test "a patch that finishes at the instant of its reversal isn't reversed" {
  expect reversing("task a\n call read\n  run 20s").reversal is none
  expect reversing("task a\n call read\n  run 20.000001s").reversal?.end == 20 * second
}

// The same plan, with a kill after this many seconds.
fn killing(names: [Text], seconds: Int, plan: Plan = Plan { limit: 60 * second }) -> Plan {
  Plan { ..plan, kill: Kill(names, seconds * second) }
}

test "a running or sleeping task dies at the kill, which is timed from the start of the patch" {
  tasks = "task a\n call read\n  {each("run", "sleep")} {each("1h", "forever")}"
  patch = patching(tasks, killing(["a"], 10, Plan { patch_at: 5 * second, limit: 60 * second }))
  expect patch.is_released and patch.end == 15 * second
  expect patch.tally == Tally { at_start: 1, killed: 1 }
}

test "a blocked task dies when its block ends, and takes no more steps" {
  tasks = "task a\n call read\n  block 60s\n{each("", "  run 1h", "  fork c\n   run 1h")}"
  patch = patching(tasks, killing(["a"], 10))
  expect patch.is_released and patch.end == 60 * second
  expect patch.tally == Tally { at_start: 1, killed: 1 }
}

test "a killed task whose block outlasts the patch is a holdout, and isn't counted as killed" {
  patch = patching("task a\n call read\n  block 61s", killing(["a"], 10))
  expect patch.holdouts.map(held => held.clock) == [61 * second]
  expect patch.tally == Tally { at_start: 1 }
}

test "the kill spares a task that isn't named, or has switched" {
  tasks = "task a\n call read\n  run 20s\ntask b\n call read\n  run 1s\n call read\n  run 1h"
  patch = patching(tasks, killing(["b"], 10))
  expect patch.end == 20 * second and patch.tally == Tally { at_start: 2, switched_later: 2 }
}

test "a child isn't killed with its parent, or a parent with its child" {
  tasks = "task a\n call read\n  fork c\n   run 20s\n  run 30s"
  expect patching(tasks, killing(["a"], 10)).end == 20 * second
  expect patching(tasks, killing(["a/c"], 10)).end == 30 * second
  expect patching(tasks, killing(["a", "a/c"], 10)).end == 10 * second
}

test "the kill comes once, and takes the children that have been forked by its instant" {
  tasks = "task a\n call read\n  repeat 3\n   run 5s\n   fork c\n    run 20s"
  patch = patching(tasks, killing(["a/c"], 10))
  expect patch.tally == Tally { at_start: 1, forked: 3, switched_later: 1, exited: 1, killed: 2 }
  expect patch.slowest.list().map(late => (late.departure.name, late.left_at / second))
    == [("exited", 35), ("switched", 15), ("killed", 10)]
}

test "a name stands for the children of every line that gives it" {
  tasks = "task a\n call read\n  fork c\n   run 1h\n  fork c\n   sleep 1h"
  expect patching(tasks, killing(["a/c"], 10)).tally.killed == 2
}

test "the kill comes after a nudge and the steps that it sets off" {
  plan = killing(["a"], 15, nudging)
  expect patching("task a\n call read\n  sleep 1h", plan).tally.switched_later == 1
  expect patching("task a\n call read\n  sleep 1h\n  block 5s", plan).end == 20 * second
}

test "the kill comes before a reversal or the limit at its instant, and not at all after one" {
  plan = each(Plan { limit: 20 * second }, Plan { ..nudging, reverse_after: 20 * second })
  tasks = "task a\n call read\n  run 1h"
  expect patching(tasks, killing(["a"], 20, plan)).is_released
  expect patching(tasks, killing(["a"], 21, plan)).holdouts[0].clock == 3600 * second
}

test "a reversal has no kill" {
  plan = killing(["a"], each(10, 25), Plan { ..nudging, reverse_after: 20 * second })
  outcome = rehearse(program_of(graph + stuck + "task a\n run 1s\n call read\n  run 50s"), plan)
  expect outcome.reversal?.end == 51 * second and outcome.reversal?.tally.killed == 0
}

test "a delay that the kill cuts short counts up to the kill, so an earlier one may be the longest" {
  tasks = "task a\n call read\n  block 4s\n  run 1h"
  for (kill_at, activity, length) in [(8, Activity.block, 4), (9, Activity.run, 5)] {
    longest = patching(tasks, killing(["a"], kill_at)).slowest.list()[0].longest
    expect longest.spend.activity == activity and longest.length == length * second
  }
}

test "skipping a loop doesn't skip the kill" {
  tasks = "task a\n call read\n  repeat forever\n   run 3us\n   block 4us"
  expect patching(tasks, killing(["a"], 1)).end == second          // 1us into a pass.
  expect patching(tasks, killing(["a"], 4)).end == 4 * second + 3  // 4us into one.
}

fn is_trapped(steps: Str, plan: Plan) -> Bool {
  patching("task a\n{steps}", plan).holdouts[0].is_trapped(plan.has_nudges())
}

test "a holdout is trapped by an endless wait, or an endless loop inside a replaced routine" {
  expect is_trapped(" call read\n  block forever", nudging)
  expect is_trapped(" call read\n  repeat forever\n   sleep 1h", nudging)
  expect is_trapped(" call read\n  sleep forever", Plan { limit: second })
  expect not is_trapped(" call read\n  sleep forever", Plan { ..nudging, limit: second })
  expect not is_trapped(" call sys\n  repeat forever\n   call read\n    block 1h", nudging)
  expect not is_trapped(" call read\n  repeat 1000\n   block 1h", nudging)
}

test "an endless loop traps a holdout from anywhere inside its outermost replaced routine" {
  steps = each(
    " call read\n  repeat forever\n   repeat 3\n    block 1h",
    " call read\n  call wait\n   repeat forever\n    block 1h",
    " call read\n  repeat forever\n   call read\n    block 1h",
    " repeat forever\n  call read\n   repeat forever\n    block 1h",
  )
  expect is_trapped(steps, nudging)
}

test "an endless step doesn't trap a holdout that has yet to reach it" {
  endless_step = each("block forever", "repeat forever\n   run 1s")
  expect not is_trapped(" call read\n  block 1h\n  {endless_step}", nudging)
}

test "a child isn't trapped by its parent's loop" {
  tasks = "task a\n call read\n  repeat forever\n   fork c\n    block 1h\n   block 1h"
  expect patching(tasks, nudging).holdouts.map(held => held.is_trapped(true)) == [true, false]
}

const year = 365 * 24 * 3600 * second

test "a long loop is skipped over, and still ends at the exact time" {
  tasks = "task a\n call read\n  repeat 1000000\n   repeat 1000000\n    run 3us\n   block 1us"
  expect patching(tasks, Plan { limit: year }).end == 3_000_001_000_000

  spinning = "task a\n repeat forever\n  call read\n   run 7us"
  expect patching(spinning, Plan { patch_at: year, limit: second }).end == (year / 7 + 1) * 7

  timeless = "task a\n call read\n  repeat 9223372036854775807\n   call wait\n  run 1s"
  expect patching(timeless).end == second
}

test "calls that take no time aren't followed one by one" {
  var code = "replace f0\n"
  for id in 0..60 {
    code.add("routine f{id} calls f{id + 1}\n call f{id + 1}\n call f{id + 1}\n")
  }

  expect patching(code + "task a\n call f0\n  run 1s").end == second
}

// Code in which there are far too many ways down from w0 to w100 to follow. It takes no time on one
// version, and may on the other.
fn web_of_calls(edit rng: Rng, timeless_on: Version) -> Text {
  var code = ""
  for id in 0..99 {
    for keyword in ["routine", "replace"].first_items(rng.between(1, 2)) {
      code.add("{keyword} w{id} calls w{id + 1} w{id + 2}\n")
      for _ in 0..rng.between(2, 3) {
        if rng.chance(0.3) { code.add(" repeat {rng.between(1, 1 << 60)}\n ") }
        code.add(" call w{id + rng.between(1, 2)}\n")
      }
    }
  }

  other = if timeless_on == :old {
    "routine w100\nreplace w100"
  } else {
    "replace w100\nroutine w100"
  }

  code + if rng.chance(0.5) { "{other}\n run 1s\n" } else { "" }
}

test "code that takes no time holds up neither a task nor the rehearsal, on either version" {
  var rng = random.new(each(0..50))
  top = "routine top calls w0\nreplace top\n"
  steps = " call top\n  call w0\n  block 30s\n  call w0\n"
  expect patching(top + web_of_calls(edit rng, :old) + "task a\n{steps}").end == 30 * second

  switched = top + web_of_calls(edit rng, :new) + "task a\n run 1s\n{steps}"
  expect reversing(stuck + switched).reversal?.end == 31 * second
}

test "skipping a loop loses no nudge" {
  // Each nudge lands inside a sleep, since 15s isn't a multiple of 13us.
  patch = patching("task a\n call read\n  repeat forever\n   sleep 13us", nudging)
  expect patch.tally.nudges == 4 and patch.holdouts[0].clock == 60 * second + 13
}

test "the longest times that can be given don't overflow" {
  most = 1 << 60
  plan = Plan { patch_at: most, limit: most, nudge_every: most, reverse_after: most }
  looping = "task a\n repeat forever\n  call read\n   {each("sleep", "block")} {most}us"
  outcome = rehearse(program_of(graph + stuck + looping), plan)
  expect outcome.reversal?.end == 3 * most
}

test "the latest kill that can be given doesn't overflow" {
  most = 1 << 60
  plan = Plan { patch_at: most, limit: most, nudge_every: most, kill: Kill(["a"], most) }
  looping = "task a\n call read\n  repeat forever\n   {each("sleep", "run")} {most}us"
  expect patching(looping, plan).end == 2 * most
}
