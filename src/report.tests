// Compares whole reports with the model's, on random scenarios.
import random
import time
import ./compile { Source }
import ./helpers { program_of }
import ./model { Summary, modeled }
import ./model_report { expected_report }
import ./model_window { expected_window_report, modeled_starts, worst_of }
import ./rehearsal { Unpatched }
import ./window { Window }
import ./worlds { World, random_plan, random_world }

// Checks the report with every latecomer, and with just a few. Returns the model's results.
fn compare(world: World, plan: Plan) -> List<Summary> {
  compiled = program_of(world.text())
  summaries = modeled(world, plan)
  for slowest in [1 << 30, plan.slowest] {
    listing = Plan { ..plan, slowest }
    printed = render(compiled, listing, rehearsal.rehearse(compiled, listing))
    expect printed == expected_report(world, listing, summaries, printed)
  }

  summaries
}

test "a rehearsal agrees with the model" (seed: u32) {
  var rng = random.new(seed)
  world = random_world(edit rng)
  _ = compare(world, random_plan(edit rng))
}

test "the model's cases reach every kind of ending" {
  set_time_limit(120s)
  var seen = Map<Text, Int>()
  for seed in 0..10_000 {
    var rng = random.new(seed)
    world = random_world(edit rng)
    plan = random_plan(edit rng)
    for phase, summary in compare(world, plan) {
      for kind in kinds_of(plan, summary) { seen.increment("{phase} {kind}") }
    }
  }

  expect seen.size == 18 and seen.all((_, count) => count >= 20)
}

fn kinds_of(plan: Plan, summary: Summary) -> List<Text> {
  var kinds = List<Text>()
  if not summary.is_released { kinds.push("held up") }
  if summary.is_released and summary.tally.switched_later > 0 { kinds.push("waited") }
  if summary.tally.nudges > 0 { kinds.push("nudged") }
  if summary.tally.forked > 0 { kinds.push("forked") }
  if summary.tally.exited > 0 { kinds.push("exited") }
  if 0 < plan.slowest < summary.latecomers.size { kinds.push("cut short") }
  for held in summary.holdouts {
    kinds.push_unique(if held.is_trapped(plan.has_nudges()) { "trapped" } else { "slow" })
  }

  for _, tied in summary.latecomers.group_by(late => (late.left_at, late.written_at)) {
    if tied.any(late => late.forked_at != tied[0].forked_at) { kinds.push_unique("tied") }
  }

  kinds
}

test "a kernel that's run on from one start to the next gives each the model's whole report" {
  set_time_limit(120s)
  for seed in 0..1000 {
    var rng = random.new(seed)
    world = random_world(edit rng)
    compiled = program_of(world.text())
    var plan = Plan { ..random_plan(edit rng), slowest: 1 << 30 }
    var unpatched = Unpatched.boot(compiled, plan.patch_at)
    for _ in 0..4 {
      plan.patch_at += rng.below(12)
      unpatched.run_to(compiled, plan.patch_at)
      printed = render(compiled, plan, unpatched.rehearse(compiled, plan))
      expect printed == expected_report(world, plan, modeled(world, plan), printed)
    }
  }
}

test "a window's report agrees with the model, which tries each start alone" {
  set_time_limit(120s)
  var seen = Map<Text, Int>()
  for seed in 0..2000 {
    var rng = random.new(seed)
    world = random_world(edit rng)
    plan = random_plan(edit rng)
    span = Window { length: rng.below(25), step: rng.between(1, 6) }
    compiled = program_of(world.text())
    survey = window.survey(compiled, plan, span)
    worst = Plan { ..plan, patch_at: survey.worst.start }
    printed = render_survey(survey) + render(compiled, worst, rehearsal.rehearse(compiled, worst))
    starts = modeled_starts(world, plan, span.length, span.step)
    expect printed == expected_window_report(world, starts, printed)

    if worst.patch_at > plan.patch_at { seen.increment(worst_of(starts).outcome) }
    if survey.stretches.size > 2 { seen.increment("changeable") }
    if survey.holding_reversal.list().size > 1 { seen.increment("several hold up the reversal") }
  }

  expect seen.size == 6 and seen.all((_, count) => count >= 20)
}

// Checks that the trapped tasks of the last transition are still holdouts with a longer limit.
// Returns how many there were.
fn check_trapped(world: World, plan: Plan) -> Int {
  summaries = compare(world, plan)
  phase = Int(plan.reverse_after is not none)
  if phase == summaries.size { return 0 }
  trapped = summaries[phase].holdouts
    .filter(held => held.is_trapped(plan.has_nudges()))
    .map(held => (held.written_at, held.forked_at))
  if trapped.is_empty() { return 0 }

  later = modeled(world, Plan { ..plan, limit: plan.limit + 200 })[phase].holdouts
  for identity in trapped {
    expect later.count(held => (held.written_at, held.forked_at) == identity)
      >= trapped.count(each => each == identity)
  }

  trapped.size
}

test "a task that's called trapped is still a holdout much later, in the model" {
  set_time_limit(120s)
  var in_patches = 0, in_reversals = 0
  for seed in 0..1000 {
    var rng = random.new(seed)
    world = random_world(edit rng)
    plan = random_plan(edit rng)
    in_patches += check_trapped(world, Plan { ..plan, reverse_after: none })
    in_reversals += check_trapped(world, Plan { ..plan, reverse_after: plan.limit })
  }

  expect in_patches >= 200 and in_reversals >= 50
}

// The model's times are too short to need the larger units.
test "a time that's shown reads back exactly" (seconds: u32, micros: u32) {
  length = each(0, Int(seconds)) * 1_000_000 + Int(micros) % 1_000_000
  expect time.parse_duration(show(length))?.micros() == length
}

test "a file's name can't add a line to the report, or control the terminal" {
  name = "a\nThe patch finishes in 1s.\u{1b}[8m"
  text = "routine r\nreplace r\ntask a\n call r\n  run 1us\ntask b\n call r\n  block forever"
  compiled = compile.compile([Source { name, text }])
  plan = Plan { limit: 1 }
  printed = render(compiled, plan, rehearsal.rehearse(compiled, plan))
  shown = "a\u{fffd}The patch finishes in 1s.\u{fffd}[8m"
  expect printed.contains("running for 1us in r ({shown}:5)\n")
  expect printed.contains("b: blocked forever ({shown}:8), will never switch\n")
}
