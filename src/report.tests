// Compares whole reports with the model's, on random scenarios.
import random
import time
import ./compile { Source }
import ./helpers { program_of }
import ./model { Summary, modeled }
import ./model_report { expected_report }
import ./model_window { expected_window_report, modeled_starts, worst_of }
import ./rehearsal { Unpatched }
import ./worlds {
  World, plan_for, plan_with_kill, random_plan, random_window, random_world, world_for,
}

// Checks the report with every latecomer, and with just a few. Returns the model's results.
fn compare(world: World, plan: Plan) -> List<Summary> {
  compiled = program_of(world.text())
  summaries = modeled(world, plan)
  for slowest in [1 << 30, plan.slowest] {
    listing = Plan { ..plan, slowest }
    printed = render(compiled, listing, rehearsal.rehearse(compiled, listing))
    expect printed == expected_report(world, listing, summaries, printed)
  }

  summaries
}

test "a rehearsal agrees with the model" (seed: u32) {
  var rng = random.new(seed)
  world = random_world(edit rng)
  _ = compare(world, random_plan(edit rng))
  _ = compare(world, plan_with_kill(edit rng, world))
}

test "the model's cases reach every kind of ending" {
  set_time_limit(120s)
  var seen = Map<Text, Int>()
  for seed in 0..10_000 {
    var rng = random.new(seed)
    world = random_world(edit rng)
    plan = random_plan(edit rng)
    for phase, summary in compare(world, plan) {
      for kind in kinds_of(plan, summary) { seen.increment("{phase} {kind}") }
    }
  }

  expect seen.size == 18 and seen.all((_, count) => count >= 20)
}

fn kinds_of(plan: Plan, summary: Summary) -> List<Text> {
  var kinds = List<Text>()
  if not summary.is_released { kinds.push("held up") }
  if summary.is_released and summary.tally.switched_later > 0 { kinds.push("waited") }
  if summary.tally.nudges > 0 { kinds.push("nudged") }
  if summary.tally.forked > 0 { kinds.push("forked") }
  if summary.tally.exited > 0 { kinds.push("exited") }
  if 0 < plan.slowest < summary.latecomers.size { kinds.push("cut short") }
  for held in summary.holdouts {
    kinds.push_unique(if held.is_stuck(plan.has_nudges()) { "stuck" } else { "slow" })
  }

  for _, tied in summary.latecomers.group_by(late => (late.left_at, late.written_at)) {
    if tied.any(late => late.forked_at != tied[0].forked_at) { kinds.push_unique("tied") }
  }

  kinds
}

test "a rehearsal with a kill agrees with the model, in cases of every kind" {
  set_time_limit(120s)
  var seen = Map<Text, Int>()
  for seed in 0..10_000 {
    var rng = random.new(seed)
    world = world_for(edit rng, seed, [:servers, :plain, :plain, :plain])
    plan = plan_with_kill(edit rng, world)
    summaries = compare(world, plan)
    for kind in kinds_of_kill(plan, summaries[0]) { seen.increment(kind) }
    if summaries.size == 2 and summaries[0].holdouts.any(held => held.is_killed) {
      seen.increment("still dying at the reversal")
    }
  }

  expect seen.size == 13 and seen.all((_, count) => count >= 20)
}

fn kinds_of_kill(plan: Plan, patch: Summary) -> Set<Text> {
  kill = plan.kill else panic("the plan has a kill")
  kill_at = patch.start + kill.after
  killed = patch.latecomers.filter(late => late.is_killed)
  var kinds = Set.of(killed.map(late => "died in a {late.doing}"))
  if patch.is_released and not killed.is_empty() { kinds.add("finished") }
  if patch.tally.killed > killed.size { kinds.add("forked and killed at one instant") }
  if killed.any(late => late.nudges > 0) { kinds.add("nudged first") }
  if not patch.is_released and killed.any(late => late.left_at == patch.end) {
    kinds.add("died at the limit")
  }

  for held in patch.holdouts.filter(each => kill.names.has(each.name)) {
    is_stuck = held.is_stuck(plan.has_nudges())
    if held.is_killed {
      kinds.add(if is_stuck { "can't die" } else { "yet to die" })
    }

    if held.awaits_kill {
      kinds.add(if is_stuck { "beyond a late kill" } else { "awaiting a late kill" })
    }

    if (held.forked_at else 0) > kill_at { kinds.add("forked after the kill") }
  }

  kinds
}

test "a kernel that's run on from one start to the next gives each the model's whole report" {
  set_time_limit(120s)
  has_kill = each(false, true)
  for seed in 0..1000 {
    var rng = random.new(seed)
    world = random_world(edit rng)
    compiled = program_of(world.text())
    var plan = Plan { ..plan_for(edit rng, world, has_kill), slowest: 1 << 30 }
    var unpatched = Unpatched.boot(compiled, plan.patch_at)
    for _ in 0..4 {
      plan.patch_at += rng.below(12)
      unpatched.run_to(compiled, plan.patch_at)
      printed = render(compiled, plan, unpatched.rehearse(compiled, plan))
      expect printed == expected_report(world, plan, modeled(world, plan), printed)
    }
  }
}

fn window_report(compiled: Program, plan: Plan, survey: Survey) -> Text {
  worst = Plan { ..plan, patch_at: survey.worst.start }
  render_survey(survey) + render(compiled, worst, rehearsal.rehearse(compiled, worst))
}

test "a window's report agrees with the model, which tries each start alone" {
  set_time_limit(120s)
  var seen = Map<Text, Int>()
  has_kill = each(false, true)
  for seed in 0..2000 {
    var rng = random.new(seed)
    world = random_world(edit rng)
    plan = plan_for(edit rng, world, has_kill)
    span = random_window(edit rng)
    compiled = program_of(world.text())
    survey = window.survey(compiled, plan, span)
    printed = window_report(compiled, plan, survey)
    starts = modeled_starts(world, plan, span)
    expect printed == expected_window_report(world, starts, printed)

    if survey.worst.start > plan.patch_at { seen.increment(worst_of(starts).outcome) }
    if survey.stretches.size > 2 { seen.increment("changeable") }
    if survey.holding_reversal.list().size > 1 { seen.increment("several hold up the reversal") }
  }

  expect seen.size == 6 and seen.all((_, count) => count >= 20)
}

// How many kills someone would find by reading a report.
fn count_shown_kills(printed: Str) -> Int {
  printed.lines().sum(line => {
    number = line.words().first()?.to_int()
    if line.ends_with(" killed") { return number else panic("a count starts its line") }
    if line.contains("killed but not yet dead") { number else 1 } else { 0 }
  })
}

test "no kill is hidden, in a window or in the report of any of its starts" {
  set_time_limit(120s)
  var seen = Map<Text, Int>()
  for seed in 0..1000 {
    var rng = random.new(seed)
    world = world_for(edit rng, seed, [:servers])
    plan = plan_with_kill(edit rng, world)
    span = random_window(edit rng)
    compiled = program_of(world.text())
    printed = window_report(compiled, plan, window.survey(compiled, plan, span))
    starts = modeled_starts(world, plan, span)
    expect printed == expected_window_report(world, starts, printed)

    for start in starts {
      killed_names = start.summaries[0].killed_names
      alone = render(compiled, start.plan, rehearsal.rehearse(compiled, start.plan))
      expect count_shown_kills(alone) == killed_names.size
      expect killed_names.all(name => printed.contains("\n    {name}: "))

      if not killed_names.is_empty() { seen.increment(start.outcome) }
      if Set.of(killed_names).size < killed_names.size { seen.increment("namesakes") }
      if killed_names.size > start.summaries[0].tally.killed { seen.increment("yet to die") }
      if killed_names.any(name => not worst_of(starts).summaries[0].killed_names.has(name)) {
        seen.increment("not at the worst start")
      }
    }
  }

  expect seen.size == 7 and seen.all((_, count) => count >= 20)
}

// A task that enters `gate` at one time, and at another forks a server that unwinds. The server's
// own steps can be added after it.
fn starting_server(enters_at: Int, forks_at: Int) -> Text {
  before: Text = if enters_at == 0 { "" } else { " run {enters_at}us\n" }
  "\nroutine gate\nreplace gate\ntask init\n{before} call gate\n  block {forks_at - enters_at}us\n"
    + "  fork server\n   unwind\n"
}

test "what a task does once it has switched costs nothing, unless a reversal follows" {
  var rng = random.new(each(0..1000))
  world = random_world(edit rng)
  plan = plan_for(edit rng, world, rng.chance(0.5))

  // The server is forked on the old code during the patch, or on the new during any reversal.
  is_in_patch = each(true, false)
  delay = rng.between(1, 10)
  quiet = world.text()
    + if is_in_patch {
      starting_server(0, plan.patch_at + delay)
    } else {
      starting_server(plan.patch_at + 1, plan.patch_at + 1 + (plan.reverse_after else 0) + delay)
    }

  outcome = rehearsal.rehearse(program_of(quiet), plan)
  if is_in_patch and outcome.reversal is not none { return }

  request = ["", "     call gate\n"][rng.below(2)]
  busy =
    program_of("{quiet}   run {rng.between(1, 5)}us\n   repeat {1 << 50}\n    fork c\n{request}")
  expect render(busy, plan, rehearsal.rehearse(busy, plan))
    == render(program_of(quiet), plan, outcome)
}

// Checks that the stuck tasks of the last transition are still holdouts with a longer limit.
// Returns how many there were.
fn check_stuck(world: World, plan: Plan) -> Int {
  summaries = compare(world, plan)
  phase = Int(plan.reverse_after is not none)
  if phase == summaries.size { return 0 }
  stuck = summaries[phase].holdouts
    .filter(held => held.is_stuck(plan.has_nudges()))
    .map(held => (held.written_at, held.forked_at))
  if stuck.is_empty() { return 0 }

  later = modeled(world, Plan { ..plan, limit: plan.limit + 200 })[phase].holdouts
  for identity in stuck {
    expect later.count(held => (held.written_at, held.forked_at) == identity)
      >= stuck.count(each => each == identity)
  }

  stuck.size
}

test "a task that's called stuck is still a holdout much later, in the model" {
  set_time_limit(120s)
  var in_patches = 0, in_reversals = 0
  has_kill = each(false, true)
  for seed in 0..2000 {
    var rng = random.new(seed)
    world = random_world(edit rng)
    plan = plan_for(edit rng, world, has_kill)
    in_patches += check_stuck(world, Plan { ..plan, reverse_after: none })
    in_reversals += check_stuck(world, Plan { ..plan, reverse_after: plan.limit })
  }

  expect in_patches >= 200 and in_reversals >= 50
}

// The model's times are too short to need the larger units.
test "a time that's shown reads back exactly" (seconds: u32, micros: u32) {
  length = each(0, Int(seconds)) * 1_000_000 + Int(micros) % 1_000_000
  expect time.parse_duration(show(length))?.micros() == length
}

test "a file's name can't add a line to the report, or control the terminal" {
  name = "a\nThe patch finishes in 1s.\u{1b}[8m"
  text = "routine r\nreplace r\ntask a\n call r\n  run 1us\ntask b\n call r\n  block forever"
  compiled = compile.compile([Source { name, text }])
  plan = Plan { limit: 1 }
  printed = render(compiled, plan, rehearsal.rehearse(compiled, plan))
  shown = "a\u{fffd}The patch finishes in 1s.\u{fffd}[8m"
  expect printed.contains("running for 1us in r ({shown}:5)\n")
  expect printed.contains("b: blocked forever ({shown}:8), will never switch\n")
}
