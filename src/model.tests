// A plain model, written from README.md. All the tasks move together, a microsecond at a time. It
// has no instructions, masks or counts of users, and shares no code with the real rehearsal.
import random
import ./helpers { program_of }
import ./program { Program, endless }
import ./rehearsal { Plan, Tally, Transition }
import ./worlds { Line, Step, World, random_world }

// `again` is what's left of a loop that has begun.
type Work = step(Step) | again(Int?, List<Step>) | leave

type Process {
  name: Text,
  forked_at: Int?,
  version: Text,
  stack: List<(Int, Text)> = [],  // Each routine, with its version, or "" if it isn't replaced.
  to_do: List<Work> = [],         // The next is last.
  doing: Text = "",
  line: Line = 0,
  wakes_at: Int? = 0,
  is_alive: Bool = true,
  nudges: Int = 0,
  spent: Int = 0,  // How much of this transition has gone on what it's doing now.
  longest: (Int, Text) = (0, ""),
}

// What's compared with the real rehearsal.
data Summary {
  end: Int,
  is_released: Bool,
  tally: Tally,
  latecomers: List<Text>,
  holdouts: List<Text>,
}

type Model {
  world: World,
  processes: List<Process>,
  now: Int = 0,
  target: Text? = none,
  tally: Tally = Tally {},
  latecomers: List<Text> = [],
}

fn Process.schedule(edit self, steps: [Step]) {
  for step in reverse steps { @to_do.push(:step(step)) }
}

// Whether it's already in an endless wait or loop inside a replaced routine, as NOTES.md puts it.
fn Process.is_trapped(self, is_nudged: Bool) -> Bool {
  if @wakes_at is none and not (@doing == "sleep" and is_nudged) { return true }
  var depth = @stack.size
  for work in reverse @to_do {
    if work is :leave { depth -= 1 }
    if work is :again(none, _) { return @stack[..depth].any(frame => frame.1 != "") }
  }

  false
}

fn Model.is_pending(self, process: Process) -> Bool {
  process.is_alive and @target is some(target) and process.version != target
}

fn Model.switch_if_safe(edit self, index: Int) -> Bool {
  process = @processes[index]
  if not @is_pending(process) or process.stack.any(frame => frame.1 != "") { return false }
  @processes[index].version = if process.version == "old" { "new" } else { "old" }
  true
}

fn Model.take_step(edit self, index: Int) {
  is_pending = @is_pending(@processes[index])
  edit process = @processes[index]
  match process.to_do.pop() {
    none => {
      process.is_alive = false
      @tally.exited += Int(is_pending)
    }
    some(:leave) => _ = process.stack.pop()
    some(:step(:unwind)) => process.stack.clear()
    some(:step(:call(id, inner))) => {
      version: Text = if @world.new_code.has(id) { process.version } else { "" }
      process.stack.push((id, version))
      process.to_do.push(:leave)
      process.schedule(inner)
      process.schedule(if version == "new" { @world.new_code[id] } else { @world.old_code[id] })
    }
    some(:step(:spend(word, length, line))) => {
      process.doing = word
      process.line = line
      process.spent = 0
      process.wakes_at = length.map(micros => @now + micros)
    }
    some(:step(:repeat(count, body))) | some(:again(count, body)) => {
      if count != 1 {
        process.to_do.push(:again(count.map(left => left - 1), body))
      }

      process.schedule(body)
    }
    some(:step(:fork(name, body, _))) => {
      var child = Process {
        ..process,
        name: "{process.name}/{name}",
        forked_at: @now,
        to_do: [],
        nudges: 0,
        longest: (0, ""),
      }

      child.schedule(body)
      @processes.push(child)
      @tally.forked += Int(is_pending)
    }
  }

  if @switch_if_safe(index) { @tally.switched_later += 1 }

  after = @processes[index]
  if is_pending and not @is_pending(after) and after.longest.0 > 0 {
    @latecomers.push(
      "{after.name} {after.forked_at else -1} {@now} {not after.is_alive} {after.nudges} {after.longest}"
    )
  }
}

fn Model.tick(edit self) {
  @now += 1
  for edit process in @processes {
    process.spent += 1
    if process.spent > process.longest.0 and process.stack.last() is some(frame) {
      process.longest = (process.spent, "{process.doing} r{frame.0} {process.line}")
    }
  }
}

fn Model.take_due_steps(edit self) {
  var index = 0
  while index < @processes.size {
    while @processes[index].is_alive and @processes[index].wakes_at == @now { @take_step(index) }
    index += 1
  }

  @processes.retain(process => process.is_alive)
}

fn Model.nudge(edit self) {
  for index in 0..@processes.size {
    if @is_pending(@processes[index]) and @processes[index].doing == "sleep" {
      @processes[index].wakes_at = @now
      @processes[index].nudges += 1
      @tally.nudges += 1
    }
  }

  @take_due_steps()
}

fn Model.transition(edit self, target: Str, limit: Int, nudge_every: Int?) -> Summary {
  start = @now
  @target = target
  @latecomers.clear()
  for edit process in @processes {
    (process.nudges, process.spent, process.longest) = (0, 0, (0, ""))
  }

  @tally = Tally { at_start: @processes.count(process => process.version != target) }
  for index in 0..@processes.size {
    if @switch_if_safe(index) { @tally.switched_at_once += 1 }
  }

  while @now < start + limit and @processes.any(process => process.version != target) {
    @tick()
    @take_due_steps()
    if nudge_every is some(period) and (@now - start) % period == 0 { @nudge() }
  }

  holdouts = @processes.filter(process => process.version != target).map(process => {
    "{process.name} {process.forked_at else -1} {process.doing} {process.line} {process.wakes_at else -1} {process.stack}"
      + if process.is_trapped(nudge_every is not none) { " trapped" } else { "" }
  })

  Summary {
    end: @now,
    is_released: holdouts.is_empty(),
    tally: @tally,
    latecomers: @latecomers.sorted(),
    holdouts: holdouts.sorted(),
  }
}

fn modeled(world: World, plan: Plan) -> List<Summary> {
  var model = Model { world, processes: [] }
  for index, script in world.tasks {
    var process = Process { name: "t{index}", forked_at: none, version: "old" }
    process.schedule(script)
    model.processes.push(process)
  }

  for now in 0..=plan.patch_at {
    model.now = now
    model.take_due_steps()
  }

  patch = model.transition("new", plan.reverse_after else plan.limit, plan.nudge_every)
  if patch.is_released or plan.reverse_after is none { return [patch] }
  [patch, model.transition("old", plan.limit, plan.nudge_every)]
}

fn summarize(compiled: Program, plan: Plan, real: Transition) -> Summary {
  latecomers = real.slowest.list().map(late => {
    name = compiled.scripts[late.script].name
    spend = late.longest.spend
    line = compiled.places[spend.address].line
    longest = (late.longest.length, "{spend.activity.name} r{late.longest.routine} {line}")
    "{name} {late.forked_at else -1} {late.left_at} {late.has_exited} {late.nudges} {longest}"
  })

  holdouts = real.holdouts.map(held => {
    name = compiled.scripts[held.script].name
    spend = held.last_spend else panic("a holdout is doing something")
    doing = "{spend.activity.name} {compiled.places[spend.address].line}"
    wakes_at = if held.clock == endless { -1 } else { held.clock }
    stack = held.stack.frames.map(frame => (Int(frame.routine), "{frame.version?.name else ""}"))
    "{name} {held.forked_at else -1} {doing} {wakes_at} {stack}"
      + if held.is_trapped(plan.has_nudges()) { " trapped" } else { "" }
  })

  Summary {
    end: real.end,
    is_released: real.is_released,
    tally: real.tally,
    latecomers: latecomers.sorted(),
    holdouts: holdouts.sorted(),
  }
}

fn rehearsed(world: World, plan: Plan) -> List<Summary> {
  compiled = program_of(world.text())
  outcome = rehearsal.rehearse(compiled, plan)
  var summaries: List<Summary> = [summarize(compiled, plan, outcome.patch)]
  if outcome.reversal is some(reversal) { summaries.push(summarize(compiled, plan, reversal)) }
  summaries
}

fn random_plan(edit rng: random.Rng) -> Plan {
  limit = rng.below(50)
  Plan {
    patch_at: rng.below(25),
    limit,
    nudge_every: if rng.chance(0.3) { none } else { rng.between(1, 16) },
    reverse_after: if rng.chance(0.4) { none } else { rng.between(0, limit) },
    slowest: 1 << 30,
  }
}

test "a rehearsal agrees with the model" (seed: u32) {
  var rng = random.new(seed)
  world = random_world(edit rng)
  plan = random_plan(edit rng)
  expect rehearsed(world, plan) == modeled(world, plan)
}

test "the model's cases reach every kind of ending" {
  set_time_limit(120s)
  var seen = Map<Text, Int>()
  for seed in 0..10_000 {
    var rng = random.new(seed)
    world = random_world(edit rng)
    plan = random_plan(edit rng)
    summaries = modeled(world, plan)
    expect rehearsed(world, plan) == summaries
    for phase, summary in summaries {
      if not summary.is_released { seen.increment("{phase} held up") }
      if summary.is_released and summary.tally.switched_later > 0 {
        seen.increment("{phase} waited")
      }

      if summary.tally.nudges > 0 { seen.increment("{phase} nudged") }
      if summary.tally.forked > 0 { seen.increment("{phase} forked") }
      if summary.tally.exited > 0 { seen.increment("{phase} exited") }
      for holdout in summary.holdouts {
        seen.increment("{phase} {if holdout.ends_with("trapped") { "trapped" } else { "slow" }}")
      }
    }
  }

  expect seen.size == 14 and seen.all((_, count) => count >= 20)
}

// Checks that the trapped tasks of the last transition are still holdouts with a longer limit.
// Returns how many there were.
fn check_trapped(world: World, plan: Plan) -> Int {
  summaries = rehearsed(world, plan)
  phase = Int(plan.reverse_after is not none)
  if phase == summaries.size { return 0 }
  trapped = summaries[phase].holdouts.filter(holdout => holdout.ends_with("trapped"))
  if trapped.is_empty() { return 0 }

  later = modeled(world, Plan { ..plan, limit: plan.limit + 200 })[phase].holdouts
  for holdout in trapped {
    identity = "{holdout.words().list()[..2].join(" ")} "
    expect later.count(each => each.starts_with(identity))
      >= trapped.count(each => each.starts_with(identity))
  }

  trapped.size
}

test "a task that's called trapped is still a holdout much later, in the model" {
  set_time_limit(120s)
  var in_patches = 0, in_reversals = 0
  for seed in 0..1000 {
    var rng = random.new(seed)
    world = random_world(edit rng)
    plan = random_plan(edit rng)
    in_patches += check_trapped(world, Plan { ..plan, reverse_after: none })
    in_reversals += check_trapped(world, Plan { ..plan, reverse_after: plan.limit })
  }

  expect in_patches >= 200 and in_reversals >= 50
}
