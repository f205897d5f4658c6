// A plain model, written from README.md. All the tasks move together, a microsecond at a time. It
// has no instructions, masks or counts of users, and shares no code with the real rehearsal.
// report.tests compares the two.
import ./outcome { Tally }
import ./plan { Kill, Plan }
import ./worlds { Line, Step, World }

// `again` is what's left of a loop that has begun.
pub type Work = step(Step) | again(Int?, List<Step>) | leave

pub data Wait { length: Int = 0, doing: Text = "", routine: Int = 0, line: Line = 0 }

pub data Process {
  name: Text,
  written_at: (Int, Line),  // The number of its task, and the line of its `fork`, or 0.
  forked_at: Int?,
  version: Text,
  stack: List<(Int, Text)> = [],  // Each routine, with its version, or "" if it isn't replaced.
  to_do: List<Work> = [],         // The next is last.
  doing: Text = "",
  line: Line = 0,
  wakes_at: Int? = 0,
  is_alive: Bool = true,
  is_killed: Bool = false,
  awaits_kill: Bool = false,  // It's named, and the patch was given up before the kill came.
  nudges: Int = 0,
  spent: Int = 0,  // How much of this transition has gone on what it's doing now.
  longest: Wait = Wait {},
  left_at: Int = 0,
}

// What's compared with the real rehearsal.
pub data Summary {
  start: Int,
  end: Int,
  is_released: Bool,
  tally: Tally,
  latecomers: List<Process>,
  holdouts: List<Process>,
  killed_names: List<Text>,  // The name of each task that the kill took, whatever became of it.
}

type Model {
  world: World,
  processes: List<Process>,
  now: Int = 0,
  target: Text? = none,
  tally: Tally = Tally {},
  latecomers: List<Process> = [],
  killed_names: List<Text> = [],
}

fn Process.schedule(edit self, steps: [Step]) {
  for step in reverse steps { @to_do.push(:step(step)) }
}

// Whether it "will never switch": it's already in an endless wait or loop inside a replaced
// routine, which neither a nudge nor the kill would end.
pub fn Process.is_stuck(self, is_nudged: Bool) -> Bool {
  if @is_killed or @awaits_kill { return @wakes_at is none and @doing == "block" }
  if @wakes_at is none and not (@doing == "sleep" and is_nudged) { return true }
  var depth = @stack.size
  for work in reverse @to_do {
    if work is :leave { depth -= 1 }
    if work is :again(none, _) { return @stack[..depth].any(frame => frame.1 != "") }
  }

  false
}

fn Model.is_pending(self, process: Process) -> Bool {
  process.is_alive and @target is some(target) and process.version != target
}

fn Model.switch_if_safe(edit self, index: Int) -> Bool {
  process = @processes[index]
  if not @is_pending(process) or process.stack.any(frame => frame.1 != "") { return false }
  @processes[index].version = if process.version == "old" { "new" } else { "old" }
  true
}

fn Model.take_step(edit self, index: Int) {
  is_pending = @is_pending(@processes[index])
  edit process = @processes[index]
  if process.is_killed { process.to_do.clear() }
  match process.to_do.pop() {
    none => {
      process.is_alive = false
      if process.is_killed {
        @tally.killed += Int(is_pending)
      } else {
        @tally.exited += Int(is_pending)
      }
    }
    some(:leave) => _ = process.stack.pop()
    some(:step(:unwind)) => process.stack.clear()
    some(:step(:call(id, inner))) => {
      version: Text = if @world.new_code.has(id) { process.version } else { "" }
      process.stack.push((id, version))
      process.to_do.push(:leave)
      process.schedule(inner)
      process.schedule(if version == "new" { @world.new_code[id] } else { @world.old_code[id] })
    }
    some(:step(:spend(word, length, line))) => {
      process.doing = word
      process.line = line
      process.spent = 0
      process.wakes_at = length.map(micros => @now + micros)
    }
    some(:step(:repeat(count, body))) | some(:again(count, body)) => {
      if count != 1 {
        process.to_do.push(:again(count.map(left => left - 1), body))
      }

      process.schedule(body)
    }
    some(:step(:fork(name, body, line))) => {
      var child = Process {
        ..process,
        name: "{process.name}/{name}",
        written_at: (process.written_at.0, line),
        forked_at: @now,
        to_do: [],
        nudges: 0,
        longest: Wait {},
      }

      child.schedule(body)
      @processes.push(child)
      @tally.forked += Int(is_pending)
    }
  }

  if @switch_if_safe(index) { @tally.switched_later += 1 }

  after = @processes[index]
  if is_pending and not @is_pending(after) and after.longest.length > 0 {
    @latecomers.push(Process { ..after, left_at: @now })
  }
}

fn Model.tick(edit self) {
  @now += 1
  for edit process in @processes {
    process.spent += 1
    if process.spent > process.longest.length and process.stack.last() is some(frame) {
      process.longest = Wait {
        length: process.spent,
        doing: process.doing,
        routine: frame.0,
        line: process.line,
      }
    }
  }
}

fn Model.take_due_steps(edit self) {
  var index = 0
  while index < @processes.size {
    while @processes[index].is_alive and @processes[index].wakes_at == @now { @take_step(index) }
    index += 1
  }

  @processes.retain(process => process.is_alive)
}

fn Model.nudge(edit self) {
  for index in 0..@processes.size {
    if @is_pending(@processes[index]) and @processes[index].doing == "sleep" {
      @processes[index].wakes_at = @now
      @processes[index].nudges += 1
      @tally.nudges += 1
    }
  }

  @take_due_steps()
}

fn Model.kill(edit self, names: Set<Text>) {
  for edit process in @processes {
    if names.has(process.name) and process.version == "old" {
      process.is_killed = true
      @killed_names.push(process.name)
      if process.doing != "block" { process.wakes_at = @now }
    }
  }

  @take_due_steps()
}

fn Model.transition(edit self, target: Str, limit: Int, nudge_every: Int?, kill: Kill?) -> Summary {
  start = @now
  @target = target
  @latecomers.clear()
  @killed_names.clear()
  for edit process in @processes {
    (process.nudges, process.spent, process.longest) = (0, 0, Wait {})
  }

  @tally = Tally { at_start: @processes.count(process => process.version != target) }
  for index in 0..@processes.size {
    if @switch_if_safe(index) { @tally.switched_at_once += 1 }
  }

  while @now < start + limit and @processes.any(process => process.version != target) {
    @tick()
    @take_due_steps()
    if nudge_every is some(period) and (@now - start) % period == 0 { @nudge() }
    if kill is some(order) and @now == start + order.after { @kill(order.names.value) }
  }

  var holdouts = @processes.filter(process => process.version != target)
  if kill is some(order) and order.after > limit {
    for edit held in holdouts { held.awaits_kill = order.names.has(held.name) }
  }

  Summary {
    start,
    end: @now,
    is_released: holdouts.is_empty(),
    tally: @tally,
    latecomers: @latecomers,
    holdouts,
    killed_names: @killed_names,
  }
}

pub fn modeled(world: World, plan: Plan) -> List<Summary> {
  var model = Model { world, processes: [] }
  for index, script in world.tasks {
    var process = Process {
      name: "t{index}",
      written_at: (index, 0),
      forked_at: none,
      version: "old",
    }

    process.schedule(script)
    model.processes.push(process)
  }

  for now in 0..=plan.patch_at {
    model.now = now
    model.take_due_steps()
  }

  patch = model.transition("new", plan.reverse_after else plan.limit, plan.nudge_every, plan.kill)
  if patch.is_released or plan.reverse_after is none { return [patch] }
  [patch, model.transition("old", plan.limit, plan.nudge_every, none)]
}

// The replaced routines that no script leads to, on the old code.
pub fn unreached(world: World) -> List<Int> {
  var reached = Set<Int>()
  for script in world.tasks { reach(world, script, edit reached) }
  world.new_code.keys().filter(id => not reached.has(id))
}

fn reach(world: World, steps: [Step], edit reached: Set<Int>) {
  for step in steps {
    if step is :call(id, _) and reached.add(id) { reach(world, world.old_code[id], edit reached) }
    if step is :call(_, inner) | :repeat(_, inner) | :fork(_, inner, _) {
      reach(world, inner, edit reached)
    }
  }
}
