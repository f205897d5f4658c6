// Makes small random scenarios, as trees and as text. Times are a few microseconds, so that steps,
// nudges and deadlines often fall on the same instant.
import random { Rng }
import ./plan { Kill, Plan }
import ./window { Window }

// Where a step is in the scenario's text. It's 0 until that has been written.
pub type Line = Int

pub type Step =
  | call(Int, List<Step>)
  | spend(Text, Int?, Line)  // "run", "sleep" or "block", and none for forever
  | repeat(Int?, List<Step>)
  | fork(Text, List<Step>, Line)
  | unwind

pub data World {
  old_code: List<List<Step>>,
  new_code: Map<Int, List<Step>>,
  tasks: List<List<Step>>,
  lines: List<Text> = [],
}

const routine_count = 4

pub fn random_world(edit rng: Rng) -> World {
  var world = World { old_code: [], new_code: Map(), tasks: [] }
  for id in 0..routine_count {
    world.old_code.push(own_code(edit rng, id))
    if rng.chance(0.5) { world.new_code[id] = own_code(edit rng, id) }
  }

  for _ in 0..rng.between(1, 4) {
    script = steps(edit rng, rng.between(2, 4), 0, true)
    world.tasks.push(if rng.chance(0.5) { [endless_loop(edit rng, script)] } else { script })
  }

  world.write()
  world
}

// The same, but each task's steps go to a child that's started from inside a routine, and unwinds.
fn world_of_daemons(edit rng: Rng) -> World {
  var world = World { ..random_world(edit rng), lines: [] }
  for edit script in world.tasks {
    daemon = Step.fork("daemon", [Step.unwind] + script, 0)
    script = [spend(edit rng), :call(rng.below(routine_count), [spend(edit rng), daemon])]
  }

  world.write()
  world
}

// The same, but each task's steps go to children that it forks, every so often, inside a routine.
fn world_of_servers(edit rng: Rng) -> World {
  var world = World { ..random_world(edit rng), lines: [] }
  for edit script in world.tasks {
    serving = Step.repeat(rng.between(1, 4), [spend(edit rng), :fork("worker", script, 0)])
    script = [spend(edit rng), :call(rng.below(routine_count), [serving, spend(edit rng)])]
  }

  world.write()
  world
}

pub type Kind = plain | daemons | servers

// The world that a test draws, when its seeds take these kinds in turn.
pub fn world_for(edit rng: Rng, seed: Int, kinds: [Kind]) -> World {
  match kinds[seed % kinds.size] {
    :plain => random_world(edit rng)
    :daemons => world_of_daemons(edit rng)
    :servers => world_of_servers(edit rng)
  }
}

// Adds more children than could ever be followed, all over a world's scripts. None of them spends
// any time in a replaced routine, and forking them takes no time.
pub fn with_crowds(edit rng: Rng, world: World) -> World {
  var crowded = World { ..world, lines: [] }
  for edit script in crowded.tasks {
    script = among_crowds(edit rng, world, script) + [crowd(edit rng, world)]
  }

  crowded.tasks.push([crowd(edit rng, world)])
  crowded.write()
  crowded
}

fn among_crowds(edit rng: Rng, world: World, list: [Step]) -> List<Step> {
  var mixed = list.map(step => match step {
    :call(id, inner) => Step.call(id, among_crowds(edit rng, world, inner))
    :repeat(count, inner) => Step.repeat(count, among_crowds(edit rng, world, inner))
    :fork(name, inner, _) => Step.fork(name, among_crowds(edit rng, world, inner), 0)
    :spend(_, _, _) | :unwind => step
  })

  if rng.chance(0.3) {
    mixed.insert(rng.between(0, mixed.size), crowd(edit rng, world))
  }

  mixed
}

fn crowd(edit rng: Rng, world: World) -> Step {
  var life = steps(edit rng, 2, 0, true)
  if not is_clear_of_patch(world, life) {
    life.insert(
      0,
      if rng.chance(0.5) { endless_loop(edit rng, []) } else { :spend("sleep", none, 0) },
    )
  }

  :repeat(1 << 50, [:fork("crowd", [Step.unwind] + life, 0)])
}

fn is_clear_of_patch(world: World, list: [Step]) -> Bool {
  list.all(step => match step {
    :call(id, inner) =>
      not world.new_code.has(id) and is_clear_of_patch(world, world.old_code[id] + inner)
    :repeat(_, inner) | :fork(_, inner, _) => is_clear_of_patch(world, inner)
    :spend(_, _, _) | :unwind => true
  })
}

pub fn random_plan(edit rng: Rng) -> Plan {
  limit = rng.below(50)
  Plan {
    patch_at: rng.below(25),
    limit,
    nudge_every: if rng.chance(0.3) { none } else { rng.between(1, 16) },
    reverse_after: if rng.chance(0.4) { none } else { rng.between(0, limit) },
    slowest: rng.below(6),
  }
}

// A plan that kills some of a world's tasks, now and then after the patch has been given up.
pub fn plan_with_kill(edit rng: Rng, world: World) -> Plan {
  var known = List<Text>()
  for index, script in world.tasks { add_names(edit known, "t{index}", script) }
  var names: List<Text> = [known[rng.below(known.size)]]
  for name in known {
    if rng.chance(0.5) { names.push_unique(name) }
  }

  plan = random_plan(edit rng)
  after = rng.between(1, if rng.chance(0.5) { 6 } else { plan.limit + 5 })
  Plan { ..plan, kill: Kill(names, after) }
}

fn add_names(edit names: List<Text>, name: Str, list: [Step]) {
  names.push_unique(name)
  for step in list {
    if step is :call(_, inner) | :repeat(_, inner) { add_names(edit names, name, inner) }
    if step is :fork(child, inner, _) { add_names(edit names, "{name}/{child}", inner) }
  }
}

// The plan that a test draws, when it runs once with a kill and once without.
pub fn plan_for(edit rng: Rng, world: World, has_kill: Bool) -> Plan {
  if has_kill { plan_with_kill(edit rng, world) } else { random_plan(edit rng) }
}

pub fn random_window(edit rng: Rng) -> Window {
  Window { length: rng.below(25), step: rng.between(1, 6) }
}

// A routine's own code only calls later routines, so it never recurses.
fn own_code(edit rng: Rng, id: Int) -> List<Step> {
  if rng.chance(0.5) { [] } else { steps(edit rng, 1, id + 1, false) }
}

fn steps(edit rng: Rng, depth: Int, first_callee: Int, may_fork: Bool) -> List<Step> {
  var list = List<Step>()
  for _ in 0..rng.between(1, 3) {
    pick = rng.below(20)
    if depth == 0 or pick < 5 {
      list.push(spend(edit rng))
      continue
    }

    var inner = if rng.chance(0.1) {
      []
    } else {
      steps(edit rng, depth - 1, first_callee, may_fork)
    }

    if pick < 13 and first_callee < routine_count {
      list.push(:call(rng.between(first_callee, routine_count - 1), inner))
    } else if pick < 16 and may_fork {
      if rng.chance(0.5) { inner.insert(rng.between(0, inner.size), :unwind) }
      list.push(:fork("c{rng.below(1000)}", inner, 0))
    } else if pick < 19 {
      list.push(:repeat(rng.between(1, if depth == 1 { 12 } else { 3 }), inner))
    } else {
      list.push(endless_loop(edit rng, inner))
    }
  }

  list
}

fn endless_loop(edit rng: Rng, body: [Step]) -> Step { :repeat(none, body + [spend(edit rng)]) }

fn spend(edit rng: Rng) -> Step {
  word = ["run", "sleep", "sleep", "block"][rng.below(4)]
  :spend(
    word,
    if rng.chance(0.04) {
      none
    } else {
      rng.between(1, if rng.chance(0.8) { 3 } else { 20 })
    },
    0,
  )
}

pub fn World.text(self) -> Text { @lines.join("\n") }

fn World.write(edit self) {
  for id in 0..routine_count {
    @lines.push("routine r{id} calls r0 r1 r2 r3")
    @old_code[id] = written(@old_code[id], " ", edit @lines)
  }

  for id in @new_code.keys() {
    @lines.push("replace r{id}")
    @new_code[id] = written(@new_code[id], " ", edit @lines)
  }

  for index in 0..@tasks.size {
    @lines.push("task t{index}")
    @tasks[index] = written(@tasks[index], " ", edit @lines)
  }
}

// Adds the steps' lines, and returns the steps with their line numbers.
fn written(list: [Step], indent: Str, edit lines: List<Text>) -> List<Step> {
  deeper = "{indent} "
  list.map(step => {
    lines.push("{indent}{wording(step)}")
    line = lines.size
    match step {
      :call(id, body) => Step.call(id, written(body, deeper, edit lines))
      :spend(word, length, _) => Step.spend(word, length, line)
      :repeat(count, body) => Step.repeat(count, written(body, deeper, edit lines))
      :fork(name, body, _) => Step.fork(name, written(body, deeper, edit lines), line)
      :unwind => Step.unwind
    }
  })
}

fn wording(step: Step) -> Text {
  match step {
    :call(id, _) => "call r{id}"
    :spend(word, some(length), _) => "{word} {length}us"
    :spend(word, none, _) => "{word} forever"
    :repeat(some(count), _) => "repeat {count}"
    :repeat(none, _) => "repeat forever"
    :fork(name, _, _) => "fork {name}"
    :unwind => "unwind"
  }
}
