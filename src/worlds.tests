// Makes small random scenarios, as trees and as text. Times are a few microseconds, so that steps,
// nudges and deadlines often fall on the same instant.
import random { Rng }

pub type Step =
  | call(Int, List<Step>)
  | spend(Text, Int?)  // "run", "sleep" or "block", and none for forever
  | repeat(Int?, List<Step>)
  | fork(Text, List<Step>)
  | unwind

pub data World {
  old_code: List<List<Step>>,
  new_code: Map<Int, List<Step>>,
  tasks: List<List<Step>>,
}

const routine_count = 4

pub fn random_world(edit rng: Rng) -> World {
  var world = World { old_code: [], new_code: Map(), tasks: [] }
  for id in 0..routine_count {
    world.old_code.push(own_code(edit rng, id))
    if rng.chance(0.5) { world.new_code[id] = own_code(edit rng, id) }
  }

  for _ in 0..rng.between(1, 4) {
    script = steps(edit rng, rng.between(2, 4), 0, true)
    world.tasks.push(if rng.chance(0.5) { [endless_loop(edit rng, script)] } else { script })
  }

  world
}

// A routine's own code only calls later routines, so it never recurses.
fn own_code(edit rng: Rng, id: Int) -> List<Step> {
  if rng.chance(0.5) { [] } else { steps(edit rng, 1, id + 1, false) }
}

fn steps(edit rng: Rng, depth: Int, first_callee: Int, may_fork: Bool) -> List<Step> {
  var list = List<Step>()
  for _ in 0..rng.between(1, 3) {
    pick = rng.below(20)
    if depth == 0 or pick < 5 {
      list.push(spend(edit rng))
      continue
    }

    var inner = if rng.chance(0.1) {
      []
    } else {
      steps(edit rng, depth - 1, first_callee, may_fork)
    }

    if pick < 13 and first_callee < routine_count {
      list.push(:call(rng.between(first_callee, routine_count - 1), inner))
    } else if pick < 16 and may_fork {
      if rng.chance(0.5) { inner.insert(rng.between(0, inner.size), :unwind) }
      list.push(:fork("c{rng.below(1000)}", inner))
    } else if pick < 19 {
      list.push(:repeat(rng.between(1, if depth == 1 { 12 } else { 3 }), inner))
    } else {
      list.push(endless_loop(edit rng, inner))
    }
  }

  list
}

fn endless_loop(edit rng: Rng, body: [Step]) -> Step { :repeat(none, body + [spend(edit rng)]) }

fn spend(edit rng: Rng) -> Step {
  word = ["run", "sleep", "sleep", "block"][rng.below(4)]
  :spend(
    word,
    if rng.chance(0.04) {
      none
    } else {
      rng.between(1, if rng.chance(0.8) { 3 } else { 20 })
    },
  )
}

pub fn World.text(self) -> Text {
  var out = ""
  for id, code in @old_code {
    out.add("routine r{id} calls r0 r1 r2 r3\n{lines(code, " ")}")
  }

  for id, code in @new_code { out.add("replace r{id}\n{lines(code, " ")}") }
  for index, script in @tasks { out.add("task t{index}\n{lines(script, " ")}") }
  out
}

fn lines(list: [Step], indent: Str) -> Text {
  var out = ""
  for step in list {
    (line, inner): (Text, List<Step>) = match step {
      :call(id, body) => ("call r{id}", body)
      :spend(word, some(length)) => ("{word} {length}us", [])
      :spend(word, none) => ("{word} forever", [])
      :repeat(some(count), body) => ("repeat {count}", body)
      :repeat(none, body) => ("repeat forever", body)
      :fork(name, body) => ("fork {name}", body)
      :unwind => ("unwind", [])
    }

    out.add("{indent}{line}\n{lines(inner, "{indent} ")}")
  }

  out
}
