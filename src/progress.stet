// Finds the routines that take no time, and refuses a program in which a task could run forever
// without any time passing.
import ./program { Address, Program, Version }

pub fn mark_and_check(edit program: Program) {
  for version in Version.all {
    for id in callees_first(program, version) {
      takes_time = check_loops(program, program.routines[id].entry_on(version), version)
      program.routines[id].takes_time[Int(version)] = takes_time
    }

    for script in program.scripts { _ = check_loops(program, script.entry, version) }
  }
}

// Code has no conditions, so a routine whose own code leads back to it would never return. A script
// can still nest a routine inside itself, since it says how deep.
fn callees_first(program: Program, version: Version) -> List<u32> {
  program.own_calls(version).reverse_toposort() catch cycle {
    first = program.routines[cycle.nodes[0]]
    names = cycle.nodes.map(id => program.routines[id].name).join(" > ")
    fail program.mistake(
      program.places[first.entry_on(version)],
      "the {version.name} code recurses without end: {names} > {first.name}",
    )
  }
}

type OpenLoop { address: Address, is_endless: Bool, spends_before: Int }

// Checks the loops of one routine or script, and returns whether it takes any time.
fn check_loops(program: Program, entry: Address, version: Version) -> Bool {
  var spends = 0, loops = List<OpenLoop>()
  program.each_instruction(entry, (address, instruction) => {
    match instruction {
      :spend(_, _) => spends += 1
      :enter(callee) => spends += Int(program.routines[callee].takes_time_on(version))
      :repeat(passes) => {
        loops.push(OpenLoop { address, is_endless: passes is none, spends_before: spends })
      }
      :again => {
        closed = loops.pop() else panic("each `again` closes a `repeat`")
        if closed.is_endless and spends == closed.spends_before {
          fail program.mistake(
            program.places[closed.address],
            "this repeats forever in no time, so it needs a run, sleep or block",
          )
        }
      }
      :resume | :leave | :fork(_, _) | :jump(_) | :unwind | :exit => {}
    }
  })

  spends > 0
}
