// A bystander is a task that will spend no more time in a replaced routine, and won't fork one that
// does. It can't hold anything up or be killed, so it only shows in a report's counts. The top of
// window.stet says how a window uses that.
import ./program { Address, Instruction, Program, endless }

// What some code does. Code that hangs never ends, but doesn't hold anything up.
type Effect = may_hold_up | hangs | passes

// The same program, but a task exits once it's a bystander, and isn't forked if it would be born as
// one. Everything keeps its address.
pub fn leave_out(program: Program) -> Program {
  var outlook = Outlook {
    is_inside: steps_inside_patch(program),
    routines: List.filled(program.routines.size, Effect.may_hold_up),
    scripts: List.filled(program.scripts.size, Effect.may_hold_up),
  }

  // Callees come first. A routine that isn't replaced has the same code on both versions.
  // allow(slow-guard): it makes one pass over the routines, once in each window.
  for id in program.own_calls(:old).postorder(List.filled_by(program.routines.size, each => each)) {
    routine = program.routines[id]
    if routine.replacement is none {
      outlook.routines[id] = overall_effect(outlook.reachable_steps(program, routine.entry))
    }
  }

  // Children come first, since a child's script is after its parent's.
  var trimmed = copy program
  for id, script in reverse program.scripts {
    steps = outlook.reachable_steps(program, script.entry)
    outlook.scripts[id] = overall_effect(steps)
    if bystander_from(steps) is some(address) { trimmed.code[address] = :exit }
  }

  for edit instruction in trimmed.code {
    if instruction is :fork(child, after) and outlook.scripts[child] != :may_hold_up {
      instruction = :jump(after)
    }
  }

  trimmed
}

// For each address, whether it's a script's step that's taken inside a replaced routine.
fn steps_inside_patch(program: Program) -> List<Bool> {
  var is_inside = List.filled(program.code.size, false)
  for script in program.scripts {
    // How many frames there are from the outermost replaced one on. Those that a child inherits
    // count as one, since it can only leave them all together.
    var depth = Int(is_inside[script.entry])
    program.each_instruction(script.entry, (address, instruction) => {
      is_inside[address] = depth > 0
      match instruction {
        :enter(id) => if depth > 0 or program.routines[id].replacement is not none { depth += 1 }
        :leave => if depth > 0 { depth -= 1 }
        :unwind => depth = 0
        :fork(child, _) => is_inside[program.scripts[child].entry] = depth > 0
        :resume | :spend(_, _) | :repeat(_) | :again | :jump(_) | :exit => {}
      }
    })
  }

  is_inside
}

// The effect of each routine's own code and of each script, as far as it's known.
type Outlook { is_inside: List<Bool>, routines: List<Effect>, scripts: List<Effect> }

type Step { address: Address, effect: Effect, is_in_loop: Bool }

// The steps of a routine or a script, up to and including the first that hangs.
fn Outlook.reachable_steps(self, program: Program, entry: Address) -> List<Step> {
  var steps = List<Step>()
  var are_endless = List<Bool>()  // It has an item for each loop that's open.
  program.each_instruction(entry, (address, instruction) => {
    if steps.last()?.effect == :hangs { return }
    is_in_loop = not are_endless.is_empty()
    effect: Effect = match instruction {
      :enter(_) | :spend(_, _) if @is_inside[address] => :may_hold_up
      :enter(id) => @routines[id]
      :spend(_, length) => if length == endless { :hangs } else { :passes }
      :fork(child, _) => if @scripts[child] == :may_hold_up { :may_hold_up } else { :passes }
      :repeat(passes) => {
        are_endless.push(passes is none)
        :passes
      }
      :again => if are_endless.pop() == true { :hangs } else { :passes }
      :resume | :leave | :unwind | :jump(_) | :exit => :passes
    }

    steps.push(Step { address, effect, is_in_loop })
  })

  steps
}

fn overall_effect(steps: [Step]) -> Effect {
  if steps.any(step => step.effect == :may_hold_up) { return :may_hold_up }
  if steps.any(step => step.effect == :hangs) { :hangs } else { :passes }
}

// Where a task becomes a bystander, if it does. That's after each step that may hold things up, and
// outside any loop, since a loop could take it back to one.
fn bystander_from(steps: [Step]) -> Address? {
  last_holding = steps.find_last_where(step => step.effect == :may_hold_up)
  rest = if last_holding is some(at) { steps[at + 1..] } else { steps }
  rest.first_where(step => not step.is_in_loop)?.address
}
