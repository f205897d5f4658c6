// What a rehearsal is asked to do.
import ./nudge { Period }
import ./program { Length, Micros, Program, Span }
import ./task { Task }

// Which tasks may be killed, and how long after the patch starts. Every start of a window shares
// the names.
pub data Kill { names: Frozen<Set<Text>>, after: Length }

pub fn Kill.new(names: [Text], after: Length) -> Kill {
  Kill { names: Frozen.of(Set.of(names)), after }
}

pub fn Kill.is_for(self, program: Program, task: Task) -> Bool {
  @names.has(program.scripts[task.script].name)
}

// The same for claims, which is written apart so that it checks it.
pub spec fn Kill.has_name_of(self, program: Program, task: Task) -> Bool {
  program.scripts.get(task.script) is some(script) and @names.has(script.name)
}

pub data Plan {
  patch_at: Span = 0,
  limit: Span,
  nudge_every: Period? = none,
  reverse_after: Span? = none,
  kill: Kill? = none,
  slowest: Size = 10,  // How many latecomers to keep.
}

pub fn Plan.has_nudges(self) -> Bool { @nudge_every is not none }

// When the patch is given up, and any reversal starts.
pub fn Plan.patch_deadline(self) -> Micros { @patch_at + (@reverse_after else @limit) }

// Only a named task is killed, on time, and only if it's holding up the patch at that instant.
pub spec fn Plan.may_kill(self, program: Program, victim: Task, now: Micros) -> Bool {
  @kill is some(kill)
    and kill.has_name_of(program, victim)
    and now == @patch_at + kill.after
    and kill.after <= (@reverse_after else @limit)
    and victim.holds_up(:new)
    and victim.is_waiting_at(now)
}
