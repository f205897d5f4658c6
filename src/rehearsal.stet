// Rehearses a plan: runs a kernel up to the patch, applies the patch, and reverses it if need be.
import ./kernel { Kernel }
import ./outcome { Outcome }
import ./plan { Plan }
import ./program { Micros, Program, Span }
import ./scheduler { ChildFate, Phase, advance, has_run_from, transition }
import ./task { Task }

pub fn rehearse(program: Program, plan: Plan) -> Outcome {
  claim result.carries_out(plan)

  Unpatched.boot(program, plan.patch_at).rehearse(program, plan)
}

// A kernel that has run up to `now` with no patch. A rehearsal uses it up, so to go on to a later
// start, rehearse a copy.
pub type Unpatched { kernel: Kernel, pub readonly now: Span }
  claim @kernel.released is none and @kernel.horizon <= @now and has_run_from(@kernel, 0, @now)

pub fn Unpatched.boot(program: Program, until: Span) -> Unpatched {
  claim result.now == until

  var kernel = Kernel.boot(program)
  advance(edit kernel, program, until)
  Unpatched { kernel, now: until }
}

pub fn Unpatched.run_to(edit self, program: Program, until: Span) {
  proved require @now <= until
  claim @now == until

  advance(edit @kernel, program, until)
  @now = until
}

// Leaves out the tasks that are idle through this time, which would switch at once in any patch or
// reversal that starts by then. The top of window.stet says why.
pub fn Unpatched.leave_out_idle(edit self, time: Micros) {
  claim @now == old @now

  if not @kernel.tasks.any(task => task.is_idle_through(time)) { return }
  @kernel = @kernel.with_only(@now, task => not task.is_idle_through(time))
}

pub fn Unpatched.rehearse(take self, program: Program, plan: Plan) -> Outcome {
  proved require plan.patch_at == @now
  claim result.carries_out(plan)
  claim before Task.kill(victim, now) { plan.may_kill(program, victim, now) }

  var kernel = take @kernel
  child_fate: ChildFate = if reversal_needs_children(kernel, program, plan) {
    :run_on
  } else {
    :set_aside
  }

  patch = transition(edit kernel, program, Phase.patch(plan, child_fate))
  if patch.is_released or plan.reverse_after is none { return Outcome { patch } }

  // The tasks that were left where they switched now have to catch up.
  advance(edit kernel, program, plan.patch_deadline())
  Outcome { patch, reversal: transition(edit kernel, program, Phase.reversal(plan)) }
}

// Whether a task that holds up the patch may fork, and the patch will be reversed. To find that out
// in advance, it's tried on a copy of just the tasks that hold it up, which are all that decide it.
fn reversal_needs_children(kernel: Kernel, program: Program, plan: Plan) -> Bool {
  proved require kernel.horizon <= plan.patch_at
  proved require has_run_from(kernel, 0, plan.patch_at)
  claim before Task.kill(victim, now) { plan.may_kill(program, victim, now) }

  if plan.reverse_after is none { return false }
  may_fork =
    kernel.tasks.any(task => not task.stack.is_safe() and program.scripts[task.script].has_fork)
  if not may_fork { return false }

  var holding_up = kernel.with_only(plan.patch_at, task => not task.stack.is_safe())
  not transition(edit holding_up, program, Phase.patch(plan, :set_aside)).is_released
}
