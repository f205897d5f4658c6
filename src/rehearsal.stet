// Rehearses a plan: runs a kernel up to the patch, applies the patch, and reverses it if need be.
import ./kernel { Kernel }
import ./outcome { Outcome }
import ./plan { Plan }
import ./program { Micros, Program, Span }
import ./scheduler { Phase, advance, has_run_from, transition }
import ./task { Task }

pub fn rehearse(program: Program, plan: Plan) -> Outcome {
  claim result.carries_out(plan)

  Unpatched.boot(program, plan.patch_at).rehearse(program, plan)
}

// A kernel that has run up to `now` with no patch. A rehearsal uses it up, so to go on to a later
// start, rehearse a copy.
pub type Unpatched { kernel: Kernel, pub readonly now: Span }
  claim @kernel.released is none and @kernel.horizon <= @now and has_run_from(@kernel, 0, @now)

pub fn Unpatched.boot(program: Program, until: Span) -> Unpatched {
  claim result.now == until

  var kernel = Kernel.boot(program)
  advance(edit kernel, program, until)
  Unpatched { kernel, now: until }
}

pub fn Unpatched.run_to(edit self, program: Program, until: Span) {
  proved require @now <= until
  claim @now == until

  advance(edit @kernel, program, until)
  @now = until
}

// Leaves out the tasks that wait outside the replaced routines until after `last`. They'd switch at
// once in any patch or reversal that starts by then.
pub fn Unpatched.leave_out_idle(edit self, last: Micros) {
  claim @now == old @now

  if not @kernel.tasks.any(task => task.is_idle_through(last)) { return }
  @kernel = @kernel.with_only(@now, task => not task.is_idle_through(last))
}

pub fn Unpatched.rehearse(take self, program: Program, plan: Plan) -> Outcome {
  proved require plan.patch_at == @now
  claim result.carries_out(plan)

  // Only a named task is killed, on time, and only if it's holding up the patch at that instant.
  claim before Task.kill(victim, now) {
    plan.kill is some(kill)
      and kill.has_name_of(program, victim)
      and now == plan.patch_at + kill.after
      and kill.after <= (plan.reverse_after else plan.limit)
      and victim.holds_up(:new)
      and victim.is_waiting_at(now)
  }

  var kernel = take @kernel
  var forward = Phase {
    target: :new,
    start: plan.patch_at,
    deadline: plan.patch_at + (plan.reverse_after else plan.limit),
    nudge_every: plan.nudge_every,
    kill: plan.kill,
    slowest: plan.slowest,
  }

  // Looking ahead takes time, and only makes a difference to the children of a pending task.
  if plan.reverse_after is not none {
    may_fork =
      kernel.tasks.any(task => not task.stack.is_safe() and program.scripts[task.script].has_fork)
    forward.is_last = may_fork and will_finish(kernel, program, forward)
  }

  patch = transition(edit kernel, program, forward)
  if patch.is_released or plan.reverse_after is none { return Outcome { patch } }

  // The tasks that were left where they switched now have to catch up.
  advance(edit kernel, program, forward.deadline)
  backward = Phase {
    ..forward,
    target: :old,
    start: forward.deadline,
    deadline: forward.deadline + plan.limit,
    kill: none,
    is_last: true,
  }

  Outcome { patch, reversal: transition(edit kernel, program, backward) }
}

// Tries a transition on a copy of just the tasks that hold it up, which are all that decide it.
fn will_finish(kernel: Kernel, program: Program, phase: Phase) -> Bool {
  proved require kernel.horizon <= phase.start <= phase.deadline
  proved require has_run_from(kernel, 0, phase.start)
  claim before Task.kill(victim, now) { phase.may_kill(program, victim, now) }

  var holding_up = kernel.with_only(phase.start, task => not task.stack.is_safe())
  transition(edit holding_up, program, phase).is_released
}
