// Terms for proving that every task has its turn, although removals move tasks about in the table.
part of scheduler

// What running some tasks up to a time leaves alone, which includes the first `count` tasks.
spec fn keeps(before: Kernel, after: Kernel, count: Int, until: Micros) -> Bool {
  after.target == before.target
    and after.aimed_at == before.aimed_at
    and after.released == before.released
    and after.horizon <= max(before.horizon, until)
    and count <= min(before.tasks.size, after.tasks.size)
    and every at in 0..count { identical(after.tasks[at], before.tasks[at]) }
}

// Whether the tasks from index `first` on have taken all their steps that are due by `until`.
pub spec fn has_run_from(kernel: Kernel, first: Int, until: Micros) -> Bool {
  every at, each in kernel.tasks { at < first or each.clock > until }
}

// Whether a task needs no more turns in a transition.
spec fn is_settled(task: Task, target: Version, deadline: Micros) -> Bool {
  task.stack.version == target or is_held(task, target, deadline)
}

spec fn is_settled_from(kernel: Kernel, first: Int, deadline: Micros) -> Bool {
  every at, each in kernel.tasks { at < first or is_settled(each, kernel.target, deadline) }
}

// Whatever the deadline, if the tasks after `first` were settled, all those from it on now are.
spec fn stays_settled(before: Kernel, after: Kernel, first: Int) -> Bool {
  every deadline: Micros {
    if is_settled_from(before, first + 1, deadline) { is_settled_from(after, first, deadline) }
  }
}

// Whether a follower's task is still holding things up, and can be run with its watch.
spec fn can_go_on(kernel: Kernel, follower: Follower) -> Bool {
  kernel.tasks.get(follower.index) is some(task)
    and task.holds_up(kernel.target)
    and task.is_in_step_with(follower.watch)
}

// Whether a task that the kill could take has yet to take a step after it.
spec fn is_short_of_kill(task: Task, program: Program, phase: Phase) -> Bool {
  if phase.kill is some(kill) and kill.has_name_of(program, task) {
    time = phase.start + kill.after
    (task.forked_at else 0) > time or time > phase.deadline or task.last_step() <= time
  } else {
    true
  }
}

// Whether a pending task is as its pause says.
spec fn has_paused(task: Task, pause: Pause, target: Version, deadline: Micros) -> Bool {
  is_at_step = task.last_step_on(task.stack.version) == task.clock
  task.stack.version != target and match pause {
    :out_of_time => is_held(task, target, deadline)
    :forked(_) => task.last_step() == task.clock
    :safe => is_at_step and task.stack.is_safe()
    :exited => is_at_step and task.has_exited
  }
}

// The rule of `Plan.may_kill`, in the terms of one phase.
pub spec fn Phase.may_kill(self, program: Program, victim: Task, now: Micros) -> Bool {
  @kill is some(kill)
    and kill.has_name_of(program, victim)
    and now == @start + kill.after
    and now <= @deadline
    and victim.holds_up(@target)
    and victim.is_waiting_at(now)
}
