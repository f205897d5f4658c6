// Terms for proving that every task has its turn, although removals move tasks about in the table.
part of rehearsal

// What running some tasks up to a time leaves alone, which includes the first `count` tasks.
spec fn keeps(before: Kernel, after: Kernel, count: Int, until: Micros) -> Bool {
  after.target == before.target
    and after.aimed_at == before.aimed_at
    and after.released == before.released
    and after.horizon <= max(before.horizon, until)
    and count <= min(before.tasks.size, after.tasks.size)
    and every at in 0..count { identical(after.tasks[at], before.tasks[at]) }
}

// Whether the tasks from index `first` on have taken all their steps that are due by `until`.
spec fn has_run_from(kernel: Kernel, first: Int, until: Micros) -> Bool {
  every at, each in kernel.tasks { at < first or each.clock > until }
}

// Whether a task needs no more turns in a transition.
spec fn is_settled(task: Task, target: Version, deadline: Micros) -> Bool {
  task.stack.version == target or is_held(task, target, deadline)
}

spec fn is_settled_from(kernel: Kernel, first: Int, deadline: Micros) -> Bool {
  every at, each in kernel.tasks { at < first or is_settled(each, kernel.target, deadline) }
}

// Whatever the deadline, if the tasks after `first` were settled, all those from it on now are.
spec fn stays_settled(before: Kernel, after: Kernel, first: Int) -> Bool {
  every deadline: Micros {
    if is_settled_from(before, first + 1, deadline) { is_settled_from(after, first, deadline) }
  }
}

// Whether a follower's task is still holding things up, and can be run with its watch.
spec fn can_go_on(kernel: Kernel, follower: Follower) -> Bool {
  kernel.tasks.get(follower.index) is some(task)
    and task.holds_up(kernel.target)
    and task.is_in_step_with(follower.watch)
}
