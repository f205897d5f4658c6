// The table of tasks, the count of those on each version, and the release of code that none uses.
import ./nudge { Nudger }
import ./program { Micros, Program, ScriptId, Version }
import ./task { Pause, Task, Watch }

pub type Kernel {
  pub readonly tasks: List<Task>,
  pub readonly target: Version = :old,  // The version that tasks are being moved to.
  pub readonly released: Version? = none,
  old_users: Size,
  new_users: Size = 0,
  set_aside_count: Size = 0,            // For the check in `aim_at`, as only proofs have the list.
  pub readonly aimed_at: Micros = 0,    // When the tasks began to move to the target.
  pub readonly vacated_at: Micros = 0,  // That, or when a task last left the other version.
  pub readonly exited: ProofOnly<List<Task>> = proof_only([]),
  pub readonly set_aside_tasks: ProofOnly<List<Task>> = proof_only([]),
  pub readonly horizon: ProofOnly<Micros> = proof_only(0),  // The furthest that a task was run to.
}
  claim @old_users == @tasks.count(each => each.stack.version == :old)
  claim @new_users == @tasks.count(each => each.stack.version == :new)

  // The tasks that have been set aside have a count of their own, and stay on the target for good.
  claim @set_aside_count == @set_aside_tasks.size
  claim every each in @set_aside_tasks { each.stack.version == @target }

  // No task is on code that has been released, or will be moved to it.
  claim every each in @tasks { @released != each.stack.version }
  claim @released != @target

  // A release can't be taken back.
  claim every method { old @released is none or @released == old @released }

  // A task is only left out of the counts once it has exited.
  claim every each in @exited { each.has_exited }
  claim every method {
    @tasks.size + @set_aside_tasks.size + @exited.size
      >= old @tasks.size + old @set_aside_tasks.size + old @exited.size
  }

  // No task that has left the other version took a step on it after `vacated_at`.
  claim every each in @tasks {
    each.stack.version != @target or each.last_step_on(@target.other()) <= @vacated_at
  }
  claim every each in @exited { each.last_step_on(@target.other()) <= @vacated_at }
  claim every each in @set_aside_tasks { each.last_step_on(@target.other()) <= @vacated_at }

  // One took a step on it just then, unless none had to.
  claim @aimed_at <= @vacated_at
  claim @vacated_at == @aimed_at
    or (any each in @tasks {
      each.stack.version == @target and each.last_step_on(@target.other()) == @vacated_at
    })
    or (any each in @exited { each.last_step_on(@target.other()) == @vacated_at })
    or (any each in @set_aside_tasks { each.last_step_on(@target.other()) == @vacated_at })

  claim every each in @tasks { each.last_step() <= @horizon }
  claim every each in @exited { each.last_step() <= @horizon }
  claim every each in @set_aside_tasks { each.last_step() <= @horizon }

pub fn Kernel.boot(program: Program) -> Kernel {
  claim result.released is none and result.horizon == 0
  claim every each in result.tasks { each.stack.version == :old }
  claim result.tasks.map(each => each.script) == program.boot_scripts

  tasks = program.boot_scripts.map(script => Task.new(program, script))
  Kernel { old_users: tasks.size, tasks }
}

// A smaller kernel with just some of these tasks, for a rehearsal that the others can't affect.
pub fn Kernel.with_only(self, now: Micros, is_kept: pure fn(Task) -> Bool) -> Kernel {
  proved require @horizon <= now
  claim result.released is none and result.horizon == @horizon
  claim result.tasks == @tasks.filter(is_kept)

  tasks = @tasks.filter(is_kept)
  Kernel {
    old_users: tasks.count(each => each.stack.version == :old),
    new_users: tasks.count(each => each.stack.version == :new),
    tasks,
    aimed_at: now,
    vacated_at: now,
    horizon: @horizon,
  }
}

// Starts a transition. A task that has been set aside is in neither version's count, so another
// transition could release the code that it's on. That none has been is checked at run time.
pub fn Kernel.aim_at(edit self, target: Version, now: Micros) {
  require @set_aside_count == 0
  proved require @released is none and @horizon <= now
  claim @target == target and @aimed_at == now and @released is none

  @target = target
  @aimed_at = now
  @vacated_at = now
}

// How many tasks have yet to move to the target.
pub fn Kernel.pending(self) -> Size {
  claim result == @tasks.count(each => each.stack.version != @target)

  if @target == :new { @old_users } else { @new_users }
}

// Runs a task with nobody watching it.
pub fn Kernel.run(edit self, index: Size, program: Program, until: Micros) -> Pause {
  @horizon = proof_only(max(@horizon, until))
  var unwatched = Watch { nudger: Nudger.off() }
  @tasks[index].run(program, none, until, edit unwatched)
}

// Runs a task that's holding up the transition, nudging it, and stops as soon as it can switch.
pub fn Kernel.run_pending(
  edit self,
  index: Size,
  program: Program,
  until: Micros,
  edit watch: Watch,
) -> Pause {
  require @tasks[index].stack.version != @target
  proved require index < @tasks.size and @tasks[index].is_in_step_with(watch)
  proved require @tasks[index].holds_up(@target)

  @horizon = proof_only(max(@horizon, until))
  @tasks[index].run(program, @target, until, edit watch)
}

// A task switches at the start of a transition, or else at the step that makes it safe.
pub fn Kernel.switch(edit self, index: Size, now: Micros) {
  require @tasks[index].stack.version != @target
  proved require index < @tasks.size and @tasks[index].stack.is_safe()
  proved require @tasks[index].last_step_on(@target.other()) <= now
  proved require now == @aimed_at or now == @tasks[index].last_step_on(@target.other())
  claim @tasks[index].stack.version == @target

  @tasks[index].switch_to(@target)
  @vacated_at = max(@vacated_at, now)
  if @target == :new {
    @old_users -= 1
    @new_users += 1
  } else {
    @new_users -= 1
    @old_users += 1
  }
}

// A killed task still uses its code, and stays in the counts until it has died and been removed.
pub fn Kernel.kill(edit self, index: Size, now: Micros) {
  proved require index < @tasks.size and @tasks[index].holds_up(@target)
  proved require @tasks[index].last_step() <= now < @tasks[index].clock

  @tasks[index].kill(now)
}

// Adds a child of a task, and returns its index.
pub fn Kernel.fork(edit self, parent: Size, program: Program, script: ScriptId) -> Size {
  proved require parent < @tasks.size and @tasks[parent].last_step() == @tasks[parent].clock
  claim result == old @tasks.size and @tasks.size == result + 1
  claim @tasks[result].stack.version == (old @tasks)[parent].stack.version
  claim @tasks[result].stack.frames == (old @tasks)[parent].stack.frames

  child = @tasks[parent].child(program, script)
  if child.stack.version == :old { @old_users += 1 } else { @new_users += 1 }
  @tasks.push(child)
  @tasks.size - 1
}

// Removes a task that has exited. The last task takes its index.
pub fn Kernel.remove(edit self, index: Size) {
  proved require index < @tasks.size and @tasks[index].has_exited
  proved require @tasks[index].last_step_on(@tasks[index].stack.version) == @tasks[index].clock

  gone = @tasks.swap_remove(index)
  @exited = proof_only(@exited + [gone])
  if gone.stack.version != @target { @vacated_at = max(@vacated_at, gone.clock) }
  if gone.stack.version == :old { @old_users -= 1 } else { @new_users -= 1 }
}

// Takes a task that has switched out of the table, when no transition will follow this one. It's
// never run again. The last task takes its index.
pub fn Kernel.set_aside(edit self, index: Size) {
  proved require index < @tasks.size and @tasks[index].stack.version == @target
  claim @pending() == (old self).pending()

  settled = @tasks.swap_remove(index)
  @set_aside_tasks = proof_only(@set_aside_tasks + [settled])
  @set_aside_count += 1
  if @target == :old { @old_users -= 1 } else { @new_users -= 1 }
}

// Releases the code that the tasks are leaving, if none of them still uses it.
pub fn Kernel.try_release(edit self) -> Bool {
  claim result == every each in @tasks { each.stack.version == @target }
  claim if result { @released is not none } else { @released == old @released }

  if @pending() != 0 { return false }
  @released = @target.other()
  true
}
