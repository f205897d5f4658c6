// The table of tasks, the count of those on each version, and the release of code that none uses.
import ./nudge { Nudger }
import ./program { Micros, Program, ScriptId, Version }
import ./task { Pause, Task, Watch }

pub type Kernel {
  pub readonly tasks: List<Task>,
  pub readonly target: Version = :old,  // The version that tasks are being moved to.
  pub readonly released: Version? = none,
  old_users: Size,
  new_users: Size = 0,
}
  claim @old_users == @tasks.count(each => each.stack.version == :old)
  claim @new_users == @tasks.count(each => each.stack.version == :new)

  // No task is on code that has been released, or will be moved to it.
  claim every each in @tasks { @released != each.stack.version }
  claim @released != @target

  // A release can't be taken back.
  claim every method { old @released is none or @released == old @released }

pub fn Kernel.boot(program: Program) -> Kernel {
  claim result.released is none
  claim every each in result.tasks { each.stack.version == :old }

  tasks = program.boot_scripts.map(script => Task.new(program, script))
  Kernel { old_users: tasks.size, tasks }
}

pub fn Kernel.aim_at(edit self, target: Version) {
  proved require @released is none
  claim @target == target and @released is none

  @target = target
}

// How many tasks have yet to move to the target.
pub fn Kernel.pending(self) -> Size {
  claim result == @tasks.count(each => each.stack.version != @target)

  if @target == :new { @old_users } else { @new_users }
}

// Runs a task with nobody watching it.
pub fn Kernel.run(edit self, index: Size, program: Program, until: Micros) -> Pause {
  var unwatched = Watch { nudger: Nudger.off() }
  @tasks[index].run(program, none, until, edit unwatched)
}

// Runs a task that's holding up the transition, nudging it, and stops as soon as it can switch.
pub fn Kernel.run_pending(
  edit self,
  index: Size,
  program: Program,
  until: Micros,
  edit watch: Watch,
) -> Pause {
  require @tasks[index].stack.version != @target

  @tasks[index].run(program, @target, until, edit watch)
}

pub fn Kernel.switch(edit self, index: Size) {
  require @tasks[index].stack.version != @target
  proved require index < @tasks.size and @tasks[index].stack.is_safe()
  claim @tasks[index].stack.version == @target

  @tasks[index].switch_to(@target)
  if @target == :new {
    @old_users -= 1
    @new_users += 1
  } else {
    @new_users -= 1
    @old_users += 1
  }
}

// Adds a child of a task, and returns its index.
pub fn Kernel.fork(edit self, parent: Size, program: Program, script: ScriptId) -> Size {
  claim result == old @tasks.size and @tasks.size == result + 1
  claim @tasks[result].stack.version == (old @tasks)[parent].stack.version

  child = @tasks[parent].child(program, script)
  if child.stack.version == :old { @old_users += 1 } else { @new_users += 1 }
  @tasks.push(child)
  @tasks.size - 1
}

// Removes a task that has exited. The last task takes its index.
pub fn Kernel.remove(edit self, index: Size) {
  gone = @tasks.swap_remove(index)
  if gone.stack.version == :old { @old_users -= 1 } else { @new_users -= 1 }
}

// Releases the code that the tasks are leaving, if none of them still uses it.
pub fn Kernel.try_release(edit self) -> Bool {
  claim result == every each in @tasks { each.stack.version == @target }
  claim if result { @released is not none } else { @released == old @released }

  if @pending() != 0 { return false }
  @released = if @target == :new { Version.old } else { Version.new }
  true
}
