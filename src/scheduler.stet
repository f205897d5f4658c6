// Gives a kernel's tasks their turns. `advance` just runs them, and `transition` moves them to the
// other version.
//
// Tasks don't wait for each other, so there's no queue of events. Each task in turn is run through
// a whole phase, and one that has switched can be left where it is. The transition ends at the
// latest time at which a task left the code that's being replaced.
//
// Tasks are taken from the end of the table, and a child has its turn as soon as it's forked. So a
// removal only moves a task that has had its turn, and short-lived children don't pile up.
part proofs/scheduler

import ./kernel { Kernel }
import ./nudge { Nudger, Period }
import ./outcome { Tally, Transition, is_held }
import ./plan { Kill, Plan }
import ./program { Micros, Program, ScriptId, Version }
import ./slowest { Departure, Slowest }
import ./task { Pause, Task, Watch }

// A patch or a reversal that's to be carried out.
pub data Phase {
  target: Version,
  start: Micros,
  deadline: Micros,
  nudge_every: Period?,
  kill: Kill? = none,
  slowest: Size,
  child_fate: ChildFate,
}

// What's done with a pending task's child once it has switched. A holdout may fork millions, which
// mustn't pile up in the table. Running one on to the deadline lets it exit, but may be far more
// work than the patch itself. So it's set aside, unless a reversal will need it.
pub type ChildFate = set_aside | run_on

pub fn Phase.patch(plan: Plan, child_fate: ChildFate) -> Phase {
  Phase {
    target: :new,
    start: plan.patch_at,
    deadline: plan.patch_deadline(),
    nudge_every: plan.nudge_every,
    kill: plan.kill,
    slowest: plan.slowest,
    child_fate,
  }
}

pub fn Phase.reversal(plan: Plan) -> Phase {
  Phase {
    target: :old,
    start: plan.patch_deadline(),
    deadline: plan.patch_deadline() + plan.limit,
    nudge_every: plan.nudge_every,
    slowest: plan.slowest,
    child_fate: :set_aside,
  }
}

// When a task will be killed if it's still pending, unless it's forked too late or time runs out.
fn Phase.kill_time(self, program: Program, task: Task) -> Micros? {
  kill = try @kill
  time = @start + kill.after
  if (task.forked_at else 0) <= time <= @deadline and kill.is_for(program, task) {
    time
  } else {
    none
  }
}

// A child that was never made couldn't hold anything up, so every other claim would still be true.
spec fn has_child_for_each_fork() -> Bool {
  Kernel.fork.calls.size == Task.run.calls.count(call => call.result is :forked(_))
}

// Whether the script of every task that has been killed is among these.
spec fn notes_each_kill(scripts: Set<ScriptId>) -> Bool {
  every Task.kill(victim, _) returned _ { scripts.has(victim.script) }
}

// Runs every task up to a time, and switches none.
pub fn advance(edit kernel: Kernel, program: Program, until: Micros) {
  claim keeps(old kernel, kernel, 0, until) and has_run_from(kernel, 0, until)

  for index in reverse 0..kernel.tasks.size { advance_family(edit kernel, program, index, until) }
}

// The same, for one task and each child that it forks.
fn advance_family(edit kernel: Kernel, program: Program, eldest: Size, until: Micros) {
  proved require eldest < kernel.tasks.size
  spec had_run = has_run_from(old kernel, eldest + 1, until)
  spec has_switched = (old kernel).tasks[eldest].stack.version == (old kernel).target
  claim keeps(old kernel, kernel, eldest, until)
  claim if had_run { has_run_from(kernel, eldest, until) }
  claim if has_switched { kernel.pending() == (old kernel).pending() }
  claim if has_switched { stays_settled(old kernel, kernel, eldest) }
  claim has_child_for_each_fork()

  var index = eldest, ancestors = List<Size>()
  loop {
    invariant keeps(old kernel, kernel, eldest, until) and eldest <= index < kernel.tasks.size
    invariant if had_run {
      every at in eldest..kernel.tasks.size {
        at == index or ancestors.has(at) or kernel.tasks[at].clock > until
      }
    }

    invariant if has_switched {
      kernel.pending() == (old kernel).pending()
        and kernel.tasks[index].stack.version == kernel.target
        and every ancestor in ancestors { kernel.tasks[ancestor].stack.version == kernel.target }
    }

    invariant if has_switched { stays_settled(old kernel, kernel, eldest) }
    invariant has_child_for_each_fork()
    invariant every ancestor in ancestors { eldest <= ancestor < index }
    invariant every a in 0..ancestors.size {
      every b in 0..a { ancestors[b] < ancestors[a] }
    }

    pause = kernel.run(index, program, until)
    if pause is :forked(script) {
      ancestors.push(index)
      index = kernel.fork(index, program, script)
      continue
    }

    if pause == :exited { kernel.remove(index) }
    index = ancestors.pop() else return
  }
}

// Moves each task to the target as soon as it's safe, until all have left or time runs out.
pub fn transition(edit kernel: Kernel, program: Program, phase: Phase) -> Transition {
  proved require kernel.released is none and kernel.horizon <= phase.start <= phase.deadline
  proved require has_run_from(kernel, 0, phase.start)
  claim result.is_released == result.holdouts.is_empty()
  claim result.holdouts == kernel.tasks.filter(each => each.stack.version != phase.target)
  claim result.covers(phase.target, phase.start, phase.deadline) and result.names_its_holdouts()
  claim result.is_released == (kernel.released is not none)
  claim result.all_tasks == kernel.tasks + kernel.exited + kernel.set_aside_tasks
  claim if result.is_released { result.ends_with_last_step() }
  claim kernel.horizon <= phase.deadline
  claim notes_each_kill(result.killed_scripts)
  claim before Task.kill(victim, now) { phase.may_kill(program, victim, now) }

  Phase { target, start, deadline, .. } = phase
  kernel.aim_at(target, start)
  spec aimed = kernel
  var record = Transition {
    target,
    start,
    end: start,
    tally: Tally { at_start: kernel.pending() },
    slowest: Slowest.new(phase.slowest),
  }

  for index in reverse 0..kernel.tasks.size {
    invariant keeps(aimed, kernel, index, deadline)
    invariant record.target == target and record.start == start
    invariant is_settled_from(kernel, index, deadline)
    invariant record.tally.leaves(kernel.pending())
    invariant notes_each_kill(record.killed_scripts)

    if kernel.tasks[index].stack.version == target { continue }
    if kernel.tasks[index].stack.is_safe() {
      kernel.switch(index, start)
      record.tally.switched_at_once += 1
    } else {
      follow(edit kernel, program, index, phase, edit record)
    }
  }

  record.is_released = kernel.try_release()
  record.end = if record.is_released { kernel.vacated_at } else { deadline }
  record.all_tasks = proof_only(kernel.tasks + kernel.exited + kernel.set_aside_tasks)
  record.holdouts = kernel.tasks.filter(each => each.stack.version != target)
  record
}

type Follower { index: Size, watch: Watch }

// Runs a pending task, and each child that it forks, until it switches, exits or dies, or time runs
// out.
fn follow(
  edit kernel: Kernel,
  program: Program,
  eldest: Size,
  phase: Phase,
  edit record: Transition,
) {
  proved require eldest < kernel.tasks.size and kernel.tasks[eldest].last_step() <= phase.start
  proved require kernel.target == phase.target and kernel.tasks[eldest].holds_up(kernel.target)
  proved require is_settled_from(kernel, eldest + 1, phase.deadline)
  proved require record.tally.leaves(kernel.pending())
  claim record.tally.leaves(kernel.pending())
  claim is_settled_from(kernel, eldest, phase.deadline)
  claim keeps(old kernel, kernel, eldest, phase.deadline)
  claim record.target == old record.target and record.start == old record.start
  claim notes_each_kill(record.killed_scripts)
    and record.killed_scripts.has_all(old record.killed_scripts)
  claim has_child_for_each_fork()
  claim before Task.kill(victim, now) { phase.may_kill(program, victim, now) }

  nudger = Nudger.new(phase.start, phase.nudge_every)
  var family: List<Follower> = [
    Follower { index: eldest, watch: Watch { nudger, joined_at: phase.start } },
  ]
  while family.pop() is some(follower) {
    invariant keeps(old kernel, kernel, eldest, phase.deadline)
    invariant record.target == old record.target and record.start == old record.start
    invariant every a in 0..family.size {
      every b in 0..a { family[b].index < family[a].index }
    }

    invariant every each in family { eldest <= each.index and can_go_on(kernel, each) }
    invariant every each in family { is_short_of_kill(kernel.tasks[each.index], program, phase) }
    invariant record.tally.leaves(kernel.pending())
    invariant notes_each_kill(record.killed_scripts)
      and record.killed_scripts.has_all(old record.killed_scripts)
    invariant has_child_for_each_fork()
    invariant every at in eldest..kernel.tasks.size {
      is_settled(kernel.tasks[at], kernel.target, phase.deadline)
        or any each in family { each.index == at }
    }

    index = follower.index
    var watch = follower.watch
    pause = take_turn(edit kernel, program, index, phase, edit watch)
    if kernel.tasks[index].is_killed { record.killed_scripts.add(kernel.tasks[index].script) }
    prove is_settled_from(kernel, index + 1, phase.deadline)
    match pause {
      :forked(script) => {
        record.tally.forked += 1
        child = kernel.fork(index, program, script)
        family.push(Follower { index, watch })
        family.push(Follower { index: child, watch: Watch { nudger: watch.nudger.for_child() } })
      }
      :safe => {
        record.note_departure(kernel.tasks[index], watch, :switched)
        kernel.switch(index, kernel.tasks[index].clock)

        // Only children make the table grow. The eldest stays where it switched, like a task that
        // switches at once, and costs nothing more unless it has to catch up for a reversal.
        if index != eldest { set_aside_or_run_on(edit kernel, program, index, phase) }
        prove is_settled_from(kernel, index, phase.deadline)
      }
      :exited => {
        departure: Departure = if kernel.tasks[index].is_killed { :killed } else { :exited }
        record.note_departure(kernel.tasks[index], watch, departure)
        kernel.remove(index)
      }
      :out_of_time => record.tally.nudges += watch.nudger.woken
    }
  }
}

fn set_aside_or_run_on(edit kernel: Kernel, program: Program, child: Size, phase: Phase) {
  proved require child < kernel.tasks.size and kernel.tasks[child].stack.version == kernel.target
  proved require is_settled_from(kernel, child + 1, phase.deadline)
  claim keeps(old kernel, kernel, child, phase.deadline)
  claim kernel.pending() == (old kernel).pending()
  claim is_settled_from(kernel, child, phase.deadline)
  claim has_child_for_each_fork()

  match phase.child_fate {
    :set_aside => kernel.set_aside(child)
    :run_on => advance_family(edit kernel, program, child, phase.deadline)
  }
}

// Runs a pending task until its next pause, and kills it if the kill comes first.
fn take_turn(
  edit kernel: Kernel,
  program: Program,
  index: Size,
  phase: Phase,
  edit watch: Watch,
) -> Pause {
  proved require kernel.target == phase.target and can_go_on(kernel, Follower { index, watch })
  proved require is_short_of_kill(kernel.tasks[index], program, phase)
  claim keeps(old kernel, kernel, index, phase.deadline)
  claim kernel.tasks.size == (old kernel).tasks.size and kernel.pending() == (old kernel).pending()
  claim every at, each in kernel.tasks { at == index or identical(each, (old kernel).tasks[at]) }
  claim has_paused(kernel.tasks[index], result, kernel.target, phase.deadline)
  claim if result is :forked(_) {
    can_go_on(kernel, Follower { index, watch })
      and is_short_of_kill(kernel.tasks[index], program, phase)
  }

  claim every Task.kill(victim, _) returned _ {
    kernel.tasks[index].is_killed and kernel.tasks[index].script == victim.script
  }

  claim Task.run.calls.count(call => call.result is :forked(_)) == Int(result is :forked(_))
  claim before Task.kill(victim, now) { phase.may_kill(program, victim, now) }

  watch.kill_at = phase.kill_time(program, kernel.tasks[index])
  pause = kernel.run_pending(index, program, watch.kill_at else phase.deadline, edit watch)
  if pause == :out_of_time and watch.kill_at is some(now) {
    kernel.kill(index, now)
    return kernel.run(index, program, phase.deadline)
  }

  pause
}
