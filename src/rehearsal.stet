// Runs a kernel up to the patch, and then moves its tasks over.
//
// Tasks don't wait for each other, so there's no queue of events. Each task in turn is run through
// a whole phase, and one that has switched can be left where it is. The transition ends at the
// latest time at which a task left the code that's being replaced.
//
// Tasks are taken from the end of the table, and a child has its turn as soon as it's forked. So a
// removal only moves a task that has had its turn, and short-lived children don't pile up.
import ./kernel { Kernel }
import ./nudge { Nudger, Period }
import ./program { Micros, Program, Version }
import ./slowest { Latecomer, Slowest }
import ./task { Task, Watch }

pub data Plan {
  patch_at: Micros = 0,
  limit: Micros,
  nudge_every: Period? = none,
  reverse_after: Micros? = none,
  slowest: Size = 10,  // How many latecomers to keep.
}

pub fn Plan.has_nudges(self) -> Bool { @nudge_every is not none }

type Phase { target: Version, start: Micros, deadline: Micros, nudge_every: Period?, slowest: Size }

// What happened to the tasks that had to move.
pub data Tally {
  at_start: Size = 0,
  forked: Size = 0,
  switched_at_once: Size = 0,
  switched_later: Size = 0,
  exited: Size = 0,
  nudges: Int = 0,  // Those that cut a sleep short.
}

pub data Transition {
  target: Version,
  start: Micros,
  end: Micros,  // When the last task left, or else when time ran out.
  tally: Tally,
  is_released: Bool = false,
  slowest: Slowest,
  holdouts: List<Task> = [],
}

pub data Outcome { patch: Transition, reversal: Transition? = none }

pub fn rehearse(program: Program, plan: Plan) -> Outcome {
  claim result.patch.is_released == result.patch.holdouts.is_empty()
  claim if result.reversal is some(reversal) {
    reversal.is_released == reversal.holdouts.is_empty()
  }

  // A reversal is tried exactly when it was asked for and the old code is still there.
  claim (result.reversal is not none)
    == (plan.reverse_after is not none and not result.patch.is_released)

  var kernel = Kernel.boot(program)
  advance(edit kernel, program, plan.patch_at)
  forward = Phase {
    target: :new,
    start: plan.patch_at,
    deadline: plan.patch_at + (plan.reverse_after else plan.limit),
    nudge_every: plan.nudge_every,
    slowest: plan.slowest,
  }

  patch = transition(edit kernel, program, forward)
  if patch.is_released or plan.reverse_after is none { return Outcome { patch } }

  // The tasks that were left where they switched now have to catch up.
  advance(edit kernel, program, forward.deadline)
  backward = Phase {
    ..forward,
    target: :old,
    start: forward.deadline,
    deadline: forward.deadline + plan.limit,
  }

  Outcome { patch, reversal: transition(edit kernel, program, backward) }
}

// Runs every task up to a time, and switches none.
fn advance(edit kernel: Kernel, program: Program, until: Micros) {
  for index in reverse 0..kernel.tasks.size { advance_family(edit kernel, program, index, until) }
}

// The same, for one task and each child that it forks.
fn advance_family(edit kernel: Kernel, program: Program, eldest: Size, until: Micros) {
  var index = eldest, ancestors = List<Size>()
  loop {
    pause = kernel.run(index, program, until)
    if pause is :forked(script) {
      ancestors.push(index)
      index = kernel.fork(index, program, script)
      continue
    }

    if pause == :exited { kernel.remove(index) }
    index = ancestors.pop() else return
  }
}

fn transition(edit kernel: Kernel, program: Program, phase: Phase) -> Transition {
  proved require kernel.released is none

  Phase { target, start, deadline, .. } = phase
  kernel.aim_at(target)
  var record = Transition {
    target,
    start,
    end: start,
    tally: Tally { at_start: kernel.pending() },
    slowest: Slowest.new(phase.slowest),
  }

  for index in reverse 0..kernel.tasks.size {
    if kernel.tasks[index].stack.version == target { continue }
    if kernel.tasks[index].stack.is_safe() {
      kernel.switch(index)
      record.tally.switched_at_once += 1
    } else {
      follow(edit kernel, program, index, phase, edit record)
    }
  }

  record.is_released = kernel.try_release()
  if not record.is_released { record.end = deadline }
  record.holdouts = kernel.tasks.filter(each => each.stack.version != target)
  record
}

type Follower { index: Size, watch: Watch }

// Runs a pending task, and each child that it forks, until it switches or exits, or time runs out.
fn follow(
  edit kernel: Kernel,
  program: Program,
  eldest: Size,
  phase: Phase,
  edit record: Transition,
) {
  nudger = Nudger.new(phase.start, phase.nudge_every)
  var family: List<Follower> = [
    Follower { index: eldest, watch: Watch { nudger, joined_at: phase.start } },
  ]
  while family.pop() is some(follower) {
    index = follower.index
    var watch = follower.watch
    pause = kernel.run_pending(index, program, phase.deadline, edit watch)
    match pause {
      :forked(script) => {
        record.tally.forked += 1
        child = kernel.fork(index, program, script)
        family.push(Follower { index, watch })
        family.push(Follower { index: child, watch: Watch { nudger: watch.nudger.for_child() } })
      }
      :safe => {
        record.note_departure(kernel.tasks[index], watch, has_exited: false)
        kernel.switch(index)

        // A holdout may fork millions of children, so let this one exit if it's going to.
        if index != eldest { advance_family(edit kernel, program, index, phase.deadline) }
      }
      :exited => {
        record.note_departure(kernel.tasks[index], watch, has_exited: true)
        kernel.remove(index)
      }
      :out_of_time => record.tally.nudges += watch.nudger.woken
    }
  }
}

fn Transition.note_departure(edit self, leaver: Task, watch: Watch, has_exited: Bool) {
  if has_exited { @tally.exited += 1 } else { @tally.switched_later += 1 }
  @tally.nudges += watch.nudger.woken
  @end = max(@end, leaver.clock)

  // A child that left at the instant it was forked held nothing up.
  longest = watch.longest else return
  @slowest.offer(Latecomer {
    script: leaver.script,
    forked_at: leaver.forked_at,
    left_at: leaver.clock,
    has_exited,
    nudges: watch.nudger.woken,
    longest,
  })
}
