// The results of a rehearsal, and the terms in which its claims describe them.
import ./plan { Plan }
import ./program { Micros, Program, ScriptId, Version, endless }
import ./slowest { Departure, Latecomer, Slowest }
import ./task { Task, Watch }

// What happened to the tasks that had to move.
pub data Tally {
  at_start: Size = 0,
  forked: Size = 0,
  switched_at_once: Size = 0,
  switched_later: Size = 0,
  exited: Size = 0,
  killed: Size = 0,  // Those that died of the kill, which aren't counted as exited.
  nudges: Int = 0,   // Those that cut a sleep short.
}

// What came of a patch or a reversal.
pub data Transition {
  target: Version,
  start: Micros,
  end: Micros,  // When the last task left, or else when time ran out.
  tally: Tally,
  is_released: Bool = false,
  slowest: Slowest,
  holdouts: List<Task> = [],
  killed_scripts: Set<ScriptId> = Set(),  // Those of the tasks that the kill took, dead yet or not.
  all_tasks: ProofOnly<List<Task>> = proof_only([]),  // Alive or not, since the kernel booted.
}

pub fn Transition.note_departure(edit self, leaver: Task, watch: Watch, departure: Departure) {
  match departure {
    :switched => @tally.switched_later += 1
    :exited => @tally.exited += 1
    :killed => @tally.killed += 1
  }

  @tally.nudges += watch.nudger.woken

  // A child that left at the instant it was forked held nothing up.
  longest = watch.longest else return
  @slowest.offer(Latecomer {
    script: leaver.script,
    forked_at: leaver.forked_at,
    left_at: leaver.clock,
    departure,
    nudges: watch.nudger.woken,
    longest,
  })
}

// A holdout is stuck if it's trapped, and a longer wait wouldn't bring a kill that ends the trap.
// This alone decides whether a report says "never".
pub fn Transition.is_stuck_on(self, program: Program, plan: Plan, holdout: Task) -> Bool {
  spec is_kill_to_come = @target == :new
    and plan.kill is some(order)
    and order.after > @end - @start
    and order.has_name_of(program, holdout)
  claim result
    == (holdout.is_trapped(plan.nudge_every is not none)
      and if is_kill_to_come {
        holdout.clock == endless and holdout.last_spend?.activity == :block
      })

  if not holdout.is_trapped(plan.has_nudges()) { return false }
  kill = plan.kill else return true
  awaits_kill = @target == :new and @start + kill.after > @end and kill.is_for(program, holdout)
  not awaits_kill or holdout.is_blocked_for_good()
}

pub fn Transition.count_stuck(self, program: Program, plan: Plan) -> Size {
  @holdouts.count(holdout => @is_stuck_on(program, plan, holdout))
}

pub data Outcome { patch: Transition, reversal: Transition? = none }

pub fn Outcome.last(self) -> read Transition { @reversal else @patch }

// What's true of every rehearsal of a plan.
pub spec fn Outcome.carries_out(self, plan: Plan) -> Bool {
  // Each starts on time, and is only given up when its time has run out.
  given_up_at = plan.patch_at + (plan.reverse_after else plan.limit)
  @patch.covers(:new, plan.patch_at, given_up_at)
    and @patch.is_accurate()
    and (if @reversal is some(reversal) {
      reversal.covers(:old, given_up_at, given_up_at + plan.limit) and reversal.is_accurate()
    })
    // A reversal is tried exactly when it was asked for and the old code is still there.
    and (@reversal is not none) == (plan.reverse_after is not none and not @patch.is_released)
}

spec fn Transition.is_accurate(self) -> Bool {
  @is_released == @holdouts.is_empty()
    and @names_its_holdouts()
    // The completion time, which the change office signs off, is neither too early nor too late.
    and if @is_released { @ends_with_last_step() }
}

pub spec fn Transition.covers(self, target: Version, start: Int, deadline: Int) -> Bool {
  @target == target
    and @start == start
    and if @is_released { @end <= deadline } else { @end == deadline }
}

// No task took a step on the code that's being left after the reported time, and one did just then,
// unless none had to.
pub spec fn Transition.ends_with_last_step(self) -> Bool {
  leaving = @target.other()
  @start <= @end
    and (every each in @all_tasks { each.last_step_on(leaving) <= @end })
    and (@end == @start or any each in @all_tasks { each.last_step_on(leaving) == @end })
}

// Each holdout is still in a replaced routine when time runs out, and any other that had
// to move is counted as having switched, exited or been killed.
pub spec fn Transition.names_its_holdouts(self) -> Bool {
  @tally.leaves(@holdouts.size) and every each in @holdouts { is_held(each, @target, @end) }
}

pub spec fn Tally.leaves(self, remaining: Int) -> Bool {
  @at_start + @forked - @switched_at_once - @switched_later - @exited - @killed == remaining
}

pub spec fn is_held(task: Task, target: Version, time: Micros) -> Bool {
  task.holds_up(target) and task.clock > time
}
