// One task, and the interpreter that runs it. Each task keeps its own clock.
import ./nudge { Nudger }
import ./program {
  Activity, Address, Micros, Passes, Program, RoutineId, ScriptId, Version, endless,
}
import ./stack { Stack }

pub type Task {
  pub readonly script: ScriptId,
  pub readonly forked_at: Micros? = none,
  pub readonly stack: Stack,
  pub readonly clock: Micros = 0,  // When it will take its next step.
  pub readonly last_spend: Spend? = none,
  pub readonly is_killed: Bool = false,  // If so, it dies at `clock` in place of taking that step.
  next: Address,
  loops: List<Loop> = [],

  // Goes up at each nudge and each pause, which covers forks and switches. So while it stays the
  // same, one pass of a loop is exactly like the next.
  episode: Int = 0,
  last_steps: ProofOnly<LastSteps> = proof_only(LastSteps {}),
  pub readonly has_exited: ProofOnly<Bool> = proof_only(false),
}
  // Its clock never goes back past a step that it has taken, even when a nudge cuts a sleep short.
  claim @last_step() <= @clock
  claim @last_spend is not none or @last_step() == @clock

  // Its loops nest inside each other, and inside the calls that it's still in.
  claim every each in @loops { each.depth <= @stack.frames.size }
  claim every inner in 0..@loops.size {
    every outer in 0..inner { @loops[outer].depth <= @loops[inner].depth }
  }

  // A killed task stays just where it was, in a replaced routine, and its block runs to its end.
  claim if @is_killed { @loops.is_empty() and not @stack.is_safe() }
  claim every method {
    if old @is_killed {
      @is_killed
        and identical(@stack, old @stack)
        and @next == old @next
        and @last_spend == old @last_spend
        and (@last_spend?.activity != :block or @clock == old @clock)
    }
  }

// When a task last took a step on each version, or 0 if it never has. Dying counts as a step here.
spec data LastSteps { on_old: Micros = 0, on_new: Micros = 0 }

spec fn LastSteps.after_step(self, version: Version, at: Micros) -> LastSteps {
  if version == :old {
    LastSteps { ..self, on_old: max(@on_old, at) }
  } else {
    LastSteps { ..self, on_new: max(@on_new, at) }
  }
}

pub spec fn Task.last_step_on(self, version: Version) -> Micros {
  if version == :old { @last_steps.on_old } else { @last_steps.on_new }
}

pub spec fn Task.last_step(self) -> Micros { max(@last_steps.on_old, @last_steps.on_new) }

pub spec fn Task.holds_up(self, target: Version?) -> Bool {
  target is not none and target != @stack.version and not @stack.is_safe()
}

// Whether it had been forked by this time, and has taken just the steps that were due by then.
pub spec fn Task.is_waiting_at(self, time: Micros) -> Bool {
  (@forked_at else 0) <= time and @last_step() <= time < @clock
}

// Whether a run that goes on from here can't get a nudge that's already in its past.
pub spec fn Task.is_in_step_with(self, watch: Watch) -> Bool {
  watch.nudger.next >= if watch.joined_at is none { @clock } else { @last_step() }
}

// A run, sleep or block.
pub data Spend { activity: Activity, address: Address }

// A spend that held up a transition, with the innermost routine and how long it held it up.
pub data Delay { spend: Spend, routine: RoutineId, length: Micros }

// What a transition keeps for a pending task. The task is already partway through a spend at
// `joined_at`, which is cleared once that spend has been dealt with.
pub data Watch {
  nudger: Nudger,
  joined_at: Micros? = none,
  kill_at: Micros? = none,  // When it will be killed, if it's still pending then.
  longest: Delay? = none,
}

// `passes_left` includes the current pass, and is none in an endless loop. `depth` is how many
// frames the loop is inside.
type Loop { start: Address, depth: Size, passes_left: Passes?, pass_began: Micros, episode: Int }

// Why a task stopped running. One that dies of a kill has exited.
pub type Pause = out_of_time | safe | forked(ScriptId) | exited

pub fn Task.new(program: Program, script: ScriptId) -> Task {
  claim result.stack.version == :old and result.script == script and result.clock == 0
  claim not result.is_killed

  Task { script, stack: Stack.new(), next: program.scripts[script].entry }
}

// A child has a copy of its parent's stack, so it's inside the same code.
pub fn Task.child(self, program: Program, script: ScriptId) -> Task {
  proved require @last_step() == @clock
  claim result.stack.version == @stack.version and result.stack.frames == @stack.frames
  claim result.script == script and result.clock == @clock and result.forked_at == @clock
  claim not result.is_killed

  Task {
    script,
    forked_at: @clock,
    stack: @stack,
    clock: @clock,
    next: program.scripts[script].entry,
    last_steps: @last_steps,
  }
}

pub fn Task.switch_to(edit self, target: Version) {
  proved require @stack.is_safe()
  claim @stack.version == target

  @stack.switch_to(target)
}

// Kills a task that's partway through a run, sleep or block. It dies when it's next run.
pub fn Task.kill(edit self, now: Micros) {
  proved require @last_step() <= now < @clock and not @stack.is_safe()
  claim @is_killed and identical(@stack, old @stack)
  claim @clock == if (old @last_spend)?.activity == :block { old @clock } else { now }

  // Only an endless block keeps a killed task for good.
  claim every is_nudged: Bool { @is_trapped(is_nudged) == (old self).is_blocked_for_good() }

  @is_killed = true
  @loops.clear()
  if @last_spend?.activity != :block { @clock = now }
}

// Whether the task is already in an endless wait or loop inside a replaced routine. A kill may yet
// end that, so a trapped task needn't be stuck: see `Transition.is_stuck_on`.
pub fn Task.is_trapped(self, is_nudged: Bool) -> Bool {
  claim result == (@waits_for_good(is_nudged) or @loops_for_good())

  outermost = @stack.frames.find_where(frame => frame.version is not none) else return false
  will_be_woken = is_nudged and @last_spend?.activity == :sleep
  (@clock == endless and not will_be_woken)
    or @loops.any(each => each.passes_left is none and each.depth > outermost)
}

// Whether it's outside the replaced routines, and takes no step until after this time.
pub fn Task.is_idle_through(self, time: Micros) -> Bool { @stack.is_safe() and @clock > time }

// The one trap that a kill doesn't end.
pub fn Task.is_blocked_for_good(self) -> Bool {
  @clock == endless and @last_spend?.activity == :block
}

spec fn Task.waits_for_good(self, is_nudged: Bool) -> Bool {
  not @stack.is_safe() and @clock == endless and not (is_nudged and @last_spend?.activity == :sleep)
}

spec fn Task.loops_for_good(self) -> Bool {
  any each in @loops {
    each.passes_left is none
      and any at, frame in @stack.frames { at < each.depth and frame.version is not none }
  }
}

// Takes each step that's due by `until`. A task that isn't on `target` stops as soon as it's safe.
pub fn Task.run(
  edit self,
  program: Program,
  target: Version?,
  until: Micros,
  edit watch: Watch,
) -> Pause {
  proved require @is_in_step_with(watch)
  proved require watch.nudger.next == endless or @holds_up(target)
  claim @stack.version == old @stack.version
  claim if result == :safe { @stack.is_safe() }
  claim if result == :exited { @has_exited }
  claim if (old self).holds_up(target) { @stack.is_safe() == (result == :safe) }
  claim if target is none {
    result != :safe and watch.nudger.woken == old watch.nudger.woken
  }

  // A killed task does nothing but die, when its time comes.
  claim @is_killed == old @is_killed
  claim if @is_killed {
    @clock == old @clock and result == if @clock <= until { :exited } else { :out_of_time }
  }

  // However long a trapped task runs, it doesn't become safe or exit, and it's still trapped.
  claim every is_nudged: Bool {
    if (old self).is_trapped(is_nudged)
        and (is_nudged or old watch.nudger.next == endless)
        and until < endless {
      result is :out_of_time | :forked(_) and @is_trapped(is_nudged) and not @stack.is_safe()
    }
  }

  // Its steps are on its own version, and none is after `until`.
  claim every version: Version {
    version == @stack.version or @last_step_on(version) == (old self).last_step_on(version)
  }

  claim @last_step() <= max((old self).last_step(), until)
  claim if result == :out_of_time {
    @clock > until
  } else {
    @last_step_on(@stack.version) == @clock and (@is_killed or @is_in_step_with(watch))
  }

  if @is_killed { return @die_by(until) }

  is_pending = target is not none and target != @stack.version
  @episode += 1
  if watch.joined_at.take() is some(start) and @last_spend is some(spend) {
    @spend(spend, start, @clock, until, is_pending, edit watch)
  }

  while @clock <= until {
    invariant @clock > until or (watch.joined_at is none and @clock <= watch.nudger.next)
    invariant if (old self).loops_for_good() { @loops_for_good() }
    invariant every is_nudged: Bool {
      if (old self).waits_for_good(is_nudged)
          and (is_nudged or old watch.nudger.next == endless)
          and until < endless {
        @waits_for_good(is_nudged)
      }
    }

    @last_steps = proof_only(@last_steps.after_step(@stack.version, @clock))
    at = @next
    @next += 1
    match program.code[at] {
      :enter(id) => {
        own_code = @stack.enter(program.routines, id, @next)

        // Code that takes no time can't fork or make the task safe, so nothing shows that it ran.
        // It may have more calls than could ever be followed.
        if program.routines[id].takes_time_on(@stack.version) { @next = own_code }
      }
      :resume => @next = @stack.innermost().return_to
      :leave => {
        @check_loops_end(@stack.frames.size)
        @stack.leave()
        if is_pending and @stack.is_safe() { return :safe }
      }
      :spend(activity, length) => {
        due = if length == endless { endless } else { @clock + length }
        @spend(Spend { activity, address: at }, @clock, due, until, is_pending, edit watch)
      }
      :repeat(passes) => @loops.push(Loop {
        start: @next,
        depth: @stack.frames.size,
        passes_left: passes,
        pass_began: @clock,
        episode: @episode,
      })
      :again => @end_pass(min(until, watch.nudger.next))
      :fork(script, after) => {
        @next = after
        return :forked(script)
      }
      :jump(to) => @next = to
      :unwind => {
        @check_loops_end(0)
        @stack.unwind()
        if is_pending { return :safe }
      }
      :exit => {
        @check_loops_end(0)
        @has_exited = proof_only(true)
        return :exited
      }
    }
  }

  :out_of_time
}

fn Task.die_by(edit self, until: Micros) -> Pause {
  if @clock > until { return :out_of_time }
  @last_steps = proof_only(@last_steps.after_step(@stack.version, @clock))
  @has_exited = proof_only(true)
  :exited
}

// The compiler puts no way out of a loop but its `again`. "Will never switch" depends on that.
inline fn Task.check_loops_end(self, depth: Size) {
  if @loops.last() is some(innermost) and innermost.depth >= depth {
    panic("a loop ends before the call or the script that it's in")
  }
}

inline fn Task.spend(
  edit self,
  spend: Spend,
  from: Micros,
  due: Micros,
  until: Micros,
  is_pending: Bool,
  edit watch: Watch,
) {
  proved require not @is_killed and @last_step() <= min(due, watch.nudger.next)
  proved require watch.nudger.next == endless or (is_pending and not @stack.is_safe())

  // Only an interruptible sleeper that's holding things up is woken, and none is kept late.
  claim @clock == due
    or (@clock < due and spend.activity == :sleep and is_pending and not @stack.is_safe())

  @last_spend = spend
  @clock = watch.nudger.end_of(spend.activity, due, until)
  if @clock != due { @episode += 1 }

  // A delay that the kill will cut short only counts up to the kill.
  cut_at = if spend.activity == :block { endless } else { watch.kill_at else endless }
  length = min(@clock, cut_at) - from
  if is_pending and length > (watch.longest?.length else 0) {
    watch.longest = Delay { spend, routine: @stack.innermost().routine, length }
  }
}

// If nothing disturbed this pass, the later ones that end by `horizon` are skipped in one jump.
// That can't skip a chance to switch, since this pass had none.
fn Task.end_pass(edit self, horizon: Micros) {
  proved require not @is_killed and @clock <= horizon
  claim old @clock <= @clock <= horizon

  edit current = @loops.last() else panic("each `again` closes a `repeat`")
  var remaining = if current.passes_left is some(left) { left - 1 } else { endless }
  if current.episode == @episode {
    length = @clock - current.pass_began
    skipped = if length == 0 { remaining } else { min(remaining, (horizon - @clock) / length) }
    @clock += skipped * length
    @last_steps = proof_only(@last_steps.after_step(@stack.version, @clock))
    remaining -= skipped
  }

  if current.passes_left is not none {
    if remaining == 0 {
      _ = @loops.pop()
      return
    }

    current.passes_left = remaining
  }

  current.pass_began = @clock
  current.episode = @episode
  @next = current.start
}
