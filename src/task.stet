// One task, and the interpreter that runs it. Each task keeps its own clock.
import ./nudge { Nudger }
import ./program { Activity, Address, Micros, Passes, Program, ScriptId, Version, endless }
import ./stack { Stack }

pub type Task {
  pub readonly script: ScriptId,
  pub readonly forked_at: Micros? = none,
  pub readonly stack: Stack,
  pub readonly clock: Micros = 0,  // When it will take its next step.
  pub readonly last_spend: Spend? = none,
  next: Address,
  loops: List<Loop> = [],
}

// A run, sleep or block.
pub data Spend { activity: Activity, address: Address }

// `passes_left` includes the current pass, and is none in an endless loop. `depth` is how many
// frames the loop is inside.
type Loop { start: Address, depth: Size, passes_left: Passes? }

// Why a task stopped running.
pub type Pause = out_of_time | safe | forked(ScriptId) | exited

pub fn Task.new(program: Program, script: ScriptId) -> Task {
  claim result.stack.version == :old

  Task { script, stack: Stack.new(), next: program.scripts[script].entry }
}

// A child has a copy of its parent's stack, so it's inside the same code.
pub fn Task.child(self, program: Program, script: ScriptId) -> Task {
  claim result.stack.version == @stack.version and result.stack.frames == @stack.frames

  Task {
    script,
    forked_at: @clock,
    stack: @stack,
    clock: @clock,
    next: program.scripts[script].entry,
  }
}

pub fn Task.switch_to(edit self, target: Version) {
  proved require @stack.is_safe()
  claim @stack.version == target

  @stack.switch_to(target)
}

// Whether the task is already in a wait or a loop that will keep it in a replaced routine for good.
pub fn Task.is_trapped(self, is_nudged: Bool) -> Bool {
  outermost = @stack.frames.find_where(frame => frame.version is not none) else return false
  will_be_woken = is_nudged and @last_spend?.activity == :sleep
  (@clock == endless and not will_be_woken)
    or @loops.any(each => each.passes_left is none and each.depth > outermost)
}

// Takes each step that's due by `until`. A task that isn't on `target` stops as soon as it's safe.
pub fn Task.run(
  edit self,
  program: Program,
  target: Version?,
  until: Micros,
  edit nudger: Nudger,
) -> Pause {
  claim @stack.version == old @stack.version
  claim if result == :safe { @stack.is_safe() }

  is_pending = target is not none and target != @stack.version
  if @last_spend is some(spend) { @clock = nudger.end_of(spend.activity, @clock, until) }
  while @clock <= until {
    at = @next
    @next += 1
    match program.code[at] {
      :enter(id) => @next = @stack.enter(id, program.routines[id], @next)
      :resume => @next = @stack.frames[@stack.frames.size - 1].return_to
      :leave => {
        @stack.leave()
        if is_pending and @stack.is_safe() { return :safe }
      }
      :spend(activity, length) => {
        @last_spend = Spend { activity, address: at }
        due = if length == endless { endless } else { @clock + length }
        @clock = nudger.end_of(activity, due, until)
      }
      :repeat(passes) =>
        @loops.push(Loop { start: @next, depth: @stack.frames.size, passes_left: passes })
      :again => @end_pass()
      :fork(script, after) => {
        @next = after
        return :forked(script)
      }
      :unwind => {
        @stack.unwind()
        if is_pending { return :safe }
      }
      :exit => return :exited
    }
  }

  :out_of_time
}

fn Task.end_pass(edit self) {
  edit current = @loops.last() else panic("each `again` closes a `repeat`")
  if current.passes_left is some(left) {
    if left == 1 {
      _ = @loops.pop()
      return
    }

    current.passes_left = left - 1
  }

  @next = current.start
}
