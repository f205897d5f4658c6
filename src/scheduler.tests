// These look at the table of tasks. rehearsal.tests has the tests of what a transition reports.
import random
import ./helpers { program_of }
import ./plan { Plan }
import ./worlds { random_plan, world_for }

const second = 1_000_000
const graph = "routine read\nreplace read\n"

test "children that switch and then exit don't pile up in the table" {
  server = "task a\n call read\n  repeat 1000\n   run 1ms\n   fork c\n    unwind\n    run 1ms"
  compiled = program_of(graph + server)
  var kernel = Kernel.boot(compiled)
  advance(edit kernel, compiled, 0)
  phase = Phase.patch(Plan { limit: 60 * second }, each(ChildFate.all))
  expect transition(edit kernel, compiled, phase).tally.forked == 1000
  expect kernel.tasks.size == 1
}

test "a child that has switched isn't followed to the limit, long after the patch has finished" {
  daemon = """
    task init
      call read
        run 1s
        fork server
          unwind
          repeat forever
            run 100ms
            fork session
              sleep 1h
    """
  compiled = program_of(graph + daemon)
  var kernel = Kernel.boot(compiled)
  advance(edit kernel, compiled, 0)
  phase = Phase.patch(Plan { limit: 600 * second }, :set_aside)
  expect transition(edit kernel, compiled, phase).end == second
  expect kernel.tasks.size == 1
}

// Moves a copy of the kernel's tasks, and returns how far each one that's left has been run.
fn clocks_after(kernel: Kernel, compiled: Program, phase: Phase, limit: Micros) -> List<Micros> {
  var moved = copy kernel
  limited = Phase { ..phase, deadline: phase.start + limit, child_fate: :set_aside }
  _ = transition(edit moved, compiled, limited)
  moved.tasks.map(task => task.clock)
}

test "a patch or a reversal that finishes early takes the same work, however long the limit is" {
  set_time_limit(120s)
  var finished = Map<Version, Int>()
  for seed in 0..5000 {
    var rng = random.new(seed)
    world = world_for(edit rng, seed, [:plain, :daemons])
    compiled = program_of(world.text())
    var plan = random_plan(edit rng)
    plan.reverse_after = plan.limit
    var kernel = Kernel.boot(compiled)
    for phase in [Phase.patch(plan, :run_on), Phase.reversal(plan)] {
      advance(edit kernel, compiled, phase.start)
      before = kernel
      moved = transition(edit kernel, compiled, phase)
      if not moved.is_released { continue }
      for longer in [200, 250] {
        expect clocks_after(before, compiled, phase, longer)
          == clocks_after(before, compiled, phase, moved.end - phase.start)
      }

      finished.increment(phase.target)
      break
    }
  }

  expect finished[:new] >= 500 and finished[:old] >= 100
}

test "a killed task that outlasts the patch still dies if the kernel runs on" {
  compiled = program_of(graph + "task a\n call read\n  block 20s\n  fork c\n   run 1h\n  run 1h")
  var kernel = Kernel.boot(compiled)
  advance(edit kernel, compiled, 0)
  kernel.aim_at(:new, 0)
  kernel.kill(0, second)
  advance(edit kernel, compiled, 20 * second - 1)
  expect kernel.pending() == 1
  advance(edit kernel, compiled, 20 * second)
  expect kernel.tasks.is_empty()
}
