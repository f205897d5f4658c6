import random
import ./helpers { program_of }
import ./outcome { Transition }
import ./plan { Plan }
import ./rehearsal
import ./worlds { Kind, plan_for, world_for }

// All that a window uses of a patch or a reversal, and more of each holdout.
fn gist(compiled: Program, plan: Plan, transition: Transition) -> List<Text> {
  holdouts = transition.holdouts.map(held => {
    stack = held.stack.frames.map(frame => frame.routine)
    is_stuck = transition.is_stuck_on(compiled, plan, held)
    "{held.script} {held.forked_at else 0} {held.clock} {stack} {is_stuck}"
  })

  killed = transition.killed_scripts.keys().sorted()
  holdouts.sorted() + ["{transition.is_released} {transition.end} {killed}"]
}

fn gists(compiled: Program, plan: Plan) -> (List<Text>, List<Text>?) {
  outcome = rehearsal.rehearse(compiled, plan)
  (gist(compiled, plan, outcome.patch), outcome.reversal.map(back => gist(compiled, plan, back)))
}

test "leaving out the bystanders changes no verdict, time, holdout or kill" {
  set_time_limit(120s)
  var trimmed_count = 0
  has_kill = each(false, true)
  for seed in 0..6000 {
    var rng = random.new(seed)
    world = world_for(edit rng, seed, Kind.all)
    plan = plan_for(edit rng, world, has_kill)
    whole = program_of(world.text())
    trimmed = leave_out(whole)
    expect gists(trimmed, plan) == gists(whole, plan)
    trimmed_count += Int(trimmed != whole)
  }

  expect trimmed_count >= 2000
}

test "a sleep in a replaced routine isn't taken for a hang, as a nudge can end it" {
  graph = "routine wait\n sleep forever\nroutine read calls wait\nreplace read\n"
    + "routine sys calls read\n call read\n  sleep forever\n"
  first = each("call sys", "call read\n  call wait", "call read\n  sleep forever")
  compiled = program_of("{graph}task a\n {first}\n call read\n  block forever")
  expect leave_out(compiled).code.has(:spend(:block, endless))
}
