// Compares the command with the model, on random scenarios and options.
import random
import server/scenarios { CommandResult, run_command, write_file }
import ../model
import ../model_report { expected_report }
import ../model_window { expected_window_report, modeled_starts, worst_of }
import ../plan { Plan }
import ../worlds { plan_for, random_window, random_world }
import ./tool { refusal, with_tool }

fn options_for(plan: Plan) -> Text {
  var options = "--patch-at {plan.patch_at}us --limit {plan.limit}us --slowest {plan.slowest}"
  options.add(" --nudge-every {plan.nudge_every else 0}us")
  if plan.reverse_after is some(delay) { options.add(" --reverse-after {delay}us") }
  if plan.kill is some(kill) {
    for name in kill.names.value { options.add(" --kill {name}") }
    options.add(" --kill-after {kill.after}us")
  }

  options
}

test "the command's output and exit code agree with the model" with scenarios {
  set_time_limit(120s)
  has_kill = each(false, true)
  with_tool(() => {
    var endings = Set<List<Bool>>()
    for seed in 0..150 {
      var rng = random.new(seed)
      world = random_world(edit rng)
      plan = plan_for(edit rng, world, has_kill)
      write_file("s", world.text())
      result = run_command("s {options_for(plan)}")
      if world.new_code.is_empty() {
        expect result == refusal("there's no patch, as none of the files has a `replace`")
        continue
      }

      summaries = model.modeled(world, plan)
      ending = summaries.map(summary => summary.is_released)
      endings.add(ending)
      expect result == CommandResult {
        exit_code: match ending {
          [true] => 0
          [false, true] => 3
          else => 1
        },
        stdout: expected_report(world, plan, summaries, result.stdout),
      }
    }

    expect endings.size == 4
  })
}

test "a window agrees with the model, and ends as its worst start does alone" with scenarios {
  set_time_limit(120s)
  has_kill = each(false, true)
  with_tool(() => {
    var outcomes = Set<Text>()
    for seed in 0..100 {
      var rng = random.new(seed)
      world = random_world(edit rng)
      if world.new_code.is_empty() { continue }
      plan = plan_for(edit rng, world, has_kill)
      span = random_window(edit rng)
      write_file("s", world.text())
      result = run_command("s {options_for(plan)} --window {span.length}us --step {span.step}us")

      starts = modeled_starts(world, plan, span)
      worst = worst_of(starts)
      outcomes.add(worst.outcome)
      alone = run_command("s {options_for(worst.plan)}")
      expect result == CommandResult {
        exit_code: alone.exit_code,
        stdout: expected_window_report(world, starts, result.stdout),
      }

      expect result.stdout.ends_with(alone.stdout)
      expect (result.exit_code == 0) == starts.all(start => start.summaries[0].is_released)
    }

    expect outcomes.size == 4
  })
}
