// Words the result of a rehearsal for the change office.
import ./program { Activity, Micros, Program, endless }
import ./rehearsal { Transition }
import ./task { Task }

pub fn render(program: Program, patch: Transition) -> Text {
  var out = "{verdict(patch)}\n"
  add_transition(edit out, program, patch)
  out
}

fn verdict(patch: Transition) -> Text {
  took = show(patch.end - patch.start)
  if patch.is_released { return "The patch finishes in {took}." }
  "The patch hasn't finished after {took}: it's held up by {patch.holdouts.size.with_noun("task")}."
}

fn add_transition(edit out: Text, program: Program, transition: Transition) {
  tally = transition.tally
  leaving = if transition.target == :new { "old" } else { "new" }
  out.add("\nPatching, from {show(transition.start)} to {show(transition.end)}\n")
  add_count(edit out, tally.at_start, "on the {leaving} code at the start")
  add_count(edit out, tally.switched_at_once, "switched at once")
  add_count(edit out, tally.switched_later, "switched later")
  add_count(edit out, tally.exited, "exited without switching")
  fate = if transition.is_released { "released" } else { "kept" }
  add_count(edit out, transition.holdouts.size, "still on the {leaving} code, so it's {fate}")
  if tally.nudges > 0 {
    out.add("  Nudges cut short {tally.nudges.with_noun("sleep")}.\n")
  }

  if not transition.holdouts.is_empty() { out.add("\n  Holdouts, with * on replaced routines\n") }
  for holdout in transition.holdouts.sorted_by(each => each.script) {
    add_holdout(edit out, program, holdout)
  }
}

fn add_count(edit out: Text, count: Int, label: Str) {
  out.add("{count.with_commas().pad_start(9)} {label}\n")
}

fn add_holdout(edit out: Text, program: Program, holdout: Task) {
  spend = holdout.last_spend else panic("a task only runs out of time in a run, sleep or block")
  until = if holdout.clock == endless { "forever" } else { "until {show(holdout.clock)}" }
  out.add("    {program.scripts[holdout.script].name}: {doing(spend.activity)} {until}")
  out.add(" ({program.describe(program.places[spend.address])})\n")
  for frame in reverse holdout.stack.frames {
    name = program.routines[frame.routine].name
    match frame.version {
      some(version) => out.add("      * {name} ({version.name})\n")
      none => out.add("        {name}\n")
    }
  }
}

table doing(activity: Activity) -> Str {
  :run   => "running"
  :sleep => "asleep"
  :block => "blocked"
}

// Gives a time exactly, in the largest of these units that it has one of.
fn show(time: Micros) -> Text {
  if 0 < time < 1000 { return "{time}us" }
  (unit, size, places) = if 0 < time < 1_000_000 { ("ms", 1000, 3) } else { ("s", 1_000_000, 6) }
  if time % size == 0 { return "{time / size}{unit}" }
  var fraction = (time % size).zero_pad(places)
  while fraction.ends_with("0") { _ = fraction.pop() }
  "{time / size}.{fraction}{unit}"
}

expect [0, 50, 1000, 1050, 999_999, 1_000_001, 600_000_000].map(time => show(time))
  == ["0s", "50us", "1ms", "1.05ms", "999.999ms", "1.000001s", "600s"]
