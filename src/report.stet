// Words the result of a rehearsal for the change office.
import printf
import ./outcome { Outcome, Transition }
import ./plan { Plan }
import ./program { Activity, Micros, Program, ScriptId, endless }
import ./slowest { Latecomer }
import ./start_counts { StartCounts }
import ./task { Delay, Spend, Task }
import ./window { Stretch, Survey }

pub fn render(program: Program, plan: Plan, outcome: Outcome) -> Text {
  // Whether to say "never" is always judged by the nudges that the rehearsal had.
  claim before Task.is_trapped(_, is_nudged) { is_nudged == (plan.nudge_every is not none) }

  var out = "{verdict("patch", program, plan, outcome.patch)}\n"
  if outcome.reversal is some(reversal) {
    out.add("{verdict("reversal", program, plan, reversal)}\n")
  } else if plan.reverse_after is some(delay) {
    out.add("There's no reversal after {show(delay)}, as the old code has been released by then.\n")
  }

  unrehearsed = program.unrehearsed()
  if not unrehearsed.is_empty() {
    out.add("Not rehearsed, as no task calls the old code: {unrehearsed.join(", ")}\n")
  }

  add_transition(edit out, program, plan, outcome.patch)
  if outcome.reversal is some(reversal) { add_transition(edit out, program, plan, reversal) }
  out
}

// What comes before the worst start's own report.
pub fn render_survey(survey: Survey) -> Text {
  starts = survey.stretches.sum(stretch => stretch.starts).with_noun("start")
  var out = "The patch finishes from {survey.count_finishing().with_commas()} of {starts}.\n"
  if survey.longest_finishing() is some(stretch) {
    out.add("The longest stretch that finishes is {show_stretch(stretch)}.\n")
  }

  out.add("The worst start is {show(survey.worst.start)}.\n\nStarts\n")
  for stretch in survey.stretches {
    out.add("    {show_stretch(stretch)}: {stretch.ending.label}")
    if stretch.ending == :finishes { out.add(" in {show(stretch.longest_patch)} at most") }
    out.add("\n")
  }

  add_start_counts(edit out, "Holding up the patch", survey.holding_patch)
  add_start_counts(edit out, "Holding up the reversal", survey.holding_reversal)
  add_start_counts(edit out, "Killed", survey.killed)
  out.add("\nWith --patch-at {show(survey.worst.start)}\n")
  out
}

fn show_stretch(stretch: Stretch) -> Text {
  first = show(stretch.first)
  if stretch.starts == 1 { first } else { "{first} to {show(stretch.last)}" }
}

fn add_start_counts(edit out: Text, heading: Str, counts: StartCounts) {
  rows = counts.list()
  if not rows.is_empty() { out.add("\n{heading}\n") }
  for row in rows {
    out.add("    {row.group.name}")
    if row.group.routine is some(routine) { out.add(" in {routine}") }
    out.add(": {row.starts.with_noun("start")}\n")
  }
}

fn verdict(subject: Str, program: Program, plan: Plan, transition: Transition) -> Text {
  took = show(transition.end - transition.start)
  if transition.is_released { return "The {subject} finishes in {took}." }
  holdouts = transition.holdouts.size.with_noun("task")
  stuck = transition.count_stuck(program, plan)
  if stuck == 0 {
    return "The {subject} hasn't finished after {took}: it's held up by {holdouts}."
  }

  "The {subject} will never finish: after {took} it's held up by {holdouts}, "
    + "and {stuck.with_commas()} will never switch."
}

fn add_transition(edit out: Text, program: Program, plan: Plan, transition: Transition) {
  tally = transition.tally
  (title, leaving) = if transition.target == :new {
    ("Patching", "old")
  } else {
    ("Reversing", "new")
  }

  out.add("\n{title}, from {show(transition.start)} to {show(transition.end)}\n")
  add_count(edit out, tally.at_start, "on the {leaving} code at the start")
  add_count(edit out, tally.forked, "forked on it")
  add_count(edit out, tally.switched_at_once, "switched at once")
  add_count(edit out, tally.switched_later, "switched later")
  add_count(edit out, tally.exited, "exited without switching")
  if transition.target == :new and plan.kill is not none {
    add_count(edit out, tally.killed, "killed")
  }

  fate = if transition.is_released { "released" } else { "kept" }
  add_count(edit out, transition.holdouts.size, "still on the {leaving} code, so it's {fate}")
  if tally.nudges > 0 {
    out.add("  Nudges cut short {tally.nudges.with_noun("sleep")}.\n")
  }

  latecomers = transition.slowest.list()
  if not latecomers.is_empty() { out.add("\n  Last to leave the {leaving} code\n") }
  for latecomer in latecomers { add_latecomer(edit out, program, latecomer) }

  if not transition.holdouts.is_empty() { add_holdouts(edit out, program, plan, transition) }
}

fn add_count(edit out: Text, count: Int, label: Str) {
  out.add("{count.with_commas().pad_start(9)} {label}\n")
}

fn add_latecomer(edit out: Text, program: Program, latecomer: Latecomer) {
  out.add("    {task_name(program, latecomer.script, latecomer.forked_at)}")
  out.add(": {latecomer.departure.name} at {show(latecomer.left_at)}")
  if latecomer.nudges > 0 { out.add(", after {latecomer.nudges.with_noun("nudge")}") }

  Delay { spend, routine, length } = latecomer.longest
  out.add("\n        longest delay: {doing(spend.activity)} for {show(length)}")
  out.add(" in {program.routines[routine].name} ({source_of(program, spend)})\n")
}

// Tasks that would be described in the same words are listed once, with their count.
fn add_holdouts(edit out: Text, program: Program, plan: Plan, transition: Transition) {
  var counts = Map<Text, Int>()
  for holdout in transition.holdouts.sorted_by(each => (each.script, each.forked_at else 0)) {
    is_stuck = transition.is_stuck_on(program, plan, holdout)
    counts.increment(describe_holdout(program, holdout, is_stuck))
  }

  out.add("\n  Holdouts, with * on replaced routines\n")
  for description, count in counts {
    out.add(
      if count == 1 { "    {description}" } else { "    {count.with_commas()} x {description}" }
    )
  }
}

fn task_name(program: Program, script: ScriptId, forked_at: Micros?) -> Text {
  name = program.scripts[script].name
  if forked_at is some(time) { "{name} (forked at {show(time)})" } else { name }
}

// A file's name is the only text in a report that the compiler hasn't held to plain ASCII.
fn source_of(program: Program, spend: Spend) -> Text {
  printf.replace_control_chars(program.describe(program.places[spend.address]))
}

fn describe_holdout(program: Program, holdout: Task, is_stuck: Bool) -> Text {
  spend = holdout.last_spend else panic("a task only runs out of time in a run, sleep or block")
  until = if holdout.clock == endless { "forever" } else { "until {show(holdout.clock)}" }
  var out = task_name(program, holdout.script, holdout.forked_at)
  out.add(": {doing(spend.activity)} {until}")
  out.add(" ({source_of(program, spend)})")
  if holdout.is_killed { out.add(", killed but not yet dead") }
  out.add(if is_stuck { ", will never switch\n" } else { "\n" })
  for frame in reverse holdout.stack.frames {
    name = program.routines[frame.routine].name
    match frame.version {
      some(version) => out.add("      * {name} ({version.name})\n")
      none => out.add("        {name}\n")
    }
  }

  out
}

table doing(activity: Activity) -> Str {
  :run   => "running"
  :sleep => "asleep"
  :block => "blocked"
}

// Gives a time exactly, in the largest of these units that it has one of.
fn show(time: Micros) -> Text {
  if 0 < time < 1000 { return "{time}us" }
  (unit, size, places) = if 0 < time < 1_000_000 { ("ms", 1000, 3) } else { ("s", 1_000_000, 6) }
  if time % size == 0 { return "{time / size}{unit}" }
  var fraction = (time % size).zero_pad(places)
  while fraction.ends_with("0") { _ = fraction.pop() }
  "{time / size}.{fraction}{unit}"
}

expect [0, 50, 1000, 1050, 999_999, 1_000_001, 600_000_000].map(time => show(time))
  == ["0s", "50us", "1ms", "1.05ms", "999.999ms", "1.000001s", "600s"]
