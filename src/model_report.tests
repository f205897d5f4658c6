// Words the model's results as the command should, with none of the real report's code.
import ./model { Process, Summary }
import ./plan { Plan }
import ./worlds { World }

// `printed` only settles the order of twins, which is left open: see `add_in_order`.
pub fn expected_report(world: World, plan: Plan, summaries: [Summary], printed: Str) -> Text {
  var out = ""
  for phase, summary in summaries {
    out.add("The {["patch", "reversal"][phase]} {verdict(plan, summary)}.\n")
  }

  if summaries.size == 1 and plan.reverse_after is some(delay) {
    out.add("There's no reversal after {show(delay)}, as the old code has been released by then.\n")
  }

  unreached = model.unreached(world).map(id => "r{id}").join(", ")
  if unreached != "" {
    out.add("Not rehearsed, as no task calls the old code: {unreached}\n")
  }

  for phase, summary in summaries {
    (title, code) = [("Patching", "old"), ("Reversing", "new")][phase]
    out.add("\n{title}, from {show(summary.start)} to {show(summary.end)}\n")
    out.add(totals(summary, code, has_kill: phase == 0 and plan.kill is not none))
    if plan.slowest > 0 and not summary.latecomers.is_empty() {
      out.add("\n  Last to leave the {code} code\n")
      add_in_order(edit out, summary.latecomers.map(late => latecomer(late)), plan.slowest, printed)
    }

    if not summary.holdouts.is_empty() {
      out.add("\n  Holdouts, with * on replaced routines\n")
      add_in_order(edit out, holdouts(plan, summary), summary.holdouts.size, printed)
    }
  }

  out
}

pub fn verdict(plan: Plan, summary: Summary) -> Text {
  took = show(summary.end - summary.start)
  held = "it's held up by {summary.holdouts.size.with_noun("task")}"
  stuck = summary.holdouts.count(each => each.is_stuck(plan.nudge_every is not none))
  if summary.is_released { return "finishes in {took}" }
  if stuck == 0 { return "hasn't finished after {took}: {held}" }
  "will never finish: after {took} {held}, and {stuck.with_commas()} will never switch"
}

fn totals(summary: Summary, code: Str, has_kill: Bool) -> Text {
  tally = summary.tally
  fate = if summary.is_released { "released" } else { "kept" }
  var rows: List<(Int, Text)> = [
    (tally.at_start, "on the {code} code at the start"),
    (tally.forked, "forked on it"),
    (tally.switched_at_once, "switched at once"),
    (tally.switched_later, "switched later"),
    (tally.exited, "exited without switching"),
    (summary.holdouts.size, "still on the {code} code, so it's {fate}"),
  ]

  if has_kill { rows.insert(5, (tally.killed, "killed")) }
  var out = rows.map(((count, label)) => "{count.with_commas().pad_start(9)} {label}\n").join("")
  if tally.nudges > 0 {
    out.add("  Nudges cut short {tally.nudges.with_noun("sleep")}.\n")
  }

  out
}

type Entry { rank: (Int, (Int, Int), Int), text: Text }

fn latecomer(late: Process) -> Entry {
  how = if late.is_alive { "switched" } else if late.is_killed { "killed" } else { "exited" }
  nudges: Text = if late.nudges == 0 { "" } else { ", after {late.nudges.with_noun("nudge")}" }
  wait = late.longest
  Entry {
    rank: (-late.left_at, late.written_at, late.forked_at else 0),
    text: "    {name(late)}: {how} at {show(late.left_at)}{nudges}\n"
      + "        longest delay: {state(wait.doing)} for {show(wait.length)}"
      + " in r{wait.routine} (s:{wait.line})\n",
  }
}

fn holdouts(plan: Plan, summary: Summary) -> List<Entry> {
  var ranks = Map<Text, List<(Int, (Int, Int), Int)>>()
  for held in summary.holdouts {
    until: Text = if held.wakes_at is some(time) { "until {show(time)}" } else { "forever" }
    var text = "{name(held)}: {state(held.doing)} {until} (s:{held.line})"
    if held.is_killed { text.add(", killed but not yet dead") }
    text.add(
      if held.is_stuck(plan.nudge_every is not none) { ", will never switch\n" } else { "\n" }
    )
    for (id, version) in reverse held.stack {
      text.add(if version == "" { "        r{id}\n" } else { "      * r{id} ({version})\n" })
    }

    ranks.get_or_insert(text, []).push((0, held.written_at, held.forked_at else 0))
  }

  ranks.map((text, alike) => Entry {
    rank: alike.sorted()[0],
    text: if alike.size == 1 { "    {text}" } else { "    {alike.size.with_commas()} x {text}" },
  })
}

// Adds the first entries by rank. Only twins, which one `fork` line started at one instant, can
// have the same rank, and of those it takes whichever was printed next.
fn add_in_order(edit out: Text, take entries: List<Entry>, most: Int, printed: Str) {
  entries.sort_by(entry => (entry.rank, -entry.text.size))
  for _ in 0..min(most, entries.size) {
    rest = printed.slice(out.size, printed.size) else ""
    next =
      entries.find_where(entry => entry.rank == entries[0].rank and rest.starts_with(entry.text))
    out.add(entries.remove(next else 0).text)
  }
}

fn name(process: Process) -> Text {
  if process.forked_at is some(time) {
    "{process.name} (forked at {show(time)})"
  } else {
    process.name
  }
}

table state(doing: Str) -> Str {
  "run"   => "running"
  "sleep" => "asleep"
  else    => "blocked"
}

// The model's times are all under a millisecond.
pub fn show(time: Int) -> Text {
  if time == 0 { "0s" } else { "{time}us" }
}
