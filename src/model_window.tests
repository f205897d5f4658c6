// A plain model of a window, as README.md and NOTES.md describe it. It runs the model from boot for
// each start, keeps every result, and shares no code with the real survey.
import ./model { Summary, modeled }
import ./model_report { expected_report, show, verdict }
import ./plan { Plan }
import ./window { Window }
import ./worlds { World }

const best_to_worst: List<Text> = ["finishes", "reversed", "held up", "stuck"]

pub data Start { plan: Plan, summaries: List<Summary>, outcome: Text }

pub fn modeled_starts(world: World, plan: Plan, span: Window) -> List<Start> {
  var starts = List<Start>(), alone = plan
  while alone.patch_at <= plan.patch_at + span.length {
    summaries = modeled(world, alone)
    outcome = match summaries.map(summary => verdict(alone, summary)) {
      [patch] if patch.starts_with("finishes") => "finishes"
      [_, reversal] if reversal.starts_with("finishes") => "reversed"
      [last] | [_, last] if last.contains("never") => "stuck"
      else => "held up"
    }

    starts.push(Start { plan: alone, summaries, outcome })
    alone.patch_at += span.step
  }

  starts
}

fn took(summary: Summary) -> Int { summary.end - summary.start }

pub fn worst_of(starts: [Start]) -> Start {
  outcome = best_to_worst.filter(word => starts.any(start => start.outcome == word)).last()
  starts
    .filter(start => start.outcome == outcome)
    .sorted_by(start => match start.outcome {
      "finishes" => -took(start.summaries[0])
      "reversed" => -took(start.summaries[1])
      else => -start.summaries[start.summaries.size - 1].holdouts.size
    })[0]
}

// `printed` only settles the order of twins in the worst start's report.
pub fn expected_window_report(world: World, starts: [Start], printed: Str) -> Text {
  var stretches = List<List<Start>>()
  for at, start in starts {
    if at == 0 or start.outcome != starts[at - 1].outcome { stretches.push([]) }
    stretches[stretches.size - 1].push(start)
  }

  finishing = starts.count(start => start.outcome == "finishes")
  var out = "The patch finishes from {finishing} of {starts.size.with_noun("start")}.\n"
  if finishing > 0 {
    longest = stretches.filter(run => run[0].outcome == "finishes").sorted_by(run => -run.size)[0]
    out.add("The longest stretch that finishes is {span(longest)}.\n")
  }

  worst = worst_of(starts)
  out.add("The worst start is {show(worst.plan.patch_at)}.\n\nStarts\n")
  for run in stretches {
    most = run.map(start => took(start.summaries[0])).sorted()[run.size - 1]
    bound: Text = if run[0].outcome == "finishes" { " in {show(most)} at most" } else { "" }
    out.add("    {span(run)}: {run[0].outcome}{bound}\n")
  }

  for phase, subject in ["patch", "reversal"] {
    lines = holding_up(starts, phase)
    if lines != "" { out.add("\nHolding up the {subject}\n{lines}") }
  }

  if killed(starts) != "" { out.add("\nKilled\n{killed(starts)}") }
  out.add("\nWith --patch-at {show(worst.plan.patch_at)}\n")
  out + expected_report(world, worst.plan, worst.summaries, printed.trim_prefix(out))
}

fn span(run: [Start]) -> Text {
  times = run.map(start => show(start.plan.patch_at))
  if times.size == 1 { times[0] } else { "{times[0]} to {times[times.size - 1]}" }
}

fn holding_up(starts: [Start], phase: Int) -> Text {
  held = starts.filter(start => phase < start.summaries.size).map(start => {
    start.summaries[phase].holdouts.map(each => {
      (each.name, "r{each.stack.filter(frame => frame.1 != "")[0].0}")
    })
  })

  var pairs = held.flat_map(each => each).sorted()
  pairs.dedup()
  pairs
    .map(pair => (pair, held.count(each => each.has(pair))))
    .sorted_by(row => -row.1)
    .map(((pair, count)) => "    {pair.0} in {pair.1}: {count.with_noun("start")}\n")
    .join("")
}

fn killed(starts: [Start]) -> Text {
  killed_names = starts.map(start => start.summaries.flat_map(summary => summary.killed_names))
  var names = killed_names.flat_map(each => each).sorted()
  names.dedup()
  names
    .map(name => (name, killed_names.count(each => each.has(name))))
    .sorted_by(row => -row.1)
    .map(((name, count)) => "    {name}: {count.with_noun("start")}\n")
    .join("")
}
