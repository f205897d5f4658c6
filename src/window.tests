import random
import ./helpers { program_of }
import ./plan { Kill, Plan }
import ./worlds { plan_for, random_window, with_crowds, world_for }

// Surveys a patch of `read`, from each microsecond of a window.
fn surveying(tasks: Str, length: Span, plan: Plan = Plan { limit: 10 }) -> Survey {
  survey(program_of("routine read\nreplace read\n" + tasks), plan, Window { length, step: 1 })
}

// A task that's blocked in `read` from one time to another.
fn reading(name: Str, from: Int, until: Int) -> Text {
  "task {name}\n run {from}us\n call read\n  block {until - from}us\n"
}

fn outline(found: Survey) -> List<Text> {
  found.stretches.map(each => "{each.first}-{each.last} {each.ending.label}")
}

test "the last start is the last step that's within the window" {
  compiled = program_of("routine read\nreplace read\ntask a\n run 1s")
  for (length, last, starts) in [(0, 7, 1), (4, 7, 1), (5, 12, 2), (14, 17, 3), (15, 22, 4)] {
    found = survey(compiled, Plan { patch_at: 7, limit: 1 }, Window { length, step: 5 })
    expect found.stretches
      == [Stretch { ending: :finishes, first: 7, last, starts, longest_patch: 0 }]
  }
}

test "a stretch ends where the ending changes, and keeps its longest patch" {
  found = surveying(reading("a", 2, 15) + reading("b", 20, 31), 25)
  expect outline(found)
    == ["0-1 finishes", "2-4 held up", "5-19 finishes", "20-20 held up", "21-25 finishes"]
  expect found.stretches.map(each => each.longest_patch) == [0, 10, 10, 10, 10]
  expect found.count_finishing() == 22 and found.longest_finishing()?.first == 5
}

test "the longest stretch that finishes is the earliest on a tie, and there may be none" {
  tied = surveying(reading("a", 1, 3) + reading("b", 5, 7), 8, Plan { limit: 0 })
  expect tied.longest_finishing()?.first == 3
  expect surveying("task a\n call read\n  block 1s", 8).longest_finishing() is none
}

test "of starts that finish, the worst has the longest patch, and is the earliest on a tie" {
  tasks = reading("a", 2, 5) + reading("b", 10, 14) + reading("c", 20, 24)
  expect surveying(tasks, 30).worst == Trial { start: 10, ending: :finishes, severity: 4 }
  expect surveying(tasks, 1).worst == Trial { start: 0, ending: :finishes, severity: 0 }
}

test "of starts that are reversed, the worst has the longest reversal" {
  tasks = reading("a", 1, 50) + reading("b", 6, 9) + reading("c", 12, 18)
  found = surveying(tasks, 20, Plan { limit: 10, reverse_after: 1 })
  expect outline(found) == ["0-0 finishes", "1-20 reversed"]
  expect found.worst == Trial { start: 11, ending: :reversed, severity: 6 }
}

test "the worst start has the most holdouts, unless another is stuck" {
  tasks = reading("a", 1, 15) + reading("b", 3, 15) + "task c\n run 20us\n call read\n  run forever"
  expect surveying(tasks, 19).worst == Trial { start: 3, ending: :held_up, severity: 2 }
  expect surveying(tasks, 25).worst == Trial { start: 20, ending: :stuck, severity: 1 }
}

test "a patch's holdouts are counted even if it's reversed, and apart from the reversal's" {
  tasks = reading("a", 1, 6) + reading("b", 4, 30)
  found = surveying(tasks, 4, Plan { limit: 10, reverse_after: 2 })
  expect outline(found) == ["0-0 finishes", "1-1 reversed", "2-3 held up", "4-4 reversed"]
  expect found.holding_patch.list().map(each => (each.group.name, each.starts))
    == [("a", 3), ("b", 1)]
  expect found.holding_reversal.list().map(each => (each.group.name, each.starts)) == [("b", 2)]
}

test "the longest times that can be given don't overflow in a window" {
  most = 1 << 60
  plan = Plan { patch_at: most, limit: most, nudge_every: most, reverse_after: most }
  tasks = "task a\n call read\n  block forever\n"
    + "task b\n repeat forever\n  call read\n   {each("sleep", "block")} {most}us"
  compiled = program_of("routine read\nreplace read\n" + tasks)
  expect survey(compiled, plan, Window { length: most, step: most }).stretches
    == [Stretch { ending: :reversed, first: most, last: 2 * most, starts: 2, longest_patch: most }]
}

test "the killed go by their starts and then by name, and a name of several lines counts once" {
  workers = "task a\n" + " fork w\n  call read\n   run 4us\n".repeat(2)
  tasks = ["b", "a-b", "B"].map(name => reading(name, 1, 5)).join("") + reading("z", 1, 9) + workers
  kill = Kill(["a", "a/w", "b", "a-b", "B", "z"], 1)
  found = surveying(tasks, 9, Plan { limit: 10, kill })
  expect found.killed.list().map(each => "{each.group.name} {each.starts}")
    == ["z 7", "B 3", "a-b 3", "a/w 3", "b 3"]
}

test "tasks that spend no time in a replaced routine change nothing in a window, and cost nothing" {
  seed = each(0..1000)
  var rng = random.new(seed)
  world = world_for(edit rng, seed, [:servers, :plain, :plain, :plain])
  plan = plan_for(edit rng, world, each(false, true))
  span = random_window(edit rng)
  expect survey(program_of(with_crowds(edit rng, world).text()), plan, span)
    == survey(program_of(world.text()), plan, span)
}

// Taking each of these tasks through each start would run far past the test's limit.
test "bystanders and idle tasks cost nothing at each start, whatever they did before" {
  past = each("", "call read\n    run 1us", "fork helper\n    call read\n     run 1us")
  waiting = each(
    "block forever",
    "repeat forever\n    sleep 1ms",
    "call hang\n   call read\n    run 1us",
    "sleep 111ms\n   call read\n    run 1us",  // This wakes after the last start's reversal.
  )
  tasks = "routine hang\n repeat forever\n  block 1ms\n"
    + "task monitor\n repeat 50000\n  run 1us\n  fork probe\n   {past}\n   {waiting}\n"
    + "task stuck\n call read\n  block forever"
  found = surveying(tasks, 50_000, Plan { patch_at: 60_000, limit: 10, reverse_after: 10 })
  expect outline(found) == ["60000-110000 reversed"]
}
