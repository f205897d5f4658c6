import random
import ./helpers { mistake_in, program_of }
import ./program { Mistake }
import ./worlds { random_world }

test "a scenario compiles, in any order and from several files" {
  tasks = "task t\r\n  call a  # é\r\n\r\n    call b\r\n      sleep 2s\r\n  block forever"
  kernel = "\u{feff}replace a calls c\n call c\nroutine a calls b\n   run 5us\n"
  compiled = compile([Source { name: "t", text: tasks }, Source { name: "k", text: kernel }])
  expect compiled.code == [
    :resume,
    :enter(1),
    :enter(2),
    :spend(:sleep, 2_000_000),
    :leave,
    :leave,
    :spend(:block, endless),
    :exit,
    :enter(0),
    :leave,
    :resume,
    :spend(:run, 5),
    :resume,
  ]
  expect compiled.routines == [
    Routine { name: "c", entry: 0, takes_time: [false, false] },
    Routine {
      name: "a",
      entry: 11,
      replacement: Replacement { entry: 8, bit: 0 },
      takes_time: [true, false],
    },
    Routine { name: "b", entry: 0, takes_time: [false, false] },
  ]
  expect compiled.describe(compiled.places[3]) == "t:5"
  expect compiled.describe(compiled.places[11]) == "k:4"
}

// All that Unicode ends a line with. A conversion from a mainframe's text can leave U+0085.
const line_ends: List<Text> = [
  "\n",
  "\r\n",
  "\r",
  "\u{b}",
  "\u{c}",
  "\u{85}",
  "\u{2028}",
  "\u{2029}",
]

test "no line is lost, whatever the comments say and however the lines end" {
  var rng = random.new(each(0..100))
  odd_end = each(line_ends)
  world = random_world(edit rng)
  odd_at = rng.below(world.lines.size)
  var text = ""
  for at, line in world.lines {
    comment = ["", "#", " # é\t# task t9", "# … "][rng.below(4)]
    text.add("{line}{comment}{if at == odd_at { odd_end } else { "\n" }}")
  }

  if odd_end.ends_with("\n") or mistake_in(text) == "no mistake" {
    expect program_of(text) == program_of(world.text())
  } else {
    expect mistake_in(text).starts_with("s:{odd_at + 1}: ")
  }
}

test "every call has to follow the call graph" {
  expect mistake_in("task t\n call a") == "s:2: a isn't in the call graph"
  expect mistake_in("replace a") == "s:1: a isn't in the call graph"
  expect mistake_in("routine a calls b\ntask t\n call b\n  call a")
    == "s:4: the call graph has no call from b to a"

  // A call that the patch adds isn't open to the old code, or to a script, which runs on both.
  patched = "replace a calls b\n call b\nroutine a\n"
  expect mistake_in(patched) == "no mistake"
  expect mistake_in(patched + " call b") == "s:4: the call graph has no call from a to b"
  expect mistake_in(patched + "task t\n call a\n  call b")
    == "s:6: the call graph has no call from a to b"
}

test "a patch is accepted exactly when a `routine` line names each routine that it replaces" {
  var accepted = 0, refused = 0
  for seed in 0..2000 {
    var rng = random.new(seed)
    var headings = List<List<Text>>()
    for keyword in ["routine", "replace"] {
      for id in 0..5 {
        if rng.chance(0.6) { continue }
        var words: List<Text> = [keyword, "r{id}"]
        if rng.chance(0.7) { words += ["calls", "r{rng.below(6)}", "r{rng.below(6)}"] }
        headings.push(words)
      }
    }

    rng.shuffle(edit headings)
    graph = headings.filter(words => words[0] == "routine").flat_map(words => words)
    mistake = mistake_in(headings.map(words => words.join(" ")).join("\n"))
    if headings.find_where(words => not graph.has(words[1])) is some(at) {
      expect mistake == "s:{at + 1}: {headings[at][1]} isn't in the call graph"
      refused += 1
    } else {
      expect mistake == "no mistake"
      accepted += 1
    }
  }

  expect accepted >= 200 and refused >= 200
}

test "the graph holds in a replacement and in a loop too" {
  expect mistake_in("routine a\nroutine b\nreplace a\n call b")
    == "s:4: the call graph has no call from a to b"
  expect mistake_in("routine a\nroutine b\ntask t\n call a\n  repeat 2\n   call b")
    == "s:6: the call graph has no call from a to b"
}

test "nothing is declared twice" {
  expect mistake_in("routine a\nroutine a") == "s:2: there's already a routine a"
  expect mistake_in("routine a\nreplace a\nreplace a") == "s:3: a is already replaced"
  expect mistake_in("task t\ntask t") == "s:2: there's already a task t"
}

test "a time is positive, and has a unit" {
  length = each("0s", "-1s", "5", "1ns", "soon", "99999999999999999999s")
  expect mistake_in("task t\n run {length}")
    == "s:2: expected a time of 1us or more, such as 20ms, or `forever`"
}

test "a count is positive" {
  expect mistake_in("task t\n repeat {each("0", "-1", "1s", "9223372036854775808")}")
    == "s:2: expected a count from 1 to 9223372036854775807, or `forever`"
}

test "a malformed line is refused" {
  expect mistake_in(" run 1s") == "s:1: a step has to be under `routine`, `replace` or `task`"
  expect mistake_in("task t\n run 1s\n  run 1s")
    == "s:3: this doesn't line up with the steps above it"
  expect mistake_in("task t\n\trun 1s")
    == "s:2: only a comment may have tabs, or anything but plain ASCII"
  expect mistake_in("task") == "s:1: expected `routine NAME`, `replace NAME` or `task NAME`"
  expect mistake_in("routine a b") == "s:1: expected `routine NAME` or `routine NAME calls NAME...`"
  expect mistake_in("task t\n nap 1s").starts_with("s:2: expected call NAME")
}

test "a block ends with its file" {
  sources = [Source { name: "a", text: "task t" }, Source { name: "b", text: " run 1s" }]
  expect compile(sources) fails Mistake { place: "b:1", .. }
}

test "only a script forks, and only a child unwinds" {
  expect mistake_in("routine a\n fork c") == "s:2: only a task's script can fork"
  expect mistake_in(
    each("task t\n run 1s\n run 1s\n unwind", "task t\n fork c\n  repeat 2\n   unwind")
  ) == "s:4: `unwind` has to be directly under `fork`"
}

test "a child can't unwind from inside a call of its own, which it would then return from" {
  expect mistake_in("routine a\ntask t\n fork c\n  call a\n   unwind")
    == "s:5: `unwind` has to be directly under `fork`"
}

test "a child's calls start from its parent's routine, until it unwinds" {
  forking = "routine a\ntask t\n call a\n  fork c\n"
  expect mistake_in(forking + "   call a") == "s:5: the call graph has no call from a to a"
  expect mistake_in(forking + "   unwind\n   call a") == "no mistake"
}
