import ./helpers { program_of }
import ./plan { Plan }
import ./rehearsal

const graph =
  "routine sys calls read write\nroutine read calls write\nreplace read\nreplace write\n"

// Counts the holdouts of patches that start at these times, and don't wait.
fn holdouts_at(starts: [Int], tasks: Str) -> List<Text> {
  compiled = program_of(graph + tasks)
  var counts = StartCounts.new()
  for patch_at in starts {
    outcome = rehearsal.rehearse(compiled, Plan { patch_at, limit: 0 })
    counts.add_holdouts(compiled, outcome.patch.holdouts)
  }

  counts.list().map(row => "{row.group.name} {row.group.routine else "-"} {row.starts}")
}

test "a holdout goes by its outermost replaced routine" {
  expect holdouts_at([0], "task a\n call sys\n  call read\n   call write\n    run 1s")
    == ["a read 1"]
}

test "children with one name count once for a start, even if different lines fork them" {
  worker = "  fork w\n   call read\n    block 1s\n"
  expect holdouts_at([0, 5], "task a\n repeat 3\n{worker}  run 1us\n{worker}") == ["a/w read 2"]
}

test "the most starts come first, and then it goes by name and routine, in byte order" {
  both = " call write\n  run 1us\n call read\n  run 1us\n"
  tasks = ["a", "a-b", "B"].map(name => "task {name}\n{both}").join("")
  expect holdouts_at([0, 1], tasks + "task z\n call write\n  run 1s")
    == ["z write 2", "B read 1", "B write 1", "a read 1", "a write 1", "a-b read 1", "a-b write 1"]
}
