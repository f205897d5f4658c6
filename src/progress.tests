import ./helpers { mistake_in }

test "a routine's own code can't lead back to it, on either version" {
  expect mistake_in("routine a calls b\n call b\nroutine b calls a\n call a")
    == "s:2: the old code recurses without end: a > b > a"
  expect mistake_in("routine a\nreplace a calls a\n call a")
    == "s:3: the new code recurses without end: a > a"

  // These only make a cycle if the versions mix.
  expect mistake_in("routine a calls b\n call b\nroutine b\nreplace a\nreplace b calls a\n call a")
    == "no mistake"
}

test "an endless loop has to take time, on either version" {
  timeless = "this repeats forever in no time, so it needs a run, sleep or block"
  expect mistake_in("task t\n run 1s\n repeat forever\n run 1s") == "s:3: {timeless}"
  expect mistake_in("routine a\n repeat forever") == "s:2: {timeless}"
  expect mistake_in("routine a\nreplace a\n repeat forever") == "s:3: {timeless}"
  expect mistake_in("task t\n repeat 3") == "no mistake"

  looping = "task t\n repeat forever\n  call a\nroutine a calls b\n call b\nroutine b\n run 1us\n"
  expect mistake_in(looping) == "no mistake"
  expect mistake_in(looping + "replace b") == "s:2: {timeless}"
}

test "a child's time isn't its parent's, and its loops are checked too" {
  expect mistake_in("task t\n repeat forever\n  fork c\n   run 1s").starts_with("s:2: this repeats")
  expect mistake_in("task t\n fork c\n  repeat forever").starts_with("s:3: this repeats")
}
