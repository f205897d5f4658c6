import ./program { Replacement }

// The first two are replaced and share a bit, and the last isn't replaced.
const routines: List<Routine> = [
  Routine { name: "a", entry: 10, replacement: Replacement { entry: 11, bit: 63 } },
  Routine { name: "b", entry: 20, replacement: Replacement { entry: 21, bit: 63 } },
  Routine { name: "c", entry: 30 },
]

fn Stack.call(edit self, id: RoutineId) -> Address { @enter(routines, id, 0) }

test "a task runs the old code until it has switched" {
  var stack = Stack.new()
  expect stack.call(2) == 30 and stack.call(0) == 10
  expect not stack.is_safe()
  expect stack.call(1) == 20
  stack.leave()
  stack.leave()
  expect stack.is_safe()
  stack.switch_to(:new)
  expect stack.call(0) == 11 and stack.call(2) == 30
}

test "leaving the inner of two frames with the same bit doesn't make a task safe" {
  var stack = Stack.new()
  _ = stack.call(0)
  _ = stack.call(each(u32(0), u32(1)))
  stack.leave()
  expect not stack.is_safe()
  stack.leave()
  expect stack.is_safe()
}
