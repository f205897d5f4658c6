// A task's call stack, with the version that the task is on and the mask that says whether it's
// safe to switch. The fields can only be changed here, so the claims below hold for every task.
import ./program { Address, Routine, RoutineId, Version }

pub data Frame {
  routine: RoutineId,
  version: Version?,  // Which code the frame runs, or none if the routine has no replacement.
  return_to: Address,
  mask_below: u64,  // Restoring this on return keeps the mask right under recursion.
}

// The mask has the bit of each replaced routine that's on the stack. In a patch of more than 64
// routines they share bits, which loses nothing, since the check only asks whether any is set.
pub type Stack {
  pub readonly version: Version,
  pub readonly frames: List<Frame> = [],
  mask: u64 = 0,
}
  // Each replaced routine on the stack is of the task's own version.
  claim every frame in @frames { frame.version is none or frame.version == @version }
  claim (@mask == 0) == is_clear_below(@frames, @frames.size)
  claim every depth, frame in @frames { (frame.mask_below == 0) == is_clear_below(@frames, depth) }

spec fn is_clear_below(frames: [Frame], depth: Int) -> Bool {
  every at, frame in frames { at >= depth or frame.version is none }
}

pub proof fn versions_never_mix(stack: Stack) {
  claim not (stack.frames.any(frame => frame.version == :old)
    and stack.frames.any(frame => frame.version == :new))
}

pub fn Stack.new() -> Stack {
  claim result.version == :old and result.frames.is_empty()

  Stack { version: :old }
}

pub fn Stack.is_safe(self) -> Bool {
  claim result == every frame in @frames { frame.version is none }

  @mask == 0
}

pub fn Stack.innermost(self) -> Frame { @frames[@frames.size - 1] }

// Pushes a frame, and returns the address of the code that this task has to run for the routine.
pub fn Stack.enter(edit self, routines: [Routine], id: RoutineId, return_to: Address) -> Address {
  claim @version == old @version
  claim @frames.size == old @frames.size + 1 and @frames[..old @frames.size] == old @frames
  claim @frames.last() is some(top)
    and top.routine == id
    and (top.version is none) == (routines[id].replacement is none)
  claim match routines[id].replacement {
    some(replacement) if @version == :new => result == replacement.entry
    else => result == routines[id].entry
  }

  routine = routines[id]
  frame = Frame { routine: id, version: none, return_to, mask_below: @mask }
  replacement = routine.replacement else {
    @frames.push(frame)
    return routine.entry
  }

  @frames.push(Frame { ..frame, version: @version })
  @mask |= u64(1) << replacement.bit
  if @version == :new { replacement.entry } else { routine.entry }
}

pub fn Stack.leave(edit self) {
  claim @version == old @version
  claim @frames == (old @frames)[..old @frames.size - 1]

  frame = @frames.pop() else panic("each return follows its call")
  @mask = frame.mask_below
}

pub fn Stack.unwind(edit self) {
  claim @version == old @version and @frames.is_empty()

  @frames.clear()
  @mask = 0
}

pub fn Stack.switch_to(edit self, target: Version) {
  proved require every frame in @frames { frame.version is none }
  claim @version == target and @frames == old @frames

  @version = target
}
