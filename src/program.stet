// A scenario, compiled to instructions for the simulated kernel.
import graph { Graph }

// A time since the kernel booted, or a length of time, in microseconds.
pub type Micros = Int
pub type Span = Micros where it >= 0

// Later than any rehearsal can end, since each of its lengths is at most 2^60.
pub const endless: Micros = Int.max_value()

pub type Address = u32
pub type RoutineId = u32
pub type ScriptId = u32

pub type Version = old | new

pub fn Version.other(self) -> Version {
  claim result != self

  if self == :old { :new } else { :old }
}

// The bit that stands for a replaced routine in a task's mask.
pub type Bit = u8 where it < 64

pub data Replacement { entry: Address, bit: Bit }
pub data Script { name: Text, entry: Address, has_fork: Bool = false }

pub data Routine {
  name: Text,
  entry: Address,
  replacement: Replacement? = none,
  takes_time: [Bool; 2] = [true, true],  // Whether its own code does, on each version.
}

// A sleep is interruptible, and a block isn't.
pub type Activity = run | sleep | block

pub type Passes = Int where it >= 1
pub type Length = Micros where it >= 1

// A call is `enter`, the steps that are indented under it, and `leave`.
pub type Instruction =
  | enter(RoutineId)         // Pushes a frame, and goes to the routine's own code.
  | resume                   // Ends that code, and goes back to just after the `enter`.
  | leave                    // Pops the frame.
  | spend(Activity, Length)  // The time may be `endless`.
  | repeat(Passes?)          // Starts a loop, which is endless if it has no count.
  | again                    // Ends a pass of the innermost loop.
  | fork(ScriptId, Address)  // Starts a child. The parent goes on at the address, past its code.
  | jump(Address)            // Takes the place of a fork that has been left out.
  | unwind                   // Pops all the frames that a child inherited.
  | exit

// A line of one of the scenario's files.
pub data Place { file: u32, line: Size }

pub data Program {
  files: List<Text> = [],
  routines: List<Routine> = [],
  scripts: List<Script> = [],
  boot_scripts: List<ScriptId> = [],  // Each of these has one task at time 0.
  code: List<Instruction> = [],
  places: List<Place> = [],  // Where each instruction came from.
}

// Something wrong with a scenario.
pub data Mistake { place: Text, message: Text }

pub fn Program.describe(self, place: Place) -> Text { "{@files[place.file]}:{place.line}" }

pub fn Program.mistake(self, place: Place, message: Str) -> Mistake {
  Mistake { place: @describe(place), message }
}

// The first of these names that no script has.
pub fn Program.first_unknown_task(self, names: [Text]) -> Text? {
  if names.is_empty() { return none }
  known = Set.of(@scripts.map(script => script.name))
  names.first_where(name => not known.has(name))
}

pub fn Routine.entry_on(self, version: Version) -> Address {
  if version == :new and @replacement is some(replacement) { replacement.entry } else { @entry }
}

pub fn Routine.takes_time_on(self, version: Version) -> Bool { @takes_time[Int(version)] }

// The calls that the routines' own code makes on a version.
pub fn Program.own_calls(self, version: Version) -> Graph {
  Graph.of(@routines, (edit edges, routine) => {
    @each_instruction(routine.entry_on(version), (_, instruction) => {
      if instruction is :enter(callee) { edges.add(callee) }
    })
  })
}

// The replaced routines that no script leads to, on the old code.
pub fn Program.unrehearsed(self) -> List<Text> {
  var called = List<Int>()
  for script in @scripts {
    @each_instruction(script.entry, (_, instruction) => {
      if instruction is :enter(callee) { called.push(callee) }
    })
  }

  // allow(slow-guard): it makes one pass over the calls, once in each run.
  is_reached = @own_calls(:old).reached(called)
  var names = List<Text>()
  for id, routine in @routines {
    if routine.replacement is not none and not is_reached[id] { names.push(routine.name) }
  }

  names
}

// Visits the instructions of one routine or script, in the order that they're written. A child's
// steps belong to its own script, and are left out.
pub fn Program.each_instruction<E>(self, entry: Address, visit: fn(Address, Instruction) fails E) {
  var address = entry
  while @code[address] is not :resume | :exit {
    visit(address, @code[address])
    address = if @code[address] is :fork(_, after) | :jump(after) { after } else { address + 1 }
  }
}
