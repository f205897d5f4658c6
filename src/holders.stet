// Counts the starts in a window at which each task held things up.
import ./program { Program }
import ./task { Task }

// The holdouts that have one name and one outermost replaced routine.
pub data Holder { name: Text, routine: Text, starts: Int }

// It goes by name and not by script, since several `fork` lines can give their children one name.
pub type Holders { starts: Map<(Text, Text), Int> = Map() }

pub fn Holders.new() -> Holders { Holders {} }

pub fn Holders.add_start(edit self, program: Program, holdouts: [Task]) {
  var pairs = Set<(Text, Text)>()
  for holdout in holdouts {
    outermost = holdout.stack.frames.first_where(frame => frame.version is not none)
      else panic("a holdout is in a replaced routine")
    pairs.add((program.scripts[holdout.script].name, program.routines[outermost.routine].name))
  }

  for pair in pairs { @starts.increment(pair) }
}

// The most starts come first, and ties go by name and then by routine.
pub fn Holders.list(self) -> List<Holder> {
  @starts
    .map((pair, starts) => Holder { name: pair.0, routine: pair.1, starts })
    .sorted_by(each => (-each.starts, each.name[..], each.routine[..]))
}
