// Counts the starts in a window at which the kill took each task.
import ./program { Program, ScriptId }

pub data Victim { name: Text, starts: Int }

// It goes by name and not by script, since several `fork` lines can give their children one name.
pub type Victims { starts: Map<Text, Int> = Map() }

pub fn Victims.new() -> Victims { Victims {} }

pub fn Victims.add_start(edit self, program: Program, scripts: Set<ScriptId>) {
  for name in Set.of(scripts.map(id => program.scripts[id].name)) { @starts.increment(name) }
}

// The most starts come first, and ties go by name.
pub fn Victims.list(self) -> List<Victim> {
  @starts
    .map((name, starts) => Victim { name, starts })
    .sorted_by(each => (-each.starts, each.name[..]))
}
