// Counts the starts in a window at which each task held things up, or was killed.
import ./program { Program, ScriptId }
import ./task { Task }

// The tasks that share a line of a list. They go by name and not by script, since several `fork`
// lines can give their children one name. Holdouts also go by their outermost replaced routine.
pub data Group { name: Text, routine: Text? = none }

pub data Row { group: Group, starts: Int }

pub type StartCounts { starts: Map<Group, Int> = Map() }

pub fn StartCounts.new() -> StartCounts { StartCounts {} }

pub fn StartCounts.add_holdouts(edit self, program: Program, holdouts: [Task]) {
  if holdouts.is_empty() { return }
  var groups = Set<Group>()
  for holdout in holdouts {
    outermost = holdout.stack.frames.first_where(frame => frame.version is not none)
      else panic("a holdout is in a replaced routine")
    groups.add(Group {
      name: program.scripts[holdout.script].name,
      routine: program.routines[outermost.routine].name,
    })
  }

  @add_start(groups)
}

pub fn StartCounts.add_killed(edit self, program: Program, scripts: Set<ScriptId>) {
  if scripts.is_empty() { return }
  var groups = Set<Group>()
  for script in scripts { groups.add(Group { name: program.scripts[script].name }) }
  @add_start(groups)
}

// A group counts once for a start, however many tasks it has.
fn StartCounts.add_start(edit self, groups: Set<Group>) {
  for group in groups { @starts.increment(group) }
}

// The most starts come first, and ties go by name and then by routine.
pub fn StartCounts.list(self) -> List<Row> {
  @starts
    .map((group, starts) => Row { group, starts })
    .sorted_by(row => (-row.starts, row.group.name[..], (row.group.routine else "")[..]))
}
