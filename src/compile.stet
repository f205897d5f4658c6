// Turns a scenario's text into a Program. README.md describes the format.
import time
import ./progress
import ./program {
  Activity, Address, Bit, Instruction, Length, Mistake, Passes, Place, Program, Replacement,
  Routine, RoutineId, Script, ScriptId, endless,
}

pub data Source { name: Text, text: Text }

type Line { place: Place, indent: Size, words: List<Str> }

// A line that's still taking the steps indented under it.
type Block {
  indent: Size,
  place: Place,
  context: Context,
  closer: Instruction,
  step_indent: Size? = none,
}

// A routine's own code has no script.
type Context { caller: Caller, script: ScriptId? = none, is_top_of_child: Bool = false }

// Where a step runs, which decides what it may call.
type Caller = outside | inside(RoutineId) | inside_replacement(RoutineId)

type Compiler {
  program: Program,
  ids: Map<Text, RoutineId> = Map(),
  replaceable: Set<RoutineId> = Set(),  // Those that a `routine` line names.
  edges: Set<(RoutineId, RoutineId)> = Set(),
  added_edges: Set<(RoutineId, RoutineId)> = Set(),  // Those that only a replacement has.
  defined: Set<RoutineId> = Set(),
  task_names: Set<Text> = Set(),
  replaced_count: Size = 0,
  blocks: List<Block> = [],
}

// A routine that has no code of its own points at the `resume` that every program begins with.
const no_code: Address = 0

pub fn compile(sources: [Source]) -> Program {
  var compiler = Compiler { program: Program { files: sources.map(source => source.name) } }
  compiler.emit(:resume, Place { file: 0, line: 1 })

  // The call graph is read first, so that files and sections can come in any order.
  for file, source in sources {
    compiler.each_line(u32(file), source.text, (edit reader, line) => reader.read_edges(line))
  }

  for file, source in sources {
    compiler.each_line(u32(file), source.text, (edit reader, line) => reader.read_code(line))
    compiler.close_blocks(0)
  }

  progress.mark_and_check(edit compiler.program)
  take compiler.program
}

// Visits each line that has more than a comment.
fn Compiler.each_line<E>(edit self, file: u32, text: Str, visit: fn(edit Compiler, Line) fails E) {
  for index, whole in text.trim_prefix("\u{feff}").lines() {
    place = Place { file, line: index + 1 }
    (code, comment) = whole.cut('#')
    if comment is some(words) and has_line_break(words.trim_end()) {
      fail @program.mistake(place, "a line has to end with LF or CR LF")
    }

    if code.is_blank() { continue }
    if not code.bytes.all(byte => byte is ' '..='~') {
      fail @program.mistake(place, "only a comment may have tabs, or anything but plain ASCII")
    }

    indent = code.size - code.trim_start().size
    visit(edit self, Line { place, indent, words: code.words().list() })
  }
}

// An editor shows what follows one of these as a new line, so a comment mustn't swallow it.
fn has_line_break(text: Str) -> Bool {
  text.chars.any(char => char is '\r' | '\u{b}' | '\u{c}' | '\u{85}' | '\u{2028}' | '\u{2029}')
}

fn Compiler.read_edges(edit self, line: Line) {
  if line.indent > 0 { return }
  [keyword, name, ..] = line.words else return
  if keyword is not "routine" | "replace" { return }
  if line.words.size > 2 and (line.words[2] != "calls" or line.words.size == 3) {
    fail @program.mistake(line.place, "expected `{keyword} NAME` or `{keyword} NAME calls NAME...`")
  }

  // A replacement may bring new helpers, but what it replaces has to be in the graph already.
  caller: RoutineId? = if keyword == "routine" { @declare(name) } else { none }
  if caller is some(id) { @replaceable.add(id) }
  for at in 3..line.words.size {
    callee = @declare(line.words[at])
    id = caller else continue
    @edges.add((id, callee))
    @replaceable.add(callee)
  }
}

fn Compiler.declare(edit self, name: Str) -> RoutineId {
  if @ids.get(name) is some(id) { return id }
  id = u32(@program.routines.size)
  @program.routines.push(Routine { name, entry: no_code })
  @ids[name] = id
  id
}

fn Compiler.find(self, name: Str, place: Place) -> RoutineId {
  @ids.get(name) else fail @not_in_graph(name, place)
}

fn Compiler.not_in_graph(self, name: Str, place: Place) -> Mistake {
  @program.mistake(place, "{name} isn't in the call graph")
}

fn Compiler.read_code(edit self, line: Line) {
  @close_blocks(line.indent)
  if line.indent == 0 { return @read_heading(line) }

  edit block = @blocks.last()
    else fail @program.mistake(line.place, "a step has to be under `routine`, `replace` or `task`")

  if block.step_indent is some(indent) and indent != line.indent {
    fail @program.mistake(line.place, "this doesn't line up with the steps above it")
  }

  block.step_indent = line.indent
  context = block.context
  @read_step(line, context)
}

fn Compiler.read_heading(edit self, line: Line) {
  place = line.place
  match line.words {
    ["routine", name, ..] => {
      id = @find(name, place)
      if not @defined.add(id) {
        fail @program.mistake(place, "there's already a routine {name}")
      }

      @program.routines[id].entry = @next_address()
      @open(line, Context { caller: :inside(id) }, :resume)
    }
    ["replace", name, ..] => {
      id = @find(name, place)
      if not @replaceable.has(id) { fail @not_in_graph(name, place) }
      if @program.routines[id].replacement is not none {
        fail @program.mistake(place, "{name} is already replaced")
      }

      for at in 3..line.words.size { @added_edges.add((id, @find(line.words[at], place))) }
      bit = Bit(@replaced_count % 64)
      @program.routines[id].replacement = Replacement { entry: @next_address(), bit }
      @replaced_count += 1
      @open(line, Context { caller: :inside_replacement(id) }, :resume)
    }
    ["task", name] => {
      if not @task_names.add(name) {
        fail @program.mistake(place, "there's already a task {name}")
      }

      script = @add_script(name)
      @program.boot_scripts.push(script)
      @open(line, Context { caller: :outside, script }, :exit)
    }
    else => fail @program.mistake(place, "expected `routine NAME`, `replace NAME` or `task NAME`")
  }
}

fn Compiler.read_step(edit self, line: Line, context: Context) {
  place = line.place
  nested = Context { ..context, is_top_of_child: false }
  match line.words {
    ["call", name] => {
      callee = @find(name, place)
      @check_edge(context.caller, callee, place)
      @emit(:enter(callee), place)
      @open(line, Context { ..nested, caller: :inside(callee) }, :leave)
    }
    ["repeat", count] => {
      @emit(:repeat(@read_passes(count, place)), place)
      @open(line, nested, :again)
    }
    ["fork", name] => {
      // A child that unwound and switched could otherwise still be running a released routine.
      parent = context.script else fail @program.mistake(place, "only a task's script can fork")
      @emit(:exit, place)  // close_blocks makes this the fork, once it knows where the child ends.
      @program.scripts[parent].has_fork = true
      script = @add_script("{@program.scripts[parent].name}/{name}")
      @open(line, Context { ..context, script, is_top_of_child: true }, :exit)
    }
    ["unwind"] => {
      if not context.is_top_of_child {
        fail @program.mistake(place, "`unwind` has to be directly under `fork`")
      }

      @emit(:unwind, place)
      @blocks[@blocks.size - 1].context.caller = :outside
    }
    [word, length] if Activity.from_name(word) is some(activity) => {
      @emit(:spend(activity, @read_length(length, place)), place)
    }
    else => fail @program.mistake(
      place,
      "expected call NAME, run TIME, sleep TIME, block TIME, repeat COUNT, fork NAME or unwind",
    )
  }
}

fn Compiler.check_edge(self, caller: Caller, callee: RoutineId, place: Place) {
  id = match caller {
    :outside => return
    :inside_replacement(id) if @added_edges.has((id, callee)) => return
    :inside(id) | :inside_replacement(id) => id
  }

  if not @edges.has((id, callee)) {
    (from, to) = (@program.routines[id].name, @program.routines[callee].name)
    fail @program.mistake(place, "the call graph has no call from {from} to {to}")
  }
}

fn Compiler.read_length(self, word: Str, place: Place) -> Length {
  if word == "forever" { return endless }
  if time.parse_duration(word) is some(length) and Length.of(length.micros()) is some(micros) {
    return micros
  }

  fail @program.mistake(place, "expected a time of 1us or more, such as 20ms, or `forever`")
}

fn Compiler.read_passes(self, word: Str, place: Place) -> Passes? {
  if word == "forever" { return none }
  if word.parse_digits(10) is some(count) and Passes.of(count) is some(passes) { return passes }
  fail @program.mistake(place, "expected a count from 1 to {Int.max_value()}, or `forever`")
}

fn Compiler.add_script(edit self, name: Str) -> ScriptId {
  @program.scripts.push(Script { name, entry: @next_address() })
  u32(@program.scripts.size - 1)
}

fn Compiler.open(edit self, line: Line, context: Context, closer: Instruction) {
  @blocks.push(Block { indent: line.indent, place: line.place, context, closer })
}

// Ends the blocks that a line with this indent is outside of.
fn Compiler.close_blocks(edit self, indent: Size) {
  while @blocks.last() is some(block) and block.indent >= indent {
    @emit(block.closer, block.place)
    if block.context.is_top_of_child and block.context.script is some(child) {
      @program.code[@program.scripts[child].entry - 1] = :fork(child, @next_address())
    }

    _ = @blocks.pop()
  }
}

fn Compiler.next_address(self) -> Address { u32(@program.code.size) }

fn Compiler.emit(edit self, instruction: Instruction, place: Place) {
  @program.code.push(instruction)
  @program.places.push(place)
}
