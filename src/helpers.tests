import ./compile { Source }
import ./program { Mistake, Program }

// Compiles a scenario that's in one file, named s.
pub fn program_of(text: Str) -> Program { compile.compile([Source { name: "s", text }]) }

pub fn mistake_in(text: Str) -> Text {
  _ = program_of(text) catch Mistake(mistake) { return "{mistake.place}: {mistake.message}" }
  "no mistake"
}
