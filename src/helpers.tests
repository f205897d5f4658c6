import ./compile { Source }
import ./program { Program }

// Compiles a scenario that's in one file, named s.
pub fn program_of(text: Str) -> Program { compile.compile([Source { name: "s", text }]) }
