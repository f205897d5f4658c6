// A scenario, compiled to instructions for the simulated kernel.

pub type Address = u32
pub type RoutineId = u32

pub type Version = old | new

// The bit that stands for a replaced routine in a task's mask.
pub type Bit = u8 where it < 64

pub data Replacement { entry: Address, bit: Bit }
pub data Routine { name: Text, entry: Address, replacement: Replacement? = none }
