// Keeps the last few tasks to leave the code that's being replaced, out of what may be millions.
import ./program { Micros, ScriptId }
import ./task { Delay }

pub data Latecomer {
  script: ScriptId,
  forked_at: Micros?,
  left_at: Micros,
  has_exited: Bool,
  nudges: Int,
  longest: Delay,
}

pub type Slowest { room: Size, kept: Heap<Latecomer> = Heap() }

pub fn Slowest.new(room: Size) -> Slowest { Slowest { room } }

pub fn Slowest.offer(edit self, latecomer: Latecomer) {
  if @kept.size < @room {
    @kept.push(latecomer, is_listed_after)
  } else if @kept.peek() is some(last) and is_listed_after(last, latecomer) {
    @kept.replace_first(latecomer, is_listed_after)
  }
}

pub fn Slowest.list(self) -> List<Latecomer> { @kept.unordered().sorted_by(each => rank(each)) }

// The latest is first, and ties are in the scenario's order.
fn rank(latecomer: Latecomer) -> (Micros, ScriptId, Micros) {
  (-latecomer.left_at, latecomer.script, latecomer.forked_at else 0)
}

fn is_listed_after(a: Latecomer, b: Latecomer) -> Bool { rank(a) > rank(b) }
