// Keeps the last few tasks to leave the code that's being replaced, out of what may be millions.
import ./program { Micros, ScriptId, Span }
import ./task { Delay }

pub type Departure = switched | exited | killed

pub data Latecomer {
  script: ScriptId,
  forked_at: Micros?,
  left_at: Span,
  departure: Departure,
  nudges: Int,
  longest: Delay,
}

pub type Slowest {
  room: Size,
  kept: Heap<Latecomer> = Heap(),
  dropped: ProofOnly<List<Latecomer>> = proof_only([]),
}
  claim is_heap(@kept.items(), is_listed_after)

  // One is only dropped for lack of room, and never for one that it goes before.
  claim @kept.size == min(@room, @kept.size + @dropped.size)
  claim every gone in @dropped {
    every each in @kept.items() { not goes_before(gone, each) }
  }

// The order of the list, which is written apart from `rank` so that it checks it.
spec fn goes_before(a: Latecomer, b: Latecomer) -> Bool {
  if a.left_at != b.left_at { return a.left_at > b.left_at }
  if a.script != b.script { return a.script < b.script }
  (a.forked_at else 0) < (b.forked_at else 0)
}

pub fn Slowest.new(room: Size) -> Slowest { Slowest { room } }

pub fn Slowest.offer(edit self, latecomer: Latecomer) {
  claim is_permutation(@kept.items() + @dropped, (old @kept).items() + old @dropped + [latecomer])

  proof is_an_order(@kept.items())
  if @kept.size < @room {
    @kept.push(latecomer, is_listed_after)
  } else if @kept.peek() is some(last) and is_listed_after(last, latecomer) {
    @dropped = proof_only(@dropped + [last])
    @kept.replace_first(latecomer, is_listed_after)
  } else {
    @dropped = proof_only(@dropped + [latecomer])
  }
}

pub fn Slowest.list(self) -> List<Latecomer> {
  claim is_permutation(result, @kept.items())
  claim every at in 1..result.size { not goes_before(result[at], result[at - 1]) }

  @kept.unordered().sorted_by(each => rank(each))
}

// The latest is first, and ties are in the scenario's order.
fn rank(latecomer: Latecomer) -> (Micros, ScriptId, Micros) {
  (-latecomer.left_at, latecomer.script, latecomer.forked_at else 0)
}

fn is_listed_after(a: Latecomer, b: Latecomer) -> Bool {
  claim result == goes_before(b, a)

  rank(a) > rank(b)
}

proof fn is_an_order(latecomers: [Latecomer]) {
  claim is_strict_weak_order(latecomers, is_listed_after)
}
