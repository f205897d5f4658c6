// The nudges that one pending task gets. They're sent at a fixed period from the start of a
// transition, each after the steps that are due at its instant.
import ./program { Activity, Micros, endless }

pub type Period = Micros where it >= 1

pub type Nudger { pub readonly next: Micros, period: Period, pub readonly woken: Int = 0 }

pub fn Nudger.off() -> Nudger {
  claim result.next == endless

  Nudger { next: endless, period: 1 }
}

pub fn Nudger.new(start: Micros, period: Period?) -> Nudger {
  claim result.next == if period is some(length) { start + length } else { endless }

  if period is some(length) {
    Nudger { next: start + length, period: length }
  } else {
    Nudger.off()
  }
}

// A child misses a nudge that has just woken its parent, and gets all the later ones.
pub fn Nudger.for_child(self) -> Nudger { Nudger { ..self, woken: 0 } }

// Returns when a run, sleep or block that's due to end at `due` does end. It has to be told of each
// one in turn, so that `next` is never in the task's past.
pub inline fn Nudger.end_of(edit self, activity: Activity, due: Micros, until: Micros) -> Micros {
  claim result == if activity == :sleep and old @next <= until { min(due, old @next) } else { due }
  claim @woken == old @woken + Int(result != due)
  claim if result <= until { @next >= result }

  if due <= @next or @next > until { return due }
  if activity == :sleep {
    woken_at = @next
    @next += @period
    @woken += 1
    return woken_at
  }

  if due <= until { @next += (due - @next).round_up(@period) }
  due
}
