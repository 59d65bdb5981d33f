// What a requirement means, stated over the whole of a stream. The monitor keeps only a few
// numbers, and is proved to agree with this. Nothing here runs.
import ./monitor { Facts }
import ./nanos { Nanos }

// The facts from one timestamp, which stay true until the next.
pub data Sample { time: Nanos, facts: Facts }

// The times at which the trigger went from false to true.
pub spec fn trigger_times(samples: [Sample]) -> [Int] {
  if samples.size < 2 { return [] }
  before = samples[..samples.size - 1]
  last = samples[samples.size - 1]
  has_risen = last.facts.trigger and not before[before.size - 1].facts.trigger
  if has_risen { trigger_times(before) + [Int(last.time)] } else { trigger_times(before) }
}
