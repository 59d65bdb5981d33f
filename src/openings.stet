// When a requirement's obligations open, stated over the whole of a stream. Nothing here runs.
part openings_lemmas

import ./meaning { Sample }
import ./nanos { Nanos }

// When the trigger went from false to true, if it has been true ever since.
spec fn last_rise(samples: [Sample]) -> Nanos? {
  if samples.size < 2 { return none }
  before = samples[..samples.size - 1]
  last = samples[samples.size - 1]
  if not last.facts.trigger { return none }
  if before[before.size - 1].facts.trigger { last_rise(before) } else { last.time }
}

// The opening that follows the last sample, if nothing changes first.
pub spec fn opening_after(samples: [Sample], debounce: Nanos) -> Int? {
  last = try samples.last()
  opening = (try last_rise(samples)) + debounce
  if opening > last.time { opening } else { none }
}

// Adds a sample for that opening, if it's before `now`.
pub spec fn with_next_opening(samples: [Sample], debounce: Nanos, now: Nanos) -> [Sample] {
  time = opening_after(samples, debounce) else return samples
  if time >= now { return samples }
  samples + [Sample { time: Nanos(time), facts: samples[samples.size - 1].facts }]
}

// An opening between timestamps is judged as if it were a timestamp that changed nothing.
pub spec fn with_openings(samples: [Sample], debounce: Nanos, now: Nanos) -> [Sample] {
  opaque

  claim result.first() == samples.first()
  claim if samples.size <= 1 { result == samples }

  last = samples.last() else return []
  before = with_openings(samples[..samples.size - 1], debounce, last.time)
  with_next_opening(before + [last], debounce, now)
}

// The times of the samples at which an obligation opens.
pub spec fn opening_times(samples: [Sample], debounce: Nanos) -> [Int] {
  if samples.size < 2 { return [] }
  before = samples[..samples.size - 1]
  last = samples[samples.size - 1]
  has_risen = last.facts.trigger and not before[before.size - 1].facts.trigger
  opens = (has_risen and debounce == 0) or opening_after(before, debounce) == Int(last.time)
  earlier = opening_times(before, debounce)
  if opens { earlier + [Int(last.time)] } else { earlier }
}

// The samples are in order, and none is after `now`.
pub spec fn is_timely(samples: [Sample], now: Nanos) -> Bool {
  every j, sample in samples {
    sample.time <= now and every i in 0..j { samples[i].time < sample.time }
  }
}

// The trigger went from false to true at `rise`, and stayed true until `time`.
pub spec fn has_lasted(samples: [Sample], rise: Int, time: Int) -> Bool {
  rises_at(samples, rise) and every sample in samples {
    if rise <= sample.time < time { sample.facts.trigger }
  }
}

spec fn rises_at(samples: [Sample], time: Int) -> Bool {
  any i in 1..samples.size {
    samples[i].time == time and samples[i].facts.trigger and not samples[i - 1].facts.trigger
  }
}

// A check on the definitions above, from the bench's own timestamps: each trigger that rose and
// lasted long enough opens one obligation, once that moment is complete, and nothing else opens
// any.
pub proof fn opens_what_has_lasted(samples: [Sample], debounce: Nanos, now: Nanos, time: Int) {
  require is_timely(samples, now)

  spec is_complete = time < now or (samples.last() is some(latest) and latest.time == time)
  claim opening_times(with_openings(samples, debounce, now), debounce).count_of(time)
    == if is_complete and has_lasted(samples, time - debounce, time) { 1 } else { 0 }

  last = samples.last() else return
  before = samples[..samples.size - 1]
  opens_what_has_lasted(before, debounce, last.time, time)
  last_sample_adds(samples, debounce, now, time)
  lasting_by_last_sample(samples, debounce, now, time)
}

// A trigger that's ever true has risen, or was true from the start.
pub proof fn truth_has_a_start(samples: [Sample]) {
  require any sample in samples { sample.facts.trigger }
  claim samples[0].facts.trigger or not opening_times(samples, 0).is_empty()

  before = samples[..samples.size - 1]
  if any sample in before { sample.facts.trigger } { truth_has_a_start(before) }
}

pub proof fn openings_are_kept(samples: [Sample], more: [Sample], debounce: Nanos) {
  require samples.is_prefix_of(more)
  claim opening_times(samples, debounce).is_prefix_of(opening_times(more, debounce))

  if samples.size < more.size { openings_are_kept(samples, more[..more.size - 1], debounce) }
}

pub proof fn waiting_adds_an_opening(samples: [Sample], debounce: Nanos, now: Nanos, later: Nanos) {
  require now <= later
  claim with_openings(samples, debounce, later)
    == with_next_opening(with_openings(samples, debounce, now), debounce, later)
}

pub proof fn a_sample_adds_itself(samples: [Sample], debounce: Nanos, sample: Sample) {
  claim with_openings(samples + [sample], debounce, sample.time)
    == with_openings(samples, debounce, sample.time) + [sample]
}
