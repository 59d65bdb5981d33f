// The steps of opens_what_has_lasted. Nothing here runs.
part of openings

// An obligation opens at the last sample, or after it if nothing changes.
spec fn opens_from_last(samples: [Sample], debounce: Nanos, time: Int) -> Bool {
  last = samples.last() else return false
  if time < last.time { return false }
  known = if time == last.time and debounce > 0 { samples[..samples.size - 1] } else { samples }
  last_rise(known) is some(rise) and rise + debounce == time
}

proof fn last_sample_adds(samples: [Sample], debounce: Nanos, now: Nanos, time: Int) {
  require is_timely(samples, now) and samples.size > 0

  spec last = samples[samples.size - 1]
  spec before = samples[..samples.size - 1]
  spec earlier = with_openings(before, debounce, last.time)
  spec is_added = opens_from_last(samples, debounce, time) and (time < now or time == last.time)
  claim opening_times(with_openings(samples, debounce, now), debounce).count_of(time)
    == opening_times(earlier, debounce).count_of(time) + if is_added { 1 } else { 0 }

  openings_change_nothing(before, debounce, last.time)
  prove last_rise(earlier + [last]) == last_rise(samples)
  prove with_openings(samples, debounce, now) == with_next_opening(earlier + [last], debounce, now)
  last_rise_has_lasted(before, last.time, time - debounce)
  prove opening_times(earlier + [last], debounce).count_of(time)
    == opening_times(earlier, debounce).count_of(time)
      + if is_added and time == last.time { 1 } else { 0 }
}

pub proof fn openings_change_nothing(samples: [Sample], debounce: Nanos, now: Nanos) {
  spec filled = with_openings(samples, debounce, now)
  claim last_rise(filled) == last_rise(samples)
  claim if samples.last() is some(latest) {
    filled.last() is some(end) and end.facts == latest.facts and (end == latest or end.time < now)
  }

  last = samples.last() else return
  before = samples[..samples.size - 1]
  openings_change_nothing(before, debounce, last.time)
}

proof fn lasting_by_last_sample(samples: [Sample], debounce: Nanos, now: Nanos, time: Int) {
  require is_timely(samples, now) and samples.size > 0

  spec before = samples[..samples.size - 1]
  claim has_lasted(samples, time - debounce, time)
    == if time < samples[samples.size - 1].time {
      has_lasted(before, time - debounce, time)
    } else {
      opens_from_last(samples, debounce, time)
    }

  last_rise_has_lasted(before, now, time - debounce)
}

proof fn last_rise_has_lasted(samples: [Sample], now: Nanos, time: Int) {
  require is_timely(samples, now)
  claim (last_rise(samples) is some(rise) and rise == time) == has_lasted(samples, time, now + 1)

  if samples.size > 0 { last_rise_has_lasted(samples[..samples.size - 1], now, time) }
}
