// What a requirement means, stated over the whole of a stream. The monitor keeps only a few
// numbers, and is proved to agree with this. Nothing here runs.
import ./monitor { Facts, Timing }
import ./nanos { Nanos }
import ./openings { opening_times }
import ./verdict { Verdict }

// The facts from one timestamp, which stay true until the next.
pub data Sample { time: Nanos, facts: Facts }

// A stream so far. Nothing changed between the last sample and `now`.
pub spec data Stream { samples: List<Sample>, now: Int, is_now_observed: Bool }

// No change that's still to come can be at or before `time`.
pub spec fn Stream.is_complete_through(self, time: Int) -> Bool {
  time < @now or (time == @now and @is_now_observed)
}

pub spec fn Stream.has_response_at(self, time: Int, is_true: Bool) -> Bool {
  any sample in @samples { sample.time == time and sample.facts.response == is_true }
}

// Covers the samples from `from` up to, but not including, `to`.
pub spec fn Stream.has_response_over(self, from: Int, to: Int, is_true: Bool) -> Bool {
  every sample in @samples {
    if from <= sample.time < to { sample.facts.response == is_true }
  }
}

pub spec fn Stream.has_release_within(self, from: Int, through: Int) -> Bool {
  any sample in @samples { from <= sample.time <= through and sample.facts.release }
}

pub spec fn Stream.has_excuse_within(self, from: Int, through: Int) -> Bool {
  any sample in @samples { from <= sample.time <= through and sample.facts.excuse }
}

// Whether a verdict is what the stream shows. The cases rule each other out, so an undecided
// verdict is only right if the evidence settles nothing yet.
pub spec fn Stream.bears_out(self, verdict: Verdict, timing: Timing) -> Bool {
  Verdict { outcome, at, opened, deadline, .. } = verdict
  if deadline != opened + timing.within or not opened <= at <= @now { return false }

  // The first excuse cancels it, unless its hold has run out just then.
  has_run_out = outcome is :held and verdict.responded is some(start) and start < at
  if @has_excuse_within(opened, at - 1) { return false }
  if not has_run_out and @has_excuse_within(at, at) != (outcome is :excused) { return false }

  responded = verdict.responded else {
    if outcome is :excused {
      return at <= deadline and @has_response_over(opened, at, false)
    }

    return @has_response_over(opened, deadline + 1, false)
      and if @is_complete_through(deadline) {
        outcome == :missed and at == deadline
      } else {
        outcome == :waiting and at == @now
      }
  }

  is_first_in_time = opened <= responded <= deadline
    and @has_response_at(responded, true)
    and @has_response_over(opened, responded, false)
  is_hold_over = match timing.hold {
    :nothing => true
    :lasting(length) => responded + length <= at
    :until_release => @has_release_within(opened, at)
  }

  is_first_in_time
    and responded <= at
    and @has_response_over(responded, at, true)
    and match outcome {
      :responded => timing.hold is :nothing and at == responded
      :held => timing.hold is :lasting(length) and at == responded + length
      // It's at the first moment by which both the response and the release have come.
      :released => timing.hold is :until_release
        and is_hold_over
        and (at == responded or not @has_release_within(opened, at - 1))
      :dropped => not is_hold_over and @has_response_at(at, false)
      :holding => not is_hold_over and at == @now and @has_response_over(at, at + 1, true)
      :excused => responded < at and match timing.hold {
        :nothing | :lasting(_) => not is_hold_over
        :until_release => not @has_release_within(opened, at - 1)
      }
      :missed | :waiting => false
    }
}

// The verdict is numbered for one of the stream's openings, and is what became of that obligation.
pub spec fn Stream.calls_for(self, verdict: Verdict, timing: Timing) -> Bool {
  opaque
  opening_times(@samples, timing.debounce).get(verdict.number - 1) == verdict.opened
    and @bears_out(verdict, timing)
}

// The stream has come far enough for this verdict to be settled.
pub spec fn Stream.has_reached(self, verdict: Verdict) -> Bool {
  match verdict.stage() {
    :before_changes => verdict.at <= @now
    :after_changes => @is_complete_through(verdict.at)
    :stream_end => false
  }
}

// This is the `earlier` stream, with more after it.
pub spec fn Stream.continues(self, earlier: Stream) -> Bool {
  earlier.samples.is_prefix_of(@samples)
    and earlier.now <= @now
    and (@is_complete_through(earlier.now) or not earlier.is_now_observed)
    and every i, sample in @samples {
      earlier.is_complete_through(sample.time) == (i < earlier.samples.size)
    }
}

// The harms that a verdict must never do, as checks on the definition above.
pub proof fn verdicts_are_fair(stream: Stream, verdict: Verdict, timing: Timing) {
  require stream.bears_out(verdict, timing)

  spec has_responded = any sample in stream.samples {
    sample.facts.response and 0 <= sample.time - verdict.opened <= timing.within
  }

  // Nothing passes unless the response really came in time.
  claim if verdict.outcome.grade == :pass { has_responded }

  // A response that came in time, even at the last instant, is never called late.
  claim if has_responded { verdict.outcome is not :missed | :waiting }
}

// Each outcome has the grade that it deserves. This names no outcome, so it checks their table too.
pub proof fn grades_are_deserved(stream: Stream, verdict: Verdict, timing: Timing) {
  require stream.bears_out(verdict, timing)
  require every sample in stream.samples { sample.time <= stream.now }  // as a monitor claims

  spec deadline = verdict.opened + timing.within
  spec is_late = stream.is_complete_through(deadline)
    and stream.has_response_over(verdict.opened, deadline + 1, false)
    and not stream.has_excuse_within(verdict.opened, deadline)
  spec has_lapsed = verdict.responded is some(start) and any sample in stream.samples {
    start <= sample.time
      and not sample.facts.response
      and not stream.has_excuse_within(verdict.opened, sample.time)
      and match timing.hold {
        :nothing => false
        :lasting(length) => sample.time < start + length
        :until_release => not stream.has_release_within(verdict.opened, sample.time)
      }
  }

  // A response that's late or doesn't hold fails unless it was excused by then, and nothing else
  // does.
  claim (verdict.outcome.grade == :failure) == (is_late or has_lapsed)
}

// An excuse only cancels what it finds open, and changes nothing else. `plain` is the same stream
// for a rule with no excuse, and `unexcused` is what became of the obligation there.
pub proof fn excuses_only_cancel(
  stream: Stream,
  verdict: Verdict,
  plain: Stream,
  unexcused: Verdict,
  timing: Timing,
) {
  require plain == Stream {
    ..stream,
    samples: stream.samples.map(each => Sample {
      ..each,
      facts: Facts { ..each.facts, excuse: false },
    }),
  }

  require stream.bears_out(verdict, timing) and plain.bears_out(unexcused, timing)
  require verdict.opened == unexcused.opened and verdict.number == unexcused.number

  claim if verdict.outcome.grade == :cancelled {
    stream.has_excuse_within(verdict.at, verdict.at)
      and verdict.opened <= verdict.at <= unexcused.at
  } else {
    verdict == unexcused
  }

  // Nothing stays open past an excuse.
  claim not stream.has_excuse_within(verdict.opened, verdict.at - 1)
}

// The time to spare runs from the first response to the deadline, and only a verdict whose response
// came in time, and before any excuse, has any.
pub proof fn spare_is_what_was_left(stream: Stream, verdict: Verdict, timing: Timing) {
  require stream.bears_out(verdict, timing)

  spec deadline = verdict.opened + timing.within
  claim if verdict.spare() is some(spare) {
    0 <= spare <= timing.within
      and stream.has_response_at(deadline - spare, true)
      and stream.has_response_over(verdict.opened, deadline - spare, false)
  } else if verdict.outcome.grade == :cancelled {
    stream.has_response_over(verdict.opened, verdict.at, false)
  } else {
    stream.has_response_over(verdict.opened, deadline + 1, false)
  }
}

// A stream never bears out two different verdicts for the same obligation.
pub proof fn verdict_is_unique(stream: Stream, one: Verdict, other: Verdict, timing: Timing) {
  require stream.bears_out(one, timing) and stream.bears_out(other, timing)
  require one.opened == other.opened and one.number == other.number
  claim one == other
}

// A verdict is never settled too soon: nothing that comes later can overturn it.
pub proof fn verdict_is_final(stream: Stream, later: Stream, verdict: Verdict, timing: Timing) {
  require stream.calls_for(verdict, timing) and verdict.outcome.grade != :undecided
  require later.continues(stream)
  claim later.calls_for(verdict, timing)

  openings.openings_are_kept(stream.samples, later.samples, timing.debounce)
}
