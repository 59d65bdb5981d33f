// The terms that the monitor's claims use for its own state. Nothing here runs.
part of monitor

// All the verdicts that it has returned.
pub spec fn Monitor.verdicts(self) -> [Verdict] { @obligations.given }

pub spec fn Monitor.stream(self) -> Stream { @evidence.stream() }
pub spec fn Monitor.timing(self) -> Timing { @evidence.timing }

// It has called nothing undecided, so its stream can go on.
pub spec fn Monitor.is_live(self) -> Bool {
  every verdict in @verdicts() { verdict.outcome.grade != :undecided }
}

pub spec fn stream_of(samples: [Sample], progress: Progress) -> Stream {
  Stream { samples, now: progress.now, is_now_observed: progress.is_now_observed }
}

// It has either missed nothing of this stream, or only a stretch where nothing changed or fell due.
pub spec fn Monitor.can_catch_up(self, samples: [Sample], progress: Progress) -> Bool {
  opaque

  claim if result { samples.first() == @stream().samples.first() }
  claim if result and samples.size <= 1 { @verdicts().is_empty() }
  claim if result and @evidence.next_opening is some(opening) {
    not stream_of(samples, progress).is_complete_through(opening)
  }

  @is_live()
    and @evidence.is_unchanged_over(samples, progress)
    and (@stream() == stream_of(samples, progress) or not @is_due_by(progress.now))
}

pub spec fn Monitor.is_due_by(self, time: Int) -> Bool { @next_due() is some(due) and due <= time }

// These are the samples that it has seen, and then any number that repeat the last one's facts.
spec fn Evidence.is_unchanged_over(self, samples: [Sample], progress: Progress) -> Bool {
  later = stream_of(samples, progress)
  later.continues(@stream())
    and (every i in @seen.size..samples.size {
      @last_facts == samples[i].facts and samples[i].time <= progress.last_observed
    })
    and (if samples.size > @seen.size {
      samples.last()?.time == progress.last_observed
        and later.is_complete_through(progress.last_observed)
    } else {
      @seen.is_empty() or @stream().is_complete_through(progress.last_observed)
    })
    and (not progress.is_now_observed or samples.last()?.time == progress.now)
    and opening_after(samples, @timing.debounce) == @next_opening
    and (if @next_opening is some(opening) { opening >= progress.now })
    and opening_times(samples, @timing.debounce) == @openings()
}

proof fn sleep_settles_nothing(monitor: Monitor, samples: [Sample], progress: Progress) {
  require monitor.can_catch_up(samples, progress)

  spec evidence = monitor.evidence.caught_up(progress, proof_only(samples))
  claim monitor.obligations.are_covered_by(evidence)
  claim every opened in monitor.obligations.open.items() { evidence.leaves_open(opened) }
  claim evidence.calls_for_all(monitor.verdicts())

  verdicts_are_final(monitor, evidence)
  prove every opened in monitor.obligations.open.items() {
    evidence.covers(opened) and evidence.leaves_open(opened)
  } by {
    sleep_leaves_open(monitor.evidence, samples, progress, opened)
  }
}

proof fn sleep_leaves_open(before: Evidence, samples: [Sample], progress: Progress, opened: Nanos) {
  require before.is_unchanged_over(samples, progress)
  require before.covers(opened) and before.leaves_open(opened)
  require if before.expiry(opened) is some(expiry) {
    progress.now < expiry or before.stream() == stream_of(samples, progress)
  }

  spec after = before.caught_up(progress, proof_only(samples))
  claim after.covers(opened)
  claim after.leaves_open(opened)
}

// Even while it sleeps, a monitor has returned just the settled verdicts that its stream calls for.
pub proof fn owes_nothing_asleep(
  monitor: Monitor,
  samples: [Sample],
  progress: Progress,
  verdict: Verdict,
) {
  require monitor.can_catch_up(samples, progress)
  claim monitor.verdicts().has(verdict)
    == (stream_of(samples, progress).calls_for(verdict, monitor.timing())
      and verdict.outcome.grade != :undecided)

  sleep_settles_nothing(monitor, samples, progress)
  evidence = monitor.evidence.caught_up(progress, proof_only(samples))
  gives_what_is_settled(Monitor { ..monitor, evidence }, verdict)
}

pub proof fn sleeps_while_nothing_is_due(
  monitor: Monitor,
  samples: [Sample],
  progress: Progress,
  now: Nanos,
) {
  require monitor.can_catch_up(samples, progress) and not monitor.is_due_by(now)
  require now > progress.now or (now == progress.now and not progress.is_now_observed)
  claim with_next_opening(samples, monitor.timing().debounce, now) == samples
  claim monitor.can_catch_up(samples, Progress { ..progress, now, is_now_observed: false })
}

pub proof fn sleeps_while_nothing_changes(
  monitor: Monitor,
  samples: [Sample],
  progress: Progress,
  facts: Facts,
) {
  require monitor.can_catch_up(samples, progress) and not monitor.is_due_by(progress.now)
  require not progress.is_now_observed and samples.last()?.facts == facts
  claim monitor.can_catch_up(samples + [Sample { time: progress.now, facts }], Progress {
    ..progress,
    is_now_observed: true,
    last_observed: progress.now,
  })
}

// A monitor has returned just the settled verdicts that its stream calls for.
pub proof fn gives_what_is_settled(monitor: Monitor, verdict: Verdict) {
  spec is_due = monitor.stream().calls_for(verdict, monitor.timing())
  claim if monitor.verdicts().has(verdict) { is_due }
  claim if is_due and (verdict.outcome.grade != :undecided or monitor.open_count() == 0) {
    monitor.verdicts().has(verdict)
  }

  if not is_due { return }
  if monitor.verdicts().get(verdict.number - 1) is some(given) {
    // The one that was given is right too, so they're the same.
    meaning.verdict_is_unique(monitor.stream(), verdict, given, monitor.timing())
  } else {
    // Its obligation is still open, so the only verdict that the stream bears out is undecided.
    prove monitor.obligations.open.items()[verdict.number - 1 - monitor.verdicts().size]
      == verdict.opened
    standing = monitor.evidence.verdict(verdict.number, verdict.opened)

    // That one is right, so no other can be.
    meaning.verdict_is_unique(monitor.stream(), verdict, standing, monitor.timing())
  }
}

pub proof fn gives_one_for_each_opening(monitor: Monitor, time: Int) {
  require monitor.open_count() == 0

  spec times = opening_times(monitor.stream().samples, monitor.timing().debounce)
  claim monitor.verdicts().count(each => each.opened == time) == times.count_of(time)

  prove monitor.verdicts().map(each => Int(each.opened)) == times
}

// The stream calls for these verdicts, which are those of its first openings.
spec fn Evidence.calls_for_all(self, verdicts: [Verdict]) -> Bool {
  every i, verdict in verdicts {
    verdict.number == i + 1 and @stream().calls_for(verdict, @timing)
  }
}

proof fn verdicts_are_final(before: Monitor, evidence: Evidence) {
  require before.is_live() and evidence.timing == before.timing()
  require evidence.stream().continues(before.stream())
  claim evidence.calls_for_all(before.verdicts())

  prove every verdict in before.verdicts() {
    evidence.stream().calls_for(verdict, evidence.timing)
  } by {
    meaning.verdict_is_final(before.stream(), evidence.stream(), verdict, evidence.timing)
  }
}

spec fn Evidence.stream(self) -> Stream {
  Stream { samples: @seen, now: @now, is_now_observed: @is_now_observed }
}

spec fn Evidence.openings(self) -> [Int] { opening_times(@seen, @timing.debounce) }

// The evidence hasn't forgotten anything that the obligation from `opened` depends on.
spec fn Evidence.covers(self, opened: Nanos) -> Bool {
  (any sample in @seen { sample.time == opened })
    and not @stream().has_excuse_within(opened, @now - 1)
    and (not @is_excused() or @was_open_until_now(opened))
    and if @response_to(opened) is some(responded) {
      responded <= opened + @timing.within
        and @stream().has_response_over(opened, responded, false)
        and if @timing.hold is :until_release and responded < @now {
          not @stream().has_release_within(opened, @now - 1)
        }
    } else {
      @stream().has_response_over(opened, @now + 1, false)
    }
}

// Nothing settled the obligation before the changes of the current timestamp.
spec fn Evidence.was_open_until_now(self, opened: Nanos) -> Bool {
  responded = @response_to(opened) else return @now <= opened + @timing.within
  responded == @now or match @timing.hold {
    :nothing => false
    :lasting(length) => @now < responded + length
    :until_release => not @stream().has_release_within(opened, @now - 1)
  }
}

spec fn Evidence.leaves_open(self, opened: Nanos) -> Bool {
  @standing(opened).0.grade == :undecided
}

spec fn Obligations.are_covered_by(self, evidence: Evidence) -> Bool {
  (every opened in @open.items() { evidence.covers(opened) }) and every i, later in @open.items() {
    every j in 0..i { @open.items()[j] <= later }
  }
}

spec fn Obligations.closed(self) -> Int {
  @tally.passes + @tally.failures + @tally.undecided + @tally.cancelled
}

// The open obligations are those of all the openings that have no verdict yet.
spec fn Obligations.account_for(self, times: [Int]) -> Bool {
  @closed() == @given.size
    and @closed() + @open.size == times.size
    and every i, opened in @open.items() { opened == times[@closed() + i] }
}

// These are the verdicts of the obligations that were closed since `before`, one each and in order.
spec fn Obligations.have_reported(
  self,
  before: Obligations,
  verdicts: [Verdict],
  times: [Int],
) -> Bool {
  @closed() == before.closed() + verdicts.size
    and @given == before.given + verdicts
    and every i, verdict in verdicts {
      verdict.number == before.closed() + i + 1 and times.get(verdict.number - 1) == verdict.opened
    }
}
