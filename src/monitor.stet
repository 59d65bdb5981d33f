// Follows every obligation of one requirement. It knows nothing of signals: at each timestamp it's
// only told which of the requirement's conditions are true. The trigger is one of those, and an
// opening is the moment when it has risen and lasted long enough to open an obligation.
//
// A timestamp reaches it in two steps. `advance` says that nothing changed before that time, and
// `observe` gives the conditions once all of the timestamp's changes are in. An obligation that
// opens between two timestamps gets one of its own, at which nothing changes.
//
// It can sleep through timestamps that leave its conditions as they were, until `next_due`. One
// `catch_up` then stands for all the steps that it missed.
part monitor_terms

import ./meaning { Sample, Stream }
import ./nanos { Nanos }
import ./openings { opening_after, opening_times, with_next_opening }
import ./verdict { Outcome, Tally, Verdict }

// What the response has to do once it has come.
pub type Hold = nothing | lasting(Nanos) | until_release

// `debounce` is how long the trigger has to last before its obligation opens.
pub data Timing { debounce: Nanos = 0, within: Nanos, hold: Hold }

// Which of a requirement's conditions are true.
pub data Facts { trigger: Bool, response: Bool, release: Bool, excuse: Bool }

// All that a monitor needs to know of the timestamps that it slept through, in order to catch up.
pub data Progress { now: Nanos = 0, is_now_observed: Bool = false, last_observed: Nanos = 0 }

// When the response last became true, if that still matters to an open obligation.
type Response =
  | absent
  | since(Nanos)
  | just_ended(since: Nanos)  // It turned false at the current timestamp.

// All that the open obligations need to know about the stream so far.
type Evidence {
  timing: Timing,
  now: Nanos = 0,
  is_now_observed: Bool = false,
  response: Response = :absent,
  last_release: Nanos? = none,
  next_opening: Int? = none,  // when a trigger that has risen will have lasted long enough
  last_facts: Facts? = none,
  first_trigger: Bool? = none,  // what the trigger was at the first timestamp
  seen: ProofOnly<List<Sample>> = proof_only([]),
}
  // Each field is a true summary of the samples that were seen.
  claim @next_opening == opening_after(@seen, @timing.debounce)
  claim if @next_opening is some(opening) { opening >= @now }
  claim @last_facts == @seen.last()?.facts
  claim every sample in @seen { @seen.last() is some(last) and sample.time <= last.time }
  claim if @is_now_observed {
    @seen.last()?.time == @now and every sample in @seen {
      if sample.time == @now { @last_facts == sample.facts }
    }
  }
  claim @first_trigger == @seen.first()?.facts.trigger
  claim every sample in @seen {
    sample.time < @now or (sample.time == @now and @is_now_observed)
  }
  claim every sample in @seen {
    if sample.facts.release { @last_release is some(release) and sample.time <= release }
  }
  claim if @last_release is some(release) {
    any sample in @seen { sample.time == release and sample.facts.release }
  }
  claim (@response is :since(_)) == (@last_facts is some(facts) and facts.response)
  claim if @response is :since(start) {
    (any sample in @seen { sample.time == start }) and every sample in @seen {
      if start <= sample.time { sample.facts.response }
    }
  }
  claim if @response is :just_ended(start) {
    start < @now
      and (any sample in @seen { sample.time == start })
      and (any sample in @seen { sample.time == @now })
      and every sample in @seen {
        if start <= sample.time { sample.facts.response == (sample.time < @now) }
      }
  }

fn Evidence.advance(edit self, now: Nanos) {
  proved require now > @now or (now == @now and not @is_now_observed)
  proved require if @next_opening is some(opening) { opening >= now }

  @now = now
  @is_now_observed = false
  if @response is :just_ended(_) { @response = :absent }
}

// Returns whether an obligation opens now.
fn Evidence.observe(edit self, facts: Facts) -> Bool {
  proved require not @is_now_observed
  claim @openings()
    == if result { (old self).openings() + [Int(@now)] } else { (old self).openings() }

  has_risen = facts.trigger and @last_facts is some(last) and not last.trigger
  if has_risen { @next_opening = @now + @timing.debounce }

  // A trigger that falls just at its opening has lasted long enough.
  opens = @next_opening == @now
  if opens or not facts.trigger { @next_opening = none }

  @is_now_observed = true
  @seen = proof_only(@seen + [Sample { time: @now, facts }])
  @last_facts = facts
  if @first_trigger is none { @first_trigger = facts.trigger }
  if facts.release { @last_release = @now }
  if @response is :since(start) {
    if not facts.response { @response = :just_ended(start) }
  } else if facts.response {
    @response = :since(@now)
  }

  opens
}

fn Evidence.caught_up(self, progress: Progress, samples: ProofOnly<List<Sample>>) -> Evidence {
  proved require @is_unchanged_over(samples, progress)

  has_moved_on = progress.now > @now
  is_released = @last_facts is some(facts) and facts.release
  Evidence {
    ..self,
    now: progress.now,
    is_now_observed: progress.is_now_observed,
    response: if has_moved_on and @response is :just_ended(_) { :absent } else { @response },
    last_release: if is_released and progress.last_observed >= @now {
      progress.last_observed
    } else {
      @last_release
    },
    seen: samples,
  }
}

fn Evidence.is_excused(self) -> Bool {
  @is_now_observed and @last_facts is some(facts) and facts.excuse
}

// A response that was already true at the opening counts from the opening.
fn Evidence.response_to(self, opened: Nanos) -> Nanos? {
  match @response {
    :since(start) => max(opened, start)
    :just_ended(start) if opened < @now => max(opened, start)
    :just_ended(_) | :absent => none
  }
}

// How the obligation from `opened` stands, and the moment that decided it.
fn Evidence.standing(self, opened: Nanos) -> (Outcome, Int) {
  // An excuse wins every tie. A hold that ran out just now was closed before the excuse was seen.
  if @is_excused() { return (:excused, @now) }

  responded = @response_to(opened) else {
    deadline = opened + @timing.within
    is_too_late = deadline < @now or (deadline == @now and @is_now_observed)
    return if is_too_late { (:missed, deadline) } else { (:waiting, @now) }
  }

  // A hold that's over wins against a response that ends at the same moment.
  match @timing.hold {
    :nothing => (:responded, responded)
    :lasting(length) if responded + length <= @now => (:held, responded + length)
    :until_release if @last_release is some(release) and release >= opened => (:released, @now)
    :lasting(_) | :until_release => (if @response is :since(_) { :holding } else { :dropped }, @now)
  }
}

// When time alone would settle an obligation that's open.
fn Evidence.expiry(self, opened: Nanos) -> Int? {
  responded = @response_to(opened) else return opened + @timing.within
  if @timing.hold is :lasting(length) { responded + length } else { none }
}

fn Evidence.verdict(self, number: Int, opened: Nanos) -> Verdict {
  claim if @covers(opened) { @stream().bears_out(result, @timing) }

  (outcome, at) = @standing(opened)
  deadline = opened + @timing.within
  var responded = @response_to(opened)
  if outcome is :excused and responded == @now { responded = none }
  Verdict { number, outcome, at, opened, deadline, responded }
}

// The obligations of one requirement. They all have the same timing, so an earlier one is never
// settled after a later one, and only the oldest needs to be looked at.
type Obligations {
  open: Deque<Nanos> = Deque(),  // when each opened, oldest first
  peak: Size = 0,                // the most that `open` has held since it was last shrunk
  tally: Tally = Tally {},
  given: ProofOnly<List<Verdict>> = proof_only([]),
}
  claim @tally.sums_up(@given)

// Closes the obligations that the evidence settles, or all of them at the end of the stream.
fn Obligations.close(edit self, evidence: Evidence, is_end: Bool) -> List<Verdict> {
  proved require @account_for(evidence.openings()) and @are_covered_by(evidence)
  claim @account_for(evidence.openings())
  claim @have_reported(old self, result, evidence.openings())
  claim if is_end { @open.is_empty() }
  claim @are_covered_by(evidence)
  claim every opened in @open.items() { evidence.leaves_open(opened) }
  claim every verdict in result { evidence.stream().bears_out(verdict, evidence.timing) }
  claim if not is_end {
    every verdict in result { verdict.outcome.grade != :undecided }
  }

  claim if every opened in (old @open).items() { evidence.leaves_open(opened) } {
    every verdict in result { verdict.outcome.grade == :undecided }
  }

  @peak = max(@peak, @open.size)
  var verdicts = List<Verdict>()
  while @open.first() is some(opened) {
    invariant @account_for(evidence.openings())
    invariant @have_reported(old self, verdicts, evidence.openings())
    invariant @are_covered_by(evidence)
    invariant @tally.sums_up(@given)
    invariant every each in verdicts { evidence.stream().bears_out(each, evidence.timing) }

    invariant if every each in (old @open).items() { evidence.leaves_open(each) } {
      (every each in @open.items() { evidence.leaves_open(each) })
        and every each in verdicts { each.outcome.grade == :undecided }
    }

    verdict = evidence.verdict(@tally.total() + 1, opened)
    if verdict.outcome.grade is :undecided and not is_end { break }
    @tally.add(verdict)
    @given = proof_only(@given + [verdict])
    verdicts.push(verdict)
    @open.pop_front()
  }

  // Otherwise every requirement would keep the memory from its busiest moment. Waiting until over
  // half have gone means that fewer are copied than were closed.
  if 2 * @open.size < @peak {
    @open.shrink_to_fit()
    @peak = @open.size
  }

  verdicts
}

// At most timestamps, most requirements have nothing open.
inline fn Obligations.close_settled(edit self, evidence: Evidence) -> List<Verdict> {
  if @open.is_empty() { [] } else { @close(evidence, is_end: false) }
}

pub type Monitor { evidence: Evidence, obligations: Obligations = Obligations {} }
  claim @obligations.account_for(@evidence.openings())
  claim @obligations.are_covered_by(@evidence)
  claim @evidence.calls_for_all(@obligations.given)
  // No verdict is held back once the evidence settles it.
  claim every opened in @obligations.open.items() { @evidence.leaves_open(opened) }

// Each obligation that was closed got one verdict, which the stream bears out and the tally counts.
spec fn Monitor.has_reported(self, before: Monitor, verdicts: [Verdict]) -> Bool {
  @obligations.have_reported(before.obligations, verdicts, @evidence.openings())
    and @evidence.timing == before.evidence.timing
    and every verdict in verdicts { @evidence.stream().bears_out(verdict, @evidence.timing) }
}

pub fn Monitor.new(timing: Timing) -> Monitor {
  claim result.evidence.timing == timing and result.evidence.seen.is_empty()
  claim result.verdicts().is_empty()

  Monitor { evidence: Evidence { timing } }
}

pub fn Monitor.tally(self) -> Tally {
  claim result.sums_up(@verdicts())

  // A requirement that opened no obligation has nothing that could make it pass.
  claim if @evidence.openings().is_empty() { result.status() == :unexercised }

  @obligations.tally
}

// A trigger that was already true opened no obligation, so that stretch went unchecked.
pub fn Monitor.is_true_at_start(self) -> Bool {
  claim result == (@stream().samples.first() is some(first) and first.facts.trigger)

  @evidence.first_trigger == true
}

pub fn Monitor.open_count(self) -> Int { @obligations.open.size }

// The first moment that it can't sleep through, even if nothing changes.
pub fn Monitor.next_due(self) -> Int? {
  if @evidence.last_facts is none { return 0 }
  oldest = @obligations.open.first() else return @evidence.next_opening
  expiry = @evidence.expiry(oldest) else return @evidence.next_opening
  min(expiry, @evidence.next_opening else expiry)
}

pub fn Monitor.can_sleep_through(self, now: Nanos, facts: Facts) -> Bool {
  @evidence.last_facts == facts and not (@next_due() is some(due) and due <= now)
}

// `samples` is its whole stream by now.
pub fn Monitor.catch_up(edit self, progress: Progress, samples: ProofOnly<List<Sample>>) {
  proved require @can_catch_up(samples, progress)
  claim @stream() == stream_of(samples, progress) and @timing() == (old self).timing()
  claim @verdicts() == (old self).verdicts() and @open_count() == (old self).open_count()

  proof sleep_settles_nothing(self, samples, progress)
  @evidence = @evidence.caught_up(progress, samples)
}

// When an obligation opens before `time`, if nothing changes until then.
pub fn Monitor.opening_before(self, time: Nanos) -> Nanos? {
  claim if result is some(opening) {
    opening < time and not @stream().is_complete_through(opening)
  }

  opening = try @evidence.next_opening
  if opening < time { Nanos(opening) } else { none }
}

// The moments before `time` at which obligations close, if nothing changes until then.
pub fn Monitor.closings_before(self, time: Nanos) -> List<Int> {
  var closings = List<Int>()
  for opened in @obligations.open {
    expiry = @evidence.expiry(opened) else break
    if expiry >= time { break }
    closings.push(expiry)
  }

  opening = @opening_before(time) else return closings

  // Whether the new obligation closes depends on the evidence at its opening. That's played out on
  // a copy, since this is only a forecast, and the run may stop before then.
  var foreseen = copy @evidence
  foreseen.advance(opening)
  _ = foreseen.observe(@evidence.last_facts else panic("a trigger was seen to rise"))
  if foreseen.standing(opening).0.grade is not :undecided {
    closings.push(opening)
  } else if foreseen.expiry(opening) is some(expiry) and expiry < time {
    closings.push(expiry)
  }

  closings
}

// Moves on to a later timestamp. The last facts held right up to it, which settles an opening and
// the deadlines before it, and the holds that end by then.
pub fn Monitor.advance(edit self, now: Nanos) -> List<Verdict> {
  require now > @evidence.now or (now == @evidence.now and not @evidence.is_now_observed)
  require @obligations.tally.undecided == 0
  claim @evidence.now == now and not @evidence.is_now_observed
  claim @evidence.seen == with_next_opening(old @evidence.seen, @timing().debounce, now)
  claim @has_reported(old self, result)
  claim every verdict in result { verdict.outcome.grade != :undecided }
  claim every verdict in result {
    @stream().has_reached(verdict) and not (old self).stream().has_reached(verdict)
  }

  opening = @opening_before(now) else return @skip_to(now)
  facts = @evidence.last_facts else panic("a trigger was seen to rise")
  var verdicts = @skip_to(opening)
  verdicts += @observe(facts)
  verdicts + @skip_to(now)
}

// Moves on over a stretch in which nothing opens.
fn Monitor.skip_to(edit self, now: Nanos) -> List<Verdict> {
  proved require now > @evidence.now or (now == @evidence.now and not @evidence.is_now_observed)
  proved require @opening_before(now) is none and @is_live()
  claim @evidence.now == now and not @evidence.is_now_observed
  claim @evidence.seen == old @evidence.seen
  claim @has_reported(old self, result)
  claim every verdict in result {
    @stream().has_reached(verdict) and not (old self).stream().has_reached(verdict)
  }

  @evidence.advance(now)
  proof verdicts_are_final(old self, @evidence)
  @obligations.close_settled(@evidence)
}

// Judges the current timestamp, whose changes together gave these facts.
pub fn Monitor.observe(edit self, facts: Facts) -> List<Verdict> {
  require not @evidence.is_now_observed
  require @obligations.tally.undecided == 0
  claim @evidence.now == old @evidence.now and @evidence.is_now_observed
  claim @evidence.seen == old @evidence.seen + [Sample { time: @evidence.now, facts }]
  claim @has_reported(old self, result)
  claim every verdict in result { verdict.outcome.grade != :undecided }
  claim every verdict in result {
    @stream().has_reached(verdict) and not (old self).stream().has_reached(verdict)
  }

  if @evidence.observe(facts) { @obligations.open.push_back(@evidence.now) }
  proof verdicts_are_final(old self, @evidence)
  @obligations.close_settled(@evidence)
}

// Ends the stream, and reports how the open obligations stand.
pub fn Monitor.finish(edit self) -> List<Verdict> {
  claim @evidence.stream() == (old @evidence).stream()
  claim @has_reported(old self, result)
  claim every verdict in result { verdict.outcome.grade == :undecided }
  claim @obligations.closed() == @evidence.openings().size

  @obligations.close(@evidence, is_end: true)
}
