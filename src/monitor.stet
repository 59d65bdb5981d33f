// Follows every obligation of one requirement. It knows nothing of signals: at each timestamp it's
// only told which of the requirement's three conditions are true.
//
// A timestamp reaches it in two steps. `advance` says that nothing changed before that time, and
// `observe` gives the conditions once all of the timestamp's changes are in.
import ./nanos { Nanos }
import ./verdict { Outcome, Tally, Verdict }

// What the response has to do once it has come.
pub type Hold = nothing | lasting(Nanos) | until_release

pub data Timing { within: Nanos, hold: Hold }

// Which of a requirement's conditions are true.
pub data Facts { trigger: Bool, response: Bool, release: Bool }

// All that the open obligations need to know about the stream so far.
type Evidence {
  timing: Timing,
  now: Nanos = 0,
  is_now_observed: Bool = false,
  responding_since: Nanos? = none,  // none while the response is false
  last_release: Nanos? = none,
}

// A response that was already true at the trigger counts from the trigger.
fn Evidence.response_to(self, triggered: Nanos) -> Nanos? { max(triggered, try @responding_since) }

// How the obligation that opened at `triggered` stands, and the moment that decided it.
fn Evidence.standing(self, triggered: Nanos) -> (Outcome, Int) {
  responded = @response_to(triggered) else {
    deadline = triggered + @timing.within
    is_too_late = deadline < @now or (deadline == @now and @is_now_observed)
    return if is_too_late { (:missed, deadline) } else { (:waiting, @now) }
  }

  match @timing.hold {
    :nothing => (:responded, responded)
    :lasting(length) if responded + length <= @now => (:held, responded + length)
    :until_release if @last_release is some(release) and release >= triggered => (:released, @now)
    :lasting(_) | :until_release => (:holding, @now)
  }
}

// The obligations of one requirement. They all have the same timing, so an earlier one is never
// settled after a later one, and only the oldest needs to be looked at.
type Obligations {
  open: Deque<Nanos> = Deque(),  // when each was triggered, oldest first
  tally: Tally = Tally {},
}

// Closes the oldest obligations, for as long as `decide` gives an outcome for how they stand.
fn Obligations.close(
  edit self,
  evidence: Evidence,
  edit verdicts: List<Verdict>,
  decide: fn(Outcome) -> Outcome?,
) {
  while @open.first() is some(triggered) {
    (standing, at) = evidence.standing(triggered)
    verdict = Verdict {
      number: @tally.total() + 1,
      outcome: decide(standing) else return,
      at,
      triggered,
      deadline: triggered + evidence.timing.within,
      responded: evidence.response_to(triggered),
    }

    @tally.add(verdict)
    verdicts.push(verdict)
    @open.pop_front()

    // Otherwise every requirement would keep the memory from its busiest moment.
    if @open.is_empty() { @open.shrink_to_fit() }
  }
}

fn if_settled(standing: Outcome) -> Outcome? {
  if standing.grade is :undecided { none } else { standing }
}

pub type Monitor {
  evidence: Evidence,
  obligations: Obligations = Obligations {},
  is_armed: Bool = false,  // The trigger was seen to be false at the last timestamp.
}

pub fn Monitor.new(timing: Timing) -> Monitor { Monitor { evidence: Evidence { timing } } }

pub fn Monitor.tally(self) -> Tally { @obligations.tally }

pub fn Monitor.open_count(self) -> Int { @obligations.open.size }

// Moves on to a later timestamp. The last facts held right up to it, which settles the deadlines
// before it, and the holds that end by then.
pub fn Monitor.advance(edit self, now: Nanos) -> List<Verdict> {
  @evidence.now = now
  @evidence.is_now_observed = false

  var verdicts = List<Verdict>()
  @obligations.close(@evidence, edit verdicts, if_settled)
  verdicts
}

// Judges the current timestamp, whose changes together gave these facts.
pub fn Monitor.observe(edit self, facts: Facts) -> List<Verdict> {
  var verdicts = List<Verdict>()
  now = @evidence.now
  @evidence.is_now_observed = true

  // The release comes first, since a response may end at the very moment of its release.
  if facts.release { @evidence.last_release = now }

  if facts.response {
    if @evidence.responding_since is none { @evidence.responding_since = now }
  } else if @evidence.responding_since is not none {
    @obligations.close(@evidence, edit verdicts, standing => if_settled(standing) else :dropped)
    @evidence.responding_since = none
  }

  if facts.trigger and @is_armed { @obligations.open.push_back(now) }
  @is_armed = not facts.trigger

  @obligations.close(@evidence, edit verdicts, if_settled)
  verdicts
}

// Ends the stream, and reports how the open obligations stand.
pub fn Monitor.finish(edit self) -> List<Verdict> {
  var verdicts = List<Verdict>()
  @obligations.close(@evidence, edit verdicts, standing => standing)
  verdicts
}
