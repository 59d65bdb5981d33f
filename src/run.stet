// One run of a bench: its rules, and then its stream. It gathers each timestamp's changes, and
// judges them together once no more can come.
//
// Replies go to `send` one line at a time, since one timestamp can settle very many obligations.
part run_terms

import scan
import ./command { Change, Rule }
import ./history { History, is_in_order }
import ./nanos { Nanos, format }
import ./outbox { Outbox }
import ./report { Ending }
import ./requirements { Finding, Requirements, Step }
import ./signals { Id, Signals, Value }

// These limit the memory of one run, and the work for one timestamp.
const max_terms = 10_000
const max_open_obligations = 100_000

// Why a well-formed line can't be accepted.
pub data Refusal { message: Text }

// How far the stream has come.
type Position =
  | not_started
  | gathering(Nanos)  // More changes may come with this timestamp.
  | judged(Nanos)

pub type Run {
  signals: Signals = Signals(),  // as they were at the last timestamp that was judged
  gathered: Map<Id, Value> = Map(),
  position: Position = :not_started,
  requirements: Requirements = Requirements(),
  names: Set<Text> = Set(),
  term_count: Int = 0,
  outbox: Outbox = Outbox(),
}

pub fn Run.new() -> Run {
  claim result.is_open()

  Run {}
}

// Returns false if the line ended the run. After a failure, the run can only be aborted.
pub fn Run.accept<E>(edit self, line: Str, send: fn(Str) fails E) -> Bool {
  proved require @is_open()
  claim if (succeeds and result) or fails Refusal or fails scan.ParseError { @is_open() }
  claim if succeeds and not result { @has_ended(:done) }

  match take command.parse(line, edit @signals) {
    :blank => {}
    :rule(rule) => {
      reply = "ok {rule.name}"
      @add_rule(rule)
      send(reply)
    }
    :at(time, changes) => @gather(time, changes, send)
    :sync(time) => {
      @move_to(time, send)
      @judge(send)
      send("synced {format(time)}")
    }
    :end(last) => {
      if last is some(time) { @move_to(time, send) }
      @judge(send)
      @finish(:done, send)
      return false
    }
  }

  true
}

// Ends a run that broke off. What was gathered may be only part of a timestamp, so it isn't judged.
pub fn Run.abort<E>(edit self, send: fn(Str) fails E) {
  proved require @is_open()
  claim if succeeds { @has_ended(:aborted) }

  @finish(:aborted, send)
}

inline fn Run.add_rule(edit self, take rule: Rule) {
  if @position is not :not_started {
    fail Refusal { message: "rules have to come before the stream" }
  }

  if not @names.add(rule.name) {
    fail Refusal { message: "there's already a rule named {rule.name}" }
  }

  @term_count += rule.term_count()
  if @term_count > max_terms {
    fail Refusal { message: "a run's rules can have at most {max_terms} terms" }
  }

  @requirements.add(rule)
}

inline fn Run.gather<E>(edit self, time: Nanos, take changes: List<Change>, send: fn(Str) fails E) {
  if @position == :judged(time) {
    fail Refusal { message: "{format(time)} was already synced" }
  }

  @move_to(time, send)
  for change in take changes { @gathered[change.signal] = take change.value }
}

// A later timestamp completes the current one, and shows that nothing changed in between.
inline fn Run.move_to<E>(edit self, time: Nanos, send: fn(Str) fails E) {
  if @position is :gathering(now) | :judged(now) {
    if time < now {
      fail Refusal { message: "time went back from {format(now)} to {format(time)}" }
    }

    if time == now { return }
  }

  @judge(send)
  @position = :gathering(time)
  @take_step(:advance(time), send)
}

// Judges the current timestamp, unless that's been done.
inline fn Run.judge<E>(edit self, send: fn(Str) fails E) {
  :gathering(now) = @position else return
  for id, value in @gathered { @signals.set(id, value) }
  @gathered.clear()
  if @signals.first_without_value() is some(name) {
    fail Refusal { message: "the first timestamp gave no value for {name}" }
  }

  @position = :judged(now)
  @take_step(:observe, send)
  if @requirements.open_count() > max_open_obligations {
    fail Refusal { message: "more than {max_open_obligations} obligations are open" }
  }
}

inline fn Run.finish<E>(edit self, ending: Ending, send: fn(Str) fails E) {
  @take_step(:finish, send)
  @outbox.send_summary(@requirements.summary(), ending, send)
}

// Takes one step in every requirement, and sends the verdicts that it settles.
inline fn Run.take_step<E>(edit self, step: Step, send: fn(Str) fails E) {
  findings = @requirements.take_step(step, @signals)
  @outbox.send_verdicts(findings, @requirements, @signals, send)
}
