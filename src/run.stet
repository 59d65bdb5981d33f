// One run of a bench: its rules and aliases, and then its stream. It gathers each timestamp's
// changes, and judges them together once no more can come.
//
// Replies go to `send` one line at a time, since one timestamp can settle very many obligations.
// A run uses no port, so neither the server's clock nor another bench can affect them.
part run_terms

import scan
import ./aliases { Alias }
import ./command { Change }
import ./history { History, is_in_order }
import ./nanos { Nanos, format }
import ./outbox { Outbox }
import ./report { Ending }
import ./requirements { Finding, Requirements, Step }
import ./rule { Rule }
import ./script { Reading, Script, readings_of, value_at, values_last }
import ./signals { Id, Signals, Value }
import ./vocabulary { Clash, Mentions, Vocabulary }

// These limit the memory of one run, and the work for one timestamp.
const max_terms = 10_000
const max_open_obligations = 100_000

// Why a well-formed line can't be accepted.
pub data Refusal { message: Text }

fn refusal_for(clash: Clash) -> Refusal { Refusal { message: clash.message() } }

// What the bench may send next. The rules keep their own time in a monitor.Progress, which doesn't
// tell a stream that hasn't started from one that's gathering the changes for 0ms.
type Phase =
  | not_started       // Rules and aliases may still come.
  | gathering(Nanos)  // More changes may come with this timestamp.
  | judged(Nanos)     // The next change needs a later timestamp.

pub type Run {
  signals: Signals = Signals(),  // as they were at the last timestamp that was judged
  gathered: Map<Id, Value> = Map(),
  phase: Phase = :not_started,
  is_past_start: Bool = false,  // The first timestamp has been judged.
  requirements: Requirements = Requirements(),
  vocabulary: Vocabulary = Vocabulary(),
  term_count: Int = 0,
  max_open: Int = max_open_obligations,
  outbox: Outbox = Outbox(),
  pub readonly heard: ProofOnly<Script> = proof_only(Script {}),  // the lines that it has accepted
}
  // No run gets as far as a verdict with a bare word that's also a signal.
  claim every word in @heard.bare_words { not @heard.signal_names.has(word) }
  claim every alias in @heard.aliases {
    not @heard.bare_words.has(alias.name) and not @heard.bare_words.has(alias.signal)
  }
  // No name in an `at` line could mean two signals.
  claim every name: Text { not @heard.has_clash(:alias_and_signal(name)) }
  claim every j, later in @heard.aliases {
    every i in 0..j { @heard.aliases[i].name != later.name }
  }

pub fn Run.new() -> Run {
  claim identical(result.heard, Script {}) and result.can_go_on()

  Run {}
}

// Returns false if the line ended the run. After a failure, the run can only be aborted.
pub fn Run.accept<E>(edit self, line: Str, send: fn(Str) fails E) -> Bool uses nothing {
  proved require @can_go_on()
  claim if succeeds {
    any command.parse(parsed_line, _, known) returned parsed {
      parsed_line == line
        and known.are(old @heard.aliases)
        and identical(@heard, (old @heard).after(parsed))
        and result == (parsed is not :end(_))
    }
  }

  claim if succeeds and result { @can_go_on() }
  claim if succeeds and not result { @has_judged_all() and @has_ended(:done) }
  claim if fails Refusal or fails scan.ParseError { @has_stopped_at(old @heard) }
  claim if fails Refusal(_) {
    after command.parse(_, _, _) returned :alias(_) { Run.add_alias failed _ }
  }

  match take command.parse(line, edit @signals, @vocabulary.aliases) {
    :blank => {}
    :rule(rule, mentions) => {
      reply = "ok {rule.name}"
      @add_rule(rule, mentions)
      send(reply)
    }
    :alias(alias) => {
      @add_alias(alias)
      send("aliased {alias.name}")
    }
    :at(time, changes, others) => @gather(time, changes, others, send)
    :sync(time) => {
      @move_to(time, send)
      @judge(send)
      send("synced {format(time)}")
    }
    :end(last) => {
      if last is some(time) { @move_to(time, send) }
      @judge(send)
      @finish(:done, send)
      return false
    }
  }

  true
}

// Ends a run that broke off. What was gathered may be only part of a timestamp, so it isn't judged.
pub fn Run.abort<E>(edit self, send: fn(Str) fails E) uses nothing {
  proved require @is_open()
  claim if succeeds { @has_ended(:aborted) }
  claim identical(@requirements.history, History { ..old @requirements.history, is_over: true })
  claim identical(@requirements.rules(), (old @requirements).rules())

  @finish(:aborted, send)
}

fn Run.add_rule(edit self, take rule: Rule, mentions: Mentions) {
  proved require @can_go_on()
  claim if succeeds {
    @can_go_on() and identical(@heard, (old @heard).after(:rule(rule, mentions)))
  }

  claim if fails Refusal { @has_stopped_at(old @heard) }
  claim before refusal_for(clash) { (old @heard).after(:rule(rule, mentions)).has_clash(clash) }

  if @phase is not :not_started {
    fail Refusal { message: "rules have to come before the stream" }
  }

  if @vocabulary.clash_with_rule_name(rule.name) is some(clash) { fail refusal_for(clash) }

  @term_count += rule.term_count()
  if @term_count > max_terms {
    fail Refusal { message: "a run's rules can have at most {max_terms} terms" }
  }

  if @vocabulary.clash_with_mentions(mentions) is some(clash) { fail refusal_for(clash) }

  @heard = proof_only(@heard.after(:rule(rule, mentions)))
  @vocabulary.add_rule(rule.name, mentions)
  @requirements.add(rule)
}

fn Run.add_alias(edit self, alias: Alias) {
  proved require @can_go_on()
  claim if succeeds {
    @can_go_on() and identical(@heard, (old @heard).after(:alias(alias)))
  }

  claim if fails { @has_stopped_at(old @heard) }
  claim before refusal_for(clash) { (old @heard).after(:alias(alias)).has_clash(clash) }

  // It's refused if it's late, repeats a name or makes a clash, and only then.
  claim fails
    == ((old @heard).latest_time() is not none
      or (any earlier in old @heard.aliases { earlier.name == alias.name })
      or (old @heard).after(:alias(alias)).has_clash(:alias_and_signal(alias.name))
      or (old @heard).after(:alias(alias)).has_clash(:alias_and_signal(alias.signal))
      or (old @heard).bare_words.has(alias.name)
      or (old @heard).bare_words.has(alias.signal))

  if @phase is not :not_started {
    fail Refusal { message: "aliases have to come before the stream" }
  }

  if @vocabulary.clash_with_alias(alias) is some(clash) { fail refusal_for(clash) }

  @heard = proof_only(@heard.after(:alias(alias)))
  @vocabulary.add_alias(alias)
}

fn Run.gather<E>(
  edit self,
  time: Nanos,
  take changes: List<Change>,
  others: [Text],
  send: fn(Str) fails E,
) {
  proved require @can_go_on()
  claim if succeeds {
    @can_go_on() and identical(@heard, (old @heard).after(:at(time, changes, others)))
  }

  claim if fails Refusal { @has_stopped_at(old @heard) }
  claim before refusal_for(clash) {
    (old @heard).after(:at(time, changes, others)).has_clash(clash)
  }

  if @phase == :judged(time) {
    fail Refusal { message: "{format(time)} was already synced" }
  }

  @move_to(time, send)
  if not @is_past_start and @vocabulary.clash_with_signals(others) is some(clash) {
    fail refusal_for(clash)
  }

  @heard = proof_only(@heard.naming(others))
  spec before: Script = @heard
  for index, change in take changes {
    invariant @can_go_on() and @phase == :gathering(time)
    invariant identical(@heard, Script {
      ..before,
      readings: before.readings + readings_of(time, (old changes)[..index]),
    })

    @heard = proof_only(Script { ..@heard, readings: @heard.readings + [Reading { time, change }] })
    @gathered[change.signal] = take change.value
  }
}

// A later timestamp completes the current one, and shows that nothing changed in between.
fn Run.move_to<E>(edit self, time: Nanos, send: fn(Str) fails E) {
  proved require @can_go_on()
  claim if succeeds {
    @can_go_on() and identical(@heard, (old @heard).reaching(time))
  }

  claim if fails Refusal { @has_stopped_at(old @heard) }

  if @phase is :gathering(now) | :judged(now) {
    if time < now {
      fail Refusal { message: "time went back from {format(now)} to {format(time)}" }
    }

    if time == now { return }
  }

  @judge(send)

  // The limit holds at an opening too, or it would depend on which timestamps the bench sent.
  if @requirements.first_overflow(@max_open - @requirements.open_count, time) is some(opening) {
    @advance(opening, send)
    @judge(send)
    panic("a moment with too many obligations open is refused")
  }

  @advance(time, send)
}

fn Run.advance<E>(edit self, time: Nanos, send: fn(Str) fails E) {
  proved require @can_go_on() and @phase is not :gathering(_)
  proved require @requirements.history.allows(:advance(time))
  claim if succeeds {
    @can_go_on() and identical(@heard, (old @heard).reaching(time)) and @phase == :gathering(time)
  }

  proof values_last(@heard.readings, @requirements.history.now, time)
  @phase = :gathering(time)
  @heard = proof_only(@heard.reaching(time))
  @take_step(:advance(time), send)
}

// Judges the current timestamp, unless that's been done.
fn Run.judge<E>(edit self, send: fn(Str) fails E) {
  proved require @can_go_on()
  claim if succeeds { @can_go_on() and identical(@heard, (old @heard).completed()) }
  claim if fails Refusal { @has_stopped_at(old @heard) }

  :gathering(now) = @phase else return
  changed = @signals.set_all(@gathered)
  @gathered.clear()
  if not @is_past_start and @signals.first_without_value() is some(name) {
    fail Refusal { message: "the first timestamp gave no value for {name}" }
  }

  @phase = :judged(now)
  @heard = proof_only(@heard.completed())
  @take_step(:observe(changed), send)
  if not @is_past_start {
    @is_past_start = true
    proof requirements.finds_nothing_at_start(@requirements)
    @outbox.send_unchecked(@requirements.true_at_start(), now, @requirements, @signals, send)
  }

  if @requirements.open_count > @max_open {
    fail Refusal { message: "more than {@max_open} obligations are open" }
  }
}

inline fn Run.finish<E>(edit self, ending: Ending, send: fn(Str) fails E) {
  @take_step(:finish, send)
  @outbox.send_summary(@requirements.summary(), ending, send)
}

// Takes one step in the requirements, and sends the verdicts that it settles.
inline fn Run.take_step<E>(edit self, step: Step, send: fn(Str) fails E) {
  findings = @requirements.take_step(step, @signals)
  @outbox.send_verdicts(findings, @requirements, @signals, send)
}
