// Compares a run with a slow model that's written from the spec's words. The model writes out every
// tick of the stream, and looks forward from each opening. After every line, the run has to
// have sent exactly the verdicts that the model can settle by then, in order, and nothing else.
import random { Rng }
import ./model_conditions { Test, Values, random_changes, random_test, reading }
import ./model_times { Scale, random_scale }
import ./run { Run }

type Hold = nothing | lasting(Int) | until(Test)

data Rule {
  name: Text,
  trigger: Test,
  lasts: Int? = none,
  response: Test,
  within: Int,
  hold: Hold,
  excuse: Test? = none,
}

// The signals at each tick that's known in full, and the latest timestamp.
data Trace { scale: Scale, ticks: List<Values>, now: Int }

fn Trace.shows(self, test: Test, tick: Int) -> Bool { test.holds(@ticks[tick]) }

// `tick` is the one whose values decided it.
data Fate { grade: Text, outcome: Text, at: Int, tick: Int }

fn response_time(rule: Rule, trace: Trace, opened: Int) -> Int? {
  for tick in opened..min(opened + rule.within + 1, trace.ticks.size) {
    if trace.shows(rule.response, tick) { return tick }
  }

  none
}

fn fate_of(rule: Rule, trace: Trace, opened: Int) -> Fate {
  fate = unexcused_fate_of(rule, trace, opened)
  excuse = rule.excuse else return fate
  has_run_out = fate.outcome == "held" and rule.hold is :lasting(length) and length > 0
  for tick in opened..min(fate.at + 1, trace.ticks.size) {
    if trace.shows(excuse, tick) and not (tick == fate.at and has_run_out) {
      return Fate { grade: "cancelled", outcome: "excused", at: tick, tick }
    }
  }

  fate
}

fn unexcused_fate_of(rule: Rule, trace: Trace, opened: Int) -> Fate {
  last = trace.ticks.size - 1
  responded = response_time(rule, trace, opened) else {
    deadline = opened + rule.within
    if deadline <= last {
      return Fate { grade: "fail", outcome: "missed", at: deadline, tick: deadline }
    }

    return Fate { grade: "undecided", outcome: "waiting", at: trace.now, tick: last }
  }

  for tick in responded..=trace.now {
    if rule.hold is :nothing {
      return Fate { grade: "pass", outcome: "responded", at: tick, tick }
    }

    if rule.hold is :lasting(length) and tick == responded + length {
      return Fate { grade: "pass", outcome: "held", at: tick, tick: max(tick - 1, responded) }
    }

    if tick > last { break }
    if rule.hold is :until(release) {
      for earlier in opened..=tick {
        if trace.shows(release, earlier) {
          return Fate { grade: "pass", outcome: "released", at: tick, tick }
        }
      }
    }

    if not trace.shows(rule.response, tick) {
      return Fate { grade: "fail", outcome: "dropped", at: tick, tick }
    }
  }

  Fate { grade: "undecided", outcome: "holding", at: trace.now, tick: last }
}

fn is_true_at_start(rule: Rule, trace: Trace) -> Bool {
  not trace.ticks.is_empty() and trace.shows(rule.trigger, 0)
}

fn readings(rule: Rule, values: Values) -> Text {
  var shown = Set.of(rule.trigger.named_signals() + rule.response.named_signals())
  if rule.hold is :until(release) { shown.extend(release.named_signals()) }
  if rule.excuse is some(excuse) { shown.extend(excuse.named_signals()) }
  shown.map(signal => reading(signal, values)).join(" ")
}

data Verdict { fate: Fate, spare: Int?, line: Text }

// The trigger rose just long enough before this tick, and was true until it.
fn opens_at(rule: Rule, trace: Trace, tick: Int) -> Bool {
  rise = tick - (rule.lasts else 0)
  rise >= 1
    and not trace.shows(rule.trigger, rise - 1)
    and trace.shows(rule.trigger, rise)
    and trace.ticks[rise..tick].all(values => rule.trigger.holds(values))
}

// Returns a verdict for each of the rule's obligations so far.
fn verdicts_of(rule: Rule, trace: Trace) -> List<Verdict> {
  scale = trace.scale
  var verdicts = List<Verdict>()
  for tick in 1..trace.ticks.size {
    if not opens_at(rule, trace, tick) { continue }
    fate = fate_of(rule, trace, tick)
    var line = "{fate.grade} {rule.name} {verdicts.size + 1} {fate.outcome}"
    line.add(" at={scale.moment(fate.at)} trigger={scale.moment(tick)}")
    line.add(" deadline={scale.moment(tick + rule.within)}")

    var spare: Int? = none
    if response_time(rule, trace, tick) is some(responded)
        and (fate.grade != "cancelled" or responded < fate.at) {
      left = rule.within - (responded - tick)
      line.add(" response={scale.moment(responded)} spare={scale.span(left)}")
      spare = left
    }

    line.add(" | {readings(rule, trace.ticks[fate.tick])}")
    verdicts.push(Verdict { fate, spare, line })
  }

  verdicts
}

// Returns the verdicts of all the rules, in the order that NOTES.md gives.
fn verdict_lines(rules: [Rule], trace: Trace) -> List<Text> {
  rules
    .flat_map(rule => verdicts_of(rule, trace))
    .sorted_by(each => (each.fate.at, each.fate.grade == "undecided", each.fate.tick))
    .map(verdict => copy verdict.line)
}

fn unchecked_lines(rules: [Rule], trace: Trace) -> List<Text> {
  start = trace.scale.moment(0)
  rules
    .filter(rule => is_true_at_start(rule, trace))
    .map(
      rule => "unchecked {rule.name} true_at_start at={start} | {readings(rule, trace.ticks[0])}"
    )
}

fn summary_lines(rules: [Rule], trace: Trace, ending: Str) -> List<Text> {
  var exercised = List<Text>(), unexercised = List<Text>(), totals = Map<Text, Int>()
  for rule in rules {
    verdicts = verdicts_of(rule, trace)
    tested = verdicts.filter(verdict => verdict.fate.grade != "cancelled")
    status = status_of(tested)
    totals.increment(status)

    mark = if is_true_at_start(rule, trace) { " true_at_start" } else { "" }
    untested = verdicts.size - tested.size
    cancelled: Text = if untested == 0 { "" } else { " cancelled={untested}" }
    var line = "requirement {rule.name} {status}"
    if tested.is_empty() {
      unexercised.push(line + cancelled + mark)
      continue
    }

    for grade in ["pass", "fail", "undecided"] {
      line.add(" {grade}={verdicts.count(verdict => verdict.fate.grade == grade)}")
    }

    line.add(cancelled)
    spares = verdicts.filter_map(verdict => verdict.spare)
    if spares.min() is some(least) { line.add(" least_spare={trace.scale.span(least)}") }
    exercised.push(line + mark)
  }

  counts = ["passed", "failed", "undecided", "unexercised"].map(
    status => "{status}={totals.get(status) else 0}"
  )
  exercised + unexercised + ["{ending} {counts.join(" ")}"]
}

fn status_of(verdicts: [Verdict]) -> Text {
  if verdicts.is_empty() { return "unexercised" }
  if verdicts.all(verdict => verdict.fate.grade == "pass") { return "passed" }
  if verdicts.any(verdict => verdict.fate.grade == "fail") { "failed" } else { "undecided" }
}

fn Rule.text(self, edit rng: Rng, scale: Scale) -> Text {
  hold: Text = match @hold {
    :nothing => ""
    :lasting(length) => "for {scale.random_span(edit rng, length)}"
    :until(release) => "until {release.text()}"
  }

  within = scale.random_span(edit rng, @within)
  unless: Text = if @excuse is some(excuse) { "unless {excuse.text()}" } else { "" }
  var trigger = @trigger.text()
  if @lasts is some(length) { trigger.add(" for {scale.random_span(edit rng, length)}") }
  "rule {@name}: when {trigger} then {@response.text()} within {within} {hold} {unless}"
}

fn random_rule(edit rng: Rng, name: Str) -> Rule {
  hold: Hold = match rng.below(3) {
    0 => :nothing
    1 => :lasting(rng.below(9))
    else => :until(random_test(edit rng))
  }

  trigger = random_test(edit rng)
  Rule { name, trigger, response: random_test(edit rng), within: rng.below(9), hold }
}

// A rule that may also say when it applies.
fn random_qualified_rule(edit rng: Rng, name: Str) -> Rule {
  var rule = random_rule(edit rng, name)
  if rng.chance(0.7) { rule.lasts = rng.below(7) }
  if rng.chance(0.7) { rule.excuse = random_test(edit rng) }
  rule
}

// Returns the replies to a line that doesn't end the run.
fn replies_to(edit run: Run, line: Str) -> List<Text> {
  var replies = List<Text>()
  expect run.accept(line, reply => replies.push(reply))
  replies
}

// Each of these would move time on or change a signal, if any part of it counted.
fn random_bad_line(edit rng: Rng, trace: Trace) -> Text {
  var ignored: Values = [0; 4]
  changes = random_changes(edit rng, [0, 1, 2, 3], edit ignored)
  var lines: List<Text> = [
    "at {trace.scale.moment(trace.now + 1)} {changes} a",
    "sync {trace.scale.moment(trace.now)} now",
    "end {trace.scale.moment(trace.now + 1)} now",
  ]
  if trace.now > 0 {
    earlier = trace.scale.moment(trace.now - 1)
    lines += ["at {earlier} {changes}", "sync {earlier}", "end {earlier}"]
  }

  is_synced = trace.now < trace.ticks.size
  if is_synced { lines.push("at {trace.scale.moment(trace.now)} {changes}") }
  lines[rng.below(lines.size)]
}

test "a run sends just what the model does, and each verdict at the line that settles it" (
  seed: u64,
) {
  var rng = random.new(seed), run = Run(), sent = List<Text>()
  line_count = rng.below(60)
  scale = random_scale(edit rng, last_tick: 3 * (line_count + 1))
  rules = List.filled_by(5, i => random_rule(edit rng, "r{i}"))
    + List.filled_by(5, i => random_qualified_rule(edit rng, "q{i}"))
  for rule in rules {
    expect replies_to(edit run, rule.text(edit rng, scale)) == ["ok {rule.name}"]
  }

  var values: Values = [0; 4], trace = Trace { scale, ticks: [], now: 0 }
  for changed in [[2, 0], [3, 1]] {
    changes = random_changes(edit rng, changed, edit values)
    expect replies_to(edit run, "at {scale.random_moment(edit rng, 0)} {changes}").is_empty()
  }

  for _ in 0..line_count {
    // Half of the lines keep the timestamp, unless it's been synced.
    trace.now = max(trace.now + rng.below(2) * (1 + rng.below(3)), trace.ticks.size)
    trace.ticks.grow_to(trace.now, values)

    time = scale.random_moment(edit rng, trace.now)
    if rng.below(6) == 0 {
      trace.ticks.push(values)
      sent += replies_to(edit run, "sync {time}")
      expect sent.pop() == "synced {scale.moment(trace.now)}"
    } else {
      // A line may have no changes, or several for one signal.
      changed = List.filled_by(rng.below(5), _ => rng.below(4))
      sent += replies_to(edit run, "at {time} {random_changes(edit rng, changed, edit values)}")
    }

    settled = verdict_lines(rules, trace).filter(each => not each.starts_with("undecided"))
    expect sent == unchecked_lines(rules, trace) + settled
  }

  is_aborted = rng.below(3) == 0
  if is_aborted {
    if rng.chance(0.7) {
      expect run.accept(random_bad_line(edit rng, trace), reply => sent.push(reply)) fails _
    }

    run.abort(reply => sent.push(reply))
  } else {
    delay = rng.below(4)
    trace.now += delay
    trace.ticks.grow_to(trace.now + 1, values)
    time: Text = if delay == 0 and rng.chance(0.5) { "" } else { scale.moment(trace.now) }
    expect not run.accept("end {time}", reply => sent.push(reply))
  }

  summary = summary_lines(rules, trace, if is_aborted { "aborted" } else { "done" })
  expect sent == unchecked_lines(rules, trace) + verdict_lines(rules, trace) + summary
}
