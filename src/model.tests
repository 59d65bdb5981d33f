// Compares a run with a slow model that's written from the spec's words. The model writes out every
// millisecond of the stream, and looks forward from each trigger. After every line, the run has to
// have sent exactly the verdicts that the model can settle by then, in order, and nothing else.
import random { Rng }
import ./model_conditions { Test, Values, random_changes, random_test, reading }
import ./run { Run }

type Hold = nothing | lasting(Int) | until(Test)

data Rule { name: Text, trigger: Test, response: Test, within: Int, hold: Hold }

// The signals at each millisecond that's known in full, and the latest timestamp.
data Trace { ticks: List<Values>, now: Int }

fn Trace.shows(self, test: Test, tick: Int) -> Bool { test.holds(@ticks[tick]) }

// `tick` is the millisecond whose values decided it.
data Fate { grade: Text, outcome: Text, at: Int, tick: Int }

fn response_time(rule: Rule, trace: Trace, triggered: Int) -> Int? {
  for tick in triggered..min(triggered + rule.within + 1, trace.ticks.size) {
    if trace.shows(rule.response, tick) { return tick }
  }

  none
}

fn fate_of(rule: Rule, trace: Trace, triggered: Int) -> Fate {
  last = trace.ticks.size - 1
  responded = response_time(rule, trace, triggered) else {
    deadline = triggered + rule.within
    if deadline <= last {
      return Fate { grade: "fail", outcome: "missed", at: deadline, tick: deadline }
    }

    return Fate { grade: "undecided", outcome: "waiting", at: trace.now, tick: last }
  }

  for tick in responded..=trace.now {
    if rule.hold is :nothing {
      return Fate { grade: "pass", outcome: "responded", at: tick, tick }
    }

    if rule.hold is :lasting(length) and tick == responded + length {
      return Fate { grade: "pass", outcome: "held", at: tick, tick: max(tick - 1, responded) }
    }

    if tick > last { break }
    if rule.hold is :until(release) {
      for earlier in triggered..=tick {
        if trace.shows(release, earlier) {
          return Fate { grade: "pass", outcome: "released", at: tick, tick }
        }
      }
    }

    if not trace.shows(rule.response, tick) {
      return Fate { grade: "fail", outcome: "dropped", at: tick, tick }
    }
  }

  Fate { grade: "undecided", outcome: "holding", at: trace.now, tick: last }
}

data Verdict { fate: Fate, spare: Int?, line: Text }

// Returns a verdict for each of the rule's triggers so far.
fn verdicts_of(rule: Rule, trace: Trace) -> List<Verdict> {
  var shown = Set.of(rule.trigger.named_signals() + rule.response.named_signals())
  if rule.hold is :until(release) { shown.extend(release.named_signals()) }

  var verdicts = List<Verdict>()
  for tick in 1..trace.ticks.size {
    if trace.shows(rule.trigger, tick - 1) or not trace.shows(rule.trigger, tick) { continue }
    fate = fate_of(rule, trace, tick)
    var line = "{fate.grade} {rule.name} {verdicts.size + 1} {fate.outcome} at={fate.at}ms"
    line.add(" trigger={tick}ms deadline={tick + rule.within}ms")

    var spare: Int? = none
    if response_time(rule, trace, tick) is some(responded) {
      left = rule.within - (responded - tick)
      line.add(" response={responded}ms spare={left}ms")
      spare = left
    }

    line.add(" |")
    for signal in shown { line.add(" {reading(signal, trace.ticks[fate.tick])}") }

    verdicts.push(Verdict { fate, spare, line })
  }

  verdicts
}

// Returns the verdicts of all the rules, in the order that NOTES.md gives.
fn verdict_lines(rules: [Rule], trace: Trace) -> List<Text> {
  rules
    .flat_map(rule => verdicts_of(rule, trace))
    .sorted_by(each => (each.fate.at, each.fate.grade == "undecided", each.fate.tick))
    .map(verdict => copy verdict.line)
}

fn summary_lines(rules: [Rule], trace: Trace, ending: Str) -> List<Text> {
  var exercised = List<Text>(), unexercised = List<Text>(), totals = Map<Text, Int>()
  for rule in rules {
    verdicts = verdicts_of(rule, trace)
    status = status_of(verdicts)
    totals.increment(status)

    var line = "requirement {rule.name} {status}"
    if verdicts.is_empty() {
      unexercised.push(line)
      continue
    }

    for grade in ["pass", "fail", "undecided"] {
      line.add(" {grade}={verdicts.count(verdict => verdict.fate.grade == grade)}")
    }

    spares = verdicts.filter_map(verdict => verdict.spare)
    if spares.min() is some(least) { line.add(" least_spare={least}ms") }
    exercised.push(line)
  }

  counts = ["passed", "failed", "undecided", "unexercised"].map(
    status => "{status}={totals.get(status) else 0}"
  )
  exercised + unexercised + ["{ending} {counts.join(" ")}"]
}

fn status_of(verdicts: [Verdict]) -> Text {
  if verdicts.is_empty() { return "unexercised" }
  if verdicts.all(verdict => verdict.fate.grade == "pass") { return "passed" }
  if verdicts.any(verdict => verdict.fate.grade == "fail") { "failed" } else { "undecided" }
}

fn Rule.text(self) -> Text {
  hold: Text = match @hold {
    :nothing => ""
    :lasting(length) => "for {length}ms"
    :until(release) => "until {release.text()}"
  }

  "rule {@name}: when {@trigger.text()} then {@response.text()} within {@within}ms {hold}"
}

fn random_rule(edit rng: Rng, name: Str) -> Rule {
  hold: Hold = match rng.below(3) {
    0 => :nothing
    1 => :lasting(rng.below(9))
    else => :until(random_test(edit rng))
  }

  trigger = random_test(edit rng)
  Rule { name, trigger, response: random_test(edit rng), within: rng.below(9), hold }
}

// Returns the replies to a line that doesn't end the run.
fn replies_to(edit run: Run, line: Str) -> List<Text> {
  var replies = List<Text>()
  expect run.accept(line, reply => replies.push(reply))
  replies
}

test "a run sends just what the model does, and each verdict at the line that settles it" (
  seed: u64,
) {
  var rng = random.new(seed), run = Run(), sent = List<Text>()
  rules = List.filled_by(5, i => random_rule(edit rng, "r{i}"))
  for rule in rules {
    expect replies_to(edit run, rule.text()) == ["ok {rule.name}"]
  }

  var values: Values = [0; 4], trace = Trace { ticks: [], now: 0 }
  for changed in [[2, 0], [3, 1]] {
    expect replies_to(edit run, "at 0ms {random_changes(edit rng, changed, edit values)}") == []
  }

  for _ in 0..rng.below(60) {
    // Half of the lines keep the timestamp, unless it's been synced.
    trace.now = max(trace.now + rng.below(2) * (1 + rng.below(3)), trace.ticks.size)
    trace.ticks.grow_to(trace.now, values)

    var line = "sync {trace.now}ms"
    if rng.below(6) == 0 {
      trace.ticks.push(values)
    } else {
      // A line may have no changes, or several for one signal.
      changed = List.filled_by(rng.below(5), _ => rng.below(4))
      line = "at {trace.now}ms {random_changes(edit rng, changed, edit values)}"
    }

    sent += replies_to(edit run, line)
    if line.starts_with("sync") { expect sent.pop() == "synced {trace.now}ms" }
    expect sent == verdict_lines(rules, trace).filter(each => not each.starts_with("undecided"))
  }

  var report = List<Text>()
  is_aborted = rng.below(3) == 0
  if is_aborted {
    run.abort(reply => report.push(reply))
  } else {
    trace.now += rng.below(4)
    trace.ticks.grow_to(trace.now + 1, values)
    expect not run.accept("end {trace.now}ms", reply => report.push(reply))
  }

  summary = summary_lines(rules, trace, if is_aborted { "aborted" } else { "done" })
  expect sent + report == verdict_lines(rules, trace) + summary
}
