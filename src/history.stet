// What a run's rules have been shown, and the order that their verdicts are owed in. Nothing here
// runs.
import ./meaning { Sample, Stream }
import ./monitor { Progress }
import ./nanos { Nanos }
import ./openings { with_openings }
import ./requirements { Finding, Row, Step }
import ./rule { Rule }
import ./signals { Id, Signals }
import ./verdict { Verdict }

// The signals at one timestamp, with all of its changes made.
pub spec data Snapshot { time: Nanos, signals: Signals }

pub spec data History {
  snapshots: List<Snapshot> = [],
  now: Nanos = 0,
  is_now_observed: Bool = false,
  is_over: Bool = false,
}

// Each timestamp is shown once, and in order.
pub spec fn History.allows(self, step: Step) -> Bool {
  not @is_over and match step {
    :advance(time) => time > @now or (time == @now and not @is_now_observed)
    :observe(_) => not @is_now_observed
    :finish => true
  }
}

// The step lists every signal that differs from the last snapshot.
pub spec fn History.is_told_of_changes(self, step: Step, signals: Signals) -> Bool {
  :observe(changed) = step else return true
  last = @snapshots.last() else return true
  every id: Id { changed.has(id) or signals.agrees_with(last.signals, id) }
}

pub spec fn History.progress(self) -> Progress {
  Progress {
    now: @now,
    is_now_observed: @is_now_observed,
    last_observed: @snapshots.last()?.time else 0,
  }
}

// The snapshots are in order, and the last is at `now` just if that has been observed.
pub spec fn History.is_timely(self) -> Bool {
  opaque
  @is_now_observed == (@snapshots.last() is some(last) and last.time == @now)
    and every j, snapshot in @snapshots {
      snapshot.time <= @now and every i in 0..j { @snapshots[i].time < snapshot.time }
    }
}

pub proof fn steps_are_timely(past: History, step: Step, signals: Signals) {
  require past.is_timely() and past.allows(step)
  claim past.after(step, signals).is_timely()
}

pub spec fn History.after(self, step: Step, signals: Signals) -> History {
  match step {
    :advance(time) => History { ..self, now: time, is_now_observed: false }
    :observe(_) => History {
      ..self,
      snapshots: @snapshots + [Snapshot { time: @now, signals }],
      is_now_observed: true,
    }
    :finish => History { ..self, is_over: true }
  }
}

pub spec fn History.samples_for(self, rule: Rule) -> [Sample] {
  @snapshots.map(each => Sample { time: each.time, facts: rule.facts_of(each.signals) })
}

// Every rule's stream has one sample for each snapshot, and one for each opening between them.
pub spec fn History.stream_for(self, rule: Rule) -> Stream {
  samples = with_openings(@samples_for(rule), rule.timing.debounce, @now)
  Stream { samples, now: @now, is_now_observed: @is_now_observed }
}

// A bench is owed each verdict that its stream has settled, and the rest once it's over.
pub spec fn History.owes(self, rules: [Rule], finding: Finding) -> Bool {
  rules.get(finding.index) is some(rule)
    and @stream_for(rule).calls_for(finding.verdict, rule.timing)
    and (@is_over or finding.verdict.outcome.grade != :undecided)
}

pub spec fn History.is_true_at_start(self, rule: Rule) -> Bool {
  @snapshots.first() is some(first) and rule.facts_of(first.signals).trigger
}

// These are the positions of the rules whose triggers were true at the start, once each and in
// order.
pub spec fn History.leaves_unchecked(self, rules: [Rule], indexes: [Size]) -> Bool {
  (every index: Size {
    indexes.has(index) == (rules.get(index) is some(rule) and @is_true_at_start(rule))
  })
    and every j in 0..indexes.size {
      every i in 0..j { indexes[i] < indexes[j] }
    }
}

// The order in NOTES.md. No finding comes before itself, so none is listed twice.
pub spec fn is_in_order(findings: [Finding]) -> Bool {
  every j in 0..findings.size {
    every i in 0..j { comes_before(findings[i], findings[j]) }
  }
}

pub spec fn comes_before(one: Finding, other: Finding) -> Bool {
  if one.verdict.at != other.verdict.at { return one.verdict.at < other.verdict.at }
  if group_of(one) != group_of(other) { return group_of(one) < group_of(other) }
  is_listed_before(one, other)
}

spec fn group_of(finding: Finding) -> Int {
  match finding.verdict.outcome {
    :held if finding.verdict.responded != finding.verdict.at => 1
    :held | :responded | :released | :missed | :dropped | :excused => 2
    :waiting | :holding => 3
  }
}

pub spec fn is_listed_before(one: Finding, other: Finding) -> Bool {
  if one.index != other.index { return one.index < other.index }
  one.verdict.number < other.verdict.number
}

// The verdicts of one rule.
pub spec fn verdicts_for(index: Int, findings: [Finding]) -> [Verdict] {
  findings.filter(each => each.index == index).map(each => each.verdict)
}

// There's a row for each rule, which sums up that rule's verdicts and says how it started.
pub spec fn are_rows_for(rows: [Row], rules: [Rule], past: History, findings: [Finding]) -> Bool {
  rows.size == rules.size and every i, row in rows {
    row.name == rules[i].name
      and row.tally.sums_up(verdicts_for(i, findings))
      and row.is_true_at_start == past.is_true_at_start(rules[i])
  }
}

// The summary has those rows, with the unexercised ones last.
pub spec fn is_summary(summary: [Row], rules: [Rule], past: History, findings: [Finding]) -> Bool {
  opaque
  any rows: List<Row> {
    are_rows_for(rows, rules, past, findings)
      and summary
        == rows.filter(row => row.tally.status() != :unexercised)
          + rows.filter(row => row.tally.status() == :unexercised)
  }
}
