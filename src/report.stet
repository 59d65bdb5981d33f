// The lines that report verdicts, and sum up a run.
import ./nanos { Nanos, format }
import ./signals { Id, Signals }
import ./verdict { Grade, Status, Tally, Verdict }

table word_for(grade: Grade) -> Str {
  :pass      => "pass"
  :failure   => "fail"
  :cancelled => "cancelled"
  :undecided => "undecided"
}

// `shown` lists the rule's signals, which still have the values that decided the verdict.
pub fn verdict_line(name: Str, verdict: Verdict, shown: [Id], signals: Signals) -> Text {
  var line = "{word_for(verdict.outcome.grade)} {name} {verdict.number} {verdict.outcome.name}"
  line.add(" at={format(verdict.at)} trigger={format(verdict.opened)}")
  line.add(" deadline={format(verdict.deadline)}")
  if verdict.responded is some(responded) { line.add(" response={format(responded)}") }
  if verdict.spare() is some(spare) { line.add(" spare={format(spare)}") }

  add_values(edit line, shown, signals)
  line
}

pub fn unchecked_line(name: Str, start: Nanos, shown: [Id], signals: Signals) -> Text {
  var line = "unchecked {name} true_at_start at={format(start)}"
  add_values(edit line, shown, signals)
  line
}

fn add_values(edit line: Text, shown: [Id], signals: Signals) {
  line.add(" |")
  for id in shown { line.add(" {signals.name(id)}={signals.value(id).text()}") }
}

pub fn requirement_line(name: Str, tally: Tally, is_true_at_start: Bool) -> Text {
  status = tally.status()
  mark = if is_true_at_start { " true_at_start" } else { "" }
  cancelled: Text = if tally.cancelled > 0 { " cancelled={tally.cancelled}" } else { "" }
  if status is :unexercised { return "requirement {name} unexercised{cancelled}{mark}" }

  var line = "requirement {name} {status.name}"
  line.add(" pass={tally.passes} fail={tally.failures} undecided={tally.undecided}{cancelled}")
  if tally.least_spare is some(spare) { line.add(" least_spare={format(spare)}") }
  line + mark
}

// A run is only `done` if the bench ended it, and every line was accepted.
pub type Ending = done | aborted

pub fn last_line(ending: Ending, statuses: [Status]) -> Text {
  var line: Text = ending.name
  for status in Status.all {
    line.add(" {status.name}={statuses.count(each => each == status)}")
  }

  line
}
