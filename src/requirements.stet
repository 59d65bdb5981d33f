// All of a run's requirements, which take each step together. Nothing here is sent, so no step can
// fail halfway.
import ./command { Rule }
import ./monitor { Monitor }
import ./nanos { Nanos }
import ./report
import ./signals { Id, Signals }
import ./verdict { Tally, Verdict }

pub type Step =
  | advance(Nanos)  // Nothing changed before this timestamp.
  | observe         // All of the timestamp's changes are in.
  | finish          // The stream is over.

type Requirement { rule: Rule, shown: List<Id>, monitor: Monitor }

fn Requirement.take_step(edit self, step: Step, signals: Signals) -> List<Verdict> {
  match step {
    :advance(time) => @monitor.advance(time)
    :observe => @monitor.observe(@rule.facts(signals))
    :finish => @monitor.finish()
  }
}

// A verdict, and the position of its rule in the run.
pub data Finding { index: Size, verdict: Verdict }

// What the summary says of one requirement.
pub data Row { name: Text, tally: Tally }

pub type Requirements { list: List<Requirement> = [] }

pub fn Requirements.new() -> Requirements { Requirements {} }

pub fn Requirements.add(edit self, take rule: Rule) {
  shown = rule.signal_ids()
  monitor = Monitor(rule.timing)
  @list.push(Requirement { rule, shown, monitor })
}

// Returns the verdicts that the step settles, in the order that they're to be sent.
pub fn Requirements.take_step(edit self, step: Step, signals: Signals) -> List<Finding> {
  var findings = List<Finding>()
  for index, edit requirement in @list {
    for verdict in requirement.take_step(step, signals) {
      findings.push(Finding { index, verdict })
    }
  }

  findings.sort_by(each => (each.verdict.at, Int(each.verdict.stage())))
  findings
}

pub fn Requirements.open_count(self) -> Int { @list.sum(each => each.monitor.open_count()) }

pub fn Requirements.line_for(self, finding: Finding, signals: Signals) -> Text {
  requirement = @list[finding.index]
  report.verdict_line(requirement.rule.name, finding.verdict, requirement.shown, signals)
}

// The requirements that were never exercised are listed last.
pub fn Requirements.summary(self) -> List<Row> {
  var rows = @list.map(each => Row { name: each.rule.name, tally: each.monitor.tally() })
  rows.sort_by(row => row.tally.status() == :unexercised)
  rows
}
