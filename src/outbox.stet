// Sends a run's `unchecked` lines, its verdicts and its summary. It keeps a record of them for the
// run's claims, and only a line that was really sent can add to that.
import ./nanos { Nanos }
import ./report { Ending }
import ./requirements { Finding, Requirements, Row }
import ./signals { Signals }

pub spec data Sent {
  unchecked: List<Size> = [],
  findings: List<Finding> = [],
  rows: List<Row> = [],
  ending: Ending? = none,
}

pub type Outbox { pub readonly sent: ProofOnly<Sent> = proof_only(Sent {}) }

pub fn Outbox.new() -> Outbox { Outbox {} }

pub fn Outbox.send_unchecked<E>(
  edit self,
  indexes: [Size],
  start: Nanos,
  requirements: Requirements,
  signals: Signals,
  send: fn(Str) fails E,
) {
  // They're sent once, before any verdict or summary.
  proved require @sent.unchecked.is_empty() and @sent.findings.is_empty() and @sent.ending is none
  claim if succeeds { @sent == Sent { ..old @sent, unchecked: indexes } }

  // Each rule gets its own line, in order.
  claim before deliver(line, _) {
    indexes.get(deliver.calls.size) is some(next)
      and line == unchecked_line(next, start, requirements, signals)
  }

  claim if succeeds { deliver.calls.size == indexes.size and deliver never failed }

  for index in indexes {
    deliver(unchecked_line(index, start, requirements, signals), send)
  }

  @sent = proof_only(Sent { ..@sent, unchecked: indexes })
}

pub fn Outbox.send_verdicts<E>(
  edit self,
  findings: [Finding],
  requirements: Requirements,
  signals: Signals,
  send: fn(Str) fails E,
) {
  // Nothing follows the summary.
  proved require @sent.ending is none
  claim if succeeds {
    @sent == Sent { ..old @sent, findings: old @sent.findings + findings }
  }

  // Each finding gets its own line, in order.
  claim before deliver(line, _) {
    findings.get(deliver.calls.size) is some(next)
      and line == verdict_line(next, requirements, signals)
  }

  claim if succeeds { deliver.calls.size == findings.size and deliver never failed }

  for finding in findings { deliver(verdict_line(finding, requirements, signals), send) }
  @sent = proof_only(Sent { ..@sent, findings: @sent.findings + findings })
}

pub fn Outbox.send_summary<E>(edit self, rows: [Row], ending: Ending, send: fn(Str) fails E) {
  proved require @sent.ending is none
  claim if succeeds { @sent == Sent { ..old @sent, rows, ending } }

  // Each row gets its own line, in order, and then the last line counts them.
  claim before deliver(line, _) {
    if rows.get(deliver.calls.size) is some(next) {
      line == report.requirement_line(next.name, next.tally, next.is_true_at_start)
    } else {
      line == report.last_line(ending, rows.map(row => row.tally.status()))
    }
  }

  claim if succeeds { deliver.calls.size == rows.size + 1 and deliver never failed }

  for row in rows {
    deliver(report.requirement_line(row.name, row.tally, row.is_true_at_start), send)
  }

  deliver(report.last_line(ending, rows.map(row => row.tally.status())), send)
  @sent = proof_only(Sent { ..@sent, rows, ending })
}

fn unchecked_line(index: Size, start: Nanos, requirements: Requirements, signals: Signals) -> Text {
  report.unchecked_line(requirements.name(index), start, requirements.shown(index), signals)
}

fn verdict_line(finding: Finding, requirements: Requirements, signals: Signals) -> Text {
  Finding { index, verdict } = finding
  report.verdict_line(requirements.name(index), verdict, requirements.shown(index), signals)
}

// A claim can't name the calls of a callback, so they all go through here.
fn deliver<E>(line: Str, send: fn(Str) fails E) { send(line) }
