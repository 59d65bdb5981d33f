// The terms that a run's claims use. Nothing here runs.
part of run

// The run hasn't ended, its rules have come as far as its stream has, and it has sent their
// verdicts.
pub spec fn Run.is_open(self) -> Bool {
  past: History = @requirements.history
  not past.is_over and @outbox.sent.ending is none and @has_sent_all() and match @position {
    :not_started => identical(past, History {})
    :gathering(now) => past.now == now and not past.is_now_observed
    :judged(now) => past.now == now and past.is_now_observed
  }
}

// The run has sent every verdict, and then the summary of them.
pub spec fn Run.has_ended(self, ending: Ending) -> Bool {
  @requirements.history.is_over
    and @has_sent_all()
    and history.is_summary(@outbox.sent.rows, @requirements.rules(), @outbox.sent.findings)
    and @outbox.sent.ending == ending
}

pub spec fn Run.has_sent_all(self) -> Bool { @outbox.sent.findings == @requirements.found }

// Between lines, and at the end, the bench has had just the verdicts that it's owed, in order.
pub proof fn sends_what_is_owed(run: Run, finding: Finding) {
  require run.has_sent_all()

  spec sent = run.outbox.sent.findings
  claim sent.has(finding) == run.requirements.history.owes(run.requirements.rules(), finding)
  claim is_in_order(sent)

  requirements.finds_what_is_owed(run.requirements, finding)
}
