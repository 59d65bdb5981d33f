// The terms that the claims on Requirements use for its own state. Nothing here runs.
part of requirements

pub spec fn Requirements.rules(self) -> [Rule] { @list.map(each => each.rule) }

// What has been found is just what the bench is owed.
pub proof fn finds_what_is_owed(all: Requirements, finding: Finding) {
  claim all.found.has(finding) == all.history.owes(all.rules(), finding)

  if all.list.get(finding.index) is some(requirement) {
    monitor.gives_what_is_settled(requirement.monitor, finding.verdict)
  }
}

// Its monitor has been shown this history, and nothing else.
spec fn Requirement.follows(self, history: History) -> Bool {
  opaque
  @monitor.timing() == @rule.timing
    and @monitor.stream() == history.stream_for(@rule)
    and if history.is_over { @monitor.open_count() == 0 } else { @monitor.is_live() }
}

spec fn has_reached(history: History, verdict: Verdict) -> Bool {
  Stream { samples: [], now: history.now, is_now_observed: history.is_now_observed }.has_reached(
    verdict
  )
}

// The verdict belongs to the step between these two histories, and not to an earlier or later one.
spec fn falls_between(verdict: Verdict, before: History, after: History) -> Bool {
  opaque
  if after.is_over {
    return verdict.outcome.grade == :undecided and verdict.at == after.now
  }

  has_reached(after, verdict) and not has_reached(before, verdict)
}

spec fn has_given(list: [Requirement], finding: Finding) -> Bool {
  finding.index < list.size and list[finding.index].monitor.verdicts().has(finding.verdict)
}

spec fn is_by_rule(findings: [Finding]) -> Bool {
  every j in 0..findings.size {
    every i in 0..j { is_listed_before(findings[i], findings[j]) }
  }
}
