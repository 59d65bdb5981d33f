// The terms that the claims on Requirements use for its own state. Nothing here runs.
part of requirements

pub spec fn Requirements.rules(self) -> [Rule] { @list.map(each => each.rule) }

// What has been found is just what the bench is owed.
pub proof fn finds_what_is_owed(all: Requirements, finding: Finding) {
  claim all.found.has(finding) == all.history.owes(all.rules(), finding)

  if all.list.get(finding.index) is some(requirement) {
    if all.history.is_over {
      monitor.gives_what_is_settled(requirement.monitor, finding.verdict)
    } else {
      samples = all.history.stream_for(requirement.rule).samples
      monitor.owes_nothing_asleep(
        requirement.monitor,
        samples,
        all.history.progress(),
        finding.verdict,
      )
    }
  }
}

// Nothing opens until after the first timestamp.
pub proof fn finds_nothing_at_start(all: Requirements) {
  require all.history.snapshots.size <= 1
  claim all.found.is_empty()

  prove every each in all.list { each.monitor.verdicts().is_empty() }

  if all.found.first() is some(finding) { prove has_given(all.list, finding) }
}

// By the end, each trigger that rose and lasted long enough has had one verdict, and no other has.
pub proof fn judges_what_has_lasted(all: Requirements, index: Size, time: Int) {
  require all.history.is_over and index < all.rules().size

  spec rule = all.rules()[index]
  spec samples = all.history.samples_for(rule)
  spec is_due = openings.has_lasted(samples, time - rule.timing.debounce, time)
    and all.history.stream_for(rule).is_complete_through(time)
  claim verdicts_for(index, all.found).count(each => each.opened == time)
    == if is_due { 1 } else { 0 }

  openings.opens_what_has_lasted(samples, rule.timing.debounce, all.history.now, time)
  monitor.gives_one_for_each_opening(all.list[index].monitor, time)
  finds_each_verdict_once(all, index)
}

// The harms that a summary must never do, as checks on its definition.
pub proof fn summary_is_fair(all: Requirements, rows: [Row], index: Size) {
  require all.history.is_over
    and are_rows_for(rows, all.rules(), all.history, all.found)
    and index < rows.size

  spec tally = rows[index].tally
  spec samples = all.history.stream_for(all.rules()[index]).samples
  spec debounce = all.rules()[index].timing.debounce
  spec times = openings.opening_times(samples, debounce)

  // No obligation is left out or counted twice.
  claim tally.passes + tally.failures + tally.undecided + tally.cancelled == times.size

  // A requirement is unexercised if it opened nothing or was always excused, and no other one is.
  claim (tally.status() == :unexercised) == (times.size == tally.cancelled)

  // A trigger that was ever true and needn't last is never passed over in silence.
  claim if debounce == 0 and any sample in samples { sample.facts.trigger } {
    tally.status() != :unexercised or tally.cancelled > 0 or rows[index].is_true_at_start
  } by {
    openings.truth_has_a_start(samples)
  }

  finds_each_verdict_once(all, index)
  tally_ignores_order(tally, verdicts_for(index, all.found), all.list[index].monitor.verdicts())
}

// A requirement only passes if the stream calls for a pass, and otherwise only for cancellations.
pub proof fn passing_is_earned(all: Requirements, rows: [Row], index: Size) {
  require are_rows_for(rows, all.rules(), all.history, all.found) and index < rows.size
  require rows[index].tally.status() == :passed

  claim every verdict: Verdict {
    if all.history.owes(all.rules(), Finding { index, verdict }) {
      verdict.outcome.grade is :pass | :cancelled
    }
  } by {
    finds_what_is_owed(all, Finding { index, verdict })
  }

  claim any finding in all.found {
    finding.index == index and finding.verdict.outcome.grade == :pass
  }
}

// Its monitor has been shown this history and nothing else, but for a stretch that it slept
// through.
spec fn Requirement.follows(self, history: History) -> Bool {
  opaque
  @monitor.timing() == @rule.timing
    and if history.is_over {
      @monitor.stream() == history.stream_for(@rule) and @monitor.open_count() == 0
    } else {
      @monitor.can_catch_up(history.stream_for(@rule).samples, history.progress())
    }
}

// Nothing of its own falls due at this step, and none of its signals changes.
spec fn Requirement.is_idle_at(self, step: Step, past: History) -> Bool {
  match step {
    :advance(time) => not @monitor.is_due_by(time)
    :observe(changed) => not @monitor.is_due_by(past.now)
      and every id in changed { not @rule.reads(id) }
    :finish => false
  }
}

proof fn idle_rules_keep_up(each: Requirement, step: Step, signals: Signals, past: History) {
  require each.follows(past) and each.is_idle_at(step, past)
  require past.allows(step) and past.is_told_of_changes(step, signals)
  claim each.follows(past.after(step, signals))

  if step is :advance(time) {
    openings.waiting_adds_an_opening(
      past.samples_for(each.rule),
      each.rule.timing.debounce,
      past.now,
      time,
    )
    monitor.sleeps_while_nothing_is_due(
      each.monitor,
      past.stream_for(each.rule).samples,
      past.progress(),
      time,
    )
  } else if past.snapshots.last() is some(last) {
    rule.facts_need_a_change(each.rule, last.signals, signals)
    openings.openings_change_nothing(
      past.samples_for(each.rule),
      each.rule.timing.debounce,
      past.now,
    )
    unchanged_rules_keep_up(each, step, signals, past)
  }
}

proof fn unchanged_rules_keep_up(each: Requirement, step: Step, signals: Signals, past: History) {
  require each.follows(past) and past.allows(step) and step is :observe(_)
  require each.monitor.can_sleep_through(past.now, each.rule.facts_of(signals))
  claim each.follows(past.after(step, signals))

  samples = past.samples_for(each.rule)
  sample = Sample { time: past.now, facts: each.rule.facts_of(signals) }
  prove past.after(step, signals).samples_for(each.rule) == samples + [sample]
  openings.a_sample_adds_itself(samples, each.rule.timing.debounce, sample)
  monitor.sleeps_while_nothing_changes(
    each.monitor,
    past.stream_for(each.rule).samples,
    past.progress(),
    sample.facts,
  )
}

spec fn is_reader(readers: Map<Id, List<Size>>, id: Id, index: Size) -> Bool {
  readers.get(id) is some(indexes) and indexes.has(index)
}

// These are in order, and have every rule that isn't idle.
spec fn are_all_woken(woken: [Size], list: [Requirement], step: Step, past: History) -> Bool {
  (every j in 0..woken.size {
    every i in 0..j { woken[i] < woken[j] }
  }) and every index, each in list { woken.has(index) or each.is_idle_at(step, past) }
}

spec fn has_reached(history: History, verdict: Verdict) -> Bool {
  Stream { samples: [], now: history.now, is_now_observed: history.is_now_observed }.has_reached(
    verdict
  )
}

// The verdict belongs to the step between these two histories, and not to an earlier or later one.
spec fn falls_between(verdict: Verdict, before: History, after: History) -> Bool {
  opaque
  if after.is_over {
    return verdict.outcome.grade == :undecided and verdict.at == after.now
  }

  has_reached(after, verdict) and not has_reached(before, verdict)
}

proof fn later_findings_follow(found: [Finding], more: [Finding], before: History, after: History) {
  require is_in_order(found) and is_in_order(more) and before.now <= after.now
  require every each in found { has_reached(before, each.verdict) }
  require every each in more { falls_between(each.verdict, before, after) }
  claim is_in_order(found + more)
}

spec fn has_given(list: [Requirement], finding: Finding) -> Bool {
  finding.index < list.size and list[finding.index].monitor.verdicts().has(finding.verdict)
}

spec fn is_by_rule(findings: [Finding]) -> Bool {
  every j in 0..findings.size {
    every i in 0..j { is_listed_before(findings[i], findings[j]) }
  }
}

// A rule's findings are its monitor's verdicts, once each.
proof fn finds_each_verdict_once(all: Requirements, index: Size) {
  require index < all.list.size
  claim is_permutation(verdicts_for(index, all.found), all.list[index].monitor.verdicts())

  given = all.list[index].monitor.verdicts()
  found = verdicts_for(index, all.found)
  prove every verdict: Verdict { found.count_of(verdict) == given.count_of(verdict) } by {
    is_found_once(all.found, index, verdict)
  }
}

proof fn tally_ignores_order(tally: Tally, verdicts: [Verdict], shuffled: [Verdict]) {
  require tally.sums_up(verdicts) and is_permutation(shuffled, verdicts)
  claim tally.sums_up(shuffled)
}

proof fn is_found_once(findings: [Finding], index: Size, verdict: Verdict) {
  require is_in_order(findings)
  claim verdicts_for(index, findings).count_of(verdict)
    == if findings.has(Finding { index, verdict }) { 1 } else { 0 }

  if findings.size > 0 { is_found_once(findings[..findings.size - 1], index, verdict) }
}
