// All of a run's requirements, which take each step together. Nothing here is sent, so no step can
// fail halfway.
part requirements_limit, requirements_summary, requirements_terms, requirements_waking

import ./alarms { Alarms }
import ./history { History, are_rows_for, is_in_order, is_listed_before, is_summary, verdicts_for }
import ./meaning { Sample, Stream }
import ./monitor { Monitor, Progress }
import ./nanos { Nanos }
import ./openings
import ./rule { Rule }
import ./signals { Id, Signals }
import ./verdict { Tally, Verdict }

pub type Step =
  | advance(Nanos)              // Nothing changed before this timestamp.
  | observe(changed: List<Id>)  // All of the timestamp's changes are in.
  | finish                      // The stream is over.

// One step, with all that a rule needs in order to take it.
type Turn {
  step: read Step,
  signals: read Signals,
  progress: Progress,  // before the step
  past: ProofOnly<History>,
}
  claim @past.allows(@step) and @past.is_told_of_changes(@step, @signals)
  claim @past.is_timely() and @progress == @past.progress()

spec fn Turn.after(self) -> History { @past.after(@step, @signals) }

type Requirement { rule: Rule, shown: List<Id>, monitor: Monitor }

fn Requirement.take_turn(edit self, turn: Turn) -> List<Verdict> {
  proved require @follows(turn.past)
  claim @follows(turn.after()) and identical(@rule, old @rule)
  claim @monitor.verdicts() == (old @monitor).verdicts() + result
  claim every i, verdict in result {
    verdict.number == (old @monitor).verdicts().size + i + 1
      and falls_between(verdict, turn.past, turn.after())
  }

  Turn { step, signals, progress, past } = turn
  spec samples = past.samples_for(@rule)
  spec debounce = @rule.timing.debounce
  stream: ProofOnly<List<Sample>> = proof_only(past.stream_for(@rule).samples)
  match step {
    :advance(time) => {
      proof openings.waiting_adds_an_opening(samples, debounce, past.now, time)
      @monitor.catch_up(progress, stream)
      @monitor.advance(time)
    }
    :observe(_) => {
      facts = @rule.facts(signals)
      if @monitor.can_sleep_through(progress.now, facts) {
        proof unchanged_rules_keep_up(self, step, signals, past)
        return []
      }

      prove past.after(step, signals).samples_for(@rule)
        == samples + [Sample { time: past.now, facts }]
      proof openings.a_sample_adds_itself(samples, debounce, Sample { time: past.now, facts })
      @monitor.catch_up(progress, stream)
      @monitor.observe(facts)
    }
    :finish => {
      @monitor.catch_up(progress, stream)
      @monitor.finish()
    }
  }
}

// A verdict, and the position of its rule in the run.
pub data Finding { index: Size, verdict: Verdict }

pub type Requirements {
  list: List<Requirement> = [],
  readers: Map<Id, List<Size>> = Map(),  // the rules that name each signal
  alarms: Alarms = Alarms(),
  progress: Progress = Progress {},
  pub readonly open_count: Int = 0,
  pub readonly history: ProofOnly<History> = proof_only(History {}),
  pub readonly found: ProofOnly<List<Finding>> = proof_only([]),  // all that take_step has returned
}
  // Every rule has been shown the same timestamps, each once and in order, or can catch up on them.
  claim every requirement in @list { requirement.follows(@history) }
  claim @history.is_timely()
  claim @progress == @history.progress()
  // No rule can sleep through a change to its signals, or a moment when it's due.
  claim every index, each in @list {
    every id: Id {
      if each.rule.reads(id) { is_reader(@readers, id, index) }
    }
  }
  claim @alarms.times.size == @list.size
    and every index, each in @list { @alarms.rings_by(index, each.monitor.next_due()) }
  claim @open_count == @list.sum(each => each.monitor.open_count())
  // No monitor's verdict is lost, repeated or out of place.
  claim every finding: Finding { @found.has(finding) == has_given(@list, finding) }
  claim is_in_order(@found)
  claim @history.is_over or every finding in @found { has_reached(@history, finding.verdict) }

pub fn Requirements.new() -> Requirements {
  claim result.rules().is_empty() and result.found.is_empty()
  claim identical(result.history, History {})

  Requirements {}
}

pub fn Requirements.name(self, index: Size) -> Str { @list[index].rule.name }

// The signals whose values a reply about this rule shows.
pub fn Requirements.shown(self, index: Size) -> [Id] { @list[index].shown }

pub fn Requirements.add(edit self, take rule: Rule) {
  proved require identical(@history, History {})
  claim identical(@rules(), (old self).rules() + [rule])
  claim identical(@history, old @history) and @found == old @found

  shown = rule.signal_ids()
  monitor = Monitor(rule.timing)
  add_reader(edit @readers, shown, @list.size)
  @alarms.push(monitor.next_due())
  @list.push(Requirement { rule, shown, monitor })
}

// Returns the verdicts that the step settles, in the order that they're to be sent.
pub fn Requirements.take_step(edit self, step: Step, signals: Signals) -> List<Finding> {
  proved require @history.allows(step) and @history.is_told_of_changes(step, signals)
  claim identical(@history, (old @history).after(step, signals))
  claim identical(@rules(), (old self).rules())
  claim @found == old @found + result

  proof history.steps_are_timely(@history, step, signals)
  woken = @woken_by(step)
  turn = Turn { step, signals, progress: @progress, past: @history }
  findings = in_order(step_each(edit @list, edit @open_count, woken, turn))
  @progress = progress_after(@progress, step)
  renew_alarms(edit @alarms, @list, woken, @progress.now)

  // This step makes the proof quicker.
  proof later_findings_follow(@found, findings, @history, @history.after(step, signals))
  @history = proof_only(@history.after(step, signals))
  @found = proof_only(@found + findings)
  findings
}

fn progress_after(before: Progress, step: Step) -> Progress {
  match step {
    :advance(now) => Progress { ..before, now, is_now_observed: false }
    :observe(_) => Progress { ..before, is_now_observed: true, last_observed: before.now }
    :finish => before
  }
}

// Returns what the step settles, one woken rule after another.
inline fn step_each(
  edit list: [Requirement],
  edit open_count: Int,
  woken: [Size],
  turn: Turn,
) -> List<Finding> {
  proved require every each in list { each.follows(turn.past) }
  proved require are_all_woken(woken, list, turn.step, turn.past)
  proved require open_count == list.sum(each => each.monitor.open_count())
  claim open_count == list.sum(each => each.monitor.open_count())
  claim every i, each in list { woken.has(i) or identical(each, (old list)[i]) }
  claim every i, each in list {
    each.follows(turn.after()) and identical(each.rule, (old list)[i].rule)
  }

  claim every each: Finding {
    has_given(list, each) == (has_given(old list, each) or result.has(each))
  }

  claim every each in result { falls_between(each.verdict, turn.past, turn.after()) }
  claim is_by_rule(result)

  prove every each in list {
    if each.is_idle_at(turn.step, turn.past) { each.follows(turn.after()) }
  } by {
    if each.is_idle_at(turn.step, turn.past) {
      idle_rules_keep_up(each, turn.step, turn.signals, turn.past)
    }
  }

  var findings = List<Finding>()
  for at, index in woken {
    // What's been found so far belongs to this step, and to earlier rules.
    invariant every each in findings {
      woken[..at].has(each.index) and falls_between(each.verdict, turn.past, turn.after())
    }

    invariant every i, each in list {
      if woken[..at].has(i) {
        each.follows(turn.after()) and identical(each.rule, (old list)[i].rule)
      } else {
        identical(each, (old list)[i])
      }
    }

    open_count -= list[index].monitor.open_count()
    verdicts = list[index].take_turn(turn)
    open_count += list[index].monitor.open_count()
    add_findings(edit findings, index, verdicts)
  }

  findings
}

fn add_findings(edit findings: List<Finding>, index: Size, verdicts: [Verdict]) {
  claim findings == old findings + verdicts.map(verdict => Finding { index, verdict })
  claim every each: Finding {
    findings.has(each)
      == ((old findings).has(each) or (each.index == index and verdicts.has(each.verdict)))
  }

  for verdict in verdicts { findings.push(Finding { index, verdict }) }
}

// The sort is stable, so ties stay in the order of their rules and openings.
fn in_order(take findings: List<Finding>) -> List<Finding> {
  proved require is_by_rule(findings)
  claim is_in_order(result) and is_permutation(result, findings)

  findings.sort_by(each => (each.verdict.at, Int(each.verdict.stage())))
  findings
}
