// The terms that a run's claims use. Nothing here runs.
part of run

// The run hasn't ended, its rules have come as far as its stream has, and it has sent their
// `unchecked` lines and verdicts.
pub spec fn Run.is_open(self) -> Bool {
  past: History = @requirements.history
  not past.is_over and @outbox.sent.ending is none and @has_sent_all() and match @phase {
    :not_started => identical(past, History {})
    :gathering(now) => past.now == now and not past.is_now_observed
    :judged(now) => past.now == now and past.is_now_observed
  }
}

// The run has sent every verdict, and then the summary of them.
pub spec fn Run.has_ended(self, ending: Ending) -> Bool {
  @requirements.history.is_over
    and @has_sent_all()
    and history.is_summary(
      @outbox.sent.rows,
      @requirements.rules(),
      @requirements.history,
      @outbox.sent.findings,
    )
    and @outbox.sent.ending == ending
}

pub spec fn Run.has_sent_all(self) -> Bool {
  @outbox.sent.findings == @requirements.found
    and @requirements.history.leaves_unchecked(@requirements.rules(), @outbox.sent.unchecked)
}

// Between lines, and at the end, the bench has had just the verdicts that it's owed, in order.
pub proof fn sends_what_is_owed(run: Run, finding: Finding) {
  require run.has_sent_all()

  spec sent = run.outbox.sent.findings
  claim sent.has(finding) == run.requirements.history.owes(run.requirements.rules(), finding)
  claim is_in_order(sent)

  requirements.finds_what_is_owed(run.requirements, finding)
}

// Its rules are the ones that it heard, and they've been shown just the complete timestamps.
pub spec fn Run.has_judged_all(self) -> Bool {
  identical(@requirements.rules(), @heard.rules) and @heard.is_shown_by(@requirements.history)
}

// After a line is refused, the run can still be aborted, and no rule or change of that line counts.
pub spec fn Run.has_stopped_at(self, script: Script) -> Bool {
  @is_open()
    and @has_judged_all()
    and identical(@heard.rules, script.rules)
    and identical(@heard.readings, script.readings)
}

// It has also kept every change that's still to be judged, so it can take another line.
pub spec fn Run.can_go_on(self) -> Bool {
  now = @requirements.history.now
  @is_open()
    and @has_judged_all()
    and @knows_all_names()
    and @vocabulary.aliases.are(@heard.aliases)
    and @is_past_start == not @heard.complete_times.is_empty()
    and (@phase is :gathering(_)) == (@heard.open_time is not none)
    and (every time in @heard.complete_times { time < now or @phase == :judged(time) })
    and (if @requirements.history.snapshots.last() is some(last) {
      @signals.has_values_of(last.signals)
    })
    and (every reading in @heard.readings { reading.time <= now })
    and every id: Id {
      identical(@newest_value(id), value_at(@heard.readings, id, now))
    }
}

// It knows every rule and bare word, and every signal for as long as another rule may come.
spec fn Run.knows_all_names(self) -> Bool {
  every name: Text {
    @vocabulary.bare_words.has(name) == @heard.bare_words.has(name)
      and @vocabulary.rule_signals.has(name) == @heard.rule_signals.has(name)
      and @vocabulary.rule_names.has(name) == (any each in @heard.rules { each.name == name })
      and if @phase is :not_started {
        (@vocabulary.rule_signals.has(name) or @vocabulary.aliases.mention(name))
          == @heard.signal_names.has(name)
      }
  }
}

spec fn Run.newest_value(self, id: Id) -> Value? {
  if @gathered.get(id) is some(value) { value } else { @signals.latest(id) }
}
