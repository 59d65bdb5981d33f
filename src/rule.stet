// A requirement as its engineer stated it, and which of its conditions the signals make true.
import ./condition { Condition }
import ./monitor { Facts, Timing }
import ./signals { Id, Signals }

pub data Rule {
  name: Text,
  trigger: Condition,
  response: Condition,
  release: Condition?,
  excuse: Condition?,
  timing: Timing,
}

// What `facts` would say. Claims use this for any timestamp, even one that the rule slept through.
// They can't call `facts` there, since it panics if a signal has no value.
pub spec fn Rule.facts_of(self, signals: Signals) -> Facts {
  Facts {
    trigger: @trigger.is_true_of(signals),
    response: @response.is_true_of(signals),
    release: @release is some(release) and release.is_true_of(signals),
    excuse: @excuse is some(excuse) and excuse.is_true_of(signals),
  }
}

pub fn Rule.facts(self, signals: Signals) -> Facts {
  claim result == @facts_of(signals)

  Facts {
    trigger: @trigger.holds(signals),
    response: @response.holds(signals),
    release: @release is some(release) and release.holds(signals),
    excuse: @excuse is some(excuse) and excuse.holds(signals),
  }
}

pub fn Rule.term_count(self) -> Int {
  @trigger.term_count()
    + @response.term_count()
    + (@release?.term_count() else 0)
    + (@excuse?.term_count() else 0)
}

pub spec fn Rule.reads(self, id: Id) -> Bool {
  @trigger.reads(id)
    or @response.reads(id)
    or (@release is some(release) and release.reads(id))
    or (@excuse is some(excuse) and excuse.reads(id))
}

// Returns each signal that the rule names, in the order that it first does.
pub fn Rule.signal_ids(self) -> List<Id> {
  claim every id: Id { result.has(id) == @reads(id) }

  var ids = Set<Id>()
  @trigger.add_signals_to(edit ids)
  @response.add_signals_to(edit ids)
  if @release is some(release) { release.add_signals_to(edit ids) }
  if @excuse is some(excuse) { excuse.add_signals_to(edit ids) }
  ids.keys()
}

// A rule's facts can only change if one of its own signals does.
pub proof fn facts_need_a_change(rule: Rule, before: Signals, after: Signals) {
  require every id: Id {
    if rule.reads(id) { after.agrees_with(before, id) }
  }

  claim rule.facts_of(after) == rule.facts_of(before)

  // That's true of each of its conditions.
  condition.depends_on_what_it_reads(rule.trigger, before, after)
  condition.depends_on_what_it_reads(rule.response, before, after)
  if rule.release is some(release) { condition.depends_on_what_it_reads(release, before, after) }
  if rule.excuse is some(excuse) { condition.depends_on_what_it_reads(excuse, before, after) }
}
