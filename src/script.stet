// What a bench's commands add up to: its rules, its aliases, its timestamps, and each signal's
// value at each of them. Nothing here runs.
import ./aliases { Alias }
import ./command { Change, Command }
import ./history { History }
import ./nanos { Nanos }
import ./rule { Rule }
import ./signals { Id, Value }
import ./vocabulary { Clash }

pub spec data Reading { time: Nanos, change: Change }

pub spec data Script {
  rules: List<Rule> = [],
  aliases: List<Alias> = [],
  bare_words: List<Text> = [],
  rule_signals: List<Text> = [],
  signal_names: List<Text> = [],  // from the rules, the aliases and the first timestamp
  readings: List<Reading> = [],   // every change, with no trace of which line it was on
  complete_times: List<Nanos> = [],
  open_time: Nanos? = none,  // More changes may come with this timestamp.
}

pub spec fn Script.after(self, command: Command) -> Script {
  match command {
    :blank => self
    :rule(rule, mentions) => Script {
      ..self,
      rules: @rules + [rule],
      bare_words: @bare_words + mentions.bare_words,
      rule_signals: @rule_signals + mentions.signals,
      signal_names: @signal_names + mentions.signals,
    }
    :alias(alias) => Script {
      ..self,
      aliases: @aliases + [alias],
      signal_names: @signal_names + [alias.name, alias.signal],
    }
    :at(time, changes, others) => Script {
      ..@reaching(time).naming(others),
      readings: @readings + readings_of(time, changes),
    }
    :sync(time) | :end(some(time)) => @reaching(time).completed()
    :end(none) => @completed()
  }
}

// A signal that no rule names only counts at the first timestamp.
pub spec fn Script.naming(self, others: [Text]) -> Script {
  if not @complete_times.is_empty() { return self }
  Script { ..self, signal_names: @signal_names + others }
}

pub spec fn Script.has_clash(self, clash: Clash) -> Bool {
  match clash {
    :two_rules(name) => @rules.count(each => each.name == name) > 1
    :two_aliases(name) => @aliases.count(each => each.name == name) > 1
    :alias_and_signal(name) => (any each in @aliases { each.name == name })
      and (@rule_signals.has(name) or any each in @aliases { each.signal == name })
    :word_and_signal(name) => @bare_words.has(name) and @signal_names.has(name)
  }
}

pub spec fn readings_of(time: Nanos, changes: [Change]) -> [Reading] {
  changes.map(change => Reading { time, change })
}

pub spec fn Script.latest_time(self) -> Nanos? { @open_time else @complete_times.last() }

// A new timestamp completes the one before it.
pub spec fn Script.reaching(self, time: Nanos) -> Script {
  if @latest_time() == time { self } else { Script { ..@completed(), open_time: time } }
}

pub spec fn Script.completed(self) -> Script {
  time = @open_time else return self
  Script { ..self, complete_times: @complete_times + [time], open_time: none }
}

// The last value that a signal was given at or before `time`.
pub spec fn value_at(readings: [Reading], signal: Id, time: Nanos) -> Value? {
  last = readings.last() else return none
  if last.change.signal == signal and last.time <= time { return last.change.value }
  value_at(readings[..readings.size - 1], signal, time)
}

// The history has one snapshot of each complete timestamp, with all of its changes and no later
// one.
pub spec fn Script.is_shown_by(self, history: History) -> Bool {
  history.snapshots.map(snapshot => snapshot.time) == @complete_times
    and history.now == (@latest_time() else 0)
    and history.is_now_observed == (@open_time is none and not @complete_times.is_empty())
    and every snapshot in history.snapshots {
      every id: Id {
        identical(snapshot.signals.latest(id), value_at(@readings, id, snapshot.time))
      }
    }
}

pub proof fn values_last(readings: [Reading], time: Nanos, later: Nanos) {
  require time <= later and every reading in readings { reading.time <= time }
  claim every id: Id {
    identical(value_at(readings, id, later), value_at(readings, id, time))
  }

  if readings.size > 0 { values_last(readings[..readings.size - 1], time, later) }
}
