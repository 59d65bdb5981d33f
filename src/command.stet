// Parses the lines that a bench sends.
import scan { Scanner }
import ./aliases { Alias, Aliases }
import ./condition { Condition }
import ./monitor { Hold, Timing }
import ./nanos { Nanos }
import ./rule { Rule }
import ./signals { Id, Signals, Value }
import ./syntax { eat_keyword, expect_keyword, read_time }
import ./vocabulary { Mentions }

pub data Change { signal: Id, value: Value }

pub type Command =
  | blank
  | rule(Rule, Mentions)
  | alias(Alias)
  | at(time: Nanos, changes: List<Change>, others: List<Text>)
  | sync(Nanos)
  | end(Nanos?)

// A rule adds the signals that it names. Of a change to any other signal, only the name is kept.
pub fn parse(line: Str, edit signals: Signals, aliases: Aliases) -> Command {
  claim signals.has_values_of(old signals)
  claim if succeeds and result is :at(_, changes, others) {
    are_routed(changes, others, signals, aliases)
  }

  var input = syntax.scanner(line)
  syntax.expect_blank_before_comment(input)
  if input.skip_to_token() is none { return :blank }

  command: Command = if eat_keyword(edit input, "at") {
    time = read_time(edit input)
    (changes, others) = parse_changes(edit input, signals, aliases)
    :at(time, changes, others)
  } else if eat_keyword(edit input, "sync") {
    :sync(read_time(edit input))
  } else if eat_keyword(edit input, "rule") {
    var mentions = Mentions {}
    rule = parse_rule(edit input, edit signals, edit mentions)
    :rule(rule, mentions)
  } else if eat_keyword(edit input, "alias") {
    :alias(parse_alias(edit input))
  } else if eat_keyword(edit input, "end") {
    :end(if input.skip_to_token() is none { none } else { read_time(edit input) })
  } else {
    fail input.error("expected `rule`, `alias`, `at`, `sync` or `end`")
  }

  if input.skip_to_token() is not none { fail input.error("expected the end of the line") }
  command
}

// An `end` line is the last of its run, whether it's accepted or not.
pub fn is_end(line: Str) -> Bool { syntax.starts_with_keyword(line, "end") }

// NAME: when CONDITION [for TIME] then CONDITION [within TIME] [for TIME | until CONDITION]
//   [unless CONDITION]
fn parse_rule(edit input: Scanner, edit signals: Signals, edit mentions: Mentions) -> Rule {
  claim signals.has_values_of(old signals)

  name = syntax.read_name(edit input)
  if not input.eat_token(":") { fail input.error("expected `:`") }
  expect_keyword(edit input, "when")
  trigger = condition.parse(edit input, edit signals, edit mentions)
  debounce: Nanos = if eat_keyword(edit input, "for") { read_time(edit input) } else { 0 }
  expect_keyword(edit input, "then")
  response = condition.parse(edit input, edit signals, edit mentions)
  within: Nanos = if eat_keyword(edit input, "within") { read_time(edit input) } else { 0 }

  var hold = Hold.nothing, release: Condition? = none
  if eat_keyword(edit input, "for") {
    hold = :lasting(read_time(edit input))
  } else if eat_keyword(edit input, "until") {
    hold = :until_release
    release = condition.parse(edit input, edit signals, edit mentions)
  }

  var excuse: Condition? = none
  if eat_keyword(edit input, "unless") {
    excuse = condition.parse(edit input, edit signals, edit mentions)
  }

  Rule { name, trigger, response, release, excuse, timing: Timing { debounce, within, hold } }
}

// NAME for SIGNAL
fn parse_alias(edit input: Scanner) -> Alias {
  name = syntax.read_name(edit input)
  expect_keyword(edit input, "for")
  Alias { name, signal: syntax.read_name(edit input) }
}

fn parse_changes(
  edit input: Scanner,
  signals: Signals,
  aliases: Aliases,
) -> (List<Change>, List<Text>) {
  claim if succeeds { are_routed(result.0, result.1, signals, aliases) }

  var changes = List<Change>(), others = List<Text>()
  while input.skip_to_token() is not none {
    invariant are_routed(changes, others, signals, aliases)

    WrittenChange { name, value, value_start } = read_change(edit input)
    found = signals.find(aliases.signal_for(name) else name, value.kind()) catch e {
      fail input.error_at(value_start, "expected a {e.expected.name} for {name}")
    }

    if found is some(signal) { changes.push(Change { signal, value }) } else { others.push(name) }
  }

  (changes, others)
}

data WrittenChange { name: Text, value: Value, value_start: Size }

// NAME=VALUE
inline fn read_change(edit input: Scanner) -> WrittenChange {
  name = syntax.read_name(edit input)
  if not input.eat_token("=") { fail input.error("expected `=`") }
  value_start = syntax.next_offset(edit input)
  WrittenChange { name, value: syntax.read_value(edit input), value_start }
}

// Each change that was read went to the signal that its name means, in order, and to no other.
// The others are just the names that mean no rule's signal.
spec fn are_routed(changes: [Change], others: [Text], signals: Signals, aliases: Aliases) -> Bool {
  changes == read_change.calls.filter_map(call => routed(try call.result, signals, aliases))
    and every name: Text {
      others.has(name) == any read_change(_) returned written {
        name == written.name and signals.id_of(aliases.meaning_of(name)) is none
      }
    }
}

spec fn routed(written: WrittenChange, signals: Signals, aliases: Aliases) -> Change? {
  Change { signal: try signals.id_of(aliases.meaning_of(written.name)), value: written.value }
}
