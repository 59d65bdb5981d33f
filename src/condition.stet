// Conditions on the signals' values, such as `gear == park and not speed > 0.5`.
import scan { Scanner }
import ./number { Number }
import ./signals { Id, Signals, Value }
import ./syntax
import ./vocabulary { Mentions }

// Each symbol comes before any that it starts with.
table Relation | symbol: Str | is_order: Bool {
  equal        | "=="        | false
  unequal      | "!="        | false
  at_most      | "<="        | true
  at_least     | ">="        | true
  below        | "<"         | true
  above        | ">"         | true
}

fn Relation.holds(self, actual: Value, wanted: Value) -> Bool {
  match self {
    :equal => actual == wanted
    :unequal => actual != wanted
    :at_most => not number_in(wanted).is_below(number_in(actual))
    :at_least => not number_in(actual).is_below(number_in(wanted))
    :below => number_in(actual).is_below(number_in(wanted))
    :above => number_in(wanted).is_below(number_in(actual))
  }
}

fn number_in(value: Value) -> read Number {
  :number(amount) = value else panic("only a signal that's a number is compared by order")
  amount
}

pub type Condition =
  | compare(signal: Id, relation: Relation, wanted: Value)
  | opposite(Condition)
  | all_of(List<Condition>)
  | any_of(List<Condition>)

// What `holds` would say. A claim can't call that for a sleeping rule, since it might not return.
pub spec fn Condition.is_true_of(self, signals: Signals) -> Bool {
  match self {
    :compare(signal, relation, wanted) => signals.latest(signal) is some(actual)
      and relation.holds(actual, wanted) returns _
      and relation.holds(actual, wanted)
    :opposite(inner) => not inner.is_true_of(signals)
    :all_of(parts) => every part in parts { part.is_true_of(signals) }
    :any_of(parts) => any part in parts { part.is_true_of(signals) }
  }
}

pub fn Condition.holds(self, signals: Signals) -> Bool {
  claim result == @is_true_of(signals)

  match self {
    :compare(signal, relation, wanted) => relation.holds(signals.value(signal), wanted)
    :opposite(inner) => not inner.holds(signals)
    :all_of(parts) => parts.all(part => part.holds(signals))
    :any_of(parts) => parts.any(part => part.holds(signals))
  }
}

// Counts the comparisons and the `not`s, as a measure of the condition's memory and time.
pub fn Condition.term_count(self) -> Int {
  match self {
    :compare(_, _, _) => 1
    :opposite(inner) => 1 + inner.term_count()
    :all_of(parts) | :any_of(parts) => parts.sum(part => part.term_count())
  }
}

pub spec fn Condition.reads(self, id: Id) -> Bool {
  match self {
    :compare(signal, _, _) => signal == id
    :opposite(inner) => inner.reads(id)
    :all_of(parts) | :any_of(parts) => any part in parts { part.reads(id) }
  }
}

pub proof fn depends_on_what_it_reads(condition: Condition, before: Signals, after: Signals) {
  require every id: Id {
    if condition.reads(id) { after.agrees_with(before, id) }
  }

  claim condition.is_true_of(after) == condition.is_true_of(before)

  match condition {
    :compare(_, _, _) => {}
    :opposite(inner) => depends_on_what_it_reads(inner, before, after)
    :all_of(parts) | :any_of(parts) => {
      prove every part in parts { part.is_true_of(after) == part.is_true_of(before) } by {
        depends_on_what_it_reads(part, before, after)
      }
    }
  }
}

pub fn Condition.add_signals_to(self, edit ids: Set<Id>) {
  claim every id: Id { ids.has(id) == ((old ids).has(id) or @reads(id)) }

  match self {
    :compare(signal, _, _) => ids.add(signal)
    :opposite(inner) => inner.add_signals_to(edit ids)
    :all_of(parts) | :any_of(parts) => for part in parts { part.add_signals_to(edit ids) }
  }
}

const max_nesting = 32

// Reads a condition, and adds the signals and names that it uses. `not` binds most tightly, and
// then `and`.
pub fn parse(
  edit input: Scanner,
  edit signals: Signals,
  edit mentions: Mentions,
  depth: Int = 0,
) -> Condition {
  claim signals.has_values_of(old signals)

  // allow(may-not-terminate): each level adds to `depth`, which parse_term limits.
  var parts: List<Condition> = [parse_conjunction(edit input, edit signals, edit mentions, depth)]
  while syntax.eat_keyword(edit input, "or") {
    parts.push(parse_conjunction(edit input, edit signals, edit mentions, depth))
  }

  if parts.size == 1 { parts.remove(0) } else { :any_of(parts) }
}

fn parse_conjunction(
  edit input: Scanner,
  edit signals: Signals,
  edit mentions: Mentions,
  depth: Int,
) -> Condition {
  claim signals.has_values_of(old signals)

  var parts: List<Condition> = [parse_term(edit input, edit signals, edit mentions, depth)]
  while syntax.eat_keyword(edit input, "and") {
    parts.push(parse_term(edit input, edit signals, edit mentions, depth))
  }

  if parts.size == 1 { parts.remove(0) } else { :all_of(parts) }
}

fn parse_term(
  edit input: Scanner,
  edit signals: Signals,
  edit mentions: Mentions,
  depth: Int,
) -> Condition {
  claim signals.has_values_of(old signals)

  if depth > max_nesting {
    fail input.error("a condition can nest at most {max_nesting} deep")
  }

  if syntax.eat_keyword(edit input, "not") {
    return :opposite(parse_term(edit input, edit signals, edit mentions, depth + 1))
  }

  if not input.eat_token("(") {
    return parse_comparison(edit input, edit signals, edit mentions)
  }

  inner = parse(edit input, edit signals, edit mentions, depth + 1)
  if not input.eat_token(")") { fail input.error("expected `)`") }
  inner
}

fn parse_comparison(
  edit input: Scanner,
  edit signals: Signals,
  edit mentions: Mentions,
) -> Condition {
  claim signals.has_values_of(old signals)

  name = syntax.read_name(edit input)
  relation = parse_relation(edit input)
  start = syntax.next_offset(edit input)
  quoted = syntax.eat_quoted_word(edit input)
  wanted: Value = if quoted is some(word) { :word(word) } else { syntax.read_value(edit input) }
  if relation.is_order and wanted is :word(_) {
    fail input.error_at(start, "expected a number after `{relation.symbol}`")
  }

  signal = signals.find_or_add(name, wanted.kind()) catch e {
    fail input.error_at(start, "expected a {e.expected.name} for {name}")
  }

  mentions.signals.push(name)
  if quoted is none and wanted is :word(word) { mentions.bare_words.push(word) }
  :compare(signal, relation, wanted)
}

fn parse_relation(edit input: Scanner) -> Relation {
  for relation in Relation.all {
    if input.eat_token(relation.symbol) { return relation }
  }

  fail input.error("expected one of == != < <= > >=")
}
