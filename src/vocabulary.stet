// Every name that a run's rules and aliases use, and the rules that keep each to one meaning. In
// `actual != wanted`, only the engineer knows whether `wanted` is a word or a signal, so a name
// that could be either is refused.
//
// The `clash_` methods only look, and the `add_` methods only record.
import ./aliases { Alias, Aliases }

// The signals and words in one rule's conditions. A word in quotes isn't among them.
pub data Mentions { signals: List<Text> = [], bare_words: List<Text> = [] }

// A name, and the two meanings that a line would give it.
pub type Clash =
  | two_rules(Text)
  | two_aliases(Text)
  | alias_and_signal(Text)
  | word_and_signal(Text)

pub fn Clash.message(self) -> Text {
  match self {
    :two_rules(name) => "there's already a rule named {name}"
    :two_aliases(name) => "there's already an alias named {name}"
    :alias_and_signal(name) => "{name} is both an alias and a signal"
    :word_and_signal(name) => {
      "{name} is both a word and a signal; write \"{name}\" if the word is meant"
    }
  }
}

pub type Vocabulary {
  pub readonly rule_names: Set<Text> = Set(),
  pub readonly rule_signals: Set<Text> = Set(),
  pub readonly bare_words: Set<Text> = Set(),
  pub readonly aliases: Aliases = Aliases(),
}

pub fn Vocabulary.new() -> Vocabulary { Vocabulary {} }

pub fn Vocabulary.clash_with_rule_name(self, name: Text) -> Clash? {
  if @rule_names.has(name) { :two_rules(name) } else { none }
}

pub fn Vocabulary.clash_with_mentions(self, mentions: Mentions) -> Clash? {
  Mentions { signals, bare_words } = mentions
  if signals.first_where(signal => @aliases.has(signal)) is some(name) {
    return :alias_and_signal(name)
  }

  own_signals = Set.of(signals)
  both = bare_words.first_where(word => own_signals.has(word) or @rule_signals.has(word))
  if both is some(name) { return :word_and_signal(name) }
  if @clash_with_signals(signals) is some(clash) { return clash }
  :word_and_signal(try bare_words.first_where(word => @aliases.mention(word)))
}

pub fn Vocabulary.clash_with_alias(self, alias: Alias) -> Clash? {
  Alias { name, signal } = alias
  if @aliases.has(name) { return :two_aliases(name) }
  if @rule_signals.has(name) or @aliases.has_one_for(name) { return :alias_and_signal(name) }
  if signal == name or @aliases.has(signal) { return :alias_and_signal(signal) }
  @clash_with_signals([name, signal])
}

// These names stand for signals, so none of them can be a bare word.
pub fn Vocabulary.clash_with_signals(self, names: [Text]) -> Clash? {
  :word_and_signal(try names.first_where(name => @bare_words.has(name)))
}

pub fn Vocabulary.add_rule(edit self, name: Text, mentions: Mentions) {
  @rule_names.add(name)
  @rule_signals.extend(mentions.signals)
  @bare_words.extend(mentions.bare_words)
}

pub fn Vocabulary.add_alias(edit self, alias: Alias) { @aliases.add(alias) }
