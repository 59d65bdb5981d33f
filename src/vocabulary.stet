// Keeps a run's bare words apart from its signals. In `actual != wanted`, only the engineer knows
// whether `wanted` is a word or a signal, so a name that could be either is refused.

// The names in one rule. A word in quotes isn't among them.
pub data Mentions { signals: List<Text> = [], bare_words: List<Text> = [] }

// The names in all of a run's rules.
pub type Vocabulary {
  pub readonly signals: Set<Text> = Set(),
  pub readonly bare_words: Set<Text> = Set(),
}

pub fn Vocabulary.new() -> Vocabulary { Vocabulary {} }

// Returns a name that this rule makes both a bare word and a signal, if there is one.
pub fn Vocabulary.add(edit self, mentions: Mentions) -> Text? {
  @signals.extend(mentions.signals)
  @bare_words.extend(mentions.bare_words)
  mentions.bare_words.first_where(word => @signals.has(word))
    else @bare_word_among(mentions.signals)
}

pub fn Vocabulary.bare_word_among(self, signals: [Text]) -> Text? {
  signals.first_where(signal => @bare_words.has(signal))
}
