// A bench's own names for signals. vocabulary.stet says which names an alias may have.

pub data Alias { name: Text, signal: Text }

pub type Aliases {
  by_name: Map<Text, Text> = Map(),
  signals: Set<Text> = Set(),  // all that have an alias
}

pub fn Aliases.new() -> Aliases { Aliases {} }

// It holds just these aliases.
pub spec fn Aliases.are(self, all: [Alias]) -> Bool {
  (every each in all {
    @by_name.get(each.name) == each.signal and @signals.has(each.signal)
  })
    and (every name, _ in @by_name {
      any each in all { each.name == name }
    })
    and every signal in @signals {
      any each in all { each.signal == signal }
    }
}

pub spec fn Aliases.meaning_of(self, name: Text) -> Text { @by_name.get(name) else name }

pub fn Aliases.add(edit self, alias: Alias) {
  @by_name[alias.name] = alias.signal
  @signals.add(alias.signal)
}

pub fn Aliases.has(self, name: Str) -> Bool { @by_name.has(name) }

pub fn Aliases.has_one_for(self, signal: Str) -> Bool { @signals.has(signal) }

pub fn Aliases.mention(self, name: Str) -> Bool { @has(name) or @has_one_for(name) }

// Returns none for a name that isn't an alias.
pub fn Aliases.signal_for(self, name: Str) -> read Text? {
  // Every change comes through here, so a run with no aliases skips the lookup.
  if @by_name.is_empty() { return none }
  @by_name.get(name)
}
