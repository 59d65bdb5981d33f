// A bench's own names for signals.

pub data Alias { name: Text, signal: Text }

pub type Aliases { by_name: Map<Text, Text> = Map() }

pub fn Aliases.new() -> Aliases { Aliases {} }

pub fn Aliases.add(edit self, alias: Alias) { @by_name[alias.name] = alias.signal }

// Returns none for a name that isn't an alias.
pub fn Aliases.signal_for(self, name: Str) -> read Text? { @by_name.get(name) }
