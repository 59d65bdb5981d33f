// Draws runs whose aliases, signals and bare words come from the same few names. A run has to be
// refused at the first line that misuses a name. Until then it has to get the same replies as a
// twin that has no aliases, and whose recording was rewritten to the signals' own names.
import random { Rng }
import ./model_twin { Line, check_against_twin }

const names: List<Text> = ["s", "S", "lamp", "BCM.Lamp", "DI_07", "for", "alias", "x", "y", "z"]

fn random_name(edit rng: Rng) -> Text { names[rng.below(names.size)] }

// The lines so far, and how they've used each name.
data Bench {
  lines: List<Line> = [],
  aliases: List<(Text, Text)> = [],
  signals: List<Text> = [],
  bare_words: List<Text> = [],
}

fn Bench.meaning_of(self, name: Text) -> Text {
  for (alias, signal) in @aliases {
    if alias == name { return signal }
  }

  name
}

fn Bench.alias_errors(self) -> List<Text> {
  @aliases
    .filter(((name, _)) => @signals.has(name) or @aliases.any(((_, signal)) => signal == name))
    .map(((name, _)) => "{name} is both an alias and a signal")
}

fn Bench.word_errors(self, signals: [Text]) -> List<Text> {
  @bare_words
    .filter(word => signals.has(word))
    .map(word => "{word} is both a word and a signal; write \"{word}\" if the word is meant")
}

// A clash with a word is only reported if there's no other.
fn Bench.clashes(self) -> List<Text> {
  errors = @alias_errors()
  if not errors.is_empty() { return errors }
  @word_errors(@signals + @aliases.map(alias => copy alias.0) + @aliases.map(alias => copy alias.1))
}

fn Bench.add_alias(edit self, edit rng: Rng) {
  name = random_name(edit rng)
  signal = random_name(edit rng)
  is_repeat = @aliases.any(((earlier, _)) => earlier == name)
  @aliases.push((name, signal))
  errors: List<Text> = if is_repeat {
    ["there's already an alias named {name}"]
  } else {
    @clashes()
  }

  @lines.push(Line { text: "alias {name} for {signal}", own_reply: "aliased {name}", errors })
}

fn Bench.add_rule(edit self, edit rng: Rng) {
  var text = "rule r{@lines.size}:"
  for keyword in ["when", "then", "until", "unless"] {
    if keyword is "until" | "unless" and rng.chance(0.7) { continue }
    signal = random_name(edit rng)
    word: Text = if rng.chance(0.1) { random_name(edit rng) } else { "on" }
    text.add(" {keyword} {signal} == {word}")
    @signals.push(signal)
    @bare_words.push(word)
  }

  @lines.push(Line { text, twin: text, errors: @clashes() })
}

fn Bench.add_changes(edit self, edit rng: Rng, time: Int, written: [Text]) {
  var line = Line { text: "at {time}ms", twin: "at {time}ms" }
  for name in written {
    value = if rng.chance(0.5) { "on" } else { "off" }
    line.text.add(" {name}={value}")
    line.twin.add(" {@meaning_of(name)}={value}")
    if time == 0 { line.errors += @word_errors([name, @meaning_of(name)]) }
  }

  @lines.push(line)
}

fn random_lines(edit rng: Rng) -> List<Line> {
  var bench = Bench {}
  for _ in 0..rng.below(20) {
    var next = copy bench
    if rng.chance(0.25) { next.add_rule(edit rng) } else { next.add_alias(edit rng) }

    // Most bad lines are left out, or few runs would reach their stream.
    if next.lines.all(line => line.errors.is_empty()) or rng.chance(0.1) { bench = next }
  }

  for signal in copy bench.signals {
    choices = names.filter(name => bench.meaning_of(name) == signal)
    bench.add_changes(edit rng, 0, [rng.choice(choices) else signal, random_name(edit rng)])
  }

  for step in 2..30 {
    written = List.filled_by(rng.below(5), _ => random_name(edit rng))
    bench.add_changes(edit rng, step / 2, written)
  }

  bench.lines + [Line { text: "end", twin: "end" }]
}

test "a run with aliases is refused just when it misuses a name, and is otherwise like its twin" (
  seed: u64,
) {
  var rng = random.new(seed)
  for _ in 0..10 { check_against_twin(random_lines(edit rng)) }
}
