// Draws runs whose words and signals come from the same few names. A run has to be refused at the
// line that first makes a bare word a signal too. Until then it has to get the same replies as a
// twin that has every word in quotes.
import random { Rng }
import ./model_twin { Line, check_against_twin }

// A signal is a number if its name is a single letter.
const names: List<Text> = ["park", "Park", "on", "gear", "lamp.left", "n", "v", "_idle"]

fn random_name(edit rng: Rng) -> Text { names[rng.below(names.size)] }

// A line with a `~` on each side of its bare words, and what it makes a bare word or a signal.
data Draft { text: Text, bare_words: List<Text> = [], signals: List<Text> = [] }

fn Draft.add_condition(edit self, edit rng: Rng) {
  if rng.chance(0.15) {
    @text.add(" not (")
    @add_condition(edit rng)
    @text.add(if rng.chance(0.5) { " and" } else { " or" })
    @add_condition(edit rng)
    @text.add(")")
    return
  }

  signal = random_name(edit rng)
  word = random_name(edit rng)
  @signals.push(signal)
  @text.add(" {signal} {if rng.chance(0.5) { "==" } else { "!=" }} ")
  if signal.size == 1 {
    @text.add("1")
  } else if rng.chance(0.7) {
    @text.add("\"{word}\"")
  } else {
    @text.add("~{word}~")
    @bare_words.push(word)
  }
}

// A rule's own name is neither a word nor a signal.
fn random_rule(edit rng: Rng, name: Str) -> Draft {
  var line = Draft { text: "rule {name}:" }
  for keyword in ["when", "then", "until", "unless"] {
    if keyword is "until" | "unless" and rng.chance(0.5) { continue }
    line.text.add(" {keyword}")
    line.add_condition(edit rng)
  }

  line
}

fn random_change(edit rng: Rng, signal: Str) -> Text {
  value: Text = if signal.size == 1 { "{rng.below(2)}" } else { random_name(edit rng) }
  "{signal}={value}"
}

fn random_drafts(edit rng: Rng) -> List<Draft> {
  var lines = List.filled_by(1 + rng.below(3), i => random_rule(edit rng, names[i]))
  var given = Set.of(lines.flat_map(line => copy line.signals)).keys()
  for _ in 0..rng.below(5) { given.push(random_name(edit rng)) }
  rng.shuffle(edit given)

  start = rng.below(3)
  if rng.chance(0.3) { lines.push(Draft { text: "at {start}ms" }) }
  for signals in given.chunks(1 + rng.below(6)) {
    changes = signals.map(signal => random_change(edit rng, signal))
    lines.push(Draft { text: "at {start}ms {changes.join(" ")}", signals: copy signals })
  }

  // From here on, any name may turn up.
  if rng.chance(0.3) { lines.push(Draft { text: "sync {start}ms" }) }
  for time in start + 1..start + 9 {
    for _ in 0..2 {
      signal = random_name(edit rng)
      lines.push(Draft { text: "at {time}ms {random_change(edit rng, signal)}" })
    }
  }

  lines + [Draft { text: "end" }]
}

fn lines_from(drafts: [Draft]) -> List<Line> {
  var lines = List<Line>(), bare_words = Set<Text>(), signals = Set<Text>()
  for draft in drafts {
    bare_words.extend(draft.bare_words)
    signals.extend(draft.signals)
    errors = bare_words.intersection(signals)
      .map(word => "{word} is both a word and a signal; write \"{word}\" if the word is meant")
    text = draft.text
    lines.push(Line { text: text.replace("~", ""), twin: text.replace("~", `"`), errors })
  }

  lines
}

test "a run is refused just when a bare word is also a signal, and quotes change nothing else" (
  seed: u64,
) {
  var rng = random.new(seed)
  for _ in 0..10 { check_against_twin(lines_from(random_drafts(edit rng))) }
}
