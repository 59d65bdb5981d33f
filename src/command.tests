// Parses a line in a run whose rules name only `lamp`, which is a word.
fn parsed(line: Str) -> Command {
  var signals = Signals()
  _ = signals.find_or_add("lamp", :word)
  parse(line, edit signals, Aliases())
}

fn timing_of(ending: Str) -> Timing? {
  :rule(rule, _) =
    parsed("rule REQ-1.2: when switch == 1 then lamp == on {ending}") else return none
  rule.timing
}

fn error_in(line: Str) -> Text {
  _ = parsed(line) catch scan.ParseError(e) { return "{e.column}: {e.message}" }
  "no error"
}

test "a rule's deadline and hold are both optional" {
  expect timing_of("") == Timing { within: 0, hold: :nothing }
  expect timing_of("within 5ns") == Timing { within: 5, hold: :nothing }
  expect timing_of("for 1us") == Timing { within: 0, hold: :lasting(1000) }
  expect timing_of("within 5ns for 7ns") == Timing { within: 5, hold: :lasting(7) }
  expect timing_of("within 5ns until switch == 0") == Timing { within: 5, hold: :until_release }
}

test "a rule covers the signals and terms of its trigger, response and release" {
  :rule(rule, _) =
    parsed("rule a: when b > 1 then lamp == on until c > 1 or b < 1") else panic("no rule")
  expect rule.signal_ids() == [1, 0, 2]
  expect rule.term_count() == 4
}

test "an excuse counts like any other condition, and its signals come last" {
  :rule(rule, mentions) =
    parsed("rule a: when b > 1 then b > 2 until c > 1 unless not lamp == off") else panic("no rule")
  expect rule.signal_ids() == [1, 2, 0]
  expect rule.term_count() == 5
  expect mentions.bare_words == ["off"]
}

test "the commands of a stream" {
  expect parsed("  # a comment") == :blank
  expect parsed("at 5ns other=3 lamp=on")
    == :at(5, [Change { signal: 0, value: :word("on") }], ["other"])
  expect parsed("at 5ns") == :at(5, [], [])
  expect parsed("sync 5ns") == :sync(5)
  expect parsed("end # of the test") == :end(none)
  expect parsed("end 5ns") == :end(5)
}

test "an alias has a name and a signal, and either may be spelled like a keyword" {
  expect parsed("alias BCM.Out for lamp # pin 3")
    == :alias(Alias { name: "BCM.Out", signal: "lamp" })
  expect parsed("alias for for alias") == :alias(Alias { name: "for", signal: "alias" })
}

test error_in {
  "ending"                                 => "1: expected `rule`, `alias`, `at`, `sync` or `end`"
  "at 5ms lamp=1"                          => "13: expected a word for lamp"
  "at 5ms lamp"                            => "12: expected `=`"
  "at 5ms lamp="                           => "13: expected a number or a word"
  "at 5ms lamp= other=1"                   => "19: expected a name"
  `at 5ms lamp="on"`                       => "13: expected a number or a word"
  `at 5ms other="on"`                      => "14: expected a number or a word"
  `rule a: when b > 1 then lamp == on"`    => "35: expected the end of the line"
  "sync 5ms lamp=on"                       => "10: expected the end of the line"
  "alias 7 for lamp"                       => "7: expected a name"
  "alias X lamp"                           => "9: expected `for`"
  "alias X for"                            => "12: expected a name"
  "alias X for lamp horn"                  => "18: expected the end of the line"
  "rule a when b > 1"                      => "8: expected `:`"
  "rule a: when b > 1"                     => "19: expected `then`"
  "rule a: when b > 1 for 1s for 2s"       => "27: expected `then`"
  "rule a: when b > 1 then c > 1 for 1s until b < 1" => "38: expected the end of the line"
  "rule a: when b > 1 then c > 1 unless"   => "37: expected a name"
  "rule a: when b > 1 then c > 1 unless b < 1 for 1s" => "44: expected the end of the line"
  "rule a: when b > 1 then c > 1 withn 1s" => "31: expected the end of the line"
}

expect error_in("at 5 lamp=on").starts_with("4: expected a time such as 50ms")

test "any line is parsed or refused" (line: Text) { expect not error_in(line).is_empty() }

const whole_lines: List<Text> = [
  `rule a.1: when (b>=-1.5e3 or lamp == "on") for 2ms then not c<1 within 5us until b != 2`,
  "rule a:\twhen b > 1 then lamp == on for 1s unless lamp == off",
  "alias BCM.Out for lamp",
  " at 5ns\tother=3\rlamp = on ",
  "sync 5ns",
  "end 5ns",
  "",
]

test "wherever a `#` is put, it only hides text if it starts the line or follows a blank" (
  comment: Text,
) {
  for whole in whole_lines {
    for at in 0..=whole.size {
      before = whole[..at]
      line = "{before}#{comment.replace("\n", "")}{whole[at..]}"
      if before.bytes.last() is some(last) and last is not ' ' | '\t' {
        expect error_in(line) == "{at + 1}: a comment needs a space before its #"
      } else if error_in(before) == "no error" {
        expect parsed(line) == parsed(before)
      } else {
        expect parsed(line) fails _
      }
    }
  }
}

test "only a line that no run survives is taken for an end" (rest: Text) {
  line = each("", " ", "\t", "# ") + each("", "end", "end 5ms") + rest.replace("\n", "")
  command = parsed(line) catch _ { return }
  expect is_end(line) == (command is :end(_))
}

test is_end {
  "end"       => true
  "\tend 5ms" => true
  "end soon"  => true
  "endless"   => false
  "# end"     => false
}
