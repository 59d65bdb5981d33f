// Whole runs in which a bare word is also the name of a signal or an alias.
import server/scenarios
import ../bench { report_on, with_server }

test "a bare word is refused at the line that gives its name a starting value" with scenarios {
  rule = "rule moves: when go == 1 then actual != wanted within 5ms"
  problem = `wanted is both a word and a signal; write "wanted" if the word is meant`
  with_server(() => {
    for (start, number) in [
      ("at 0ms go=0 actual=park wanted=park", 2),
      ("at 0ms go=0 actual=park\nat 0ms wanted=park", 3),
    ] {
      expect report_on([rule, start, "at 1ms go=1", "end 1s"]) == [
        "error line {number}: {problem}",
        "requirement moves unexercised",
        "aborted passed=0 failed=0 undecided=0 unexercised=1",
      ]
    }
  })
}

test "a rule can't use one name as both a bare word and a signal" with scenarios {
  with_server(() => {
    expect report_on(["rule follows: when switch == on then lamp == switch within 5ms"]) == [
      `error line 1: switch is both a word and a signal; write "switch" if the word is meant`,
      "aborted passed=0 failed=0 undecided=0 unexercised=0",
    ]
  })
}

test "when one rule's bare word is another's signal, the later rule is refused" with scenarios {
  a = "rule a: when gear == park then lock == 1"
  b = "rule b: when park == 1 then lock == 1"
  with_server(() => {
    for (rules, kept) in [([a, b], "a"), ([b, a], "b")] {
      expect report_on(rules) == [
        `error line 2: park is both a word and a signal; write "park" if the word is meant`,
        "requirement {kept} unexercised",
        "aborted passed=0 failed=0 undecided=0 unexercised=1",
      ]
    }
  })
}

test "a signal that differs in case, or only turns up later, doesn't clash" with scenarios {
  with_server(() => {
    expect report_on([
      "rule a: when gear == park then lock == 1",
      "at 0ms gear=drive lock=1 Park=0",
      "at 5ms gear=park park=1",
      "end",
    ])
      == [
        "pass a 1 responded at=5ms trigger=5ms deadline=5ms response=5ms spare=0ms | gear=park lock=1",
        "requirement a passed pass=1 fail=0 undecided=0 least_spare=0ms",
        "done passed=1 failed=0 undecided=0 unexercised=0",
      ]
  })
}

test "an alias clashes with a bare word by either name" with scenarios {
  rule = "rule moves: when go == 1 then actual != wanted within 5ms"
  (name, signal) = each(("W", "wanted"), ("wanted", "unused"), ("wanted", "actual"))
  with_server(() => {
    start = "at 0ms go=0 actual=park {name}=park"
    expect report_on([rule, "alias {name} for {signal}", start, "at 1ms go=1", "end 1s"]) == [
      `error line 2: wanted is both a word and a signal; write "wanted" if the word is meant`,
      "requirement moves unexercised",
      "aborted passed=0 failed=0 undecided=0 unexercised=1",
    ]
  })
}

test "an alias's name can't be an earlier rule's bare word, though it can be in quotes"
    with scenarios {
  rule = "rule r: when go == 1 and req == p then actual !="
  rest = "alias wanted for req\nat 0ms go=0 actual=p req=p\nat 1ms go=1 wanted=p\nend"
  with_server(() => {
    expect report_on(["{rule} wanted", rest]) == [
      `error line 2: wanted is both a word and a signal; write "wanted" if the word is meant`,
      "requirement r unexercised",
      "aborted passed=0 failed=0 undecided=0 unexercised=1",
    ]
    expect report_on(["{rule} \"wanted\"", rest]).last()
      == "done passed=1 failed=0 undecided=0 unexercised=0"
  })
}

test "a rule's bare word can't be either name of an earlier alias" with scenarios {
  word = each("wanted", "W")
  with_server(() => {
    expect report_on([
      "alias W for wanted",
      "rule a: when s == 1 then actual != {word}",
      "at 0ms s=0 actual=on",
      "at 1ms W=on s=1",
      "end",
    ])
      == [
        "aliased W",
        "error line 2: {word} is both a word and a signal; write \"{word}\" if the word is meant",
        "aborted passed=0 failed=0 undecided=0 unexercised=0",
      ]
  })
}

test "of a rule's clashes, its words come before its signals, and aliases come last"
    with scenarios {
  (conditions, name) =
    each(("park == 1 then x == X or x == gear", "gear"), ("x == X then park == 1", "park"))
  with_server(() => {
    earlier = "rule a: when gear == park then lock == 1\nalias X for lock"
    expect report_on([earlier, "rule b: when {conditions}"])[1]
      == "error line 3: {name} is both a word and a signal; write \"{name}\" if the word is meant"
  })
}
