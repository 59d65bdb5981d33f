// Whole runs with aliases. Their clashes with bare words are in bare_words.tests.
import tasks
import server/scenarios
import ../bench { report_on, send, with_server }

test "a bench sends its own names, and the replies have the rules' names" with scenarios {
  with_server(() => {
    expect report_on([
      "rule a: when switch == 1 then lamp == on within 50ms",
      "alias DI_07 for switch",
      "alias BCM.LampOut for lamp",
      "at 0ms DI_07=0 BCM.LampOut=off",
      "at 100ms DI_07=1",
      "at 130ms BCM.LampOut=on",
      "end",
    ])
      == [
        "aliased DI_07",
        "aliased BCM.LampOut",
        "pass a 1 responded at=130ms trigger=100ms deadline=150ms response=130ms spare=20ms | switch=1 lamp=on",
        "requirement a passed pass=1 fail=0 undecided=0 least_spare=20ms",
        "done passed=1 failed=0 undecided=0 unexercised=0",
      ]
  })
}

test "aliases may come before the rules, and no rule has to need one" with scenarios {
  with_server(() => {
    expect report_on([
      "alias DI_07 for s",
      "alias KL15 for ign",
      "alias AI_02 for volts",
      "rule a: when s == 1 for 20ms then l == 1 within 50ms unless ign == 0",
      "at 0ms DI_07=1 l=0 KL15=1 AI_02=12.6",
      "at 50ms DI_07=0",
      "at 100ms DI_07=1",
      "at 140ms KL15=0 AI_02=0",
      "end 1s",
    ])
      == [
        "aliased DI_07",
        "aliased KL15",
        "aliased AI_02",
        "unchecked a true_at_start at=0ms | s=1 l=0 ign=1",
        "cancelled a 1 excused at=140ms trigger=120ms deadline=170ms | s=1 l=0 ign=0",
        "requirement a unexercised cancelled=1 true_at_start",
        "done passed=0 failed=0 undecided=0 unexercised=1",
      ]
  })
}

test "the later value counts, whichever of a signal's names it came under" with scenarios {
  with_server(() => {
    expect report_on([
      "rule a: when s == 1 then l == 1 within 50ms",
      "alias X for l",
      "alias Y for l",
      "at 0ms s=0 l=0",
      "at 100ms s=1",
      "at 110ms X=1 l=0",
      "at 120ms l=1",
      "at 120ms Y=0",
      "at 130ms x=1",
      "at 150ms Y=0 X=1",
      "end",
    ])
      == [
        "aliased X",
        "aliased Y",
        "pass a 1 responded at=150ms trigger=100ms deadline=150ms response=150ms spare=0ms | s=1 l=1",
        "requirement a passed pass=1 fail=0 undecided=0 least_spare=0ms",
        "done passed=1 failed=0 undecided=0 unexercised=0",
      ]
  })
}

test "an error with a column gives the name that's on the line" with scenarios {
  with_server(() => {
    expect report_on(["rule a: when s == 1 then l == 1", "alias X for l", "at 0ms s=0 X=off"]) == [
      "aliased X",
      "error line 3 column 14: expected a number for X",
      "requirement a unexercised",
      "aborted passed=0 failed=0 undecided=0 unexercised=1",
    ]
  })
}

test "a missing starting value is reported under the rules' name" with scenarios {
  with_server(() => {
    expect report_on(["rule a: when s == 1 then l == 1", "alias X for l", "at 0ms s=0", "end"]) == [
      "aliased X",
      "error line 4: the first timestamp gave no value for l",
      "requirement a unexercised",
      "aborted passed=0 failed=0 undecided=0 unexercised=1",
    ]
  })
}

test "an alias can't come after the stream has started" with scenarios {
  with_server(() => {
    expect report_on(["rule a: when s == 1 then l == 1", "at 0ms s=0 l=0", "alias X for l"]) == [
      "error line 3: aliases have to come before the stream",
      "requirement a unexercised",
      "aborted passed=0 failed=0 undecided=0 unexercised=1",
    ]
  })
}

test "two aliases can't have the same name, even for the same signal" with scenarios {
  with_server(() => {
    expect report_on([
      "alias X for l",
      "alias X for l",
    ])
      == [
        "aliased X",
        "error line 2: there's already an alias named X",
        "aborted passed=0 failed=0 undecided=0 unexercised=0",
      ]
  })
}

test "the line that makes a name both an alias and a signal is refused" with scenarios {
  rule = "rule a: when s == 1 then X == 1"
  problem: Text = "error line 2: X is both an alias and a signal"
  no_rules: Text = "aborted passed=0 failed=0 undecided=0 unexercised=0"
  with_server(() => {
    expect report_on(["alias X for l", rule]) == ["aliased X", problem, no_rules]
    expect report_on([rule, "alias X for l"]) == [
      problem,
      "requirement a unexercised",
      "aborted passed=0 failed=0 undecided=0 unexercised=1",
    ]
    expect report_on(["alias X for l", "alias Y for X"]) == ["aliased X", problem, no_rules]
    expect report_on(["alias Y for X", "alias X for l"]) == ["aliased Y", problem, no_rules]
    expect report_on(["alias X for X"])
      == ["error line 1: X is both an alias and a signal", no_rules]
  })
}

test "benches that run at once each have their own aliases" with scenarios {
  with_server(() => {
    replies = simulate(only: [], () => tasks.map(["l", "m"], signal => {
      setup = "rule a: when s == 1 then l == 1\nalias X for {signal}\n"
      expect send(signal, setup) == "ok a\naliased X\n"
      send(signal, "at 0ms s=0 l=0\nat 1ms s=1 X=1\nend\n")
    }))

    expect replies.map(reply => copy reply.lines()[1]) == [
      "requirement a passed pass=1 fail=0 undecided=0 least_spare=0ms",
      "requirement a failed pass=0 fail=1 undecided=0",
    ]
  })
}
