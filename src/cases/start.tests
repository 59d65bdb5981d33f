// Whole runs that show how the first timestamp is judged.
import server/scenarios
import ../bench { report_on, send, with_server }

// The first timestamp is still open, and has the triggers of `a` and `c` true.
const open_start = """
  rule a: when x == 1 then y == 1
  rule b: when x == 0 then y == 1
  rule c: when y == 0 then x == 1
  at 7ms x=0 y=0
  at 7ms x=1
  """

test "a requirement that passes still says that its trigger was true at the start" with scenarios {
  with_server(() => {
    expect report_on([
      "rule low: when volts < 9 then warn == on within 1s",
      "at 0s volts=8 warn=off",
      "at 5s volts=12",
      "at 6s volts=8 warn=on",
      "end 9s",
    ])
      == [
        "unchecked low true_at_start at=0ms | volts=8 warn=off",
        "pass low 1 responded at=6000ms trigger=6000ms deadline=7000ms response=6000ms spare=1000ms | volts=8 warn=on",
        "requirement low passed pass=1 fail=0 undecided=0 least_spare=1000ms true_at_start",
        "done passed=1 failed=0 undecided=0 unexercised=0",
      ]
  })
}

test "what's true at the start is sent once that's judged, and marked in either report"
    with scenarios {
  (last_line, error, ending) = each(
    ("end", "", "done"),
    ("sync 6ms", "error line 7: time went back from 7ms to 6ms\n", "aborted"),
  )
  with_server(() => {
    expect send("bench", "{open_start}\n") == "ok a\nok b\nok c\n"
    expect send("bench", "sync 7ms\n") == """
      unchecked a true_at_start at=7ms | x=1 y=0
      unchecked c true_at_start at=7ms | y=0 x=1
      synced 7ms

      """
    expect send("bench", "{last_line}\n") == """
      {error}requirement a unexercised true_at_start
      requirement b unexercised
      requirement c unexercised true_at_start
      {ending} passed=0 failed=0 undecided=0 unexercised=3

      """
  })
}

test "nothing is true at the start of a run that's aborted before that's judged" with scenarios {
  with_server(() => {
    expect report_on([open_start]) == [
      "error line 6: the stream stopped without an `end` line",
      "requirement a unexercised",
      "requirement b unexercised",
      "requirement c unexercised",
      "aborted passed=0 failed=0 undecided=0 unexercised=3",
    ]
  })
}

test "an excuse's signal needs a starting value" with scenarios {
  with_server(() => {
    expect report_on(["rule a: when s == 1 then l == 1 unless ign == off", "at 0ms s=0 l=0", "end"])
      == [
        "error line 3: the first timestamp gave no value for ign",
        "requirement a unexercised",
        "aborted passed=0 failed=0 undecided=0 unexercised=1",
      ]
  })
}

test "a `sync` before the starting values aborts the run" with scenarios {
  with_server(() => {
    expect report_on(["rule a: when s == 1 then l == 1 within 5ms", "sync 0ms"]) == [
      "error line 2: the first timestamp gave no value for s",
      "requirement a unexercised",
      "aborted passed=0 failed=0 undecided=0 unexercised=1",
    ]
  })
}
