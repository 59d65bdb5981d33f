// Whole runs with a `#` in them.
import server/scenarios
import ../bench { report_on, with_server }

test "a `#` in a value is a bad line, and doesn't hide what follows it" with scenarios {
  with_server(() => {
    expect report_on([
      "rule a: when s == 1 then lamp == on for 1s",
      "at 0ms s=0 lamp=on",
      "at 1ms s=1",
      "at 2ms frame=123#DEADBEEF lamp=off",
      "end 2s",
    ])
      == [
        "error line 4 column 17: a comment needs a space before its #",
        "requirement a unexercised",
        "aborted passed=0 failed=0 undecided=0 unexercised=1",
      ]
    expect report_on(["rule a: when s == 1 then slot == bay#2 for 1s"]) == [
      "error line 1 column 37: a comment needs a space before its #",
      "aborted passed=0 failed=0 undecided=0 unexercised=0",
    ]
  })
}

test "a comment starts a line or follows a blank, and may hold a `#`" with scenarios {
  blank = each(" ", "\t")
  with_server(() => {
    expect report_on([
      "#bench#4",
      "rule a: when s == 1 then lamp == on for 1s{blank}#REQ#12",
      "at 0ms s=0 lamp=on",
      "at 1ms s=1{blank}# lamp=off",
      "end 2s",
    ])
      == [
        "pass a 1 held at=1001ms trigger=1ms deadline=1ms response=1ms spare=0ms | s=1 lamp=on",
        "requirement a passed pass=1 fail=0 undecided=0 least_spare=0ms",
        "done passed=1 failed=0 undecided=0 unexercised=0",
      ]
  })
}

test "a misplaced `#` is reported before an earlier fault" with scenarios {
  with_server(() => {
    expect report_on(["at 5 x=1#2"]) == [
      "error line 1 column 9: a comment needs a space before its #",
      "aborted passed=0 failed=0 undecided=0 unexercised=0",
    ]
  })
}
