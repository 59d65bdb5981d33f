// Whole runs that show which values a verdict gives.
import server/scenarios
import ../bench { report_on, with_server }

test "a verdict shows a value that changed no condition" with scenarios {
  with_server(() => {
    expect report_on([
      "rule a: when v < 9 then w == on within 1s",
      "at 0s v=12 w=off",
      "at 1s v=8",
      "at 1.5s v=7.5",
      "at 3s v=6",
      "end",
    ])
      == [
        "fail a 1 missed at=2000ms trigger=1000ms deadline=2000ms | v=7.5 w=off",
        "requirement a failed pass=0 fail=1 undecided=0",
        "done passed=0 failed=1 undecided=0 unexercised=0",
      ]
  })
}
