// Whole runs whose rules have an `unless`.
import server/scenarios
import ../bench { report_on, with_server }

test "an excuse that comes as the response drops cancels it, and its spare counts" with scenarios {
  with_server(() => {
    expect report_on([
      "rule a: when s == 1 then l == 1 within 50ms until s == 0 unless ign == 0",
      "at 0ms s=0 l=0 ign=1",
      "at 100ms s=1",
      "at 140ms l=1",
      "at 200ms ign=0 l=0",
      "at 250ms ign=1",
      "at 400ms s=0",
      "at 500ms s=1",
      "at 510ms l=1",
      "at 600ms s=0",
      "end",
    ])
      == [
        "cancelled a 1 excused at=200ms trigger=100ms deadline=150ms response=140ms spare=10ms | s=1 l=0 ign=0",
        "pass a 2 released at=600ms trigger=500ms deadline=550ms response=510ms spare=40ms | s=0 l=1 ign=1",
        "requirement a passed pass=1 fail=0 undecided=0 cancelled=1 least_spare=10ms",
        "done passed=1 failed=0 undecided=0 unexercised=0",
      ]
  })
}

test "an excuse wins a tie with anything but a hold that runs out" with scenarios {
  with_server(() => {
    expect report_on([
      "rule a: when s == 1 then l == 1 within 10ms unless ign == 0",
      "rule b: when s == 1 then m == 1 within 10ms unless ign == 0",
      "rule c: when s == 1 then l == 0 for 10ms unless ign == 0",
      "rule d: when s == 1 then l == 1 within 9ms unless ign == 0",
      "at 0ms s=0 l=0 m=0 ign=1",
      "at 100ms s=1",
      "at 110ms ign=0 m=1",
      "end",
    ])
      == [
        "fail d 1 missed at=109ms trigger=100ms deadline=109ms | s=1 l=0 ign=1",
        "pass c 1 held at=110ms trigger=100ms deadline=100ms response=100ms spare=0ms | s=1 l=0 ign=1",
        "cancelled a 1 excused at=110ms trigger=100ms deadline=110ms | s=1 l=0 ign=0",
        "cancelled b 1 excused at=110ms trigger=100ms deadline=110ms | s=1 m=1 ign=0",
        "requirement c passed pass=1 fail=0 undecided=0 least_spare=0ms",
        "requirement d failed pass=0 fail=1 undecided=0",
        "requirement a unexercised cancelled=1",
        "requirement b unexercised cancelled=1",
        "done passed=1 failed=1 undecided=0 unexercised=2",
      ]
  })
}

test "one excuse cancels every obligation that's open" with scenarios {
  with_server(() => {
    expect report_on([
      "rule a: when s == 1 then l == 1 within 1s unless ign == 0",
      "at 0ms s=1 l=0 ign=1",
      "at 10ms s=0",
      "at 20ms s=1",
      "at 30ms s=0",
      "at 40ms s=1",
      "at 50ms ign=0",
      "end",
    ])
      == [
        "unchecked a true_at_start at=0ms | s=1 l=0 ign=1",
        "cancelled a 1 excused at=50ms trigger=20ms deadline=1020ms | s=1 l=0 ign=0",
        "cancelled a 2 excused at=50ms trigger=40ms deadline=1040ms | s=1 l=0 ign=0",
        "requirement a unexercised cancelled=2 true_at_start",
        "done passed=0 failed=0 undecided=0 unexercised=1",
      ]
  })
}

test "an excuse counts at an opening, but not before it" with scenarios {
  with_server(() => {
    expect report_on([
      "rule a: when s == 1 for 20ms then l == 1 unless ign == 0",
      "rule b: when s == 1 for 30ms then l == 1 unless ign == 0",
      "at 0ms s=0 l=1 ign=0",
      "at 100ms s=1",
      "at 130ms ign=1",
      "end 1s",
    ])
      == [
        "cancelled a 1 excused at=120ms trigger=120ms deadline=120ms | s=1 l=1 ign=0",
        "pass b 1 responded at=130ms trigger=130ms deadline=130ms response=130ms spare=0ms | s=1 l=1 ign=1",
        "requirement b passed pass=1 fail=0 undecided=0 least_spare=0ms",
        "requirement a unexercised cancelled=1",
        "done passed=1 failed=0 undecided=0 unexercised=1",
      ]
  })
}
