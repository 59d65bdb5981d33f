// Whole runs whose triggers have to last before they open an obligation.
import server/scenarios
import ../bench { report_on, with_server }

test "neither a bounce nor a press that the end cuts short opens anything" with scenarios {
  with_server(() => {
    expect report_on([
      "rule a: when s == 1 for 20ms then l == 1 within 50ms until s == 0",
      "at 0ms s=0 l=0",
      "at 100ms s=1",
      "at 101ms s=0",
      "at 103ms s=1",
      "at 150ms l=1",
      "at 400ms s=0 l=0",
      "at 500ms s=1",
      "end 519ms",
    ])
      == [
        "pass a 1 released at=400ms trigger=123ms deadline=173ms response=150ms spare=23ms | s=0 l=0",
        "requirement a passed pass=1 fail=0 undecided=0 least_spare=23ms",
        "done passed=1 failed=0 undecided=0 unexercised=0",
      ]
  })
}

test "a trigger may last just long enough, or open between timestamps" with scenarios {
  with_server(() => {
    expect report_on([
      "rule a: when s == 1 for 20ms then l == 1 within 5ms",
      "rule b: when s == 1 for 10ms then l == 0 for 5ms",
      "rule c: when s == 1 for 21ms then l == 0",
      "at 0ms s=0 l=0",
      "at 100ms s=1",
      "at 120ms s=0",
      "at 900ms l=1",
      "end",
    ])
      == [
        "pass b 1 held at=115ms trigger=110ms deadline=110ms response=110ms spare=0ms | s=1 l=0",
        "fail a 1 missed at=125ms trigger=120ms deadline=125ms | s=0 l=0",
        "requirement a failed pass=0 fail=1 undecided=0",
        "requirement b passed pass=1 fail=0 undecided=0 least_spare=0ms",
        "requirement c unexercised",
        "done passed=1 failed=1 undecided=0 unexercised=1",
      ]
  })
}

test "an opening waits for all of its moment's changes" with scenarios {
  with_server(() => {
    expect report_on([
      "rule a: when s == 1 for 20ms then l == 1",
      "rule b: when l == 0 for 20ms then s == 1 unless s == 0",
      "at 0ms s=0 l=0",
      "at 100ms s=1",
      "sync 119ms",
      "at 120ms l=0",
      "at 120ms l=1",
      "sync 120ms",
      "end",
    ])
      == [
        "unchecked b true_at_start at=0ms | l=0 s=0",
        "synced 119ms",
        "pass a 1 responded at=120ms trigger=120ms deadline=120ms response=120ms spare=0ms | s=1 l=1",
        "synced 120ms",
        "requirement a passed pass=1 fail=0 undecided=0 least_spare=0ms",
        "requirement b unexercised true_at_start",
        "done passed=1 failed=0 undecided=0 unexercised=1",
      ]
  })
}

test "a release that's been true from the start counts at an opening between timestamps"
    with scenarios {
  with_server(() => {
    expect report_on([
      "rule a: when s == 1 for 20ms then l == 1 within 50ms until k == 0",
      "at 0ms s=0 l=0 k=0",
      "at 100ms s=1",
      "at 110ms x=1",
      "at 121ms k=1",
      "at 160ms l=1",
      "at 161ms l=0",
      "end",
    ])
      == [
        "pass a 1 released at=160ms trigger=120ms deadline=170ms response=160ms spare=10ms | s=1 l=1 k=1",
        "requirement a passed pass=1 fail=0 undecided=0 least_spare=10ms",
        "done passed=1 failed=0 undecided=0 unexercised=0",
      ]
  })
}
