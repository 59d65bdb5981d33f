// Ordinary runs, against the real main. The protocol's cases are in cases/, and the ways that a
// connection can stall, lose its place or end are in connections/.
import tasks
import server/scenarios { close, write_bytes }
import ./bench { aborted_report, example, example_replies, press_switch, send, with_server }

const ignition: [u8] = embed "../examples/ignition.txt"
const ignition_replies: [u8] = embed "../examples/ignition.replies.txt"

test "the example in README.md" with scenarios {
  with_server(() => {
    expect write_bytes("bench", example, 1s).bytes() == example_replies
  })
}

test "README.md's example of a rule that says when it applies" with scenarios {
  with_server(() => {
    expect write_bytes("bench", ignition, 1s).bytes() == ignition_replies
  })
}

test "a verdict arrives while the stream is open, and `end` closes it" with scenarios {
  with_server(() => {
    press_switch("bench")
    expect send("bench", "at 130ms lamp=on\r\nat 13") == ""
    expect send("bench", "1ms\nat 20")
      == "pass lit 1 responded at=130ms trigger=100ms deadline=150ms response=130ms spare=20ms | switch=1 lamp=on\n"

    reply = write_bytes("bench", "0ms\nend\n", 1s)
    expect reply.bytes() == """
      requirement lit passed pass=1 fail=0 undecided=0 least_spare=20ms
      done passed=1 failed=0 undecided=0 unexercised=0

      """
    expect reply.is_closed()
  })
}

test "a bad line aborts the run, and nothing in it or after it counts" with scenarios {
  cases: List<(List<u8>, Text)> = [
    (concat(["at 120ms lamp=on switch=up"]), "line 5 column 25: expected a number for switch"),
    (concat(["at 99ms lamp=on"]), "line 5: time went back from 100ms to 99ms"),
    (concat(["at 120ms lamp=on # ", [u8(255)]]), "line 5: expected UTF-8"),
    (concat(["#".repeat(16_385)]), "line 5: a line can have at most 16384 bytes"),
  ]
  with_server(() => {
    for index, (line, problem) in cases {
      press_switch("bench-{index}")
      reply = write_bytes("bench-{index}", concat([line, "\nend 1s\n"]), 1s)
      expect reply.bytes().utf8_lossy() == "error {problem}\n{aborted_report}"
      expect reply.is_closed()
    }
  })
}

test "benches that run at once each get their own verdicts" with scenarios {
  with_server(() => {
    replies = simulate(only: [], () => tasks.map_index(3, i => {
      press_switch("bench-{i}")
      send("bench-{i}", "at {149 + i}ms lamp=on\nend\n")
    }))

    expect replies.map(reply => copy reply.lines()[1]) == [
      "requirement lit passed pass=1 fail=0 undecided=0 least_spare=1ms",
      "requirement lit passed pass=1 fail=0 undecided=0 least_spare=0ms",
      "requirement lit failed pass=0 fail=1 undecided=0",
    ]
  })
}

test "a bench that drops its connection leaves nothing behind" with scenarios {
  with_server(() => {
    press_switch("bench")
    close("bench")
    expect send("bench", "end\n") == "done passed=0 failed=0 undecided=0 unexercised=0\n"
  })
}
