// These tests run the real main on a simulated network and clock.
import tasks
import server/scenarios { checkpoint, close, send_sigterm, wait, write_bytes }

fn with_server(scenario: fn()) {
  scenarios.run(main, settings: ["--listen", "127.0.0.1:8090"], scenario)
}

// Sends text on the named connection, which stays open, and returns what arrives within a second.
fn send(connection: Str, text: Str) -> Text {
  write_bytes(connection, text, 1s).bytes().utf8_lossy()
}

// Leaves one obligation open, with its deadline at 150 ms.
fn press_switch(connection: Str) {
  rule = "rule lit: when switch == 1 then lamp == on within 50ms\n"
  stream = "at 0ms switch=0 lamp=off\nat 100ms switch=1\nsync 100ms\n"
  expect send(connection, rule + stream) == "ok lit\nsynced 100ms\n"
}

const aborted_report = """
  undecided lit 1 waiting at=100ms trigger=100ms deadline=150ms | switch=1 lamp=off
  requirement lit undecided pass=0 fail=0 undecided=1
  aborted passed=0 failed=0 undecided=1 unexercised=0

  """

test "a verdict arrives while the stream is open, and `end` closes it" with scenarios {
  with_server(() => {
    press_switch("bench")
    expect send("bench", "at 130ms lamp=on\r\nat 13") == ""
    expect send("bench", "1ms\nat 20")
      == "pass lit 1 responded at=130ms trigger=100ms deadline=150ms response=130ms spare=20ms | switch=1 lamp=on\n"

    reply = write_bytes("bench", "0ms\nend\n", 1s)
    expect reply.bytes() == """
      requirement lit passed pass=1 fail=0 undecided=0 least_spare=20ms
      done passed=1 failed=0 undecided=0 unexercised=0

      """
    expect reply.is_closed()
  })
}

test "a bad line aborts the run, and nothing in it or after it counts" with scenarios {
  cases: List<(List<u8>, Text)> = [
    (concat(["at 120ms lamp=on switch=up"]), "line 5 column 25: expected a number for switch"),
    (concat(["at 99ms lamp=on"]), "line 5: time went back from 100ms to 99ms"),
    (concat(["at 120ms lamp=on # ", [u8(255)]]), "line 5: expected UTF-8"),
    (concat(["#".repeat(16_385)]), "line 5: a line can have at most 16384 bytes"),
  ]
  with_server(() => {
    for index, (line, problem) in cases {
      press_switch("bench-{index}")
      reply = write_bytes("bench-{index}", concat([line, "\nend 1s\n"]), 1s)
      expect reply.bytes().utf8_lossy() == "error {problem}\n{aborted_report}"
      expect reply.is_closed()
    }
  })
}

test "benches that run at once each get their own verdicts" with scenarios {
  with_server(() => {
    replies = simulate(only: [], () => tasks.map_index(3, i => {
      press_switch("bench-{i}")
      send("bench-{i}", "at {149 + i}ms lamp=on\nend\n")
    }))

    expect replies.map(reply => copy reply.lines()[1]) == [
      "requirement lit passed pass=1 fail=0 undecided=0 least_spare=1ms",
      "requirement lit passed pass=1 fail=0 undecided=0 least_spare=0ms",
      "requirement lit failed pass=0 fail=1 undecided=0",
    ]
  })
}

test "a bench that drops its connection leaves nothing behind" with scenarios {
  with_server(() => {
    press_switch("bench")
    close("bench")
    expect send("bench", "end\n") == "done passed=0 failed=0 undecided=0 unexercised=0\n"
  })
}

test "the server's own clock fails no deadline, but an hour of silence aborts the run"
    with scenarios {
  with_server(() => {
    press_switch("bench")
    wait(59m)
    expect send("bench", "") == ""
    wait(5m)
    expect send("bench", "") == "error line 5: the bench was silent for too long\n{aborted_report}"
  })
}

test "a bench that stalls in the middle of a line is only given a minute" with scenarios {
  with_server(() => {
    press_switch("bench")
    expect send("bench", "at 120ms lamp=o") == ""
    wait(2m)
    expect send("bench", "") == "error line 5: the bench was silent for too long\n{aborted_report}"
  })
}

test "a shutdown reports what's undecided, and doesn't wait for the bench" with scenarios {
  with_server(() => {
    press_switch("bench")
    since = checkpoint()
    send_sigterm()
    expect since.exit_codes() == [0]
    expect checkpoint().at - since.at < 3000
    expect send("bench", "") == "error line 5: the server is shutting down\n{aborted_report}"
  })
}

const example: [u8] = embed "../examples/lamp.txt"
const example_replies: [u8] = embed "../examples/lamp.replies.txt"

test "the example in README.md" with scenarios {
  with_server(() => {
    expect write_bytes("bench", example, 1s).bytes() == example_replies
  })
}
