// These tests run the real main on a simulated network and clock.
import net
import random
import sim
import tasks
import server/listener
import server/scenarios { checkpoint, close, send_sigterm, wait, write_bytes }
import ./bench {
  aborted_report, expect_lamp_passes, press_switch, pulses, read_to_end, report_on, send,
  with_options, with_server,
}
import ./run { Run }

test "a verdict arrives while the stream is open, and `end` closes it" with scenarios {
  with_server(() => {
    press_switch("bench")
    expect send("bench", "at 130ms lamp=on\r\nat 13") == ""
    expect send("bench", "1ms\nat 20")
      == "pass lit 1 responded at=130ms trigger=100ms deadline=150ms response=130ms spare=20ms | switch=1 lamp=on\n"

    reply = write_bytes("bench", "0ms\nend\n", 1s)
    expect reply.bytes() == """
      requirement lit passed pass=1 fail=0 undecided=0 least_spare=20ms
      done passed=1 failed=0 undecided=0 unexercised=0

      """
    expect reply.is_closed()
  })
}

test "a bad line aborts the run, and nothing in it or after it counts" with scenarios {
  cases: List<(List<u8>, Text)> = [
    (concat(["at 120ms lamp=on switch=up"]), "line 5 column 25: expected a number for switch"),
    (concat(["at 99ms lamp=on"]), "line 5: time went back from 100ms to 99ms"),
    (concat(["at 120ms lamp=on # ", [u8(255)]]), "line 5: expected UTF-8"),
    (concat(["#".repeat(16_385)]), "line 5: a line can have at most 16384 bytes"),
  ]
  with_server(() => {
    for index, (line, problem) in cases {
      press_switch("bench-{index}")
      reply = write_bytes("bench-{index}", concat([line, "\nend 1s\n"]), 1s)
      expect reply.bytes().utf8_lossy() == "error {problem}\n{aborted_report}"
      expect reply.is_closed()
    }
  })
}

test "benches that run at once each get their own verdicts" with scenarios {
  with_server(() => {
    replies = simulate(only: [], () => tasks.map_index(3, i => {
      press_switch("bench-{i}")
      send("bench-{i}", "at {149 + i}ms lamp=on\nend\n")
    }))

    expect replies.map(reply => copy reply.lines()[1]) == [
      "requirement lit passed pass=1 fail=0 undecided=0 least_spare=1ms",
      "requirement lit passed pass=1 fail=0 undecided=0 least_spare=0ms",
      "requirement lit failed pass=0 fail=1 undecided=0",
    ]
  })
}

test "a bench that drops its connection leaves nothing behind" with scenarios {
  with_server(() => {
    press_switch("bench")
    close("bench")
    expect send("bench", "end\n") == "done passed=0 failed=0 undecided=0 unexercised=0\n"
  })
}

test "the server's own clock fails no deadline, but an hour of silence aborts the run"
    with scenarios {
  with_server(() => {
    press_switch("bench")
    wait(59m)
    expect send("bench", "") == ""
    wait(5m)
    expect send("bench", "") == "error line 5: the bench was silent for too long\n{aborted_report}"
  })
}

test "a bench that stalls in the middle of a line is only given a minute" with scenarios {
  with_server(() => {
    press_switch("bench")
    expect send("bench", "at 120ms lamp=o") == ""
    wait(2m)
    expect send("bench", "") == "error line 5: the bench was silent for too long\n{aborted_report}"
  })
}

test "a newcomer to a full server doesn't take the place of a bench with a slow line"
    with scenarios {
  with_options(listener.Options { ..talk.options, max_connections: 1 }, () => {
    press_switch("bench")
    for piece in ["at ", "120ms ", "horn"] {
      expect send("bench", piece) == ""
      wait(30s)
    }

    expect send("newcomer", "sync 0s\n") == "error the server is full\n"
    expect send("bench", "=on\n") == ""
    expect_lamp_passes("bench")
  })
}

test "a newcomer does take the place of a connection that has sent nothing" with scenarios {
  with_options(listener.Options { ..talk.options, max_connections: 1 }, () => {
    expect send("silent", "") == ""
    wait(10s)
    press_switch("newcomer")
    expect send("silent", "") == """
      error line 1: the server is full
      aborted passed=0 failed=0 undecided=0 unexercised=0

      """
  })
}

// Sends a whole run, and reads nothing. The replies are more than the network will hold.
fn stalled_bench() -> net.Conn {
  bench = net.connect("127.0.0.1", 8090)
  bench.add("{pulses(2000)}end 7200s\n")
  bench
}

test "a bench that stops reading for under a minute loses nothing, and holds nobody up"
    with scenarios {
  with_server(() => {
    stalled = stalled_bench()
    wait(55s)
    press_switch("other")
    expect_lamp_passes("other")

    lines = read_to_end(stalled).lines().map(line => copy line)
    expect lines[0] == "ok r"
    for i in 1..=2000 { expect lines[i].starts_with("fail r {i} missed ") }
    expect lines[2001..] == [
      "requirement r failed pass=0 fail=2000 undecided=0",
      "done passed=0 failed=1 undecided=0 unexercised=0",
    ]
  })
}

test "a bench that stops reading for over a minute is cut off, and others carry on" with scenarios {
  with_server(() => {
    stalled = stalled_bench()
    press_switch("other")
    wait(65s)

    expect read_to_end(stalled) == "[reset]"
    expect_lamp_passes("other")
  })
}

type Chatter = nothing | sync | half_line | garbage | flood

fn Chatter.bytes(self) -> List<u8> {
  match self {
    :nothing => []
    :sync => concat(["sync 9000s\n"])
    :half_line => concat(["at 9000s a="])
    :garbage => [255, 10]
    :flood => concat(["at 9000s a=1\n".repeat(20_000)])
  }
}

type Seconds = Int where 0 <= it <= 59

test "a bench has a minute to read its report, whatever it sends and whoever else connects" (
  is_done: Bool,
  is_report_long: Bool,
  events: List<(Seconds, Chatter, Bool)>,
) with scenarios {
  count = if is_report_long { 2000 } else { 3 }
  lines = pulses(count) + if is_done { "end" } else { "oops" }
  with_options(listener.Options { ..talk.options, max_connections: 1 }, () => {
    owed = "ok r\n{report_on([lines]).join("\n")}\n"
    wait(1s)

    bench = net.connect("127.0.0.1", 8090)
    bench.add("{lines}\n")
    ended = Clock.now()
    for (seconds, chatter, has_newcomer) in events.sorted_by(event => event.0) {
      _ = tasks.sleep(ended + Duration.from_seconds(seconds) - Clock.now())
      if has_newcomer { _ = report_on(["end"]) }
      expect tasks.limit_waits(1s, () => Net.write(bench, chatter.bytes())) is :sent
    }

    expect read_to_end(bench) == owed
  })
}

test "a bench that never closes its side loses its place within five minutes" with scenarios {
  chatter = each(Chatter.nothing, Chatter.sync, Chatter.half_line)
  with_options(listener.Options { ..talk.options, max_connections: 1 }, () => {
    bench = net.connect("127.0.0.1", 8090)
    bench.add("end\n")
    expect read_to_end(bench) == "done passed=0 failed=0 undecided=0 unexercised=0\n"
    for _ in 0..299 {
      _ = Net.write(bench, chatter.bytes())
      _ = tasks.sleep(1s)
    }

    press_switch("newcomer")
  })
}

test "a shutdown doesn't wait for a bench that has read its report" with scenarios {
  last_line = each("end", "oops")
  with_server(() => {
    bench = net.connect("127.0.0.1", 8090)
    bench.add("{last_line}\n")
    expect read_to_end(bench).ends_with(" unexercised=0\n")
    wait(10s)

    since = checkpoint()
    send_sigterm()
    expect since.exit_codes() == [0]
    expect checkpoint().at - since.at < 500
    _ = Net.shutdown(bench)
  })
}

test "a run that outgrows its memory is cut off, and others carry on" with scenarios {
  sim.allow_panics(1)
  limits = tasks.Limits { ..talk.options.limits, memory: 100_000 }
  with_options(listener.Options { ..talk.options, limits }, () => {
    press_switch("other")
    greedy = stalled_bench()
    wait(1s)

    expect read_to_end(greedy) == "[reset]"
    expect_lamp_passes("other")
    press_switch("newcomer")
    expect_lamp_passes("newcomer")
  })
}

test "a shutdown reports what's undecided, and doesn't wait for the bench" with scenarios {
  with_server(() => {
    press_switch("bench")
    since = checkpoint()
    send_sigterm()
    expect since.exit_codes() == [0]
    expect checkpoint().at - since.at < 3000
    expect send("bench", "") == "error line 5: the server is shutting down\n{aborted_report}"
  })
}

// A long recording with no `end`. Rule `slow` has an obligation open throughout, and rule `fast`
// fails once each millisecond.
fn recording() -> Text {
  var lines: Text = """
    rule slow: when go == 1 then b == 1 within 3600s
    rule fast: when a == 1 then b == 1
    at 0ms go=0 a=0 b=0
    at 1us go=1

    """
  for i in 1..=5000 { lines.add("at {i}ms a=1\nat {i}.5ms a=0\n") }
  lines
}

// Replays the recording as fast as the server takes it, and reads `pace` bytes of replies every
// 100 ms. Returns all that it read, when the server is shut down after `delay`.
fn replay_until_shutdown(pace: Size, delay: Duration) -> Text {
  bench = net.connect("127.0.0.1", 8090)
  (_, replies, _) = tasks.all(
    () => Net.write(bench, recording()),
    () => {
      var received = List<u8>()
      while Net.read(bench, edit received, pace) is :ok(_) { _ = tasks.sleep(100ms) }
      received.utf8_lossy()
    },
    () => {
      _ = tasks.sleep(delay)
      send_sigterm()
    },
  )
  replies
}

test "a shutdown reports to a bench that's still streaming" with scenarios {
  with_server(() => {
    replies = replay_until_shutdown(5000, 500ms)
    expect replies.lines().last() == "aborted passed=0 failed=1 undecided=1 unexercised=0"
    expect replies.contains(": the server is shutting down\nundecided slow 1 waiting ")
  })
}

type Pace = Size where 3000 <= it <= 8000
type Millis = Int where 0 <= it <= 1000

test "whenever a shutdown comes, a bench gets the whole report on the lines that were read" (
  pace: Pace,
  delay: Millis,
) with scenarios {
  with_server(() => {
    replies = replay_until_shutdown(pace, Duration.from_ms(delay))
    rest = replies.cut_text("error line ").1 else panic("no report: ...{replies.last_bytes(40)}")
    unread = rest.cut(':').0.to_int() else panic("no line number")

    var run = Run(), owed = ""
    for line in recording().lines()[..unread - 1] {
      _ = run.accept(line, reply => owed.add("{reply}\n"))
    }

    owed.add("error line {unread}: the server is shutting down\n")
    run.abort(reply => owed.add("{reply}\n"))
    expect replies == owed
  })
}

const example: [u8] = embed "../examples/lamp.txt"
const example_replies: [u8] = embed "../examples/lamp.replies.txt"

test "the example in README.md" with scenarios {
  with_server(() => {
    expect write_bytes("bench", example, 1s).bytes() == example_replies
  })
}

const ignition: [u8] = embed "../examples/ignition.txt"
const ignition_replies: [u8] = embed "../examples/ignition.replies.txt"

test "README.md's example of a rule that says when it applies" with scenarios {
  with_server(() => {
    expect write_bytes("bench", ignition, 1s).bytes() == ignition_replies
  })
}

test "a run gets the same replies however it's split up, and whoever else connects" (seed: u64)
    with scenarios {
  with_options(listener.Options { ..talk.options, max_connections: 1 }, () => {
    var rng = random.new(seed), replies = List<u8>()
    for index, piece in example.chunks(5 + rng.below(60)) {
      replies.extend(write_bytes("bench", piece, 1s).bytes())

      // A run has its place from its first line to its last.
      if replies.is_empty() or replies == example_replies { continue }
      wait(Duration.from_seconds(rng.below(55)))
      expect send("newcomer-{index}", "sync 0s\n") == "error the server is full\n"
    }

    expect replies == example_replies
  })
}
