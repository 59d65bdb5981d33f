// What each bench gets when the server is shut down.
import net
import tasks
import server/scenarios { checkpoint, send_sigterm, wait }
import ../bench { aborted_report, press_switch, read_to_end, send, with_server }
import ../run { Run }

type Pace = Size where 3000 <= it <= 8000
type Millis = Int where 0 <= it <= 1000

// A long recording with no `end`. Rule `slow` has an obligation open throughout, and rule `fast`
// fails once each millisecond.
fn recording() -> Text {
  var lines: Text = """
    rule slow: when go == 1 then b == 1 within 3600s
    rule fast: when a == 1 then b == 1
    at 0ms go=0 a=0 b=0
    at 1us go=1

    """
  for i in 1..=5000 { lines.add("at {i}ms a=1\nat {i}.5ms a=0\n") }
  lines
}

// Replays the recording as fast as the server takes it, and reads `pace` bytes of replies every
// 100 ms. Returns all that it read, when the server is shut down after `delay`.
fn replay_until_shutdown(pace: Size, delay: Duration) -> Text {
  bench = net.connect("127.0.0.1", 8090)
  (_, replies, _) = tasks.all(
    () => Net.write(bench, recording()),
    () => {
      var received = List<u8>()
      while Net.read(bench, edit received, pace) is :ok(_) { _ = tasks.sleep(100ms) }
      received.utf8_lossy()
    },
    () => {
      _ = tasks.sleep(delay)
      send_sigterm()
    },
  )
  replies
}

test "a shutdown reports what's undecided, and doesn't wait for the bench" with scenarios {
  with_server(() => {
    press_switch("bench")
    since = checkpoint()
    send_sigterm()
    expect since.exit_codes() == [0]
    expect checkpoint().at - since.at < 3000
    expect send("bench", "") == "error line 5: the server is shutting down\n{aborted_report}"
  })
}

test "a shutdown reports to a bench that's still streaming" with scenarios {
  with_server(() => {
    replies = replay_until_shutdown(5000, 500ms)
    expect replies.lines().last() == "aborted passed=0 failed=1 undecided=1 unexercised=0"
    expect replies.contains(": the server is shutting down\nundecided slow 1 waiting ")
  })
}

test "whenever a shutdown comes, a bench gets the whole report on the lines that were read" (
  pace: Pace,
  delay: Millis,
) with scenarios {
  with_server(() => {
    replies = replay_until_shutdown(pace, Duration.from_ms(delay))
    rest = replies.cut_text("error line ").1 else panic("no report: ...{replies.last_bytes(40)}")
    unread = rest.cut(':').0.to_int() else panic("no line number")

    var run = Run(), owed = ""
    for line in recording().lines()[..unread - 1] {
      _ = run.accept(line, reply => owed.add("{reply}\n"))
    }

    owed.add("error line {unread}: the server is shutting down\n")
    run.abort(reply => owed.add("{reply}\n"))
    expect replies == owed
  })
}

test "a shutdown doesn't wait for a bench that has read its report" with scenarios {
  last_line = each("end", "oops")
  with_server(() => {
    bench = net.connect("127.0.0.1", 8090)
    bench.add("{last_line}\n")
    expect read_to_end(bench).ends_with(" unexercised=0\n")
    wait(10s)

    since = checkpoint()
    send_sigterm()
    expect since.exit_codes() == [0]
    expect checkpoint().at - since.at < 500
    _ = Net.shutdown(bench)
  })
}
