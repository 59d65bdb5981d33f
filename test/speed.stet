// Checks that a replay's time follows the work in it, by comparing it with an easier twin.
import net
import ./harness { expect_line, replies_to, start_server, stop_server }

fn main() {
  (server, port) = start_server()
  check_any_backlog(port)
  check_at_limit(port)
  stop_server(server)
}

// Returns the replies to `hard`. It gets a few tries, since the machine may be busy.
fn expect_about_as_quick(port: net.Port, what: Str, easy: Str, hard: Str) -> Text {
  var times = List<Text>()
  for _ in 0..3 {
    (easy_time, _) = timed_replies_to(port, easy)
    (hard_time, replies) = timed_replies_to(port, hard)
    if hard_time <= easy_time * 3 { return replies }
    times.push("{hard_time} against {easy_time}")
    if hard_time > easy_time * 20 { break }
  }

  panic("{what} took {times.join(", ")}")
}

fn timed_replies_to(port: net.Port, lines: Str) -> (Duration, Text) {
  start = Clock.monotonic()
  replies = replies_to(port, lines)
  if not replies.contains("\ndone ") { panic("a run ended with ...{replies.last_bytes(500)}") }
  (Clock.monotonic() - start, replies)
}

// `s` changes each millisecond, and then the run ends.
fn toggles(count: Int) -> Text {
  var lines = ""
  for time in 1..=count { lines.add("at {time}ms s={time % 2}\n") }
  lines + "end\n"
}

fn check_at_limit(port: net.Port) {
  rule = "rule a: when s == 1 for 500us then l == 1 for"
  stream = "at 0ms s=0 l=1\n{toggles(1_000_000)}"
  replies = expect_about_as_quick(
    port,
    "a run at the limit",
    "{rule} 199990ms\n{stream}",
    "{rule} 200000ms\n{stream}",
  )
  expect_line(
    replies,
    "requirement a undecided pass=400000 fail=0 undecided=100000 least_spare=0ms",
  )
  expect_line(replies, "done passed=0 failed=0 undecided=1 unexercised=0")
}

// Another rule fills the run with obligations of each kind, and leaves room for just one more.
fn check_any_backlog(port: net.Port) {
  for owed in ["l == 0 within 999s", "l == 1 for 999s", "l == 1 until l == 2"] {
    _ = expect_about_as_quick(port, owed, with_backlog(owed, 99_990), with_backlog(owed, 99_999))
  }
}

fn with_backlog(owed: Str, count: Int) -> Text {
  var lines: Text = """
    rule backlog: when go == 1 then {owed}
    rule a: when s == 1 for 500us then l == 0 within 2ms
    at 0ms go=0 s=0 l=1

    """
  for time in 1..=2 * count { lines.add("at {time}ns go={time % 2}\n") }
  lines + toggles(100_000)
}
