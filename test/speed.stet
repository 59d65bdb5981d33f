// Checks that a replay's time follows the work in it, by comparing it with an easier twin.
import net
import ./harness { expect_line, replies_to, start_server, stop_server }

fn main() {
  (server, port) = start_server()
  check_at_limit(port)
  stop_server(server)
}

// Returns the replies to `hard`. It gets a few tries, since the machine may be busy.
fn expect_about_as_quick(port: net.Port, what: Str, easy: Str, hard: Str) -> Text {
  var times = List<Text>()
  for _ in 0..3 {
    (easy_time, _) = timed_replies_to(port, easy)
    (hard_time, replies) = timed_replies_to(port, hard)
    if hard_time <= easy_time * 3 { return replies }
    times.push("{hard_time} against {easy_time}")
    if hard_time > easy_time * 20 { break }
  }

  panic("{what} took {times.join(", ")}")
}

fn timed_replies_to(port: net.Port, lines: Str) -> (Duration, Text) {
  start = Clock.monotonic()
  replies = replies_to(port, lines)
  if not replies.contains("\ndone ") { panic("a run ended with ...{replies.last_bytes(500)}") }
  (Clock.monotonic() - start, replies)
}

// `s` changes each millisecond, and then the run ends.
fn toggles(count: Int) -> Text {
  var lines = ""
  for time in 1..=count { lines.add("at {time}ms s={time % 2}\n") }
  lines + "end\n"
}

fn check_at_limit(port: net.Port) {
  rule = "rule a: when s == 1 for 500us then l == 1 for"
  stream = "at 0ms s=0 l=1\n{toggles(1_000_000)}"
  replies = expect_about_as_quick(
    port,
    "a run at the limit",
    "{rule} 199990ms\n{stream}",
    "{rule} 200000ms\n{stream}",
  )
  expect_line(
    replies,
    "requirement a undecided pass=400000 fail=0 undecided=100000 least_spare=0ms",
  )
  expect_line(replies, "done passed=0 failed=0 undecided=1 unexercised=0")
}
