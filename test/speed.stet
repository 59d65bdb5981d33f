// Checks that a replay's time follows the work in it, by comparing it with an easier twin.
import net
import ./harness { expect_line, replies_to, start_server, stop_server, toggles }

fn main() {
  (server, port) = start_server()
  check_any_idle_state(port)
  check_turns(port)
  check_idle_rules(port)
  check_any_backlog(port)
  check_at_limit(port)
  stop_server(server)
}

// Returns the replies to `hard`. It gets a few tries, since the machine may be busy.
fn expect_about_as_quick(port: net.Port, what: Str, easy: Str, hard: Str) -> Text {
  var times = List<Text>()
  for _ in 0..3 {
    (easy_time, _) = timed_replies_to(port, easy)
    (hard_time, replies) = timed_replies_to(port, hard)
    if hard_time <= easy_time * 3 { return replies }
    times.push("{hard_time} against {easy_time}")
    if hard_time > easy_time * 20 { break }
  }

  panic("{what} took {times.join(", ")}")
}

fn timed_replies_to(port: net.Port, lines: Str) -> (Duration, Text) {
  start = Clock.monotonic()
  replies = replies_to(port, lines)
  if not replies.contains("\ndone ") { panic("a run ended with ...{replies.last_bytes(500)}") }
  (Clock.monotonic() - start, replies)
}

fn check_at_limit(port: net.Port) {
  rule = "rule a: when s == 1 for 500us then l == 1 for"
  stream = "at 0ms s=0 l=1\n{toggles(1_000_000)}"
  replies = expect_about_as_quick(
    port,
    "a run at the limit",
    "{rule} 199990ms\n{stream}",
    "{rule} 200000ms\n{stream}",
  )
  expect_line(
    replies,
    "requirement a undecided pass=400000 fail=0 undecided=100000 least_spare=0ms",
  )
  expect_line(replies, "done passed=0 failed=0 undecided=1 unexercised=0")
}

// Another rule fills the run with obligations of each kind, and leaves room for just one more.
fn check_any_backlog(port: net.Port) {
  for owed in ["l == 0 within 999s", "l == 1 for 999s", "l == 1 until l == 2"] {
    _ = expect_about_as_quick(port, owed, with_backlog(owed, 99_990), with_backlog(owed, 99_999))
  }
}

fn with_backlog(owed: Str, count: Int) -> Text {
  var lines: Text = """
    rule backlog: when go == 1 then {owed}
    rule a: when s == 1 for 500us then l == 0 within 2ms
    at 0ms go=0 s=0 l=1

    """
  for time in 1..=2 * count { lines.add("at {time}ns go={time % 2}\n") }
  lines + toggles(100_000)
}

// Repeats some lines, with each number from 0 in place of `I`.
fn numbered(count: Int, lines: Str) -> Text {
  List.filled_by(count, i => lines.replace("I", "{i}")).join("")
}

fn check_idle_rules(port: net.Port) {
  var stream = ""
  for time in 1..=3_600_000 {
    changes = match time % 1000 {
      100 => " s0=1"
      130 => " l0=1"
      500 => " s0=0 l0=0"
      else => ""
    }

    stream.add("at {time}ms v={time}{changes}\n")
  }

  runs = [1, 2000].map(count => {
    rules = numbered(count, "rule rI: when sI == 1 then lI == 1 within 50ms\n")
    start = numbered(count, "at 0ms sI=0 lI=0\n")
    "{rules}{start}{stream}end\n"
  })

  replies = expect_about_as_quick(port, "a replay with idle rules", runs[0], runs[1])
  if replies.count("\npass ") != 3600 { panic("some passes are missing") }
  expect_line(
    replies,
    "pass r0 3600 responded at=3599130ms trigger=3599100ms deadline=3599150ms response=3599130ms spare=20ms | s0=1 l0=1",
  )
  expect_line(replies, "done passed=1 failed=0 undecided=0 unexercised=1999")
}

fn check_turns(port: net.Port) {
  replies = expect_about_as_quick(port, "rules that take turns", turns(1), turns(2000))
  if replies.count("\npass ") != 200_000 { panic("some passes are missing") }
  expect_line(
    replies,
    "pass r0 1 released at=2001ms trigger=1ms deadline=51ms response=1ms spare=50ms | s0=0 l0=1",
  )
  expect_line(replies, "done passed=2000 failed=0 undecided=0 unexercised=0")
}

fn turns(count: Int) -> Text {
  var lines = numbered(count, "rule rI: when sI == 1 then lI == 1 within 50ms until sI == 0\n")
  lines.add(numbered(count, "at 0ms sI=0 lI=1\n"))
  for i in 0..400_000 { lines.add("at {i + 1}ms s{i % count}={1 - i / count % 2}\n") }
  lines + "end\n"
}

// Each way that a rule can be left with nothing to do. The last fills the run nearly to its limit.
fn check_any_idle_state(port: net.Port) {
  for (idle, presses) in [
    ("go == 2 then lI == 1", 1),
    ("go == 1 then lI == 1 for 1ms", 1),
    ("go == 1 for 999s then lI == 1", 1),
    ("go == 1 then lI == 0 within 999s", 1),
    ("go == 1 then lI == 0 within 999s until go == 1", 1),
    ("go == 1 then lI == 1 for 999s unless go == 2", 1),
    ("go == 1 then lI == 1 until go == 2", 50),
  ] {
    _ = expect_about_as_quick(port, idle, beside(1, idle, presses), beside(1999, idle, presses))
  }
}

// A busy rule runs beside `count` idle ones, and the bench goes on logging their trigger unchanged.
fn beside(count: Int, idle: Str, presses: Int) -> Text {
  var lines = numbered(count, "rule rI: when {idle}\n")
  lines.add("rule busy: when s == 1 for 500us then s == 2 within 3ms\nat 0ms go=0 s=0\n")
  lines.add(numbered(count, "at 0ms lI=1\n"))
  for time in 1..2 * presses { lines.add("at {time}ns go={time % 2}\n") }
  for time in 1..=200_000 { lines.add("at {time}ms s={time % 2} go=1\n") }
  lines + "end\n"
}
