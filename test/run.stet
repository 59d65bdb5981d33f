// Checks the built server over real sockets, at its limits and with many benches.
import net
import tasks
import ./harness { expect_line, read_to_end, replies_to, start_server, stop_server }

fn main() {
  (server, port) = start_server()
  check_missing_end(port)
  check_many_benches(port)
  check_long_stream(port)
  check_limits(port)
  check_openings_at_limits(port)
  check_largest_start(port)
  check_many_aliases(port)
  check_bursts(port)
  check_busy_shutdown(port, () => stop_server(server))
}

const lamp_rule = """
  rule lit: when switch == 1 then lamp == on within 50ms until switch == 0
  at 0s switch=0 lamp=off

  """

// One press of the switch each second, with the lamp `delay` milliseconds behind it.
fn presses(count: Int, delay: Int) -> Text {
  var lines: Text = lamp_rule
  for second in 1..=count {
    lines.add("at {second}s switch=1\nat {second * 1000 + delay}ms lamp=on\n")
    lines.add("at {second}.5s switch=0 lamp=off\n")
  }

  lines + "end\n"
}

fn check_missing_end(port: net.Port) {
  replies = replies_to(port, lamp_rule + "at 1ms switch=1\nat 2ms lamp=o")
  expect_line(replies, "error line 4: the stream stopped without an `end` line")
  expect_line(replies, "aborted passed=0 failed=0 undecided=0 unexercised=1")
}

fn check_many_benches(port: net.Port) {
  for delay, replies in tasks.map_index(60, delay => replies_to(port, presses(1000, delay))) {
    summary: Text = if delay <= 50 {
      "passed pass=1000 fail=0 undecided=0 least_spare={50 - delay}ms"
    } else {
      "failed pass=0 fail=1000 undecided=0"
    }

    expect_line(replies, "requirement lit {summary}")
  }
}

fn check_long_stream(port: net.Port) {
  replies = replies_to(port, presses(333_333, 50))
  expect_line(replies, "requirement lit passed pass=333333 fail=0 undecided=0 least_spare=0ms")
}

// 5,000 rules have 10,000 terms, and 20 triggers of each leave 100,000 obligations open.
fn check_limits(port: net.Port) {
  long = "n".repeat(120)
  var rules = "", stream = "at 0s go=0\n"
  for i in 0..5000 {
    rules.add("rule {long}{i}: when go == 1 then {long}{i} == {long} within 1s\n")
    stream.add("at 0s {long}{i}={long}_\n")
  }

  for i in 1..=20 { stream.add("at {i}ms go=1\nat {i}.5ms go=0\n") }

  replies = replies_to(port, "{rules}{stream}end 2s\n")
  expect_line(replies, "done passed=0 failed=5000 undecided=0 unexercised=0")
  if replies.count(" missed ") != 100_000 { panic("some obligations got no verdict") }

  expect_line(
    replies_to(port, "{rules}{stream}at 21ms go=1\nend 2s\n"),
    "error line 10043: more than 100000 obligations are open",
  )
  expect_line(
    replies_to(port, "{rules}rule extra: when go == 1 then go == 1\n"),
    "error line 5001: a run's rules can have at most 10000 terms",
  )
}

// 3,333 rules have 9,999 terms, and each opens at its own moment between two timestamps. After 30
// triggers there's room for just 10 more obligations.
fn check_openings_at_limits(port: net.Port) {
  var lines = ""
  for i in 1..=3333 {
    lines.add("rule r{i}: when go == 1 for {i}us then on == 1 within 60s unless ign == 0\n")
  }

  lines.add("at 0s go=0 on=0 ign=1\n")
  for i in 1..=30 { lines.add("at {i}s go=1\nat {i}.5s go=0\n") }

  excused = replies_to(port, "{lines}at 31s ign=0\nend\n")
  expect_line(excused, "done passed=0 failed=0 undecided=0 unexercised=3333")
  if excused.count(" excused ") != 99_990 { panic("some obligations weren't cancelled") }

  refused = replies_to(port, "{lines}at 31s go=1\nend 999s\n")
  expect_line(refused, "error line 3396: more than 100000 obligations are open")
  if refused.count(" waiting at=31000.011ms ") != 100_001 {
    panic("the run didn't stop at the opening that was one too many")
  }
}

// 5,000 rules each have their own long signals and words, and are all true at the start. The first
// timestamp also has more names that no rule uses than would fit in a run's memory.
fn check_largest_start(port: net.Port) {
  long = "n".repeat(120)
  var lines = ""
  for i in 0..5000 {
    lines.add("rule {long}{i}: when a{long}{i} != v{long}{i} then b{long}{i} == w{long}{i}\n")
  }

  for i in 0..5000 { lines.add("at 0s a{long}{i}={long} b{long}{i}={long}\n") }
  for i in 0..600_000 { lines.add("at 0s {long}{i}=1\n") }

  replies = replies_to(port, "{lines}at 1s w{long}4999=1\nend\n")
  expect_line(replies, "done passed=0 failed=0 undecided=0 unexercised=5000")
  if replies.count("\nunchecked ") != 5000 { panic("some rules got no `unchecked` line") }
  if replies.count(" true_at_start\n") != 5000 { panic("some requirements weren't marked") }

  word = "w{long}4999"
  expect_line(
    replies_to(port, "{lines}at 0s {word}=1\nend\n"),
    "error line 610001: {word} is both a word and a signal; write \"{word}\" if the word is meant",
  )
}

// Each of 5,000 rules has its own two signals, and 20 triggers of each leave 100,000 obligations
// open. Every change comes under one of 20,000 long aliases, half of which no rule needs.
fn check_many_aliases(port: net.Port) {
  long = "n".repeat(120)
  var lines = ""
  for i in 0..5000 {
    name = "{long}{i}"
    lines.add("rule r{i}: when a{name} == 1 then b{name} == {i} within 1s\n")
    for letter in ["a", "b", "c", "d"] { lines.add("alias _{letter}{name} for {letter}{name}\n") }
  }

  for i in 0..5000 { lines.add("at 0s _b{long}{i}=-1 _c{long}{i}=0\n") }
  for time in 0..40 {
    for i in 0..5000 { lines.add("at {time}ms _a{long}{i}={time % 2}\n") }
  }

  for i in 0..5000 { lines.add("at 1s _b{long}{i}={i} _d{long}{i}=-1\n") }

  replies = replies_to(port, "{lines}end\n")
  expect_line(replies, "done passed=5000 failed=0 undecided=0 unexercised=0")
  if replies.count(" responded ") != 100_000 { panic("some changes didn't reach their signals") }
}

// A long run of bursts gets to its end, beside a bench that's in the middle of its own run.
fn check_bursts(port: net.Port) {
  bystander = net.connect("127.0.0.1", port)
  bystander.add(lamp_rule + "at 100ms switch=1\nsync 100ms\n")

  ending = replies_to(port, bursts(), keep: 500)
  expect_line(ending, "done passed=0 failed=0 undecided=240 unexercised=0")

  bystander.add("at 130ms lamp=on\nat 400ms switch=0\nend\n")
  summary = "requirement lit passed pass=1 fail=0 undecided=0 least_spare=20ms"
  expect_line(read_to_end(bystander), summary)
}

// Six rules at a time open a burst of obligations, and settle all but the last. The run's memory
// has room for a few of those bursts, but not for all of them.
fn bursts() -> Text {
  var rules = "", start: Text = "at 0s go=0", stream = "", time = 0
  for group in 1..=40 {
    for i in 0..6 {
      rules.add("rule burst{group}.{i}: when go == {group} then on{group} == 1")
      rules.add(" within 99s until go == -{group}\n")
    }

    start.add(" on{group}=0")
    for _ in 0..16_385 {
      time += 2
      stream.add("at {time - 1}ms go=-{group}\nat {time}ms go={group}\n")
    }

    stream.add("at {time}ms on{group}=1\n")
  }

  "{rules}{start}\n{stream}end\n"
}

// Each bench has sent more than the server can judge before it has to stop.
fn check_busy_shutdown(port: net.Port, shut_down: concurrent fn()) {
  var rules = "", stream: Text = "at 0s go=0\n"
  for i in 0..2000 { rules.add("rule r{i}: when go == 1 then go == 1\n") }
  for i in 1..=100_000 { stream.add("at {i}s go=-{i}\n") }

  benches = List.filled_by(20, _ => net.connect("127.0.0.1", port))
  for bench in benches {
    bench.add(rules)
    var received = List<u8>()
    while not received.ends_with("ok r1999\n") {
      received.extend(bench.next() else panic("a rule was refused"))
    }
  }

  // The server exits with input unread, so a reset may follow a report.
  (_, endings, _) = tasks.all(
    () => tasks.map(benches, bench => Net.write(bench, stream)),
    () => tasks.map(benches, bench => read_to_end(bench, may_be_reset: true)),
    () => {
      _ = tasks.sleep(200ms)
      shut_down()
    },
  )
  for ending in endings {
    expect_line(ending, "aborted passed=0 failed=0 undecided=0 unexercised=2000")
  }
}
