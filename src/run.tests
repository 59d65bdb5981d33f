import random { Rng }

// Returns the replies to some lines. A refusal is the last one.
fn Run.replies(edit self, lines: Str) -> List<Text> {
  var sent = List<Text>()
  for line in lines.lines() {
    _ = @accept(line, reply => sent.push(reply)) catch Refusal(e) { return sent + [e.message] }
  }

  sent
}

// Returns a run with the spec's requirement, whose switch is pressed at 100 ms.
fn pressed() -> Run {
  var run = Run()
  _ = run.replies("""
    rule lit: when switch == 1 then lamp == on within 50ms until switch == 0
    at 0ms switch=0 lamp=off
    at 100ms switch=1
    """)
  run
}

fn after_press(lines: Str) -> List<Text> {
  var run = pressed()
  run.replies(lines)
}

test "the lamp lights exactly at its deadline, and goes out with the release" {
  release = each("switch=0 lamp=off", "lamp=off switch=0", "lamp=off\nat 0.4s switch=0")
  expect after_press("at 150ms lamp=on\nat 400ms {release}\nend") == [
    "pass lit 1 released at=400ms trigger=100ms deadline=150ms response=150ms spare=0ms | switch=0 lamp=off",
    "requirement lit passed pass=1 fail=0 undecided=0 least_spare=0ms",
    "done passed=1 failed=0 undecided=0 unexercised=0",
  ]
}

test "a late lamp fails at once, with the values from the deadline" {
  expect after_press("at 150000001ns lamp=on")
    == ["fail lit 1 missed at=150ms trigger=100ms deadline=150ms | switch=1 lamp=off"]
}

test "a timestamp isn't judged until it's complete" {
  var run = pressed()
  expect run.replies("at 150ms").is_empty()
  expect run.replies("sync 150ms") == [
    "fail lit 1 missed at=150ms trigger=100ms deadline=150ms | switch=1 lamp=off",
    "synced 150ms",
  ]
  expect run.replies("sync 150ms") == ["synced 150ms"]
  expect run.replies("at 150ms lamp=on") == ["150ms was already synced"]
}

test "a value that's replaced within its timestamp is never seen" {
  expect after_press("at 100ms switch=0\nend 1s")[0] == "requirement lit unexercised"
}

test "a 64-bit value that's one off doesn't pass, and is shown as it was sent" {
  var run = Run()
  replies = run.replies("""
    rule echo: when go == 1 then frame == 18446744073709551615
    at 0ms go=0 frame=0
    at 1ms go=1 frame=18446744073709551614
    end
    """)
  expect replies[1]
    == "fail echo 1 missed at=1ms trigger=1ms deadline=1ms | go=1 frame=18446744073709551614"
}

test "a word in quotes may be a signal's name too, and is shown without them" {
  var run = Run()
  expect run.replies("""
    rule a: when gear == "park" then park == 1 within 10ms
    at 0ms gear=drive park=0
    at 5ms gear=park
    at 9ms park=1
    end
    """)
    == [
      "ok a",
      "pass a 1 responded at=9ms trigger=5ms deadline=15ms response=9ms spare=6ms | gear=park park=1",
      "requirement a passed pass=1 fail=0 undecided=0 least_spare=6ms",
      "done passed=1 failed=0 undecided=0 unexercised=0",
    ]
}

test "what's open at the end is undecided" {
  expect after_press("end 149ms") == [
    "undecided lit 1 waiting at=149ms trigger=100ms deadline=150ms | switch=1 lamp=off",
    "requirement lit undecided pass=0 fail=0 undecided=1",
    "done passed=0 failed=0 undecided=1 unexercised=0",
  ]
}

test "an aborted run doesn't judge half of a timestamp" {
  var run = pressed(), sent = List<Text>()
  expect run.replies("at 120ms lamp=on\nat 400ms lamp=off").is_empty()
  run.abort(reply => sent.push(reply))
  expect sent == [
    "undecided lit 1 holding at=400ms trigger=100ms deadline=150ms response=120ms spare=30ms | switch=1 lamp=on",
    "requirement lit undecided pass=0 fail=0 undecided=1 least_spare=30ms",
    "aborted passed=0 failed=0 undecided=1 unexercised=0",
  ]
}

test "an aborted run only judges an opening whose moment is complete" {
  (last_line, status) = each(
    ("at 120ms", "unexercised"),
    ("sync 120ms", "undecided pass=0 fail=0 undecided=1"),
    ("at 121ms", "undecided pass=0 fail=0 undecided=1"),
  )
  var run = Run()
  var sent = run.replies("""
    rule a: when s == 1 for 20ms then l == 1 within 50ms
    at 0ms s=0 l=0
    at 100ms s=1
    {last_line}
    """)
  run.abort(reply => sent.push(reply))
  expect sent.has("requirement a {status}")
}

test "verdicts come in order of time, and unexercised requirements come last" {
  var run = Run()
  replies = run.replies("""
    rule idle: when a > 5 then a > 5
    rule slow: when a == 1 then b == 1 within 20ms
    rule fast: when a == 1 then b == 1 within 10ms
    at 0ms a=0 b=0
    at 1ms a=1
    end 1s
    """)
  expect replies[3..] == [
    "fail fast 1 missed at=11ms trigger=1ms deadline=11ms | a=1 b=0",
    "fail slow 1 missed at=21ms trigger=1ms deadline=21ms | a=1 b=0",
    "requirement slow failed pass=0 fail=1 undecided=0",
    "requirement fast failed pass=0 fail=1 undecided=0",
    "requirement idle unexercised",
    "done passed=0 failed=2 undecided=0 unexercised=1",
  ]
}

// Returns the start of each verdict that follows a trigger at 1 ms. All of them are at 11 ms.
fn ties_after(lines: Str) -> List<Text> {
  var run = Run()
  _ = run.replies("""
    rule open: when s == 1 then l == 1 for 1s
    rule a: when s == 1 then l == 0 within 10ms
    rule instant: when s == 1 then m == 1 within 10ms for 0ms
    rule b: when s == 1 then l == 1 for 10ms
    rule c: when s == 1 then l == 1 for 10ms
    at 0ms s=0 l=1 m=0
    at 1ms s=1
    """)
  run.replies(lines)
    .filter(reply => reply.contains(" at=11ms "))
    .map(reply => copy reply.cut_text(" 1 ").0)
}

test ties_after {
  "end 12ms"                      => ["pass b", "pass c", "fail a", "fail instant"]
  "sync 11ms\nend 12ms"           => ["pass b", "pass c", "fail a", "fail instant"]
  "at 11ms unrelated=1\nend 12ms" => ["pass b", "pass c", "fail a", "fail instant"]
  "at 11ms m=1\nend 12ms"         => ["pass b", "pass c", "fail a", "pass instant"]
  "at 11ms"                       => ["pass b", "pass c"]
  "end 11ms"                      => ["pass b", "pass c", "fail a", "fail instant", "undecided open"]
}

fn last_reply(lines: Str) -> Text {
  var run = Run()
  run.replies("rule r: when a == 1 then b == 1\n{lines}").pop() else panic("a rule gets a reply")
}

test last_reply {
  "end"                                    => "done passed=0 failed=0 undecided=0 unexercised=1"
  "rule r: when a == 2 then b == 2"        => "there's already a rule named r"
  "at 0s\nrule s: when a == 2 then b == 2" => "rules have to come before the stream"
  "at 0s a=1\nat 1s b=1"                   => "the first timestamp gave no value for b"
  "rule r: when c == a then b == 2"        => "there's already a rule named r"
  "at 0s\nrule s: when c == a then b == 2" => "rules have to come before the stream"
  "at 2ms a=1 b=1\nat 1ms"                 => "time went back from 2ms to 1ms"
  "at 2ms a=1 b=1\nsync 3ms\nend 2ms"      => "time went back from 3ms to 2ms"
}

test "a line that misuses an alias in several ways gets the first reason" {
  (lines, reason) = each(
    ("at 0s\nalias X for X", "aliases have to come before the stream"),
    ("alias X for X", "there's already an alias named X"),
    ("alias b for X", "b is both an alias and a signal"),
    ("at 0s\nrule s: when X == 1 then b == 1", "rules have to come before the stream"),
    ("rule r: when X == 1 then b == 1", "there's already a rule named r"),
    ("rule s: when c == a then X == on", "X is both an alias and a signal"),
  )
  expect last_reply("alias X for b\n{lines}") == reason
}

test "an alias clashes with a bare word even if it's never used, but any other fault comes first" {
  (lines, reason) = each(
    ("alias P for park", `park is both a word and a signal; write "park" if the word is meant`),
    ("alias shut for b", `shut is both a word and a signal; write "shut" if the word is meant`),
    ("at 0s\nalias P for park", "aliases have to come before the stream"),
    ("alias P for b\nalias P for park", "there's already an alias named P"),
    ("alias b for park", "b is both an alias and a signal"),
    ("alias park for park", "park is both an alias and a signal"),
    ("alias P for q\nrule t: when P == q then b == 1", "P is both an alias and a signal"),
  )
  expect last_reply("rule s: when gear == park then lock == shut\n{lines}") == reason
}

// Returns a whole run's verdicts, any refusal and its summary.
fn report_within(max_open: Int, lines: Str) -> List<Text> {
  var run = Run { max_open }
  var sent = run.replies(lines)
  if not sent.any(reply => reply.starts_with("done ")) { run.abort(reply => sent.push(reply)) }
  sent.filter(reply => not reply.starts_with("ok ") and not reply.starts_with("synced "))
}

test "the limit on open obligations holds at an opening between timestamps" {
  lines = """
    rule a: when s == 1 for 10ms then l == 1 within 10ms
    rule b: when s == 1 for 20ms then l == 1 within 11ms
    rule c: when s == 1 for 30ms then l == 1 within 10ms
    at 0ms s=0 l=0
    at 100ms s=1
    end 1s
    """
  expect report_within(2, lines).has("done passed=0 failed=3 undecided=0 unexercised=0")
  expect report_within(1, lines)[..4] == [
    "fail a 1 missed at=120ms trigger=110ms deadline=120ms | s=1 l=0",
    "more than 1 obligations are open",
    "undecided b 1 waiting at=130ms trigger=120ms deadline=131ms | s=1 l=0",
    "undecided c 1 waiting at=130ms trigger=130ms deadline=140ms | s=1 l=0",
  ]
}

fn random_rule(edit rng: Rng, name: Str) -> Text {
  holds: List<Text> = ["", "for {rng.below(6)}ms", "until s == {rng.below(2)}"]
  excuse = if rng.chance(0.5) { "unless ign == 0" } else { "" }
  "rule {name}: when s == {rng.below(2)} for {rng.below(6)}ms then l == {rng.below(2)}"
    + " within {rng.below(6)}ms {holds[rng.below(3)]} {excuse}\n"
}

test "a sync or a timestamp with no changes alters no report, even at the limit" (seed: u64) {
  var rng = random.new(seed), time = 0
  var plain = List.filled_by(8, i => random_rule(edit rng, "r{i}")).join("")
  var padded = copy plain
  for _ in 0..20 {
    line = "at {time}ms s={rng.below(2)} l={rng.below(2)} ign={rng.below(4)}\n"
    plain.add(line)
    padded.add(line)
    for _ in 0..1 + rng.below(10) {
      if rng.chance(0.3) { padded.add("at {time}ms\n") }
      if rng.chance(0.3) { padded.add("sync {time}ms\n") }
      time += 1
    }
  }

  end = "end {time}ms"
  for max_open in [max_open_obligations, 1, 2, 3, 4, 5] {
    expect report_within(max_open, padded + end) == report_within(max_open, plain + end)
  }
}
