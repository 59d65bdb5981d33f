import tasks

// Plays a stream, in which each timestamp lists the conditions that are true then: `t` for the
// trigger, `r` for the response, `x` for the release and `e` for the excuse. It starts at 0 with
// all of them false.
fn play(timing: Timing, stream: [(Nanos, Str)]) -> Text {
  var monitor = Monitor(timing)
  var verdicts = monitor.observe(facts_of(""))
  for (time, letters) in stream {
    verdicts += monitor.advance(time)
    verdicts += monitor.observe(facts_of(letters))
  }

  verdicts += monitor.finish()
  verdicts.map(verdict => "{verdict.outcome.name} at {verdict.at}").join(", ")
}

fn facts_of(letters: Str) -> Facts {
  Facts {
    trigger: letters.has('t'),
    response: letters.has('r'),
    release: letters.has('x'),
    excuse: letters.has('e'),
  }
}

const latest = 4_000_000_000_000_000_000

const at_once = Timing { within: 0, hold: :nothing }
const in_time = Timing { within: 50, hold: :nothing }
const lasting = Timing { within: 50, hold: :lasting(100) }
const until_release = Timing { within: 50, hold: :until_release }

test "a response passes up to its deadline, and no later" {
  expect play(in_time, [(10, "tr")]) == "responded at 10"
  expect play(in_time, [(10, "t"), (60, "tr")]) == "responded at 60"
  expect play(in_time, [(10, "t"), (61, "tr")]) == "missed at 60"
  expect play(in_time, [(10, "t"), (60, "t")]) == "missed at 60"
  expect play(in_time, [(10, "t"), (59, "t")]) == "waiting at 59"
  expect play(at_once, [(10, "tr"), (20, ""), (30, "t")]) == "responded at 10, missed at 30"
}

test "a response from before the opening only counts if it's still true" {
  expect play(in_time, [(5, "r"), (10, "tr")]) == "responded at 10"
  expect play(in_time, [(5, "r"), (10, "t"), (99, "t")]) == "missed at 60"
}

test "each rise of the trigger opens one obligation, with its own deadline" {
  expect play(in_time, [(10, "t"), (20, "t"), (30, "tr")]) == "responded at 30"
  expect play(in_time, [(10, "t"), (20, ""), (30, "t"), (70, "r")])
    == "missed at 60, responded at 70"
}

test "a trigger that's true from the start wasn't seen to happen" {
  var monitor = Monitor(in_time)
  expect monitor.observe(facts_of("tr")).is_empty()
  expect monitor.finish().is_empty()
  expect monitor.tally().status() == :unexercised
  expect monitor.is_true_at_start()
}

const debounced = Timing { ..in_time, debounce: 20 }

test "a trigger has to last, and exactly that long is enough" {
  expect play(debounced, [(10, "tr"), (each(30, 31, 500), each("r", "tr"))]) == "responded at 30"
  expect play(debounced, [(10, "tr"), (29, "r"), (500, "r")]) == ""
  expect play(debounced, [(10, "tr"), (29, "tr")]) == ""
  expect play(debounced, [(10, "tr"), (20, "r"), (25, "tr"), (500, "tr")]) == "responded at 45"
  expect play(Timing { ..in_time, debounce: latest }, [(1, "t"), (2, ""), (latest, "t")]) == ""
}

test "everything counts from the opening, which sees no later change" {
  expect play(debounced, [(10, "tr"), (30, "t"), (500, "tr")]) == "missed at 80"
  expect play(debounced, [(10, "te"), (31, "tr")]) == "excused at 30"
  expect play(debounced, [(10, "te"), (30, "tr")]) == "responded at 30"
  expect play(Timing { ..lasting, debounce: 20 }, [(10, "tr"), (500, "")]) == "held at 130"
  expect play(Timing { ..until_release, debounce: 20 }, [(10, "trx"), (500, "")])
    == "released at 30"
  expect play(Timing { ..until_release, debounce: 20 }, [(10, "trx"), (29, "tr"), (500, "")])
    == "dropped at 500"
}

test "a timed hold runs from the response, and may end exactly on time" {
  expect play(lasting, [(10, "t"), (30, "r"), (130, "")]) == "held at 130"
  expect play(lasting, [(10, "t"), (30, "r"), (129, "")]) == "dropped at 129"
  expect play(lasting, [(10, "t"), (30, "r"), (129, "r")]) == "holding at 129"
  expect play(lasting, [(5, "r"), (10, "tr"), (500, "")]) == "held at 110"
}

test "a response that flickers gets no second try" {
  expect play(lasting, [(10, "t"), (20, "tr"), (21, "t"), (22, "tr"), (500, "")]) == "dropped at 21"
}

test "a response may end with its release, but not before" {
  expect play(until_release, [(10, "t"), (30, "tr"), (90, "x")]) == "released at 90"
  expect play(until_release, [(10, "t"), (30, "tr"), (89, "t"), (90, "x")]) == "dropped at 89"
  expect play(until_release, [(5, "x"), (10, "t"), (30, "tr")]) == "holding at 30"
}

test "an early release ends the hold, but the response is still owed" {
  expect play(until_release, [(10, "t"), (20, "x"), (99, "x")]) == "missed at 60"
  expect play(until_release, [(10, "t"), (20, "x"), (30, "t"), (40, "tr"), (45, "t")])
    == "released at 40, dropped at 45"
}

test "an excuse cancels just what's open while it's true" {
  expect play(in_time, [(10, "t"), (20, ""), (30, "t"), (40, "te"), (50, "tr")])
    == "excused at 40, excused at 40"
  expect play(in_time, [(5, "e"), (10, "te"), (20, "tr")]) == "excused at 10"
  expect play(in_time, [(5, "e"), (10, "t"), (20, "tr")]) == "responded at 20"
  expect play(in_time, [(10, "t"), (61, "te")]) == "missed at 60"
}

test "an excuse wins every tie, except with a hold that runs out" {
  expect play(in_time, [(10, "t"), (60, each("e", "re"))]) == "excused at 60"
  expect play(until_release, [(10, "tr"), (90, each("e", "xe", "rxe"))]) == "excused at 90"
  expect play(Timing { ..lasting, hold: :lasting(0) }, [(10, "t"), (30, "re")]) == "excused at 30"
  expect play(lasting, [(10, "tr"), (109, "re")]) == "excused at 109"
  expect play(lasting, [(10, "tr"), (110, each("e", "re"))]) == "held at 110"
}

test "a deadline stays open until its own timestamp has been observed" {
  var monitor = Monitor(in_time)
  _ = monitor.observe(facts_of(""))
  _ = monitor.advance(10)
  _ = monitor.observe(facts_of("t"))
  expect monitor.advance(60).is_empty()
  expect monitor.observe(facts_of("r"))
    == [Verdict { number: 1, outcome: :responded, at: 60, opened: 10, deadline: 60, responded: 60 }]
}

type Short = Int where 0 <= it <= 9

test "a monitor foresees just the closings that waiting brings" (
  debounce: Short,
  within: Short,
  length: Short,
  stream: List<(Short, Facts)>,
) {
  for hold in [Hold.nothing, Hold.lasting(length), Hold.until_release] {
    var monitor = Monitor(Timing { debounce, within, hold }), now: Nanos = 0
    for (gap, facts) in stream {
      _ = monitor.observe(facts)
      now += 1 + gap
      foreseen = monitor.closings_before(now)
      expect foreseen == monitor.advance(now).map(verdict => verdict.at).filter(at => at < now)
    }
  }
}

test "a monitor that sleeps whenever it may gives the same verdicts, at the same steps" (
  debounce: Short,
  within: Short,
  length: Short,
  stream: List<(Short, Facts)>,
) {
  for hold in [Hold.nothing, Hold.lasting(length), Hold.until_release] {
    timing = Timing { debounce, within, hold }
    var awake = Monitor(timing), sleepy = Monitor(timing), progress = Progress {}
    for (repeats, facts) in stream {
      for repeat in 0..=repeats {
        var verdicts = List<Verdict>()
        if repeat == 0 or (sleepy.next_due() is some(due) and due <= progress.now) {
          sleepy.catch_up(progress, awake.evidence.seen)
          verdicts = sleepy.observe(facts)
        }

        expect verdicts == awake.observe(facts)

        next: Nanos = progress.now + 1 + repeat % 2
        progress = Progress { ..progress, is_now_observed: true, last_observed: progress.now }
        verdicts.clear()
        if sleepy.next_due() is some(due) and due <= next {
          sleepy.catch_up(progress, awake.evidence.seen)
          verdicts = sleepy.advance(next)
        }

        expect verdicts == awake.advance(next)
        progress = Progress { ..progress, now: next, is_now_observed: false }
      }
    }

    sleepy.catch_up(progress, awake.evidence.seen)
    expect sleepy.finish() == awake.finish()
  }
}

type Burst = Int where 500 <= it <= 1000
type Few = Int where 0 <= it <= 20

// Opens a burst of obligations, and lets time settle all but the `last` few, `stride` at once.
fn after_burst(burst: Burst, last: Few, stride: Int, is_responding: Bool) -> Monitor {
  var monitor = Monitor(Timing { within: 10_000, hold: :lasting(10_000) })
  for time in 0..=2 * burst {
    _ = monitor.advance(time)
    _ = monitor.observe(Facts { ..facts_of(""), trigger: time % 2 == 1, response: is_responding })
  }

  var settled = 0
  while settled < burst - last {
    settled = min(settled + stride, burst - last)
    _ = monitor.advance(10_000 + 2 * settled)
  }

  monitor
}

// Room for every burst would take at least 800 KB.
test "a monitor's memory follows what's open, and not what it has settled" (
  burst: Burst,
  last: Few,
  is_gradual: Bool,
  is_responding: Bool,
) {
  stride = if is_gradual { 1 } else { burst }
  open_count = tasks.isolated(limits: tasks.Limits { memory: 500_000 }, () => {
    monitors = List.filled_by(200, _ => after_burst(burst, last, stride, is_responding))
    monitors.sum(monitor => monitor.open_count())
  })

  expect open_count == 200 * last
}
