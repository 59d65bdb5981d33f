// Benches that go silent, stop reading or outgrow their memory.
import net
import sim
import tasks
import server/listener
import server/scenarios { wait }
import ../bench {
  aborted_report, expect_lamp_passes, press_switch, pulses, read_to_end, send, with_options,
  with_server,
}
import ../talk

// Sends a whole run, and reads nothing. The replies are more than the network will hold.
fn stalled_bench() -> net.Conn {
  bench = net.connect("127.0.0.1", 8090)
  bench.add("{pulses(2000)}end 7200s\n")
  bench
}

test "the server's own clock fails no deadline, but an hour of silence aborts the run"
    with scenarios {
  with_server(() => {
    press_switch("bench")
    wait(59m)
    expect send("bench", "") == ""
    wait(5m)
    expect send("bench", "") == "error line 5: the bench was silent for too long\n{aborted_report}"
  })
}

test "a bench that stalls in the middle of a line is only given a minute" with scenarios {
  with_server(() => {
    press_switch("bench")
    expect send("bench", "at 120ms lamp=o") == ""
    wait(2m)
    expect send("bench", "") == "error line 5: the bench was silent for too long\n{aborted_report}"
  })
}

test "a bench that stops reading for under a minute loses nothing, and holds nobody up"
    with scenarios {
  with_server(() => {
    stalled = stalled_bench()
    wait(55s)
    press_switch("other")
    expect_lamp_passes("other")

    lines = read_to_end(stalled).lines().map(line => copy line)
    expect lines[0] == "ok r"
    for i in 1..=2000 { expect lines[i].starts_with("fail r {i} missed ") }
    expect lines[2001..] == [
      "requirement r failed pass=0 fail=2000 undecided=0",
      "done passed=0 failed=1 undecided=0 unexercised=0",
    ]
  })
}

test "a bench that stops reading for over a minute is cut off, and others carry on" with scenarios {
  with_server(() => {
    stalled = stalled_bench()
    press_switch("other")
    wait(65s)

    expect read_to_end(stalled) == "[reset]"
    expect_lamp_passes("other")
  })
}

test "a run that outgrows its memory is cut off, and others carry on" with scenarios {
  sim.allow_panics(1)
  limits = tasks.Limits { ..talk.options.limits, memory: 100_000 }
  with_options(listener.Options { ..talk.options, limits }, () => {
    press_switch("other")
    greedy = stalled_bench()
    wait(1s)

    expect read_to_end(greedy) == "[reset]"
    expect_lamp_passes("other")
    press_switch("newcomer")
    expect_lamp_passes("newcomer")
  })
}
