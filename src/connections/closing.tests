// What happens between a run's last line and the close of its connection.
import net
import tasks
import server/listener
import server/scenarios { wait }
import ../bench { press_switch, pulses, read_to_end, report_on, send, with_options }
import ../talk

type Chatter = nothing | sync | half_line | garbage | flood

fn Chatter.bytes(self) -> List<u8> {
  match self {
    :nothing => []
    :sync => concat(["sync 9000s\n"])
    :half_line => concat(["at 9000s a="])
    :garbage => [255, 10]
    :flood => concat(["at 9000s a=1\n".repeat(20_000)])
  }
}

type Seconds = Int where 0 <= it <= 59

test "a bench has a minute to read its report, whatever it sends and whoever else connects" (
  is_done: Bool,
  is_report_long: Bool,
  events: List<(Seconds, Chatter, Bool)>,
) with scenarios {
  count = if is_report_long { 2000 } else { 3 }
  lines = pulses(count) + if is_done { "end" } else { "oops" }
  with_options(listener.Options { ..talk.options, max_connections: 1 }, () => {
    owed = "ok r\n{report_on([lines]).join("\n")}\n"
    wait(1s)

    bench = net.connect("127.0.0.1", 8090)
    bench.add("{lines}\n")
    ended = Clock.now()
    for (seconds, chatter, has_newcomer) in events.sorted_by(event => event.0) {
      _ = tasks.sleep(ended + Duration.from_seconds(seconds) - Clock.now())
      if has_newcomer { _ = report_on(["end"]) }
      expect tasks.limit_waits(1s, () => Net.write(bench, chatter.bytes())) is :sent
    }

    expect read_to_end(bench) == owed
  })
}

test "a bench that has read its report gives up its place by closing" with scenarios {
  with_options(listener.Options { ..talk.options, max_connections: 1 }, () => {
    bench = net.connect("127.0.0.1", 8090)
    bench.add("end\n")
    expect read_to_end(bench) == "done passed=0 failed=0 undecided=0 unexercised=0\n"
    expect send("early", "sync 0s\n") == "error the server is full\n"

    _ = Net.shutdown(bench)
    wait(1s)
    expect send("late", "sync 0s\n") == "synced 0ms\n"
  })
}

test "a connection that spoke HTTP or was replaced keeps no place, though it stays open"
    with scenarios {
  first_line = each("GET / HTTP/1.1\r\n", "")
  with_options(listener.Options { ..talk.options, max_connections: 1 }, () => {
    stranger = net.connect("127.0.0.1", 8090)
    stranger.add(first_line)
    wait(10s)
    press_switch("newcomer")
    expect read_to_end(stranger).starts_with("error line 1: ")
  })
}

test "a bench that never closes its side loses its place within five minutes" with scenarios {
  chatter = each(Chatter.nothing, Chatter.sync, Chatter.half_line)
  with_options(listener.Options { ..talk.options, max_connections: 1 }, () => {
    bench = net.connect("127.0.0.1", 8090)
    bench.add("end\n")
    expect read_to_end(bench) == "done passed=0 failed=0 undecided=0 unexercised=0\n"
    for _ in 0..299 {
      _ = Net.write(bench, chatter.bytes())
      _ = tasks.sleep(1s)
    }

    press_switch("newcomer")
  })
}
