// What a test needs to play a bench against the real main, on a simulated network and clock.
import net
import tasks
import server/listener
import server/scenarios { write_bytes }
import ./main
import ./talk

pub const example: [u8] = embed "../examples/lamp.txt"
pub const example_replies: [u8] = embed "../examples/lamp.replies.txt"

pub fn with_server(scenario: fn()) {
  scenarios.run(main.main, settings: ["--listen", "127.0.0.1:8090"], scenario)
}

// The same server, with limits that are small enough to reach.
pub fn with_options(options: listener.Options, scenario: fn()) {
  scenarios.run(() => {
    _ = listener.serve(
      "127.0.0.1",
      8090,
      options,
      _ => {},
      connection => talk.handle_connection(edit connection),
      talk.send_goodbye,
    )
    0
  }, scenario)
}

// Sends text on the named connection, which stays open, and returns what arrives within a second.
pub fn send(connection: Str, text: Str) -> Text {
  write_bytes(connection, text, 1s).bytes().utf8_lossy()
}

// Reads until the connection is closed. If it's reset, which discards whatever hadn't been read,
// the text ends with `[reset]`.
pub fn read_to_end(bench: net.Conn) -> Text {
  var received = List<u8>()
  loop {
    match tasks.limit_waits(1s, () => Net.read(bench, edit received, 65_536)) {
      :ok(_) => {}
      :closed => return received.utf8_lossy()
      :malformed => return received.utf8_lossy() + "[reset]"
      else => panic("the connection was left open")
    }
  }
}

// Sends a whole run on a new connection, and closes that side. Returns every reply but the `ok`s.
pub fn report_on(lines: [Str]) -> List<Text> {
  bench = net.connect("127.0.0.1", 8090)
  bench.add("{lines.join("\n")}\n")
  _ = Net.shutdown(bench)
  read_to_end(bench).lines().filter(line => not line.starts_with("ok ")).map(line => copy line)
}

// Leaves one obligation open, with its deadline at 150 ms.
pub fn press_switch(connection: Str) {
  rule = "rule lit: when switch == 1 then lamp == on within 50ms\n"
  stream = "at 0ms switch=0 lamp=off\nat 100ms switch=1\nsync 100ms\n"
  expect send(connection, rule + stream) == "ok lit\nsynced 100ms\n"
}

// What follows the error, if the run that press_switch began is aborted.
pub const aborted_report = """
  undecided lit 1 waiting at=100ms trigger=100ms deadline=150ms | switch=1 lamp=off
  requirement lit undecided pass=0 fail=0 undecided=1
  aborted passed=0 failed=0 undecided=1 unexercised=0

  """

// Finishes the run that press_switch began.
pub fn expect_lamp_passes(connection: Str) {
  expect send(connection, "at 130ms lamp=on\nend\n") == """
    pass lit 1 responded at=130ms trigger=100ms deadline=150ms response=130ms spare=20ms | switch=1 lamp=on
    requirement lit passed pass=1 fail=0 undecided=0 least_spare=20ms
    done passed=1 failed=0 undecided=0 unexercised=0

    """
}

// Opens `count` obligations, one each millisecond, which all have an hour to go.
pub fn pulses(count: Int) -> Text {
  var lines: Text = "rule r: when a == 1 then b == 1 within 3600s\nat 0ms a=0 b=0\n"
  for i in 1..=count { lines.add("at {i}ms a=1\nat {i}.5ms a=0\n") }
  lines
}
