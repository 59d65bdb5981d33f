// What the scripts share. Each gets the built program's path in PROGRAM, and a free port in PORT.
import exec
import net
import settings
import tasks

pub fn start_server() -> (exec.Child, net.Port) {
  program = Env.get("PROGRAM") else panic("PROGRAM isn't set")
  port = settings.port("PORT") else panic("PORT isn't set")
  command = exec.any_program(program, ["--listen", "127.0.0.1:{port}"])
  :started(server) = exec.start(command, exec.Start { output: :pipe, error: :inherit })
    else panic("the server didn't start")
  if Exec.stream(server, :output)?.next() is none { panic("the server didn't start") }

  (server, port)
}

pub fn stop_server(server: exec.Child) {
  if exec.stop(server, :term, 10s) is not :exited(0) { panic("the server didn't stop cleanly") }
}

// Sends all of a run while it reads the replies, and returns those, or their last `keep` bytes.
pub fn replies_to(port: net.Port, lines: Str, keep: Size? = none) -> Text {
  bench = net.connect("127.0.0.1", port)
  (_, replies) = tasks.all(
    () => {
      bench.add(lines.bytes)
      _ = Net.shutdown(bench)
    },
    () => read_to_end(bench, keep),
  )
  replies
}

pub fn read_to_end(bench: net.Conn, keep: Size? = none, may_be_reset: Bool = false) -> Text {
  var received = List<u8>()
  loop {
    match Net.read(bench, edit received, 65_536) {
      :ok(_) => if keep is some(size) { received = copy received.last_items(size) }
      :closed => break
      :malformed if may_be_reset => break
      else => panic("the connection broke after ...{received.last_items(500).utf8_lossy()}")
    }
  }

  received.utf8_lossy()
}

// The signal `s` changes each millisecond, and then the run has its last line.
pub fn toggles(count: Int, last_line: Str = "end") -> Text {
  var lines = ""
  for time in 1..=count { lines.add("at {time}ms s={time % 2}\n") }
  lines + "{last_line}\n"
}

pub fn expect_line(replies: Str, line: Str) {
  if not replies.lines().has(line) { panic("no `{line}` in ...{replies.last_bytes(500)}") }
}
