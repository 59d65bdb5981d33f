// What the scripts share. Each gets the built program's path in PROGRAM, and a free port in PORT.
import exec
import net
import settings
import tasks

pub fn start_server() -> (exec.Child, net.Port) {
  program = Env.get("PROGRAM") else panic("PROGRAM isn't set")
  port = settings.port("PORT") else panic("PORT isn't set")
  command = exec.any_program(program, ["--listen", "127.0.0.1:{port}"])
  :started(server) = exec.start(command, exec.Start { output: :pipe, error: :inherit })
    else panic("the server didn't start")
  if Exec.stream(server, :output)?.next() is none { panic("the server didn't start") }

  (server, port)
}

pub fn stop_server(server: exec.Child) {
  if exec.stop(server, :term, 10s) is not :exited(0) { panic("the server didn't stop cleanly") }
}

// Sends all of a run while it reads the replies, and returns those.
pub fn replies_to(port: net.Port, lines: Str) -> Text {
  bench = net.connect("127.0.0.1", port)
  (_, replies) = tasks.all(
    () => {
      bench.add(lines.bytes)
      _ = Net.shutdown(bench)
    },
    () => read_to_end(bench),
  )
  replies
}

pub fn read_to_end(bench: net.Conn) -> Text {
  var received = List<u8>()
  while bench.next() is some(bytes) { received.extend(bytes) }
  received.utf8_lossy()
}

pub fn expect_line(replies: Str, line: Str) {
  if not replies.lines().has(line) { panic("no `{line}` in ...{replies.last_bytes(500)}") }
}
