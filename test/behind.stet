// Checks that a bench that's behind on its replies still gets them all. A real network holds far
// more unread replies than a simulated one.
import net
import tasks
import ./harness { start_server, stop_server, toggles }

fn main() {
  (server, port) = start_server()
  summary = "requirement a passed pass=5000 fail=0 undecided=0 least_spare=5ms\n"
  totals = "passed=1 failed=0 undecided=0 unexercised=0\n"
  error = "error line 10003 column 10: expected a number for l\n"
  _ = tasks.all(
    () => check_slow_bench(port, "at 11s l=NaN", "{error}{summary}aborted {totals}"),
    () => check_slow_bench(port, "end", "{summary}done {totals}"),
  )
  stop_server(server)
}

// After its last line, it reads about 200 replies a second, and goes on sending `sync`.
fn check_slow_bench(port: net.Port, last_line: Str, report: Str) {
  start = "rule a: when s == 1 then l == 1 within 5ms\nat 0ms s=0 l=1\n"
  bench = net.connect("127.0.0.1", port)
  bench.add(start + toggles(10_000, last_line))

  var received = List<u8>()
  while Net.read(bench, edit received, 2000) is :ok(_) {
    _ = tasks.sleep(100ms)
    _ = Net.write(bench, "sync 12s\n")
  }

  replies = received.utf8_lossy()
  if replies.count("\npass a ") != 5000 or not replies.ends_with("| s=1 l=1\n{report}") {
    panic("after `{last_line}`, the replies stop at ...{replies.last_bytes(200)}")
  }
}
