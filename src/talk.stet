// Handles one connection, which is one run of a bench. Connections share nothing.
//
// A run ends in a report, which answers either its `end` line or a problem. No line is read
// after that.
import net
import scan
import tasks
import server/listener { Connection, EndReason }
import ./closing { wait_for_close, while_discarding_input }
import ./command
import ./run { Refusal, Run }

const max_line_size = 16_384

// A run at the limits on both terms and open obligations takes about half of this.
const max_run_memory = 64 << 20

pub const options: listener.Options = listener.Options {
  idle_timeout: 1h,  // A soak test can go a long time without a change.
  read_timeout: 60s,
  shutdown_timeout: 4s,
  files_per_connection: 0,
  memory_per_connection: max_run_memory,
  limits: tasks.Limits { cpu: :per_slice(10s), memory: max_run_memory },
}

pub fn handle_connection(edit connection: Connection) {
  // A run that the bench didn't end is aborted, and so gets its report, unless the connection
  // broke.
  claim Run.accept returned false or Run.abort returned _ or has_connection_broken()

  var run = Run()
  if feed(edit run, edit connection) is some(problem) {
    // To carry on past a bad line would be to judge a stream with some of its evidence missing.
    socket = connection.socket
    while_discarding_input(socket, () => send_aborted_report(edit run, problem, edit connection))
  }

  wait_for_close(edit connection)
}

spec fn has_connection_broken() -> Bool {
  Connection.send failed _
    or Connection.flush failed _
    or Connection.read_line failed :aborted
    or Connection.read_line failed :stopped(_)
}

// Gives the run each line until the bench ends it, or else returns what went wrong.
fn feed(edit run: Run, edit connection: Connection) -> Text? {
  proved require run.can_go_on()
  claim if succeeds and result is not none { run.is_open() }
  claim if succeeds and result is none { Run.accept returned false }
  claim if fails { has_connection_broken() }

  socket = connection.socket
  var number = 0
  loop {
    number += 1
    bytes = next_line(edit connection) catch reason {
      return "line {number}: {explain(reason) else fail reason}"
    }

    // From its first line on, a run keeps its place when the server is full.
    connection.evict_when_full = :never

    line = bytes.utf8() else return "line {number}: expected UTF-8"
    goes_on = (if command.is_end(line) {
      while_discarding_input(socket, () => answer(edit run, line, edit connection))
    } else {
      answer(edit run, line, edit connection)
    }) catch e {
      match e {
        scan.ParseError(error) => return "line {number} column {error.column}: {error.message}"
        Refusal(refusal) => return "line {number}: {refusal.message}"
        EndReason(reason) => fail reason
      }
    }

    if not goes_on { return none }
  }
}

// Sends the replies to a line, and returns false if it ended the run.
inline fn answer(edit run: Run, line: Str, edit connection: Connection) -> Bool {
  proved require run.can_go_on()
  claim if succeeds {
    if result { run.can_go_on() } else { Run.accept returned false }
  }

  claim if fails Refusal(_) or fails scan.ParseError(_) { run.is_open() }
  claim if fails EndReason(_) { Connection.send failed _ or Connection.flush failed _ }

  goes_on = run.accept(line, reply => send_line(edit connection, reply))

  // A bench that always has another line ready mustn't delay its own verdicts.
  connection.flush()
  goes_on
}

// Other benches get their turn here, even if this one's line is ready.
fn next_line(edit connection: Connection) -> List<u8> {
  connection.mark_idle()

  // The listener would go on giving us a busy bench's lines until no time was left for its report.
  if listener.is_draining() { fail EndReason.draining }
  connection.read_line(max_line_size)
}

// Says why no line came, or returns none if the bench can't be sent a report.
fn explain(reason: EndReason) -> Text? {
  match reason {
    :closed => "the stream stopped without an `end` line"
    :too_long => "a line can have at most {max_line_size} bytes"
    :idle => "the bench was silent for too long"
    :draining => "the server is shutting down"
    :full => "the server is full"
    :aborted | :stopped(_) => none
  }
}

fn send_line(edit connection: Connection, line: Str) { connection.send("{line}\n") }

fn send_aborted_report(edit run: Run, problem: Str, edit connection: Connection) {
  proved require run.is_open()

  // A shutdown cancels a connection that's between lines, but its bench is still owed the report.
  as_cleanup(() => {
    send_line(edit connection, "error {problem}")
    run.abort(reply => send_line(edit connection, reply))
    connection.flush()
  })
}

// The listener calls this whenever a connection ends, unless handle_connection returned normally.
pub fn send_goodbye(socket: net.Conn, reason: EndReason) {
  if reason is :full { _ = Net.write(socket, "error the server is full\n") }
}
