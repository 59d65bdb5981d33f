// Handles one connection, which is one run of a bench. Connections share nothing.
import net
import queue
import scan
import tasks
import server/listener { Connection, EndReason }
import ./command
import ./run { Refusal, Run }

const max_line_size = 16_384

// A run at the limits on both terms and open obligations takes about half of this.
const max_run_memory = 64 << 20

// How long a bench has to read the replies that are still on their way when its run is over.
const closing_time = 4m

const discard_size = 65_536

pub const options: listener.Options = listener.Options {
  idle_timeout: 1h,  // A soak test can go a long time without a change.
  read_timeout: 60s,
  shutdown_timeout: 4s,
  files_per_connection: 0,
  memory_per_connection: max_run_memory,
  limits: tasks.Limits { cpu: :per_slice(10s), memory: max_run_memory },
}

pub fn handle_connection(edit connection: Connection) {
  socket = connection.socket
  queue.Queue<()>.new(1).with_handle(
    ending => tasks.cancel_when(
      () => serve_run(edit connection, () => { _ = queue.try_put(ending, ()) }),
      () => {
        // A bench that's stuck in a write couldn't read its report.
        if queue.pop(ending) is :ok(_) { discard_input_until_canceled(socket) }
      },
    )
  )
  wait_for_close(edit connection)
}

// `on_ending` is called once no more lines will be read, and before the report is sent.
fn serve_run(edit connection: Connection, on_ending: fn()) {
  // A run that the bench didn't end is aborted, and so gets its report, unless the connection
  // broke.
  claim Run.accept returned false
    or Run.abort returned _
    or Connection.send failed _
    or Connection.flush failed _
    or Connection.read_line failed :aborted
    or Connection.read_line failed :stopped(_)

  var run = Run()
  problem = feed(edit run, edit connection, on_ending) else return
  on_ending()

  // To carry on past a bad line would be to judge a stream with some of its evidence missing.
  send_aborted_report(edit run, problem, edit connection)
}

fn send_aborted_report(edit run: Run, problem: Str, edit connection: Connection) {
  proved require run.is_open()

  // A shutdown cancels a connection that's between lines, but its bench is still owed the report.
  as_cleanup(() => {
    send_line(edit connection, "error {problem}")
    run.abort(reply => send_line(edit connection, reply))
    connection.flush()
  })
}

fn discard_input_until_canceled(socket: net.ConnId) {
  var ignored = List<u8>()
  while Net.read(socket, edit ignored, discard_size) is :ok(_) { ignored.clear() }
  _ = tasks.sleep(forever)  // A bench that has closed its side may still be reading.
}

// Input that comes after we've closed would reset the connection, and lose the bench its unread
// replies. The listener's own wait won't do, since a newcomer to a full server can cut it short.
fn wait_for_close(edit connection: Connection) {
  _ = Net.shutdown(connection.socket)
  tasks.limit_waits(closing_time, () => {
    loop {
      connection.mark_idle()  // or the listener takes the report to be unfinished, and resets
      if listener.is_draining() { return }
      _ = connection.read_some(discard_size) catch _ { return }
    }
  })
}

// Gives the run each line until the bench ends it, or else returns what went wrong.
fn feed(edit run: Run, edit connection: Connection, on_ending: fn()) -> Text? {
  proved require run.can_go_on()
  claim if succeeds and result is not none { run.is_open() }
  claim if succeeds and result is none { Run.accept returned false }
  claim if fails {
    Connection.send failed _
      or Connection.flush failed _
      or Connection.read_line failed :aborted
      or Connection.read_line failed :stopped(_)
  }

  var number = 0
  loop {
    number += 1
    bytes = next_line(edit connection) catch reason {
      return "line {number}: {explain(reason) else fail reason}"
    }

    // From its first line on, a run keeps its place when the server is full.
    connection.evict_when_full = :never

    line = bytes.utf8() else return "line {number}: expected UTF-8"
    if command.is_end(line) { on_ending() }
    goes_on = run.accept(line, reply => send_line(edit connection, reply)) catch e {
      match e {
        scan.ParseError(error) => return "line {number} column {error.column}: {error.message}"
        Refusal(refusal) => return "line {number}: {refusal.message}"
        EndReason(reason) => fail reason
      }
    }

    // A bench that always has another line ready mustn't delay its own verdicts.
    connection.flush()
    if not goes_on { return none }
  }
}

// Other benches get their turn here, even if this one's line is ready.
fn next_line(edit connection: Connection) -> List<u8> {
  connection.mark_idle()

  // The listener would go on giving us a busy bench's lines until no time was left for its report.
  if listener.is_draining() { fail EndReason.draining }
  connection.read_line(max_line_size)
}

// Says why no line came, or returns none if the bench can't be sent a report.
fn explain(reason: EndReason) -> Text? {
  match reason {
    :closed => "the stream stopped without an `end` line"
    :too_long => "a line can have at most {max_line_size} bytes"
    :idle => "the bench was silent for too long"
    :draining => "the server is shutting down"
    :full => "the server is full"
    :aborted | :stopped(_) => none
  }
}

fn send_line(edit connection: Connection, line: Str) { connection.send("{line}\n") }

// The listener calls this whenever a connection ends, unless handle_connection returned normally.
pub fn send_goodbye(socket: net.Conn, reason: EndReason) {
  if reason is :full { _ = Net.write(socket, "error the server is full\n") }
}
