// Discards whatever a bench sends once its run is over, so that it can't lose its report that way.
//
// That has two stages, which can't share a loop. While the report is being sent, the writer has
// sole use of the Connection, so a second task reads the bare socket. Afterward we read through the
// Connection, since only those reads stop at a shutdown, an eviction or an HTTP request.
import net
import tasks
import server/listener { Connection }

// How long a bench has to read the replies that are still on their way when its run is over.
const closing_time = 4m

const discard_size = 65_536

// A bench that's stuck in a write couldn't read its report. So a second task discards its input,
// and is canceled as soon as `send_report` is done.
pub fn while_discarding_input<R, E>(socket: net.ConnId, send_report: fn() -> R fails E) -> R {
  tasks.cancel_when(send_report, () => {
    _ = tasks.sleep(0s)  // This task starts first, but is only needed if the report has to wait.
    var ignored = List<u8>()
    while Net.read(socket, edit ignored, discard_size) is :ok(_) { ignored.clear() }

    // To return would cancel the report, and a bench that has closed its side may still be reading.
    _ = tasks.sleep(forever)
  })
}

// Input that comes after we've closed would reset the connection, and lose the bench its unread
// replies. The listener's own wait won't do, since a newcomer to a full server can cut it short.
pub fn wait_for_close(edit connection: Connection) {
  _ = Net.shutdown(connection.socket)
  tasks.limit_waits(closing_time, () => {
    loop {
      connection.mark_idle()  // or the listener takes the report to be unfinished, and resets
      if listener.is_draining() { return }
      _ = connection.read_some(discard_size) catch _ { return }
    }
  })
}
