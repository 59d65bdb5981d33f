// Handles one connection, which is one run of a bench. Connections share nothing.
import net
import server/listener

const max_line_size = 16_384

pub const options: listener.Options = listener.Options {
  idle_timeout: 1h,  // A soak test can go a long time without a change.
  read_timeout: 60s,
  shutdown_timeout: 4s,
  files_per_connection: 0,
}

pub fn handle_connection(edit connection: listener.Connection) {
  connection.mark_idle()
  line = connection.read_line(max_line_size)
  connection.send(if line == "end" { "done\n" } else { "error expected a command\n" })
}

// The listener calls this whenever a connection ends, unless handle_connection returned normally.
pub fn send_goodbye(socket: net.Conn, reason: listener.EndReason) {
  if reason is :full { _ = Net.write(socket, "error the server is full\n") }
}
