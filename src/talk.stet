// Handles one connection, which carries one message. The message ends when the client closes its
// sending side.
import tasks
import server/listener
import ./report { Report }

const chunk_size = 64 << 10

// A client may send its whole message before it reads anything. This is how much of the message is
// held while the client isn't reading.
const max_unread_input = 64 << 20

pub const options: listener.Options = listener.Options {
  shutdown_timeout: 10s,
  request_read_timeout: 10m,
  files_per_connection: 0,
  memory_per_connection: 64 << 20,
  limits: tasks.Limits { cpu: :per_slice(10s), memory: 512 << 20 },
}

pub fn handle_connection(edit connection: listener.Connection) {
  claim never uses network.io except [
    listener.Connection.read_some,
    listener.Connection.send_while_reading,
  ]

  var report = Report.new()

  // A connection that closes without a byte, as a health check does, gets no report.
  connection.mark_idle()
  var chunk = connection.read_some(chunk_size)
  loop {
    report.push(chunk)
    send(edit connection, edit report)
    if not tasks.yield_now() { fail listener.EndReason.aborted }
    chunk = connection.read_some(chunk_size) catch :closed { break }
  }

  report.finish()
  send(edit connection, edit report)
}

fn send(edit connection: listener.Connection, edit report: Report) {
  bytes = report.drain()
  if not bytes.is_empty() { connection.send_while_reading(bytes, max_unread_input) }
}
