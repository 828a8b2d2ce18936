// Handles one connection.
import server/listener
import ./inert

const max_line_size = 1 << 20

pub const options: listener.Options = listener.Options {
  shutdown_timeout: 10s,
  files_per_connection: 0,
}

pub fn handle_connection(edit connection: listener.Connection) {
  var output = inert.Output.new()
  loop {
    output.add_line(connection.read_line(max_line_size).utf8_lossy())
    connection.send(output.drain())
  }
}
