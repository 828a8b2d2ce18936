// inertmail --listen HOST:PORT
//
// A client sends one raw mail message and closes its sending side. It gets back a report in plain
// text that's safe to read.

import cli
import cores
import net
import tasks
import server/listener
import ./inert
import ./talk

// Only handle_connection talks to a client, and it rules out other ways to send than the one below.
claim never uses network.io except [listener.serve, talk.handle_connection]

// Whatever a client is sent has had its links disabled.
claim before listener.Connection.send_while_reading(_, bytes, _) { inert.is_inert(bytes) }

// It has no control codes, apart from tabs and line feeds.
claim before listener.Connection.send_while_reading(_, bytes, _) { inert.is_printable(bytes) }

// Only whole lines are sent, so two sends can't join up into a link.
claim before listener.Connection.send_while_reading(_, bytes, _) { bytes.ends_with("\n") }

data Options is cli.Cli {
  listen: net.Address,  // where clients connect
}

// The exit code is 2 for a bad option, and 1 for any other failure.
fn main() {
  Options { listen: address } = cli.read<Options>("inertmail")

  // Connections share nothing, so each core has a listener of its own.
  cores.each(cores.count(), core => {
    has_listened = listener.serve(
      address.host,
      address.port,
      talk.options,
      port => if core == 0 { Console.line("listening on {address.line_with_port(port)}") },
      connection => talk.handle_connection(edit connection),
      (_, _) => {},
    )
    if not has_listened { tasks.quit(1) }
  })
}
