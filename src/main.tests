// These tests run the real main on a simulated network and clock.
import net
import server/scenarios { checkpoint, send_sigterm, write_bytes }

fn with_server(scenario: fn()) {
  scenarios.run(main, settings: ["--listen", "127.0.0.1:8090"], scenario)
}

// Sends text on the named connection, which stays open, and returns what arrives within a second.
fn send(connection: Str, text: Str) -> Text {
  write_bytes(connection, text, 1s).bytes().utf8_lossy()
}

test "a line comes back with its links disabled" with scenarios {
  with_server(() => {
    expect send("a", "http://evil.example\n") == "http[:]//evil[.]example\n"
    c = net.connect("127.0.0.1", 8090)
    c.add("a.b\n".bytes)
    Net.shutdown(c)
    expect c.next() == "a[.]b\n".bytes
    expect c.next() is none
  })
}

test "a shutdown ends the server cleanly" with scenarios {
  with_server(() => {
    since = checkpoint()
    send_sigterm()
    expect since.exit_codes() == [0]
  })
}
