// These tests run the real main on a simulated network and clock.
import net
import tasks
import server/scenarios { checkpoint, send_sigterm, write_bytes }
import ./mail { multipart, report_on }

fn with_server(scenario: fn()) {
  scenarios.run(main, settings: ["--listen", "127.0.0.1:8090"], scenario)
}

// Sends text on the named connection, which stays open, and returns what arrives within a second.
fn send(connection: Str, text: Str) -> Text {
  write_bytes(connection, text, 1s).bytes().utf8_lossy()
}

// Sends a whole message before reading anything, and returns the reply.
fn submit(message: Str) -> Text {
  connection = net.connect("127.0.0.1", 8090)
  connection.add(message.bytes)
  Net.shutdown(connection)
  var reply = List<u8>()
  while connection.next() is some(bytes) { reply.append(bytes) }
  reply.utf8_lossy()
}

test "clients that send at once each get their own report" with scenarios {
  with_server(() => {
    messages = List.filled_by(3, i => multipart("b", ["\r\nhttp://evil{i}.example"]))
    replies = simulate(only: [], () => tasks.map(messages, message => submit(message)))
    expect replies == messages.map(message => report_on(message))
  })
}

test "a part is sent back while the rest of the message is still to come" with scenarios {
  with_server(() => {
    expect send("a", "Content-Type: multipart/mixed; boundary=b\n\n--b\n\nhttp:/") == ""
    expect send("a", "/evil.example\n--b\n")
      == "== Part 2: text/plain ==\n| http[:]//evil[.]example\n\n"
  })
}

test "a client may send a long message before it reads" with scenarios {
  with_server(() => {
    message = multipart("b", List.filled(8, "\r\n{"Dear friend,\r\n".repeat(5000)}"))
    expect submit(message) == report_on(message)
  })
}

test "a client that sends nothing, or speaks HTTP, gets nothing" with scenarios {
  with_server(() => {
    expect submit(each("", "GET / HTTP/1.1\r\nHost: a\r\n\r\n")) == ""
  })
}

test "a message that stalls gets no ending" with scenarios {
  with_server(() => {
    reply = write_bytes("a", "\nDear", 2m)
    expect reply.is_closed() and reply.bytes() == ""
  })
}

test "a shutdown ends the server cleanly" with scenarios {
  with_server(() => {
    since = checkpoint()
    send_sigterm()
    expect since.exit_codes() == [0]
  })
}

test "a message that a shutdown interrupts gets no ending" with scenarios {
  with_server(() => {
    expect send("a", "\nDear") == ""
    send_sigterm()
    reply = write_bytes("a", "", 20s)
    expect reply.is_closed() and reply.bytes() == ""
  })
}
