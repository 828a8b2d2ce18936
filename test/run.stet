// Checks the built server for what a simulation can't show: real sockets, large messages and many
// clients. Each client sends its whole message before it reads.
import exec
import net
import settings
import tasks

const max_text_size = 4 << 20

fn main() {
  program = Env.get("PROGRAM") else panic("PROGRAM isn't set")
  port = settings.port("PORT") else panic("PORT isn't set")
  command = exec.any_program(program, ["--listen", "127.0.0.1:{port}"])
  :started(server) = exec.start(command, exec.Start { output: :pipe, error: :inherit })
    else panic("the server didn't start")
  if Exec.stream(server, :output)?.next() is none { panic("the server didn't start") }

  check_many_clients(port)
  check_deep_attachment(port)
  check_largest_texts(port)
  check_longest_wordings(port)
  check_most_parts_and_hosts(port)
  check_deepest_pastes(port)
  check_most_pasted_headers(port)
  check_most_unclosed_multiparts(port)
  check_largest_flowed_texts(port)
  check_longest_runs(port)
  if exec.stop(server, :term, 20s) is not :exited(0) { panic("the server didn't stop cleanly") }
}

fn check_many_clients(port: net.Port) {
  reports = tasks.map_index(100, max_tasks: 10, index => submit(port, "\nhttp://h{index}.example"))
  for index, report in reports {
    require_text(report, "== Hosts ==\nh{index}[.]example\n\n== End ==\n")
  }
}

fn check_deep_attachment(port: net.Port) {
  var message = "Content-Type: application/zip\n\n{"SECRET\n".repeat(5_000_000)}"
  for level in 0..31 { message = multipart("b{level}", [message]) }
  report = submit(port, message)
  require_text(report, "32 application/zip, 35,000,000 bytes [withheld: attachment]\n")
  if report.contains("SECRET") { panic("an attachment got through") }
}

// The report is far larger than the sockets' buffers, so the server has to keep reading as it
// writes.
fn check_largest_texts(port: net.Port) {
  line = "See http://evil.example/pay now\n"
  plain = "\n{line.repeat(max_text_size / line.size)}"
  link = "<a href=http://evil.example>bank.example</a>"
  page = "Content-Type: text/html\n\n{link.repeat(max_text_size / link.size)}"
  report = submit(port, multipart("b", List.filled(10, plain) + [page, plain + "x"]))
  require_text(report, "  11 text/plain, 4,194,304 bytes\n")
  require_text(report, "names bank[.]example, but leads to evil[.]example\n")
  require_text(report, "  13 text/plain, 4,194,305 bytes [cut short]\n")
  if report.contains("://") or report.contains(".example") { panic("a link got through") }
}

// The name comes last in a part of the largest size, which has a link of each kind around it.
fn check_longest_wordings(port: net.Port) {
  links = "<a href=//a.example><form action=//b.example><button>"
    + "<!--[if mso]><v:rect href=//c.example><![endif]-->"
  name = " bank.example"
  page = "{links}{"Log in ".repeat((max_text_size - links.size - name.size) / 7)}{name}"
  report = submit(port, "Content-Type: text/html\n\n{page}")
  for target in ["a", "b", "c"] {
    require_text(report, "names bank[.]example, but leads to {target}[.]example\n")
  }
}

fn check_most_parts_and_hosts(port: net.Port) {
  report = submit(
    port,
    multipart("b", List.filled_by(49_999, index => "\na{index}.example b{index}.example")),
  )
  require_text(report, "\n  50000 text/plain")
  require_text(report, "b24999[.]example\n! Only the first 50000 hosts are listed\n\n== End ==\n")
}

// The server closes a connection that takes 10 s at once, so each of these has to take less.
fn check_deepest_pastes(port: net.Port) {
  lines = "Pay\n".repeat(max_text_size / 4 - 2000)
  var in_parts = "\n{lines}http://evil.example"
  for level in 0..15 { in_parts = "\nFrom: x\n{multipart("b{level}", [in_parts])}" }
  require_text(submit(port, in_parts), "== Hosts ==\nevil[.]example\n\n== End ==\n")
  require_text(
    submit(port, "\n{encoded_headers(31)}{lines}http://evil.example"),
    "== Hosts ==\nevil[.]example\n\n== End ==\n",
  )

  // This field keeps any level from passing over the lines. The next text gets a limit of its own.
  searched = "\n{encoded_headers(31)}Content-Type: text/plain\n{lines}"
  report = submit(port, multipart("b", [searched, "\n{encoded_headers(1)}{lines}evil.example"]))
  require_text(report, " bytes [cut short] [pasted message]\n")
  require_text(report, "== Hosts ==\nevil[.]example\n\n== End ==\n")
}

// Each is escaped, so that only the level above it finds it.
fn encoded_headers(count: Int) -> Text {
  var headers = ""
  for _ in 0..count {
    headers = "From: x\nContent-Type: text/plain\nContent-Transfer-Encoding: quoted-printable\n\n"
      + headers.replace("=", "=3D").replace("From:", "From=3A")
  }

  headers
}

fn check_most_pasted_headers(port: net.Port) {
  headers =
    List.filled_by(80_000, index => "From: x\nContent-Type: multipart/a; boundary={index}\n\n")
  require_text(submit(port, "\n{headers.join("")}"), " bytes\n\n== Hosts ==\n\n== End ==\n")
  report = submit(port, "\n{"From:\nContent-Type:\n\nPay\n".repeat(max_text_size / 25)}")
  require_text(report, "== Stopped: more than 50000 parts ==\n")
}

fn check_most_unclosed_multiparts(port: net.Port) {
  for last in ["Transfer-Encoding: base64\n\nUGF5", "Type: text/html\n\nPay\nbegin 644 a\nend"] {
    messages = List.filled_by(24_000, index => {
      "From: x\nContent-Type: multipart/a; boundary={index}\n\n--{index}\nContent-{last}\n\n"
        + "Thank you\n".repeat(6)
    })

    require_text(submit(port, "\n{messages.join("")}"), "\n    48001 text/")
  }
}

fn check_largest_flowed_texts(port: net.Port) {
  header = "Content-Type: text/plain; format=flowed; delsp=yes\n"
  path = "a \n".repeat(max_text_size / 3 - 20)
  report = submit(port, "{header}\nbank.example/ \n{path}  <http://ev \nil.example>")
  require_text(report, "names bank[.]example, but leads to evil[.]example\n")

  // Each level has a line to join, so each reads all the lines inside it.
  var headers = ""
  for _ in 0..31 {
    headers = "From: x\n{header}Content-Transfer-Encoding: quoted-printable\n\na=20\nb\n"
      + headers.replace("=", "=3D").replace("From:", "From=3A")
  }

  nested = submit(port, "\n{headers}{"\n".repeat(max_text_size - 20_000)}Pay")
  require_text(nested, " bytes [cut short]")
  require_text(nested, "== End ==\n")
}

// Each text repeats a piece that mustn't be read again for each one before it.
fn check_longest_runs(port: net.Port) {
  plain = "Content-Type: text/plain; charset=utf-8\n\n"
  runs: List<(Text, Text)> = [
    ("{plain}Content-Type: text/plain; a=b", " name("),
    (plain, `c="data:a"; data:a/b;c='`),
    (plain, "data:a/b;\n"),
    (plain, "1.1::"),
    ("{plain}mailto:?cc=", "@é.é❤"),
    ("Content-Type: text/plain; format=flowed; delsp=yes\n\n", "AAAA \n=== \n"),
    ("Content-Type: text/html; charset=utf-8\n\n<a href=//a.example><button>", "://é❤%"),
  ]
  for (start, piece) in runs {
    run = piece.repeat((max_text_size - 200) / piece.size)
    report = submit(port, "{start}{run}\n\nSee, ip=2001:db8::1")
    require_text(report, "\n2001[:]db8::1\n")
  }
}

fn multipart(boundary: Str, parts: [Text]) -> Text {
  body = parts.map(part => "--{boundary}\n{part}\n").join("")
  "Content-Type: multipart/mixed; boundary={boundary}\n\n{body}--{boundary}--\n"
}

fn submit(port: net.Port, message: Str) -> Text {
  client = net.connect("127.0.0.1", port)
  client.add(message.bytes)
  Net.shutdown(client)
  var reply = List<u8>()
  while client.next() is some(bytes) { reply.append(bytes) }
  reply.into_text() else panic("the report isn't UTF-8")
}

fn require_text(report: Str, expected: Str) {
  if report.contains(expected) { return }
  Console.print("expected {expected}in a report that ends with\n{report.last_bytes(500)}")
  panic("the report is wrong")
}
