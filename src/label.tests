import ./mail { LineEnd, flowed, forwarded, multipart, outline_of, report_on, section }

test "a message whose lines end in CR doesn't spill its attachment into its subject" {
  message = "Subject: Bill\r\n{multipart("b", ["Content-Type: application/pdf\r\n\r\nSECRET"])}"
  report = report_on(message.replace("\r\n", "\r"))
  expect not report.contains("SECRET")
  expect report.contains("Subject: Bill\n! Withheld (unclear header)")
}

test "a file with no blank line before it doesn't spill into its name" {
  expect outline_of("Content-Type: text/csv; name=a\nSECRET\nTotal: 1\n\nrest")
    == ["1 text/csv \"a\", 4 bytes [withheld: attachment]"]
}

table HeaderLine | text: Str {
  subject        | "Subject: Bill"
  open_ended     | "Received: by a;"
  named          | "Content-Disposition: inline; filename=a"
  unclosed_name  | "Content-Disposition: inline; filename=\"a"
  other          | "Note: b"
  blank          | ""
  contents       | "SECRET="
}

test "a file's lines never reach the report, wherever its header seems to end" (
  lines: List<(LineEnd, HeaderLine)>,
) {
  start = each("Content-Type: image/png", "Note: a\rContent-Disposition: attachment")
  part = start + lines.map(((ending, line)) => "{ending.text}{line.text}").join("")
  expect not report_on(each(part, multipart("b", [part]), forwarded(part))).contains("SECRET")
}

test "a stray line or CR that can't be a file's costs nothing" {
  report = report_on("Subject: Pay{each("\n", "\r")}now\nNote: a\r\r\n\nPlease")
  expect report.contains("Subject: Pay now\n| Please\n")
  expect outline_of("Content-Type: image/png;{each("\n", "\r\n\t")}name=a\n\n")
    == ["1 image/png \"a\", 0 bytes [withheld: attachment]"]
}

test "a second boundary can't pass a file off as text" {
  header = "Content-Type: multipart/mixed; boundary=a; boundary=b"
  body = "--a\n\nPay\n--b\nContent-Type: x/y\n\nSECRET\n--b--\n--a--"
  expect outline_of("{header}\n\n{body}")[1]
    == "  2 text/plain, 39 bytes [withheld: unclear header]"
}

test "text is shown just if its repeated boundaries or encodings all agree" (agree: List<Bool>) {
  (start, same, other) = each(
    ("; ", "Boundary = \"a\"", "boundary=A"),
    ("; ", "boundary=a", "boundary*0=b"),
    ("\nContent-Type: multipart/mixed; ", "boundary=a", "boundary=b"),
    ("\nContent-Transfer-Encoding: ", "8BIT", "x-uuencode"),
    ("\ncontent-transfer-encoding: ", "7bit", "base64"),
  )
  header = "Content-Transfer-Encoding: 7bit\nContent-Type: multipart/mixed; boundary=a"
    + agree.map(agrees => "{start}{if agrees { same } else { other }}").join("")
  expect report_on("{header}\n\n--a\n\nPay\n--a--").contains("Pay") == not agree.has(false)
}

test "a comment doesn't make inline text an attachment" {
  expect outline_of("Content-Disposition: inline (body)\n\nPay") == ["1 text/plain, 3 bytes"]
  expect outline_of("Content-Disposition: {each("inline-file", "inline, attachment")}\n\nPay")
    == ["1 text/plain, 3 bytes [withheld: attachment]"]
}

test "a message isn't unwrapped if a lone CR hides a second type" {
  expect outline_of("Content-Type: message/rfc822\n more\rContent-Type: image/png\n\nTo: a")
    == ["1 message/rfc822, 5 bytes [withheld: unclear header]"]
}

test "a text file is withheld when no semicolon comes before its name" {
  expect report_on("Content-Type: text/plain; charset=us-ascii\n name=\"pw.txt\"\n\nSECRET") == """
    == Part 1: text/plain ==
    ! Withheld (attachment): 6 bytes, SHA-256 0917b13a9091915d54b6336f45909539cce452b3661b21f386418a257883b30a
    ! File name: pw[.]txt

    == Outline ==
    1 text/plain "pw[.]txt", 6 bytes [withheld: attachment]

    == Hosts ==

    == End ==

    """
  (start, name) = each(
    (`Content-Type: text/html; charset="utf-8"`, `name="bill.html"`),
    ("Content-Disposition: inline; size=3", "filename=x.txt"),
  )
  expect report_on("{start} {name}\n\nSECRET") == report_on("{start}; {name}\n\nSECRET")
}

test "a name inside another parameter's quoted value doesn't count" {
  expect report_on("Content-Type: text/plain; note=\"my name=ann\"\n\nHello").contains("| Hello\n")
}

// None of these names a file.
table Parameter | text: Str {
  bare          | "size=3"
  quoted        | "charset=\"utf-8\""
  longer_name   | "a=b username=ann"
  quoted_name   | "note=\"my name=ann\""
  spaced_quote  | "a=b note = \"my name=ann\""
  escaped_quote | "note=\"a\\\" name=ann\""
  escaped_slash | "note=\"a\\\\\""
  folded_quote  | "note=\"my\n <own> name=ann\""
  stray_quote   | "size=3\""
  comment       | "size=3 (a=\"b)"
  bracketed     | "start=<a>"
}

type Parameters = List<Parameter> where it.size <= 4

// Each way that a part can arrive: sent, attached, or pasted into text of each kind.
fn each_message_with(part: Str) -> Text {
  each(
    "{part}",
    multipart("b", ["{part}"]),
    "\n{part}",
    "\n> {part.replace("\n", "\n> ")}",
    "\nFrom: x\n{part}",
    "\nFrom: x\n{multipart("b", ["{part}"])}",
    flowed("See \n{part}"),
  )
}

fn field_with(parameters: [Parameter]) -> Text {
  each("Content-Type: text/plain", "Content-Disposition: inline")
    + parameters.map(parameter => "; {parameter.text}").join("")
}

test "white space before a file's name does what a semicolon would" (parameters: Parameters) {
  field = field_with(parameters)
  gap = each(" ", "\t", "\r\n  ", " (a) ")
  name = each("name=a", "FileName = \"my name=a\"", "name*=utf-8''a", "name (a)=b")
  report = report_on("{field}{gap}{name}\n\nSECRET")
  expect report == report_on("{field};{gap}{name}\n\nSECRET")
  expect report.contains("[withheld: attachment]")
}

test "text is shown just if it has no name, however it arrives" (parameters: Parameters) {
  name = each("", " name=a", "\n\tname*0=a name*1=b", "; a=\"b\"name=c")
  report = report_on(each_message_with("{field_with(parameters)}{name}\n\nSECRET"))
  expect report.contains("SECRET") == name.is_empty()
}

test "an unquoted file name keeps its spaces" {
  expect outline_of("Content-Type: image/png; name=my name (1) filename\n\n")
    == outline_of("Content-Type: image/png; name=\"my name (1) filename\"\n\n")
}

test "however a part is marked as a file, its contents are withheld" {
  header = each(
    "Content-Type: application/octet-stream",
    "Content-Type: text/csv",
    "Content-Type: text/html; name=login.html",
    "Content-Type: text/plain; name=a.txt",
    "Content-Type: text/plain; name*1*=%41",
    "Content-Type: text/plain name=a.txt",
    "Content-Type: pdf",
    "Content-Type: text/plain\r\nContent-Type: image/png",
    "Content-Type: text/html\r\nContent-Type: text/html-archive",
    "Content-Type: text/plain\r\nContent-Type: text/plain; name=a.txt",
    "Content-Type: multipart/mixed",
    "Content-Type: multipart/mixed; boundary=missing",
    "content-disposition: ATTACHMENT",
    "Content-Disposition: form-data",
    "Content-Disposition: inline; filename*=unknown''a",
    "Content-Disposition: inline\r\nContent-Disposition: attachment",
    "Content-Type: text/plain\r\nstray line\r\nContent-Disposition: attachment",
    "Content-Transfer-Encoding: x-unknown",
    "Content-Transfer-Encoding: x-uuencode",
  )
  part = "{header}\r\n\r\nSECRET"
  report = report_on(each(part, multipart("b", [part])))
  expect not report.contains("SECRET")
  expect report.contains("[withheld: ")
}

test "two Content-Type fields that agree don't withhold a part" {
  second = each("TEXT/Plain", "text/plain (a comment)", "text/plain; charset=utf-8")
  expect outline_of("Content-Type: text/plain\nContent-Type: {second}\n\nPay")
    == ["1 text/plain, 3 bytes"]
}

test "the text in an attached multipart is outlined, and withheld" {
  inner = multipart("a", [multipart("b", ["\r\nSECRET"])])
  expect outline_of("Content-Disposition: attachment\r\n{inner}") == [
    "1 multipart/mixed",
    "  2 multipart/mixed",
    "    3 text/plain, 6 bytes [withheld: attachment]",
  ]
}

test "a header that's too long to read can't hide that its part is attached" {
  padding = "X-Padding: {"x".repeat(1000)}\r\n".repeat(1100)
  part = "Content-Type: text/plain\r\n{padding}Content-Disposition: attachment\r\n\r\nSECRET"
  expect outline_of(part) == ["1 text/plain, 6 bytes [withheld: unclear header]"]
}

test "a file that only claims to be a message is withheld" {
  expect outline_of(forwarded("SECRET"))[1] == "  2 text/plain, 6 bytes [withheld: unclear header]"
}

test "each header field that traces a message is shown, and its host is listed" {
  name = each(
    "From",
    "Sender",
    "Reply-To",
    "Return-Path",
    "To",
    "Cc",
    "Date",
    "Subject",
    "Message-ID",
    "Received",
    "X-Originating-IP",
  )
  message = "X-Other: c.example\n{name}: a.example\n{name.lower_ascii()}: by\n b.example\n\nPay"
  (source, number) = each((message, 1), (forwarded(message), 2))
  report = report_on(source)
  expect section(report, "Part {number}: text/plain")
    == ["{name}: a[.]example", "{name}: by b[.]example", "| Pay"]
  expect section(report, "Hosts") == ["a[.]example", "b[.]example"]
}

test "the readable parts of bounces and of abuse reports are shown" {
  media_type = each("text/rfc822-headers", "message/feedback-report", "message/delivery-status")
  report = report_on("Content-Type: {media_type}\n\nSource-IP: 192.0.2.1")
  expect section(report, "Part 1: {media_type}") == ["| Source-IP: 192[.]0[.]2[.]1"]
}

test "a multipart with an unclear header passes that on to its text" {
  inner = multipart("a", [multipart("b", ["\r\nSECRET"])])
  expect outline_of(inner.replace("=\"a\"\r\n", "=a\r\nContent-Type: image/png\r\n"))[2]
    == "    3 text/plain, 6 bytes [withheld: unclear header]"
}

test "a name that follows a quoted boundary marks the multipart as a file" {
  message = "Content-Type: multipart/mixed; boundary=\"b\" name=\"x\"\n\n--b\n\nSECRET\n--b--"
  expect outline_of(message)
    == ["1 multipart/mixed \"x\"", "  2 text/plain, 6 bytes [withheld: attachment]"]
  expect not report_on(message).contains("SECRET")
}
