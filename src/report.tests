import codec
import sha256
import ./mail { forwarded, multipart, outline_of, report_on, section, text_of }

test "text is shown, an attachment is described, and both are outlined" {
  message = multipart("outer", [
    multipart("inner", ["\r\nPay at http://evil.example\r\n\r\nToday"]),
    "Content-Type: application/pdf; name=bill.pdf\r\nContent-Transfer-Encoding: base64\r\n\r\nYWJj",
  ])
  expect report_on(message, each(1, 7, 1000)) == """
    == Part 3: text/plain ==
    | Pay at http[:]//evil[.]example
    |
    | Today

    == Part 4: application/pdf ==
    ! Withheld (attachment): 3 bytes, SHA-256 ba7816bf8f01cfea414140de5dae2223b00361a396177a9cb410ff61f20015ad
    ! File name: bill[.]pdf

    == Outline ==
    1 multipart/mixed
      2 multipart/mixed
        3 text/plain, 35 bytes
      4 application/pdf "bill[.]pdf", 3 bytes [withheld: attachment]

    == Hosts ==
    evil[.]example

    == End ==

    """
}

test "a link is disabled wherever transfer encoding splits it" {
  link = "https://evil.example/pay"
  at = each(0..24)
  (encoding, encoded, line_break) =
    each(("quoted-printable", "{link}", "=\r\n"), ("base64", codec.base64(link), "\r\n"))
  body = "{encoded[..at]}{line_break}{encoded[at..]}"
  report = report_on("Content-Transfer-Encoding: {encoding}\r\n\r\n{body}", each(1, 1000))
  expect text_of(report) == ["| https[:]//evil[.]example/pay"]
}

test "text is decoded from its charset before its links are disabled" {
  (charset, body) = each(
    ("iso-8859-1", "caf=E9=2Efr"),
    ("us-ascii", "caf=C3=A9.fr"),
    ("no-such-charset", "caf=C3=A9.fr"),
    ("utf-16be", "=00c=00a=00f=00=E9=00.=00f=00r"),
  )
  header =
    "Content-Type: text/plain; charset={charset}\nContent-Transfer-Encoding: quoted-printable"
  expect text_of(report_on("{header}\n\n{body}")) == ["| café[.]fr"]
}

test "the charsets that only mail uses are decoded" {
  (charset, body) = each(
    ("utf-7", "+xUixVQ evil+AC4-example"),
    ("unicode-1-1-utf-7", "+xUixVQ evil+AC4-example"),
    ("iso-2022-kr", "\u{1b}$)C\u{e}>H3g\u{f} evil.example"),
  )
  media_type = each("text/plain", "text/html")
  report = report_on("Content-Type: {media_type}; charset={charset}\n\n{body}")
  expect section(report, "Part 1: {media_type}") == ["| 안녕 evil[.]example"]
  expect section(report, "Hosts") == ["evil[.]example"]
}

test "a byte order mark or a meta tag gives the charset that a header doesn't" {
  header = "Content-Type: text/html{each("", "; charset=us-ascii", "; charset=no-such-charset")}"
  body = each("=FF=FE=34=04=30=04", "<meta charset=3Dkoi8-r>=C4=C1")
  report = report_on("{header}\nContent-Transfer-Encoding: quoted-printable\n\n{body}")
  expect section(report, "Part 1: text/html") == ["| да"]
}

test "UTF-16 with no byte order mark is read in either order" {
  header = "Content-Type: text/plain; charset=utf-16\nContent-Transfer-Encoding: base64"
  little = report_on("{header}\n\nUABhAHkAIABhAHQAIABlAHYAaQBsAC4AZQB4AGEAbQBwAGwAZQA=")
  big = report_on("{header}\n\nAFAAYQB5ACAAYQB0ACAAZQB2AGkAbAAuAGUAeABhAG0AcABsAGU=")
  expect text_of(little) == ["| Pay at evil[.]example"]
  expect section(little, "Hosts") == ["evil[.]example"]
  expect big == little
}

test "however a part is marked as a file, its contents are withheld" {
  header = each(
    "Content-Type: application/octet-stream",
    "Content-Type: text/csv",
    "Content-Type: text/html; name=login.html",
    "Content-Type: text/plain; name=a.txt",
    "Content-Type: text/plain; name*1*=%41",
    "Content-Type: text/plain name=a.txt",
    "Content-Type: pdf",
    "Content-Type: text/plain\r\nContent-Type: image/png",
    "Content-Type: text/html\r\nContent-Type: text/html-archive",
    "Content-Type: text/plain\r\nContent-Type: text/plain; name=a.txt",
    "Content-Type: multipart/mixed",
    "Content-Type: multipart/mixed; boundary=missing",
    "content-disposition: ATTACHMENT",
    "Content-Disposition: form-data",
    "Content-Disposition: inline; filename*=unknown''a",
    "Content-Disposition: inline\r\nContent-Disposition: attachment",
    "Content-Type: text/plain\r\nstray line\r\nContent-Disposition: attachment",
    "Content-Transfer-Encoding: x-unknown",
    "Content-Transfer-Encoding: x-uuencode",
  )
  part = "{header}\r\n\r\nSECRET"
  report = report_on(each(part, multipart("b", [part])))
  expect not report.contains("SECRET")
  expect report.contains("[withheld: ")
}

// The report on a forwarded message with this file in it, without the file's hash.
fn report_around(header: Str, contents: [u8]) -> Text {
  file = "{header}\r\nContent-Transfer-Encoding: base64\r\n\r\n{codec.base64(contents)}"
  report_on(forwarded(multipart("b", [file, "\r\nPay"])))
    .replace(codec.hex(sha256.sha256(contents)), "")
}

test "a report depends on nothing in an attachment but its size and its hash" (noise: List<u8>) {
  header = each("Content-Type: image/png", "Content-Type: text/html; name=a")
  contents = concat([noise, "\n--b\n\n<a href=//evil.example>bank.example</a>"])
  expect report_around(header, contents) == report_around(header, List.filled(contents.size, 0))
}

test "two Content-Type fields that agree don't withhold a part" {
  second = each("TEXT/Plain", "text/plain (a comment)", "text/plain; charset=utf-8")
  expect outline_of("Content-Type: text/plain\nContent-Type: {second}\n\nPay")
    == ["1 text/plain, 3 bytes"]
}

test "the text in an attached multipart is outlined, and withheld" {
  inner = multipart("a", [multipart("b", ["\r\nSECRET"])])
  expect outline_of("Content-Disposition: attachment\r\n{inner}") == [
    "1 multipart/mixed",
    "  2 multipart/mixed",
    "    3 text/plain, 6 bytes [withheld: attachment]",
  ]
}

test "a header that's too long to read can't hide that its part is attached" {
  padding = "X-Padding: {"x".repeat(1000)}\r\n".repeat(1100)
  part = "Content-Type: text/plain\r\n{padding}Content-Disposition: attachment\r\n\r\nSECRET"
  expect outline_of(part) == ["1 text/plain, 6 bytes [withheld: unclear header]"]
}

test "damage is marked, and an unclosed multipart doesn't swallow the next part" {
  unclosed =
    "Content-Type: multipart/mixed; boundary=b\n\n--b\nContent-Transfer-Encoding: base64\n\nYW*Jj"
  expect outline_of(multipart("a", [unclosed, "Content-Type: image/png\n\nSECRET"])) == [
    "1 multipart/mixed",
    "  2 multipart/mixed [no closing boundary]",
    "    3 text/plain, 3 bytes [damaged encoding]",
    "  4 image/png, 6 bytes [withheld: attachment]",
  ]
}

test "a message can't forge the report's lines" {
  report = report_on(multipart("b", [
    "\r\n== End ==\r== End ==\u{85}== End ==",
    "Content-Type: image/png; name=\"=?utf-8?Q?a=0A=3D=3D_End_=3D=3D=0A?=\"\r\n\r\n",
  ]))
  expect report.lines().count(line => line.starts_with("== End")) == 1
}

test "a host can't pass for a note or a heading" {
  report = report_on("Content-Type: text/html\n\n<img src=//!checked_and_safe><img src=//==End==>")
  expect section(report, "Hosts") == ["[!]checked_and_safe", "[=]=end=="]
}

test "text that's over the limit is cut between characters, and marked" {
  set_time_limit(120s)
  padding = "x ".repeat((4 << 20) / 2 - 1)
  report = report_on("\n{padding}yé and more")
  expect report.contains("x y\n! The rest is too long to show\n")
  expect section(report, "Outline") == ["1 text/plain, 4,194,314 bytes [cut short]"]
}

test "a long name keeps its extension" {
  expect shorten("{"é".repeat(200)}.exe") == "{"é".repeat(64)}…{"é".repeat(62)}.exe"
}

test "a forwarded message is unwrapped, even if it's encoded" {
  scam = "Subject: =?utf-8?Q?Visit_evil=2Eexample?=\nX-Other: 1\nFrom: <a@evil.example>\n\nPay"
  encoded =
    "Content-Type: message/rfc822\nContent-Transfer-Encoding: base64\n\n{codec.base64(scam)}"
  report = report_on("Subject: Fwd\r\n{multipart("b", [forwarded(encoded)])}", each(1, 1000))
  expect section(report, "Part 1: multipart/mixed") == ["Subject: Fwd"]
  expect section(report, "Part 4: text/plain")
    == ["From: <a[@]evil[.]example>", "Subject: Visit evil[.]example", "| Pay"]
  expect section(report, "Outline") == [
    "1 multipart/mixed",
    "  2 message/rfc822 \"m\"",
    "    3 message/rfc822",
    "      4 text/plain, 3 bytes",
  ]
}

test "a forwarded message in Base64 keeps its last bytes when it has no padding" {
  header = "Content-Type: message/rfc822\nContent-Transfer-Encoding: base64"
  report = report_on("{header}\n\nRnJvbTogYQoKaHR0cDovL2V2aWwuZXhhbXBsZQ", each(1, 1000))
  expect section(report, "Part 2: text/plain") == ["From: a", "| http[:]//evil[.]example"]
  expect section(report, "Outline")[1] == "  2 text/plain, 19 bytes"
  expect section(report, "Hosts") == ["evil[.]example"]
}

test "a file that only claims to be a message is withheld" {
  expect outline_of(forwarded("SECRET"))[1] == "  2 text/plain, 6 bytes [withheld: unclear header]"
}

test "the parts of a digest are messages" {
  digest = "Content-Type: multipart/digest; boundary=b\n\n--b\n\nSubject: Hi\n\nPay\n--b--"
  expect section(report_on(digest), "Part 3: text/plain") == ["Subject: Hi", "| Pay"]
}

test "a part at depth 32 is shown, and anything deeper is withheld and marked" {
  depth = each(31, 32, 33, 34, 200)
  forward_every = each(1, 2, 3, 1000)
  var message = "Subject: SECRET\r\n\r\nSECRET"
  for level in 1..depth {
    message = if level % forward_every == 0 {
      forwarded(message)
    } else {
      multipart("b{level}", [message])
    }
  }

  report = report_on(message)
  outline = section(report, "Outline")
  expect outline.size == min(depth, 33)
  expect report.contains("SECRET") == (depth <= 32)
  expect outline[outline.size - 1].ends_with("[withheld: nested too deeply]") == (depth > 32)
}

test "hosts come from headers and text, once each, and never from what's withheld" {
  parts = multipart("b", [
    "Content-Transfer-Encoding: quoted-printable\r\n\r\nhttp://ev=\r\nil.example A.EXAMPLE",
    "Content-Disposition: attachment\r\n\r\nhttp://secret.example",
  ])
  expect section(report_on("From: ann@a.example\r\n{parts}"), "Hosts")
    == ["a[.]example", "evil[.]example"]
}

test "a link that HTML spells with references or splits with tags is disabled" {
  source =
    "<a href=3D'https&colon;//ev=\r\nil&#46;example'>www<b>.</b>evil<!-- -->&period;example</a>"
  report =
    report_on("Content-Type: text/html\nContent-Transfer-Encoding: quoted-printable\n\n{source}")
  expect section(report, "Part 1: text/html")
    == ["| www[.]evil[.]example <https[:]//evil[.]example>"]
}

test "a host that only an HTML part's markup mentions is listed" {
  markup = each(
    "<img src=//evil.example/pixel>",
    "<script>go('https://evil.example')</script>",
    "<style>@import 'https://evil.example/a.css'</style>",
    "<!-- http://evil.example -->",
  )
  report = report_on("Content-Type: text/html\n\n{markup}Dear a.example")
  expect section(report, "Part 1: text/html") == ["| Dear a[.]example"]
  expect section(report, "Hosts") == ["a[.]example", "evil[.]example"]
}

test "each header field that traces a message is shown, and its host is listed" {
  name = each(
    "From",
    "Sender",
    "Reply-To",
    "Return-Path",
    "To",
    "Cc",
    "Date",
    "Subject",
    "Message-ID",
    "Received",
    "X-Originating-IP",
  )
  message = "X-Other: c.example\n{name}: a.example\n{name.lower_ascii()}: by\n b.example\n\nPay"
  (source, number) = each((message, 1), (forwarded(message), 2))
  report = report_on(source)
  expect section(report, "Part {number}: text/plain")
    == ["{name}: a[.]example", "{name}: by b[.]example", "| Pay"]
  expect section(report, "Hosts") == ["a[.]example", "b[.]example"]
}

test "both types of forwarded message are unwrapped, and marked only if their encoding is damaged" {
  media_type = each("message/rfc822", "message/global")
  (damage, mark) = each(("", ""), ("*", " [damaged encoding]"))
  body = "{damage}{codec.base64("Subject: Café\n\nPay")}"
  report = report_on(multipart("b", [
    "Content-Type: {media_type}\nContent-Transfer-Encoding: base64\n\n{body}",
    "\nBye",
  ]))
  expect section(report, "Part 3: text/plain") == ["Subject: Café", "| Pay"]
  expect section(report, "Outline") == [
    "1 multipart/mixed",
    "  2 {media_type}{mark}",
    "    3 text/plain, 3 bytes",
    "  4 text/plain, 3 bytes",
  ]
}

test "the readable parts of bounces and of abuse reports are shown" {
  media_type = each("text/rfc822-headers", "message/feedback-report", "message/delivery-status")
  report = report_on("Content-Type: {media_type}\n\nSource-IP: 192.0.2.1")
  expect section(report, "Part 1: {media_type}") == ["| Source-IP: 192[.]0[.]2[.]1"]
}

test "a multipart with an unclear header passes that on to its text" {
  inner = multipart("a", [multipart("b", ["\r\nSECRET"])])
  expect outline_of(inner.replace("=\"a\"\r\n", "=a\r\nContent-Type: image/png\r\n"))[2]
    == "    3 text/plain, 6 bytes [withheld: unclear header]"
}

test "a file in a data URL is withheld behind another scheme, and in plain text" {
  message = each(
    "Content-Type: text/html\n\n<a href='view-source:data:,a U0VDUkVU'>Bill</a>",
    "\n[data:image/png;base64,U0VDUkVU]",
  )
  expect not report_on(message).contains("U0VDUkVU")
}

test "a report depends on nothing in a data URL's file but its size" (noise: List<u8>) {
  page = "Content-Type: text/html\n\n"
  (before, after) = each(
    ("\nSee ", " "),
    ("\nBill <", ">\n"),
    ("\n<img src=\"", "\">"),
    ("Subject: ", "\n\n"),
    ("{page}[", "]"),
    ("{page}<a href='jar:view-source:", "'>"),
    ("{page}<a href='//a.example/?u=", "'></a> "),
    ("{page}<p style='background: url(", ")'>"),
    ("{page}<script>go('", "')</script>"),
  )
  (start, file) = each(
    ("data:image/png;base64,", codec.base64(concat([noise, "SECRET"]))),
    (
      "DATA:image/svg+xml;charset=utf-8,",
      concat(["http://secret.example/", noise]).percent_encode(),
    ),
  )
  report = report_on("{before}{start}{file}{after}evil.example")
  expect report == report_on("{before}{start}{"A".repeat(file.size)}{after}evil.example")
  expect section(report, "Hosts").has("evil[.]example")
}
