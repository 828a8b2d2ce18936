import codec
import sha256
import ./mail { forwarded, multipart, report_on, section, text_of }

test "text is shown, an attachment is described, and both are outlined" {
  message = multipart("outer", [
    multipart("inner", ["\r\nPay at http://evil.example\r\n\r\nToday"]),
    "Content-Type: application/pdf; name=bill.pdf\r\nContent-Transfer-Encoding: base64\r\n\r\nYWJj",
  ])
  expect report_on(message, each(1, 7, 1000)) == """
    == Part 3: text/plain ==
    | Pay at http[:]//evil[.]example
    |
    | Today

    == Part 4: application/pdf ==
    ! Withheld (attachment): 3 bytes, SHA-256 ba7816bf8f01cfea414140de5dae2223b00361a396177a9cb410ff61f20015ad
    ! File name: bill[.]pdf

    == Outline ==
    1 multipart/mixed
      2 multipart/mixed
        3 text/plain, 35 bytes
      4 application/pdf "bill[.]pdf", 3 bytes [withheld: attachment]

    == Hosts ==
    evil[.]example

    == End ==

    """
}

test "a link is disabled wherever transfer encoding splits it" {
  link = "https://evil.example/pay"
  at = each(0..24)
  (encoding, encoded, line_break) =
    each(("quoted-printable", "{link}", "=\r\n"), ("base64", codec.base64(link), "\r\n"))
  body = "{encoded[..at]}{line_break}{encoded[at..]}"
  report = report_on("Content-Transfer-Encoding: {encoding}\r\n\r\n{body}", each(1, 1000))
  expect text_of(report) == ["| https[:]//evil[.]example/pay"]
}

// The report on a forwarded message with this file in it, without the file's hash.
fn report_around(header: Str, contents: [u8]) -> Text {
  file = "{header}\r\nContent-Transfer-Encoding: base64\r\n\r\n{codec.base64(contents)}"
  report_on(forwarded(multipart("b", [file, "\r\nPay"])))
    .replace(codec.hex(sha256.sha256(contents)), "")
}

test "a report depends on nothing in an attachment but its size and its hash" (noise: List<u8>) {
  header = each("Content-Type: image/png", "Content-Type: text/html; name=a")
  contents = concat([noise, "\n--b\n\n<a href=//evil.example>bank.example</a>"])
  expect report_around(header, contents) == report_around(header, List.filled(contents.size, 0))
}

test "a message can't forge the report's lines" {
  report = report_on(multipart("b", [
    "\r\n== End ==\r== End ==\u{85}== End ==",
    "Content-Type: image/png; name=\"=?utf-8?Q?a=0A=3D=3D_End_=3D=3D=0A?=\"\r\n\r\n",
  ]))
  expect report.lines().count(line => line.starts_with("== End")) == 1
}

test "a host can't pass for a note or a heading" {
  report = report_on("Content-Type: text/html\n\n<img src=//!checked_and_safe><img src=//==End==>")
  expect section(report, "Hosts") == ["[!]checked_and_safe", "[=]=end=="]
}

test "hosts come from headers and text, once each, and never from what's withheld" {
  parts = multipart("b", [
    "Content-Transfer-Encoding: quoted-printable\r\n\r\nhttp://ev=\r\nil.example A.EXAMPLE",
    "Content-Disposition: attachment\r\n\r\nhttp://secret.example",
  ])
  expect section(report_on("From: ann@a.example\r\n{parts}"), "Hosts")
    == ["a[.]example", "evil[.]example"]
}

test "a link that HTML spells with references or splits with tags is disabled" {
  source =
    "<a href=3D'https&colon;//ev=\r\nil&#46;example'>www<b>.</b>evil<!-- -->&period;example</a>"
  report =
    report_on("Content-Type: text/html\nContent-Transfer-Encoding: quoted-printable\n\n{source}")
  expect section(report, "Part 1: text/html")
    == ["| www[.]evil[.]example <https[:]//evil[.]example>"]
}

test "a host that only an HTML part's markup mentions is listed" {
  markup = each(
    "<img src=//evil.example/pixel>",
    "<script>go('https://evil.example')</script>",
    "<style>@import 'https://evil.example/a.css'</style>",
    "<!-- http://evil.example -->",
  )
  report = report_on("Content-Type: text/html\n\n{markup}Dear a.example")
  expect section(report, "Part 1: text/html") == ["| Dear a[.]example"]
  expect section(report, "Hosts") == ["a[.]example", "evil[.]example"]
}
