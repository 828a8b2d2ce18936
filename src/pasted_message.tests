import codec
import ./mail { html_header, link_note, mixed_header, multipart, report_on, section, text_of }

const plain = "Content-Type: text/plain; charset=utf-8\n\n"

const base64_header =
  "From: x@spam.example\nContent-Type: text/html\nContent-Transfer-Encoding: base64"

const wrapped_link = html_header
  + "\nContent-Transfer-Encoding: quoted-printable\n\n"
  + "<a href=3D\"http://evil-si=\nte.example\">bank.example</a>"

const wrapped_link_note = link_note("bank.example", "evil-site.example")

const folded_mixed_header = mixed_header.replace("; ", ";\n ")

fn complaint(text: Str) -> Text { report_on(plain + text) }

// The lines that stand for bodies.
fn unwrapped(report: Str) -> List<Text> {
  text_of(report).filter_map(
    line => line.strip_prefix("! Unwrapped below (pasted message): ").map(count => "{count}")
  )
}

test "a pasted Base64 message is unwrapped below its text" {
  body = "PGEgaHJlZj0iaHR0cDovL2V2aWwuZXhh\nbXBsZSI+YmFuay5leGFtcGxlPC9hPg=="
  text = "Is this real?\n\n{base64_header}\n\n{body}\n\nThanks, Ann"
  expect report_on(plain + text, each(1, 1000)) == """
    == Part 1: text/plain ==
    | Is this real?
    |
    | From: x[@]spam[.]example
    | Content-Type: text/html
    | Content-Transfer-Encoding: base64
    |
    ! Unwrapped below (pasted message): 2 lines
    |
    | Thanks, Ann

    == Part 2: text/html ==
    From: x[@]spam[.]example
    | bank[.]example <http[:]//evil[.]example>
    ! Misleading link: names bank[.]example, but leads to evil[.]example

    == Outline ==
    1 text/plain, 173 bytes [pasted message]
      2 text/html, 46 bytes [misleading links]

    == Hosts ==
    spam[.]example
    bank[.]example
    evil[.]example

    == End ==

    """
}

test "a header is any unbroken run of fields that has From and Content-Type" {
  before = each("", "See this:\n", "From x Mon 10:00\n", "Subject: a\n\n", "http://a.example\n")
  fields = each(
    "From: x\nContent-Type: text/html",
    "CONTENT-TYPE:\n\ttext/html\nX.Odd/Name: 1\nfrom : x",
    "From: x\nDKIM-Signature: b=\n {"AB+/".repeat(18)}\n QQ==\nContent-Type: text/html",
  )
  blank = each("", " \t", "\u{a0}\u{200b}")
  text = "{before}Content-Transfer-Encoding: base64\n{fields}\n{blank}\nUGF5"
  report = complaint(text.replace("\n", each("\n", "\r\n")))
  expect unwrapped(report) == ["1 line"]
  expect section(report, "Part 2: text/html") == ["From: x", "| Pay"]
}

test "fields that aren't such a run aren't a header" {
  fields = each(
    "Sender: x\nContent-Type: text/html",
    "From: x\nContent-Typed: text/html",
    "From: x\n\nContent-Type: text/html",
    "From: x\nand\nContent-Type: text/html",
    "From: x\nhttp://a.example\nContent-Type: text/html",
    "From: x\n>To: y\nContent-Type: text/html",
    "To: y\n From: x\nContent-Type: text/html",
    "From: x\nContent-Type: text/html\nand so on",
  )
  expect unwrapped(complaint("{fields}\nContent-Transfer-Encoding: base64\n\nUGF5")) == []
}

test "a header that announces a file, or lies inside one, isn't unwrapped" {
  before = each(
    "Content-Disposition: attachment\n",
    "Content-Type: text/html;\n name=a.html\n",
    "> Content-Type: text/csv\n",
    "Content-Type: text/csv\n\n",
    "begin 644 a.eml\n",
    "'data:a/b,\n",
  )
  report = complaint("{before}{base64_header}\n\n{codec.base64("SECRET")}")
  expect section(report, "Outline").size == 1
  expect not report.contains("SECRET") and not report.contains("U0VDUkVU")
}

test "a Base64 body is just the lines of it that come straight after the header" {
  expect unwrapped(complaint("{base64_header}\n\nUGF5 \nUGF5\nThank you\nUGF5")) == ["2 lines"]
  expect unwrapped(complaint("{base64_header}\n\n{each("", "\nUGF5", "Thank you")}")) == []
}

test "long lines of Base64 in a body give the text no other note or mark" {
  report = complaint("{base64_header}\n\n{"{codec.base64("Pay".repeat(19))}\n".repeat(2)}")
  expect text_of(report)[3..] == ["|", "! Unwrapped below (pasted message): 2 lines"]
  expect section(report, "Outline")[0].ends_with(" bytes [pasted message]")
}

test "only the plain text that's shown is searched, after it's decoded" {
  source = "{base64_header}\n\nUGF5"
  report = report_on(multipart("b", [
    "Content-Transfer-Encoding: base64\n\n{codec.base64(source)}",
    "Content-Type: text/html\n\n<pre>\n{source}",
    "Content-Type: text/rfc822-headers\n\n{source}",
    "Content-Disposition: attachment\n\n{source}",
  ]))
  expect section(report, "Outline") == [
    "1 multipart/mixed",
    "  2 text/plain, 84 bytes [pasted message]",
    "    3 text/html, 3 bytes",
    "  4 text/html, 90 bytes [pasted data withheld]",
    "  5 text/rfc822-headers, 84 bytes [pasted data withheld]",
    "  6 text/plain, 84 bytes [withheld: attachment]",
  ]
}

test "a pasted link that quoted-printable splits is noted, and gives no false hosts" {
  report = complaint(wrapped_link)
  expect section(report, "Part 2: text/html").has(wrapped_link_note)
  expect section(report, "Hosts") == ["spam[.]example", "bank[.]example", "evil-site[.]example"]
}

test "a body ends where a file is announced" {
  report = complaint("{html_header}\n\n<b>Pay</b>\nContent-Type: text/csv\n\nSECRET")
  expect text_of(report)[3..] == [
    "! Unwrapped below (pasted message): 1 line",
    "| Content-Type: text/csv",
    "|",
    "! Withheld (pasted file or encoded data): 1 line",
  ]
  expect section(report, "Outline")[0].ends_with(" [pasted message] [pasted data withheld]")
  expect section(report, "Part 2: text/html") == ["From: x[@]spam[.]example", "| Pay"]
}

test "all of a file's announcement stays in the text, and the file is withheld as it is alone" {
  file = each(
    "Content-ID: <a>\n (b)\nContent-Type: text/plain;\n name=a.txt\n\nSECRET",
    "Content-Transfer-Encoding: base64\nContent-Type:\napplication/pdf\n\nSECRET",
    "Content-Type: text/plain;\ncharset=utf-8;\nname=a.txt\nSECRET",
    "> X-Mailer: a\n> Content-Disposition:\n>  attachment\n>\n> SECRET",
    "\u{200b}Content-Type: text/csv\n\nSECRET",
    "From: y\nContent-Type: text/csv\n\nSECRET",
    "begin 644 a\nSECRET\nend\nThank you",
    "begin-base64 644 a\nSECRET\n====\nThank you",
  )
  text = "{html_header}\n\n  color: red;\n  <b>Pay</b>\n{file}"
  report = complaint(text.replace("\n", each("\n", "\r\n")))
  expect text_of(report)[3..]
    == ["! Unwrapped below (pasted message): 2 lines"] + text_of(complaint(file))
  expect not report.contains("SECRET")
}

test "a file after a body ends at the boundary above its header, and the search goes on" {
  file = "--b\nContent-Type: text/csv\n\n--a\nSECRET\n--b--"
  report = complaint("--a\n{html_header}\n\nPay\n{file}\n{wrapped_link}")
  expect unwrapped(report) == ["2 lines", "2 lines"]
  expect not report.contains("SECRET")
}

test "a body keeps its own line ends and spaces, but not the blank lines after it" {
  report = complaint("{html_header}\r\n\r\n\r\na\rb\nc \r\n{each("", " \r\n\u{a0}\n\n")}")
  expect unwrapped(report) == ["4 lines"]
  expect section(report, "Outline")[1] == "  2 text/html, 8 bytes"
}

test "a header with no body stays in the text, and ends the body before it" {
  report = complaint("{html_header}\n\nPay\n{html_header}\n\n\n{wrapped_link}")
  expect unwrapped(report) == ["1 line", "2 lines"]
  expect text_of(report).count(line => line.starts_with("| From: ")) == 3
}

test "a pasted message that's too deep is withheld and marked" {
  report = report_on("{"Content-Type: message/rfc822\n\n".repeat(31)}{plain}{wrapped_link}")
  expect section(report, "Part 32: text/plain").last()
    == "! Unwrapped below (pasted message): 2 lines"
  expect section(report, "Part 33: text/html") == [
    "! Withheld (nested too deeply): 51 bytes, SHA-256 "
      + "8d80bd248162009219c5ba5fca09d2177458a987936d49741f92d167dd054eac",
  ]
  expect section(report, "Outline")[32].ends_with("[withheld: nested too deeply]")
  expect section(report, "Hosts") == ["spam[.]example"]
}

test "pasted parts count toward the limit on parts" {
  set_time_limit(120s)
  (count, ending) = each((49_999, "End"), (50_000, "Stopped: more than 50000 parts"))
  report = complaint("From: x\nContent-Type: text/plain\n\nPay\n".repeat(count))
  expect section(report, "Outline").size == 50_000
  expect report.ends_with("== {ending} ==\n")
}

test "text with no pasted message is reported like text that isn't searched" {
  text = each(
    "From: x@spam.example\nSubject: Hi\n\nPay now",
    "From: x@spam.example\nContent-Type: multipart/mixed; boundary=b\n\nPlease stop this",
    "From: x@spam.example\nContent-Type: text/csv\n\nSECRET",
    wrapped_link.lines().map(line => "> {line}").join("\n"),
    wrapped_link.lines().map(line => " {line}").join("\n"),
    "",
  )
  report = complaint(text)
  expect report == unsearched(text)
  expect section(report, "Outline").size == 1 and not report.contains("SECRET")
}

fn unsearched(text: Str) -> Text {
  report_on("Content-Type: text/rfc822-headers; charset=utf-8\n\n{text}")
    .replace("text/rfc822-headers", "text/plain")
}

test "a pasted charset applies only to encoded text" {
  first = "From: x@one.example\nContent-Type: text/html; charset=iso-8859-1\n\n<b>café</b>"
  second = "From: x@two.example\nContent-Type: text/plain; charset=iso-8859-1\n"
    + "Content-Transfer-Encoding: quoted-printable\n\ncaf=E9"
  report = complaint("{first}\n\n{second}")
  expect unwrapped(report) == ["1 line", "1 line"]
  expect section(report, "Part 2: text/html") == ["From: x[@]one[.]example", "| café"]
  expect section(report, "Part 3: text/plain") == ["From: x[@]two[.]example", "| café"]
  expect section(report, "Outline") == [
    "1 text/plain, 195 bytes [pasted message]",
    "  2 text/html, 12 bytes",
    "  3 text/plain, 4 bytes",
  ]
}

test "unencoded fields and text are read as they were pasted, and measured in UTF-8" {
  charset = each("", "; charset=koi8-r", "; charset=utf-16", "; charset=utf-7")
  page = "<meta charset=3Dkoi8-r><meta charset=koi8-r>caf=E9 +AC4-"
  report = report_on(
    "Content-Type: text/plain; charset=iso-8859-1\nContent-Transfer-Encoding: quoted-printable\n\n"
      + "From: Ren=E9\nContent-Type: text/html{charset}\nContent-Transfer-Encoding: 8bit\n\n{page}"
  )
  expect section(report, "Part 2: text/html") == ["From: René", "| café +AC4-"]
  expect section(report, "Outline")[1] == "  2 text/html, 53 bytes"
}

test "the fields of an encoded pasted message are read as they were pasted too" {
  fields = "From: René\nSubject: =?iso-8859-1?Q?caf=E9?=\nContent-Type: text/plain; charset=koi8-r"
  expect section(
    complaint("{fields}\nContent-Transfer-Encoding: base64\n\nxME="),
    "Part 2: text/plain",
  ) == ["From: René", "Subject: café", "| да"]
}

test "a message that's forwarded in a pasted one keeps its charset only if it's encoded" {
  inner = "Content-Type: text/plain; charset=iso-8859-1\n\ncaf"
  (encoding, body) = each(
    ("8bit", "Subject: café\n{inner}é"),
    ("base64", codec.base64(concat(["Subject: caf", [0xe9], "\n", inner, [0xe9]]))),
  )
  report = complaint(
    "From: x\nContent-Type: message/rfc822\nContent-Transfer-Encoding: {encoding}\n\n{body}"
  )
  expect section(report, "Part 3: text/plain") == ["Subject: café", "| café"]
}

test "a pasted multipart's body is its first boundary line through its closing one" {
  parts = "--b\n\nPay now\n--b\nContent-Type: text/csv\n\nSECRET\n--b--"
  report = complaint("{folded_mixed_header}\n\nThis is MIME\n{parts}\nThanks")
  expect text_of(report)[4..]
    == ["| This is MIME", "! Unwrapped below (pasted message): 8 lines", "| Thanks"]
  expect section(report, "Part 3: text/plain") == ["| Pay now"]
  expect section(report, "Part 4: text/csv") == [
    "! Withheld (attachment): 6 bytes, SHA-256 "
      + "0917b13a9091915d54b6336f45909539cce452b3661b21f386418a257883b30a",
  ]
  expect section(report, "Outline") == [
    "1 text/plain, 138 bytes [pasted message]",
    "  2 multipart/mixed",
    "    3 text/plain, 7 bytes",
    "    4 text/csv, 6 bytes [withheld: attachment]",
  ]
}

test "a pasted message may hold another" {
  header = "From: ann@customer.example\nContent-Type: multipart/mixed; boundary=b"
  report = complaint("{header}\n\n--b\n\n{wrapped_link}\n--b--")
  expect text_of(report).last() == "! Unwrapped below (pasted message): 9 lines"
  expect section(report, "Part 4: text/html").has(wrapped_link_note)
  expect section(report, "Outline") == [
    "1 text/plain, 226 bytes [pasted message]",
    "  2 multipart/mixed",
    "    3 text/plain, 145 bytes [pasted message]",
    "      4 text/html, 51 bytes [misleading links]",
  ]
}

test "a multipart that isn't closed goes to the text's last line that isn't blank" {
  (rest, count) = each(("", "1 line"), ("\n\nPay\n--b\n\nThanks", "6 lines"))
  report = complaint("{folded_mixed_header}\n\n--b{rest}{each("", "\n", "\n\n\u{a0}\n")}")
  expect unwrapped(report) == [count]
  expect section(report, "Outline")[1] == "  2 multipart/mixed [no closing boundary]"
}

test "a multipart isn't closed by a line in a file that only looks like its end" {
  line = each("--b--x", " --b--", "x\r--b--", "--b--\rx", "--b--\u{a0}", "--b--{" ".repeat(1000)}")
  parts = "--b\nContent-Type: text/csv\n\n{line}\nSECRET\n--b--{" ".repeat(each(0, 999))}"
  report = complaint("{folded_mixed_header}\n\n{parts}\nThanks")
  expect not report.contains("SECRET") and text_of(report).last() == "| Thanks"
  expect section(report, "Outline")[1] == "  2 multipart/mixed"
}

test "a boundary is read as it is in an attached message" {
  (parameter, name) = each(
    ("\"a b \"", "a b"),
    ("\"=?utf-8?Q?b?=\"", "=?utf-8?Q?b?="),
    ("a:b (c)", "a:b"),
    ("é", "é"),
  )
  header = "From: x\nContent-Type: multipart/mixed; charset=koi8-r; boundary={parameter}"
  encoding = each("", "Content-Transfer-Encoding: base64\n")
  part = "Content-Type: text/plain; charset=koi8-r\n\ncafé"
  report = complaint("{encoding}{header}\n\n--{name} \r\n{part}\n--{name}--")
  expect section(report, "Part 3: text/plain") == ["| café"]
}

test "a file that isn't ended inside a multipart doesn't take the text after it" {
  file =
    each("Content-Type: text/csv\n\n--c\nTo: SECRET", "\nbegin 644 a\nSECRET", "\n'data:a/b,SECRET")
  report = complaint("{folded_mixed_header}\n\n--b\n{file}\n--b--\nThanks")
  expect text_of(report)[5..] == ["| Thanks"] and not report.contains("SECRET")
  expect section(report, "Outline")[0].ends_with(" bytes [pasted message]")
}

test "the search goes on after a multipart, or after its header if it has no body" {
  body = each("", "--bb\n", "--b\n\nPay\n--b--\n")
  report = complaint("--b\n\n{folded_mixed_header}\n\n{body}{wrapped_link}")
  expect unwrapped(report)
    == if body.contains("Pay") { ["4 lines", "2 lines"] } else { ["2 lines"] }
}

test "the lines before a multipart's first boundary stay in the text, without their files" {
  before = each("Content-Type: text/csv\n\nSECRET", "{html_header}\n\nHello")
  report = complaint("{folded_mixed_header}\n\n{before}\n--b\n\nPay\n--b--\nThanks")
  expect text_of(report)[4..]
    == text_of(unsearched(before)) + ["! Unwrapped below (pasted message): 4 lines", "| Thanks"]
}

test "a boundary that's inside a file with an end of its own begins no body" {
  start = each("--z\nContent-Type: text/csv\n", "begin 644 a", "Content-Type: a/b\nTo: 'data:a/b,")
  text = "{folded_mixed_header}\n\n{start}\n--b\n\nSECRET\n--b--\nSECRET\nend\n--z--\nThanks"
  expect complaint(text) == unsearched(text) and not complaint(text).contains("SECRET")
}

test "Base64 that's pasted after a page's last tag ends its body" {
  file = "{codec.base64("SECRET".repeat(9))}\n{codec.base64("SECRET".repeat(9))}\nU0VDUkVU"
  after = each("", "\nReturn-Path: <>\n{wrapped_link}", "\nContent-ID: <a>\nContent-Type: text/csv")
  margin = each("", "> ")
  rest = "\n{file}\n\nAnn <ann@a.example> <http://a.example>".replace("\n", "\n{margin}")
  report = complaint("{html_header}\n\n<b>Pay</b>{rest}{after}")
  expect text_of(report)[3..5] == [
    "! Unwrapped below (pasted message): 1 line",
    "! Withheld (pasted file or encoded data): 3 lines",
  ]
  expect not report.contains("U0VDUkVU")
}

test "Base64 inside a page, or in plain text, is part of its body" {
  lines = "{codec.base64("Pay".repeat(19))}\n".repeat(2)
  (media_type, body, count) = each(
    ("html", "<style>\n\n{lines}</style>", "5 lines"),
    ("html", "<img src=\"data:image/png;base64,\n{lines}QQ==\">", "4 lines"),
    ("plain", "See\n{lines}", "3 lines"),
  )
  report = complaint("From: x\nContent-Type: text/{media_type}\n\n{body}")
  expect text_of(report)[3..] == ["! Unwrapped below (pasted message): {count}"]
}

test "a file that's pasted after an unclosed multipart isn't read as its last part's text" {
  last = each(
    "\nPay",
    "Content-Type: text/html\n\n<b>Pay</b>",
    "Content-Transfer-Encoding: base64\n\nUGF5",
    "Content-Transfer-Encoding: quoted-printable\n\nPay=",
    "Content-Type: message/rfc822\n\nContent-Type: text/html\n\nPay",
    "Content-Type: multipart/mixed; boundary=c\n\n--c\nContent-Type: text/html\n\nPay",
  )
  file = each(
    "Content-Type: text/csv\n\n{"U0VDUkVU ".repeat(3)}",
    "begin 644 a\nU0VDUkVU\nend",
    "\n{folded_mixed_header}z\n\n--bz\nContent-Type: image/png\n\nU0VDUkVU\n--bz--",
  )
  report = complaint("{folded_mixed_header}\n\n--b\n{last}\n{file}")
  expect report.contains("| Pay") and not report.contains("U0VDUkVU")
  expect not report.contains("SECRET") and report.contains("! Withheld (")
}

test "an unclosed multipart takes whatever can be withheld or holds no file" {
  (last, count) = each(
    ("\nPay\nContent-Type: text/csv\n\nSECRET", "6 lines"),
    ("Content-Type: text/html; name=a\n\nContent-Type: text/csv\n\nSECRET", "6 lines"),
    ("Content-Type: text/html\n\nPay\n{html_header}\n\nPay", "8 lines"),
    (
      "Content-Type: text/html\nContent-Transfer-Encoding: base64\n\n{"UGF5".repeat(19)}",
      "5 lines",
    ),
  )
  report = complaint("{folded_mixed_header}\n\n--b\n{last}")
  expect text_of(report)[4..] == ["! Unwrapped below (pasted message): {count}"]
  expect not report.contains("SECRET")
}

test "an unclosed multipart whose last part is Base64 text ends with its lines of Base64" {
  (after, shown) = each(
    ("Thanks, Ann", "| Thanks, Ann"),
    ("U0VDUkVU".repeat(12), "! Withheld (pasted file or encoded data): 1 line"),
  )
  text = "From: x@spam.example\nContent-Type: multipart/mixed; boundary=b\n\n"
    + "--b\nContent-Transfer-Encoding: base64\n\nUGF5\n\n{after}"
  report = report_on("Content-Type: text/plain\n\n{text}".replace("\n", each("\n", "\r\n")))
  expect text_of(report)[3..] == ["! Unwrapped below (pasted message): 4 lines", "|", shown]
  expect section(report, "Part 3: text/plain") == ["| Pay"]
  expect section(report, "Outline")[1] == "  2 multipart/mixed [no closing boundary]"
}

test "that holds for any Base64 that would be shown, and the search goes on after it" {
  encoding = "Content-Transfer-Encoding: base64"
  (last, count) = each(
    ("Content-Type: text/html\n{encoding}\n\nUGF5 \nIG5vdw==", "6 lines"),
    ("Content-Type: message/rfc822\n{encoding}\n\n{codec.base64("To: a\n\nPay")}", "5 lines"),
    ("Content-Type: multipart/mixed; boundary=c\n\n--c\n{encoding}\n\nUGF5", "7 lines"),
    ("{encoding}\nUGF5", "3 lines"),
    ("{encoding}\n", "2 lines"),
  )
  after = "Thank you\n{"U0VDUkVU".repeat(12)}\n\n{wrapped_link}"
  report = complaint("{folded_mixed_header}\n\n--b\n{last}\n{each("", "\n")}{after}")
  expect unwrapped(report) == [count, "2 lines"] and text_of(report).has("| Thank you")
  expect not report.contains("SECRET") and report.contains(wrapped_link_note)
}

test "an unclosed multipart's last part is found however far away it is" {
  encoded = "Content-Transfer-Encoding: base64\n\nUGF5\n"
  gap = "{"Content-ID: <a>\n".repeat(each(0, 3, 1000))}"
  inner = "Content-Type: multipart/mixed; boundary=c\n\n"
  (first, dashed_line) = each((encoded, "--b"), (inner, "--c"), ("{inner}--c\n{encoded}", "--c"))
  last = "{dashed_line}\nContent-Transfer-Encoding: base64\n\nTGFzdA=="
  report = complaint("{folded_mixed_header}\n\n--b\n{first}{gap}{last}\n\nThanks\n{wrapped_link}")
  expect text_of(report)[5..7] == ["|", "| Thanks"] and report.contains("\n| Last\n")
}

// Pastes a message in quoted-printable text, escaped so that only the level below finds it.
fn nested(message: Str, charset: Str) -> Text {
  "From: x\nContent-Type: text/plain; charset={charset}\n"
    + "Content-Transfer-Encoding: quoted-printable\n\n"
    + message.replace("=", "=3D").replace("From:", "From=3A")
}

test "messages that are pasted in each other are unwrapped down to the limit on depth" {
  depth = each(32, 33, 40)
  var text = "{html_header}\n\nPay"
  for _ in 2..depth { text = nested(text, "utf-8") }
  report = complaint(text)
  outline = section(report, "Outline")
  expect outline.size == min(depth, 33)
  expect report.contains("| Pay") == (depth == 32)
  expect outline[outline.size - 1].ends_with("[withheld: nested too deeply]") == (depth > 32)
}

test "text that each level's charset doubles is cut short, and other messages aren't" {
  var bomb = "é"
  for _ in 0..30 { bomb = nested(bomb, "iso-8859-1") }
  long = "{html_header}\n\n{"é".repeat(100_000)}"
  report = complaint("{long}\n{"{bomb}\n".repeat(20)}{long}")
  expect report.contains("! The rest is too long to show\n") and report.size < 1_000_000
  outline = section(report, "Outline")
  expect outline[1] == "  2 text/html, 200,000 bytes"
  expect outline[outline.size - 1].ends_with(" text/html, 200,000 bytes")
}

test "a complainer's words after encoded text are read in its charset, and aren't cut" {
  report = complaint(nested("Pay\n\nGrüße", "iso-8859-1"))
  expect section(report, "Part 2: text/plain") == ["From: x", "| Pay", "|", "| GrÃ¼ÃŸe"]
}

test "a file is found paragraphs into a plain body, however it's announced" {
  file = each(
    "CONTENT-TYPE: text/csv\n\nSECRET",
    "Con\u{200b}tent-Type: text/csv\n\nSECRET",
    "Content-Type: text/plain;\n charset=utf-8;\n name=a\n\nSECRET",
    "begin 644 a\nSECRET\nend",
  )
  report = complaint("{nested("Pay\n\nnow", "utf-8")}\n\n{file}")
  expect text_of(report)[4..]
    == ["! Unwrapped below (pasted message): 3 lines", "|"] + text_of(complaint(file))
}

// Pieces that make up a text when they come in any order. Each file takes all that's in its piece.
table Fragment | text: Str {
  words        | "Pay now\n"
  blank        | "\n"
  tag          | "<b>Pay</b>\n"
  field        | "Note: a\n"
  page         | "From: x\nContent-Type: text/html\n\n"
  encoded      | "From: x\nContent-Type: text/plain\nContent-Transfer-Encoding: quoted-printable\n\n"
  base64       | "From: x\nContent-Type: text/html\nContent-Transfer-Encoding: base64\n\nUGF5\n"
  parts        | "\nFrom: x\nContent-Type: multipart/mixed; boundary=b\n\n--b\n\nPay\n--b--\n"
  file_part    | "\nFrom: x\nContent-Type: multipart/mixed; boundary=c\n\n--c\nContent-Type: a/b\n\nSECRET\n--c--\n"
  unclosed     | "\nFrom: x\nContent-Type: multipart/mixed; boundary=d#\n\n--d#\nContent-Type: text/html\n\n"
  file         | "--e\nContent-Type: text/csv\n\nSECRET\nFrom: SECRET\nContent-Type: text/html\n\nSECRET\n--e--\n"
  uuencoded    | "begin 644 a\nSECRET\nend\n"
}

test "no file is shown, whatever messages are pasted around it" (fragments: List<Fragment>) {
  // Two multiparts with one boundary would be one message, with any file between them in its HTML.
  var text = ""
  for index, fragment in fragments { text.add(fragment.text.replace("#", "{index}")) }
  report = complaint(text.replace("\n", each("\n", "\r\n")))
  expect not report.contains("SECRET") and report.ends_with("== End ==\n")

  // Each note in the text has a message one level below it.
  expect unwrapped(report).size
    == section(report, "Outline").count(line => line.bytes is [' ', ' ', '0'..='9', ..])
}

test "any text gets a whole report after a pasted header" (text: Text) {
  header = each(html_header, base64_header, folded_mixed_header, "{folded_mixed_header}\n\n--b")
  expect complaint("{text}\n{header}\n\n{text}\nContent-Type: a/b").ends_with("== End ==\n")
}

test "a pasted charset may add 65,536 characters, and no more" {
  shown = "| {"Ã©".repeat(65_536)}"
  whole = complaint(nested("é".repeat(65_536), "iso-8859-1"))
  expect section(whole, "Part 2: text/plain") == ["From: x", shown]
  expect section(whole, "Outline")[1] == "  2 text/plain, 131,072 bytes"
  cut = complaint(nested("é".repeat(65_537), "iso-8859-1"))
  expect section(cut, "Part 2: text/plain")
    == ["From: x", "{shown}Ã", "! The rest is too long to show"]
  expect section(cut, "Outline")[1] == "  2 text/plain, 131,074 bytes [cut short]"
}
