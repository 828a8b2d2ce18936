import codec
import ./mail { multipart, report_on, section }

const plain = "Content-Type: text/plain; charset=utf-8\n\n"

const base64_header =
  "From: x@spam.example\nContent-Type: text/html\nContent-Transfer-Encoding: base64"

fn complaint(text: Str) -> Text { report_on(plain + text) }

fn text_of(report: Str) -> List<Text> { section(report, "Part 1: text/plain") }

// The lines that stand for bodies.
fn unwrapped(report: Str) -> List<Text> {
  text_of(report).filter_map(
    line => line.strip_prefix("! Unwrapped below (pasted message): ").map(count => "{count}")
  )
}

test "a pasted Base64 message is unwrapped below its text" {
  body = "PGEgaHJlZj0iaHR0cDovL2V2aWwuZXhh\nbXBsZSI+YmFuay5leGFtcGxlPC9hPg=="
  text = "Is this real?\n\n{base64_header}\n\n{body}\n\nThanks, Ann"
  expect report_on(plain + text, each(1, 1000)) == """
    == Part 1: text/plain ==
    | Is this real?
    |
    | From: x[@]spam[.]example
    | Content-Type: text/html
    | Content-Transfer-Encoding: base64
    |
    ! Unwrapped below (pasted message): 2 lines
    |
    | Thanks, Ann

    == Part 2: text/html ==
    From: x[@]spam[.]example
    | bank[.]example <http[:]//evil[.]example>
    ! Misleading link: names bank[.]example, but leads to evil[.]example

    == Outline ==
    1 text/plain, 173 bytes [pasted message]
      2 text/html, 46 bytes [misleading links]

    == Hosts ==
    spam[.]example
    bank[.]example
    evil[.]example

    == End ==

    """
}

test "a header is any unbroken run of fields that has From and Content-Type" {
  before = each("", "See this:\n", "From x Mon 10:00\n", "Subject: a\n\n", "http://a.example\n")
  fields = each(
    "From: x\nContent-Type: text/html",
    "CONTENT-TYPE:\n\ttext/html\nX.Odd/Name: 1\nfrom : x",
    "From: x\nDKIM-Signature: b=\n {"AB+/".repeat(18)}\n QQ==\nContent-Type: text/html",
  )
  blank = each("", " \t", "\u{a0}\u{200b}")
  text = "{before}Content-Transfer-Encoding: base64\n{fields}\n{blank}\nUGF5"
  report = complaint(text.replace("\n", each("\n", "\r\n")))
  expect unwrapped(report) == ["1 line"]
  expect section(report, "Part 2: text/html") == ["From: x", "| Pay"]
}

test "fields that aren't such a run aren't a header" {
  fields = each(
    "Sender: x\nContent-Type: text/html",
    "From: x\nContent-Typed: text/html",
    "From: x\n\nContent-Type: text/html",
    "From: x\nand\nContent-Type: text/html",
    "From: x\nhttp://a.example\nContent-Type: text/html",
    "From: x\n>To: y\nContent-Type: text/html",
    "To: y\n From: x\nContent-Type: text/html",
    "From: x\nContent-Type: text/html\nand so on",
  )
  expect unwrapped(complaint("{fields}\nContent-Transfer-Encoding: base64\n\nUGF5")) == []
}

test "a header that announces a file, or lies inside one, isn't unwrapped" {
  before = each(
    "Content-Disposition: attachment\n",
    "Content-Type: text/html;\n name=a.html\n",
    "> Content-Type: text/csv\n",
    "Content-Type: text/csv\n\n",
    "begin 644 a.eml\n",
    "'data:a/b,\n",
  )
  report = complaint("{before}{base64_header}\n\n{codec.base64("SECRET")}")
  expect section(report, "Outline").size == 1
  expect not report.contains("SECRET") and not report.contains("U0VDUkVU")
}

test "a Base64 body is just the lines of it that come straight after the header" {
  expect unwrapped(complaint("{base64_header}\n\nUGF5 \nUGF5\nThank you\nUGF5")) == ["2 lines"]
  expect unwrapped(complaint("{base64_header}\n\n{each("", "\nUGF5", "Thank you")}")) == []
}

test "long lines of Base64 in a body give the text no other note or mark" {
  report = complaint("{base64_header}\n\n{"{codec.base64("Pay".repeat(19))}\n".repeat(2)}")
  expect text_of(report)[3..] == ["|", "! Unwrapped below (pasted message): 2 lines"]
  expect section(report, "Outline")[0].ends_with(" bytes [pasted message]")
}

test "only the plain text that's shown is searched, after it's decoded" {
  source = "{base64_header}\n\nUGF5"
  report = report_on(multipart("b", [
    "Content-Transfer-Encoding: base64\n\n{codec.base64(source)}",
    "Content-Type: text/html\n\n<pre>\n{source}",
    "Content-Type: text/rfc822-headers\n\n{source}",
    "Content-Disposition: attachment\n\n{source}",
  ]))
  expect section(report, "Outline") == [
    "1 multipart/mixed",
    "  2 text/plain, 84 bytes [pasted message]",
    "    3 text/html, 3 bytes",
    "  4 text/html, 90 bytes [pasted data withheld]",
    "  5 text/rfc822-headers, 84 bytes [pasted data withheld]",
    "  6 text/plain, 84 bytes [withheld: attachment]",
  ]
}
