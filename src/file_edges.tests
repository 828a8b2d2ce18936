import codec
import ./mail {
  LineEnd, flowed, html_header, mixed_header, report_on, section, shows_file, text_of,
}

const long_line = "U0VDUkVU".repeat(9)
const withheld = "! Withheld (pasted file or encoded data)"

// The report on flowed text, and on the same text in a part that isn't flowed, without the size.
fn flowed_report(text: Str, deletes_space: Bool) -> Text {
  without_size(report_on(flowed(text, deletes_space)))
}

fn fixed_report(text: Str) -> Text {
  without_size(report_on("Content-Type: text/plain\n\n{text}"))
}

fn without_size(report: Str) -> Text {
  (before, after) = report.cut_text("\n1 text/plain, ")
  before + (after?.cut_text(" byte").1 else panic("the outline has the text"))
}

// Breaks a line as a program that sends `delsp=yes` may.
fn wrapped_at(line: Str, at: Int) -> Text {
  "{line[..at]} \n{if line.bytes[at] is ' ' | '>' { " " } else { "" }}{line[at..]}"
}

test "a file isn't joined to the words around it" {
  file = each(
    "Content-Type: text/csv \n\nSECRET",
    "Content-Type: text/csv \nSECRET,1\nSECRET,2",
    "Content-Type: text/csv \nSECRET\n\nSECRET",
    "Content-Type: text/csv\nX-Mailer: a \nSECRET",
    "Content-Type: text/plain;\n  name=a.txt\n\nSECRET",
    "Content-Disposition: form-data \nX-Mailer: a\n\nSECRET",
    "Content-Disposition: attachment; filename=\"a \nSECRET",
    "Content-Transfer-Encoding: base64 \nU0VDUkVU \nThank you",
    "begin 644 a \nSECRET\nend",
    "begin-base64 644 a \nU0VDUkVU \nThank you",
    "{long_line}\n{long_line}\nU0VDUkVU \nThank you",
    "{long_line} \nThank you",
  )
  text = "{each("Here it is.", "Subject: a.", "See a.pdf")} \n{file}"
  quoted = text.lines().map(line => "> {line}").join("\n")
  ending = each(LineEnd.all).text
  report = flowed_report(each(text, quoted).replace("\n", ending), each(false, true))
  expect not shows_file(report) and report.contains(withheld)
  expect report.contains("Thank you") == file.contains("Thank you")
}

test "only the lines at a file's edges stay apart" {
  text = "Is this \nreal? \n{long_line} \nU0VDUkVU \nThank you, \nAnn"
  expect text_of(flowed_report(text, false))
    == ["| Is this real?", "{withheld}: 2 lines", "| Thank you, Ann"]
}

test "what only looks like a file's beginning is joined" {
  line = each("Content-Type: text/html", "Content-Type: image/png", "begin by paying", "Thanks")
  expect flowed_report("It says \n{line}", false) == fixed_report("It says {line}")
}

test "Base64 whose lines end in spaces is still a pasted message's body" {
  text = "From: x\nContent-Type: text/html\nContent-Transfer-Encoding: base64\n\nUGF5 \nIG5vdw=="
  (deletes_space, count) = each((false, "2 lines"), (true, "1 line"))
  report = flowed_report(text, deletes_space)
  expect text_of(report).last() == "! Unwrapped below (pasted message): {count}"
  expect section(report, "Part 2: text/html") == ["From: x", "| Pay now"]
}

test "a line of Base64 is withheld whole, wherever it's wrapped" {
  line = each(long_line, "AB+/".repeat(18))
  expect flowed_report("See\n{wrapped_at(line, each(1..72))}", true) == fixed_report("See\n{line}")
}

test "a file is withheld wherever its header is wrapped" {
  field = each(
    "Content-Type: text/csv",
    "Content-Type: text/plain; name=\"a b.txt\"",
    "Content-Disposition: inline; filename*0=a",
    "Content-Disposition: attachment",
  )
  before = each("", "{mixed_header}\n\n--b\n")
  for at in 1..field.size {
    expect not shows_file(flowed_report("{before}{wrapped_at(field, at)}\n\nSECRET\n--b--", true))
  }
}

test "a pasted attachment's fields and lines are joined" {
  text =
    "{mixed_header}\n\n--b\nContent-Type: text/csv; \nheader=present; name=\"my \nbill.csv\"\n\n"
      + "SECRET, \nSECRET \nSECRET\n--b--"
  report = flowed_report(text, false)
  expect report == fixed_report(text.replace(" \n", " "))
  expect report.contains("3 text/csv \"my bill[.]csv\", 21 bytes [withheld: attachment]")
}

test "a pasted message is unwrapped wherever its lines are wrapped" {
  lines: List<Text> = [
    "From: x@spam.example",
    "Content-Transfer-Encoding: base64",
    "Subject: Your account is locked",
    "Date: Thu, 7 Jan 2027 10:00:00 +0000",
    "Content-Type: text/html; charset=utf-8",
    "",
    codec.base64("<a href=\"http://evil.example\">bank.example</a>"),
  ]
  for index, line in lines {
    for at in 1..line.size {
      wrapped = lines[..index] + [wrapped_at(line, at)] + lines[index + 1..]
      expect flowed_report(wrapped.join("\n"), true) == fixed_report(lines.join("\n"))
    }
  }
}

test "long Base64 that's wrapped in a pasted field is withheld, and its message is unwrapped" {
  report =
    flowed_report("From: x\nX-Token: \n{long_line} \nend.\nContent-Type: text/html\n\nPay", false)
  expect section(report, "Part 2: text/html") == ["From: x", "| Pay"] and not shows_file(report)
}

test "a link is checked as if it were on one line, even where its path looks like Base64" {
  path = "aB/3".repeat(40)
  line = each(
    "At bank.example <https://evil.example/{path}?u=http://b.example>",
    "At bank.example/{path} <https://b.example>",
    "At bank.example <https://{"aB3x".repeat(40)}@b.example>",
  )
  expected = fixed_report("{line}\n\n{long_line}")
  expect section(expected, "Hosts").has("b[.]example") and expected.contains("! Misleading link")
  for width in 2..line.size {
    pieces = line.bytes.chunks(width).map(piece => " {piece.utf8_lossy()}")
    expect flowed_report("{pieces.join(" \n")}\n\n{long_line}", true) == expected
  }
}

test "a data: URL's file is withheld when its lines end in spaces" {
  url = each(
    "data:a/b;base64,U0VDUkVU \nU0VDUkVU \nU0VDUkVU",
    "data:a/b;base64, \n{long_line} \nU0VDUkVU",
    "data:a/b;base64,U0VDUkVU\nU0VDUkVU",
    "data:a/b; \nbase64,U0VDUkVU",
    "data:a/b;base64,U0VDUkVU \ndata:a/b;base64,U0VDUkVU",
    "'data: \na/b,SECRET \nSECRET'",
  )
  report = flowed_report("See:  \n{url} \n- Thank you", each(false, true))
  expect not shows_file(report) and report.contains("Thank you")
}

test "a data: URL is read as one line if that withholds its file" {
  expect flowed_report("See 'data:a/b,SECRET \nSECRET' now", false)
    == fixed_report("See 'data:a/b,SECRET SECRET' now")
  line = "See {each("", "'")}data:a/b;base64,{long_line}{long_line}' now"
  for at in 1..line.size {
    expect not shows_file(flowed_report(wrapped_at(line, at), true))
  }

  expect flowed_report("{line[..40]} \n{line[40..112]} \n{line[112..]}", true) == fixed_report(line)
}

test "a pasted file keeps the boundaries around it" {
  page = each("Content-Type: text/html", "Content-Transfer-Encoding: quoted-printable")
  file = each(
    "Content-ID: <a>\nContent-Type: text/csv\n\nSECRET",
    "Content-Type: message/rfc822\n\nContent-Type: text/csv\n\nSECRET",
    "\nbegin 644 a\nSECRET \nend",
  )
  text = "{mixed_header}\n\nMIME \n--b \n{page}\n\n<b>Pay</b> \n--b \n{file} \n--b-- \nThanks"
  report = flowed_report(text, false)
  expect report == fixed_report(text) and not shows_file(report)
  expect not shows_file(flowed_report(text, true))
}

test "the words after a file are still shown" {
  file = each("--b\nContent-Type: text/csv\n\nSECRET \n--b--", "begin 644 a\nSECRET \nend")
  expect flowed_report("See \n{file} \nThe \nend", false) == fixed_report("See\n{file}\nThe end")
}

test "a boundary or a host that's wrapped beside its dashes is joined" {
  text = "{mixed_header}c\n\n--b \nc\n\n{"http://xn \n--caf-dma.example\n\n".repeat(2)}"
    + "--b \nc\nContent-Type: text/csv\n\nSECRET\n--b \nc--"
  expect flowed_report(text, true) == fixed_report(text.replace(" \n", ""))
}

test "padding stays only where a file would be shown without it" {
  part = each(
    "Content-Type: text/plain\n ; name=a.txt\n\nSECRET",
    "Content-Type: text/plain; charset=\n utf-8;\n name=a.txt\n\nSECRET",
    "Content-Type:\n text/csv\n\nSECRET",
    "Content-Type: text/csv\n\nSECRET \n --b\nTo: SECRET",
    "Content-Type: text/csv\n\n --b\n\nSECRET\n --b--\nSECRET",
  )
  report = flowed_report("{each("", "{mixed_header}\n\n")}--b\n{part}\n--b--\n Thanks", false)
  expect not shows_file(report) and text_of(report).last() == "| Thanks"
}

test "source whose lines are all padded is unwrapped" {
  source = "{mixed_header}\n\n--b\nContent-Type: text/plain;\n name=a\n\nSECRET\n--b\n\nPay\n--b--"
  expect flowed_report(" {source.replace("\n", "\n ")}", false) == fixed_report(source)
}

test "Base64 between two pasted pages isn't read as the first one's text" {
  text = "{html_header}\n\nPay\n{long_line}\nAnd \nFrom: x \nContent-Type: text/html\n\n<b>Pay</b>"
  expect flowed_report(text, false) == fixed_report(text) and not shows_file(fixed_report(text))
  later = "{html_header}\n\nPay \nFrom: x\nContent-Type: text/plain\n\n{long_line}\n<b>Pay</b>"
  expect not shows_file(flowed_report(later, false))
}

// Pieces that make up a text when they come in any order. Each file takes all that's in its piece.
table Fragment | text: Str {
  words        | "Pay now."
  blank        | ""
  field        | "Note: a"
  page         | "From: x\nContent-Type: text/html\n\n<b>Pay</b>"
  parts        | "\nFrom: x\nContent-Type: multipart/mixed; boundary=c\n\n--c\nContent-Type: text/html\n\n<b>Pay</b>\n--c\nContent-Type: a/b\n\nSECRET\n--c--"
  file         | "--e\nContent-Type: text/csv\n\nSECRET\nSECRET\n--e--"
  bare_file    | "--f\nContent-Disposition: attachment\nSECRET,1\n--f--"
  uuencoded    | "begin 644 a\nSECRET\nend"
  base64       | "U0VDUkVUU0VDUkVUU0VDUkVUU0VDUkVUU0VDUkVUU0VDUkVUU0VDUkVUU0VDUkVU\nU0VDUkVU"
  data_url     | "See data:a/b;base64,U0VDUkVU\nU0VDUkVU"
}

test "no file is shown, whichever lines end in spaces" (
  fragments: List<Fragment>,
  ends: List<Bool>,
) {
  var text = ""
  usual_end = each(false, true)
  for index, line in fragments.map(fragment => "{fragment.text}").join("\n").lines() {
    text.add(if ends.get(index) else usual_end { "{line} \n" } else { "{line}\n" })
  }

  report = report_on(flowed(text, each(false, true)))
  expect not shows_file(report) or shows_file(fixed_report(text))
}

test "any flowed text gets a whole report" (lines: List<Text>) {
  text = lines.join(each(" \n", " \r ", " \n> ", " \nContent-Type: a/b", " \n{long_line} \n"))
  expect report_on(flowed(text, each(false, true))).ends_with("== End ==\n")
}

test "Base64 isn't joined on to a URL that has ended" {
  report = report_on(flowed("<http://evil.example/x> \n{long_line}", deletes_space: true))
  expect text_of(report) == ["| <http[:]//evil[.]example/x>", "{withheld}: 1 line"]
  expect section(report, "Hosts") == ["evil[.]example"]
}

table Chunk | text: Str            | ends_word: Bool {
  url       | "http://a.example/x" | false
  path      | "a.example/"         | false
  letters   | "é"                  | false
  opening   | "<"                  | true
  closing   | ">"                  | true
  quote     | "\""                 | true
  space     | " "                  | true
  tab       | "\t"                 | true
  wide      | "\u{3000}"           | true
}

test "Base64 is shown only if it continues a URL's own word" (chunks: List<(Chunk, Bool)>) {
  var text = "See", is_in_url = false
  for (chunk, is_wrapped) in chunks {
    if is_wrapped and not chunk.ends_word { text.add(" \n") }
    text.add(chunk.text)
    is_in_url = chunk is :url | :path or (is_in_url and not chunk.ends_word)
  }

  expect shows_file(report_on(flowed("{text}x \n{long_line}", deletes_space: true))) == is_in_url
}

test "a ruled line is joined like any other, unless that would make Base64 of it" {
  expect text_of(report_on(flowed("Pay \n=== \nnow", deletes_space: true))) == ["| Pay===now"]
  row = "=".repeat(64)
  expect text_of(report_on(flowed("Evidence \n{row}", deletes_space: true)))
    == ["| Evidence", "| {row}"]
}

test "a line is ruled or not as it was sent, even if a join turns its first words into marks" {
  (text, shown) =
    each((" > \n  === \nQQ==", "| > ===\n| QQ=="), (" > \n >=== \nQQ==", "| >>===QQ=="))
  report = report_on(flowed("{text}  \n{long_line}", deletes_space: true))
  expect text_of(report).join("\n") == "{shown}\n{withheld}: 1 line"
}
