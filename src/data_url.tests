import ./mail { report_on, section }

test "a wrapped URL is withheld up to its closing quote" {
  text = "<img src=\"data:image/png;base64,U0VDUkVU\nU0VDUkVU\nU0VDUkVU\"> see evil.example\nThanks"
  report = report_on("Content-Type: text/plain\n\n{text}")
  expect section(report, "Part 1: text/plain") == [
    "| <img src=\"data[:]image/png;base64,(embedded file withheld)",
    "! Withheld (pasted file or encoded data): 2 lines",
    "| \"> see evil[.]example",
    "| Thanks",
  ]
  expect section(report, "Outline")[0].ends_with(" [pasted data withheld]")
  expect section(report, "Hosts") == ["evil[.]example"]
}

test "a wrapped URL that nothing opened is withheld while its lines are Base64" {
  report =
    report_on("Content-Type: text/plain\n\ndata:image/png;base64,U0VDUkVU\nU0VDUkVU\nThank you")
  expect section(report, "Part 1: text/plain") == [
    "| data[:]image/png;base64,(embedded file withheld)",
    "! Withheld (pasted file or encoded data): 1 line",
    "| Thank you",
  ]
  expect section(report, "Outline")[0].ends_with(" [pasted data withheld]")
}

// Breaks a line before each of these bytes, but not so as to leave a line blank.
fn wrapped(line: Str, breaks: [u8], line_break: Str) -> Text {
  var out = ""
  for at, char in line.char_list() {
    if at > 0 and breaks.any(place => Int(place) % line.size == at) { out.add(line_break) }
    out.push_char(char)
  }

  out
}

// The files in these tests are written with letters that no report has otherwise.
fn shows_file(report: Str) -> Bool { report.has('Z') or report.has('Q') or report.contains("qz") }

test "however a file in quotes or brackets is wrapped, just the text around it is shown" (
  breaks: List<u8>,
) {
  (opener, closer) = each(
    ("\"", "\""),
    ("'", "'"),
    ("`", "`"),
    ("“", "”"),
    ("‘", "’"),
    ("(", ")"),
    ("[", "]"),
    ("\{", "}"),
    ("<", ">"),
  )
  (start, file) = each(
    ("data:image/png;base64,", "ZZQ+ZZQ/ZZQZZQ=="),
    ("data:text/html,", "Z<Q>Z(Q)Z[Q]Z\{Q}http://qz.example"),
  )
  margin = each("", "> ")
  lines = wrapped(file, breaks, "\n{margin}")
  report =
    report_on("\n{margin}See {opener}{start}{lines}\n{margin}Z{closer} a.example\n{margin}Thanks")
  expect not shows_file(report)
  expect report.contains("| {closer} a[.]example\n| {margin}Thanks\n")
  expect section(report, "Hosts") == ["a[.]example"]
  expect report.contains(" [pasted data withheld]")
}

test "however bare Base64 is wrapped, just the text around it is shown" (breaks: List<u8>) {
  margin = each("", "> ", "\u{a0}")
  lines = wrapped("ZZQ+ZZQ/ZZQ%2BZZQ==", breaks, "{each("", " ")}\n{margin}")
  after = each("Thank you", "\nThanks")
  report = report_on("\n{margin}See data:image/png;base64,{lines}\n{after}")
  expect not shows_file(report)
  expect report.contains("| {after.trim()}\n")
  expect report.contains(" [pasted data withheld]") == lines.has('\n')
}

test "a file is withheld even if its URL is wrapped before the comma" {
  (before, start, after) = each(
    ("src=\"", "data:image/png;base64,", "\">"),
    ("(", "data:text/plain;charset=utf-8,", ")"),
    ("See ", "data:image/png;base64,", ""),
  )
  at = each(1..=22)
  margin = each("", "> ")
  text = "{before}{start[..at]}\n{start[at..]}ZZQ\nZZQ{after}\nThank you"
  report = report_on("\n{margin}{text.replace("\n", "\n{margin}")}")
  expect not shows_file(report)
  expect report.contains("| {margin}Thank you\n")
}

test "a blank line ends a file whose closing mark never comes" {
  opener = each("\"", "(", "<")
  (margin, blank) = each(("", ""), ("", " \u{a0}"), ("> > ", "> >"))
  report = report_on("\n{margin}{opener}data:a/b,Z\n{margin}Z Z\n{blank}\n{margin}Thanks")
  expect section(report, "Part 1: text/plain")[1..] == [
    "! Withheld (pasted file or encoded data): 1 line",
    "| {blank}".trim_end().replace("\u{a0}", " "),
    "| {margin}Thanks",
  ]
}

test "the line after a URL that has ended is shown" {
  line = each(
    "\"data:image/png;base64,Z\"",
    "data:image/png;base64,Z here",
    "data:text/plain,Z",
    "<data:text/html,<b>Z</b>>",
    "<data:text/html,Z>Z>",
    "Your data:",
  )
  next = each("Thanks", "name/address,age")
  report = report_on("\n{line}\n{next}")
  expect not shows_file(report)
  expect section(report, "Part 1: text/plain")[1..] == ["| {next}"]
}

test "one file can't keep the next from being withheld" {
  text = each(
    "\"data:a/b,Z\nZ\" (data:a/b,Z\nZ)",
    "<data:a/b,Z> (data:a/b,Z\nZ)",
    "data:a/b;base64,Z\ndata:a/b;base64,Z\nZ",
    "\"data:a/b,Z\n--b\nContent-Type: text/csv\n\nZ\n--b--",
    "--b\nContent-Type: text/csv\n\n\"data:a/b,Z\n--b--",
  )
  report = report_on("\n{text}\nThank you")
  expect not shows_file(report)
  expect report.contains("| Thank you\n")
}

test "a second file on a line is withheld" {
  report = report_on("Content-Type: text/plain\n\ndata:a/b,ONE data:a/b,TWO")
  expect section(report, "Part 1: text/plain")
    == ["| data[:]a/b,(embedded file withheld) data[:]a/b,(embedded file withheld)"]
}

// `*` stands for a file.
table Piece | text: Str {
  bare      | "data:a/b,*"
  base64    | "DATA:a/b;base64,*"
  quoted    | "'data:a/b,*'"
  bracketed | "[data:a/b,*]"
  no_file   | "data:a/b"
  no_type   | "data:"
  time      | "10:30"
}

test "every file is withheld, however many there are and whatever is between them" (
  pieces: List<Piece>,
) {
  (before, after) = each(
    ("\n", ""),
    ("Subject: ", "\n\n"),
    ("Received: a\nReceived: ", "\n\n"),
    ("Content-Type: text/html\n\n", ""),
    ("Content-Type: text/html\n\n<p title=\"a ", "\">"),
    ("Content-Type: text/html\n\n<!-- ", " -->"),
  )
  line = pieces.map(piece => "{piece.text} ").join("") + "data:a/b,* ".repeat(each(1, 20))
  files = line.replace("base64,*", "base64,ZZQ").replace("*", "Z://qz.example")
  expect not shows_file(report_on("{before}{files}{after}"))
  expect without_files(files) == line.replace("*", "(embedded file withheld)")
}

test "a file is withheld when its type has spaces, quotes or escapes" {
  (text, shown) = each(
    (
      `<img src="data:image/png; base64,U0VDUkVU">`,
      `| <img src="data[:]image/png; base64,(embedded file withheld)">`,
    ),
    (
      `<img src='data:text/html;charset="utf-8";base64,U0VDUkVU'>`,
      `| <img src='data[:]text/html;charset="utf-8";base64,(embedded file withheld)'>`,
    ),
    (
      `"data:application/pdf;name=my%20bill.pdf;base64,U0VDUkVU"`,
      `| "data[:]application/pdf;name=my%20bill[.]pdf;base64,(embedded file withheld)"`,
    ),
    (
      `"data:text/csv; charset=utf-8,SECRET,http://secret.example"`,
      `| "data[:]text/csv; charset=utf-8,(embedded file withheld)"`,
    ),
    ("data:text/html is blocked, Ann", "| data[:]text/html is blocked, Ann"),
  )
  (media_type, body) = each(("text/plain", "{text}"), ("text/html", text.replace("<", "&lt;")))
  report = report_on("Content-Type: {media_type}; charset=utf-8\n\n{body}")
  expect section(report, "Part 1: {media_type}") == [shown]
  expect section(report, "Hosts") == []
}
