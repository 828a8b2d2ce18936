import codec
import ./mail { report_on, section, text_of }

test "a wrapped URL is withheld up to its closing quote" {
  text = "<img src=\"data:image/png;base64,U0VDUkVU\nU0VDUkVU\nU0VDUkVU\"> see evil.example\nThanks"
  report = report_on("Content-Type: text/plain\n\n{text}")
  expect text_of(report) == [
    "| <img src=\"data[:]image/png;base64,(embedded file withheld)",
    "! Withheld (pasted file or encoded data): 2 lines",
    "| \"> see evil[.]example",
    "| Thanks",
  ]
  expect section(report, "Outline")[0].ends_with(" [pasted data withheld]")
  expect section(report, "Hosts") == ["evil[.]example"]
}

test "a wrapped URL that nothing opened is withheld while its lines are Base64" {
  report =
    report_on("Content-Type: text/plain\n\ndata:image/png;base64,U0VDUkVU\nU0VDUkVU\nThank you")
  expect text_of(report) == [
    "| data[:]image/png;base64,(embedded file withheld)",
    "! Withheld (pasted file or encoded data): 1 line",
    "| Thank you",
  ]
  expect section(report, "Outline")[0].ends_with(" [pasted data withheld]")
}

// Breaks a line before each of these bytes, but not so as to leave a line blank.
fn wrapped(line: Str, breaks: [u8], line_break: Str) -> Text {
  var out = ""
  for at, char in line.char_list() {
    if at > 0 and breaks.any(place => Int(place) % line.size == at) { out.add(line_break) }
    out.push_char(char)
  }

  out
}

// The files in these tests are written with letters that no report has otherwise.
fn has_file_letters(report: Str) -> Bool {
  report.has('Z') or report.has('Q') or report.contains("qz")
}

test "however a file in quotes or brackets is wrapped, just the text around it is shown" (
  breaks: List<u8>,
) {
  (opener, closer) = each(
    ("\"", "\""),
    ("'", "'"),
    ("`", "`"),
    ("“", "”"),
    ("‘", "’"),
    ("(", ")"),
    ("[", "]"),
    ("\{", "}"),
    ("<", ">"),
  )
  (start, file) = each(
    ("data:image/png;base64,", "ZZQ+ZZQ/ZZQZZQ=="),
    ("data:text/html,", "Z<Q>Z(Q)Z[Q]Z\{Q}http://qz.example"),
  )
  margin = each("", "> ")
  lines = wrapped(file, breaks, "\n{margin}")
  report =
    report_on("\n{margin}See {opener}{start}{lines}\n{margin}Z{closer} a.example\n{margin}Thanks")
  expect not has_file_letters(report)
  expect report.contains("| {closer} a[.]example\n| {margin}Thanks\n")
  expect section(report, "Hosts") == ["a[.]example"]
  expect report.contains(" [pasted data withheld]")
}

test "however bare Base64 is wrapped, just the text around it is shown" (breaks: List<u8>) {
  margin = each("", "> ", "\u{a0}")
  lines = wrapped("ZZQ+ZZQ/ZZQ%2BZZQ==", breaks, "{each("", " ")}\n{margin}")
  after = each("Thank you", "\nThanks")
  report = report_on("\n{margin}See data:image/png;base64,{lines}\n{after}")
  expect not has_file_letters(report)
  expect report.contains("| {after.trim()}\n")
  expect report.contains(" [pasted data withheld]") == lines.has('\n')
}

test "a file is withheld even if its URL is wrapped before the comma" {
  (before, start, after) = each(
    ("src=\"", "data:image/png;base64,", "\">"),
    ("(", "data:text/plain;charset=utf-8,", ")"),
    ("See ", "data:image/png;base64,", ""),
  )
  at = each(1..=22)
  margin = each("", "> ")
  text = "{before}{start[..at]}\n{start[at..]}ZZQ\nZZQ{after}\nThank you"
  report = report_on("\n{margin}{text.replace("\n", "\n{margin}")}")
  expect not has_file_letters(report)
  expect report.contains("| {margin}Thank you\n")
}

test "a blank line ends a file whose closing mark never comes" {
  opener = each("\"", "(", "<")
  (margin, blank) = each(("", ""), ("", " \u{a0}"), ("> > ", "> >"))
  report = report_on("\n{margin}{opener}data:a/b,Z\n{margin}Z Z\n{blank}\n{margin}Thanks")
  expect text_of(report)[1..] == [
    "! Withheld (pasted file or encoded data): 1 line",
    "| {blank}".trim_end().replace("\u{a0}", " "),
    "| {margin}Thanks",
  ]
}

test "the line after a URL that has ended is shown" {
  line = each(
    "\"data:image/png;base64,Z\"",
    "data:image/png;base64,Z here",
    "data:text/plain,Z",
    "<data:text/html,<b>Z</b>>",
    "<data:text/html,Z>Z>",
    "Your data:",
  )
  next = each("Thanks", "name/address,age")
  report = report_on("\n{line}\n{next}")
  expect not has_file_letters(report)
  expect text_of(report)[1..] == ["| {next}"]
}

test "one file can't keep the next from being withheld" {
  text = each(
    "\"data:a/b,Z\nZ\" (data:a/b,Z\nZ)",
    "<data:a/b,Z> (data:a/b,Z\nZ)",
    "data:a/b;base64,Z\ndata:a/b;base64,Z\nZ",
    "\"data:a/b,Z\n--b\nContent-Type: text/csv\n\nZ\n--b--",
    "--b\nContent-Type: text/csv\n\n\"data:a/b,Z\n--b--",
  )
  report = report_on("\n{text}\nThank you")
  expect not has_file_letters(report)
  expect report.contains("| Thank you\n")
}

test "a second file on a line is withheld" {
  report = report_on("Content-Type: text/plain\n\ndata:a/b,ONE data:a/b,TWO")
  expect text_of(report)
    == ["| data[:]a/b,(embedded file withheld) data[:]a/b,(embedded file withheld)"]
}

// `*` stands for a file.
table Piece | text: Str {
  bare      | "data:a/b,*"
  base64    | "DATA:a/b;base64,*"
  quoted    | "'data:a/b,*'"
  bracketed | "[data:a/b,*]"
  no_file   | "data:a/b"
  no_type   | "data:"
  time      | "10:30"
}

test "every file is withheld, however many there are and whatever is between them" (
  pieces: List<Piece>,
) {
  (before, after) = each(
    ("\n", ""),
    ("Subject: ", "\n\n"),
    ("Received: a\nReceived: ", "\n\n"),
    ("Content-Type: text/html\n\n", ""),
    ("Content-Type: text/html\n\n<p title=\"a ", "\">"),
    ("Content-Type: text/html\n\n<!-- ", " -->"),
  )
  line = pieces.map(piece => "{piece.text} ").join("") + "data:a/b,* ".repeat(each(1, 20))
  files = line.replace("base64,*", "base64,ZZQ").replace("*", "Z://qz.example")
  expect not has_file_letters(report_on("{before}{files}{after}"))
  expect without_files(files) == line.replace("*", "(embedded file withheld)")
}

test "a file is withheld when its type has spaces, quotes or escapes" {
  (text, shown) = each(
    (
      `<img src="data:image/png; base64,U0VDUkVU">`,
      `| <img src="data[:]image/png; base64,(embedded file withheld)">`,
    ),
    (
      `<img src='data:text/html;charset="utf-8";base64,U0VDUkVU'>`,
      `| <img src='data[:]text/html;charset="utf-8"[REDACTED](embedded file withheld)'>`,
    ),
    (
      `"data:application/pdf;name=my%20bill.pdf;base64,U0VDUkVU"`,
      `| "data[:]application/pdf;name=my%20bill[.]pdf;base64,(embedded file withheld)"`,
    ),
    (
      `"data:text/csv; charset=utf-8,SECRET,http://secret.example"`,
      `| "data[:]text/csv; charset=utf-8,(embedded file withheld)"`,
    ),
    ("data:text/html is blocked, Ann", "| data[:]text/html is blocked, Ann"),
  )
  (media_type, body) = each(("text/plain", "{text}"), ("text/html", text.replace("<", "&lt;")))
  report = report_on("Content-Type: {media_type}; charset=utf-8\n\n{body}")
  expect section(report, "Part 1: {media_type}") == [shown]
  expect section(report, "Hosts") == []
}

table Parameter | text: Str {
  plain         | "charset=utf-8"
  word          | "inline"
  spaced        | "charset = utf-8"
  quoted        | "name=\"my bill; (1), c:\""
  apostrophes   | "charset='utf-8'"
  escaped       | "name=my%20bill"
  accented      | "name*=résumé"
  unquoted      | "name=my bill.csv"
  in_charset    | "name*=utf-8''r%C3%A9"
  in_source     | "charset=&quot;utf-8&quot;"
}

table Semicolon | text: Str {
  tight         | ";"
  spaced        | "; "
  surrounded    | " \t;  "
  no_break      | ";\u{a0}"
}

type Parameters = List<(Semicolon, Parameter)> where it.size <= 3

fn each_type_with(parameters: [(Semicolon, Parameter)]) -> Text {
  written = parameters.map(((semicolon, parameter)) => "{semicolon.text}{parameter.text}")
  "image/svg+xml{written.join("")}{each("", ";base64", " ; BASE64 ")}"
}

test "just the file is withheld, however its type is spaced or quoted" (parameters: Parameters) {
  (opener, closer) = each(("", ""), ("\"", "\""), ("'", "'"), ("(", ")"))
  start = "See {opener}data:{each_type_with(parameters)},"
  line = "{start}ZZQ{closer} a.example"
  expect without_files(line) == "{start}(embedded file withheld){closer} a.example"
  report = report_on(each("\n{line}", "Content-Type: text/html\n\n{line}", "Subject: {line}\n\n"))
  expect not has_file_letters(report) and section(report, "Hosts") == ["a[.]example"]
}

test "a file is withheld wherever such a type is wrapped" (parameters: Parameters, place: u8) {
  start = "data:{each_type_with(parameters)},"
  before = start.first_bytes(1 + Int(place) % (start.size - 1))
  (header, line_break) = each(("", "\n"), ("Content-Type: text/plain; format=flowed\n", " \n"))
  text = "[{before}{line_break}{start.trim_prefix(before)}ZZQ{line_break}ZZQ]\nThank you"
  report = report_on("{header}\n{text}")
  expect not has_file_letters(report) and report.contains("| Thank you\n")
}

test "a file is withheld when each parameter of its type has a line" {
  (header, space) = each(("", ""), ("Content-Type: text/plain; format=flowed\n", " "))
  text = each("data:a/b;\nc=d;\nbase64,ZZQ\nZZQ", "'data:a/b\n;c=d\n;e=f,ZZQ\nZZQ'")
  report = report_on("{header}\n{text.replace("\n", "{space}\n")}\nThank you")
  expect not has_file_letters(report) and report.contains("| Thank you\n")
}

test "a type with no parameters may be spaced or escaped too" {
  start = "'data:{each(" text/csv", "text/csv ", "image/svg%2Bxml")},"
  expect without_files("{start}ZZQ'") == "{start}(embedded file withheld)'"
}

test "any type at all is a file's if Base64 follows it" {
  media_type = each(" image/png", "image/svg%2Bxml", "a/b; name=my bill (1)", `a/b;c=\"d\"`)
  expect without_files("\"data:{media_type};base64,ZZQ\"")
    == "\"data:{media_type}[REDACTED](embedded file withheld)\""
}

test "a file isn't shown as part of another's type" {
  expect not has_file_letters(without_files(`data:a/b; c="data:d/e,ZZQ";base64,ZZQ`))
  expect not has_file_letters(without_files(`data:a/b; name="metadata: 1";base64,ZZQ`))
}

test "prose that only mentions a type stays whole" {
  text = each(
    "We block data:text/html; however, Ann got one",
    "We block data:text/html; charset=utf-8, and others",
    "(data:text/html; images, scripts) are blocked",
    "(data:text/html; it is blocked,Ann)",
    "(data:text/html;charset=utf-8), Ann",
    `["data:text/html; charset=utf-8","http://a.example"]`,
    "(Data:07/01/2027; hora=10, pague)",
    "Your data: name/address; age,job",
    "Your data: name/address,age",
    "(data:text/html; charset=utf-8 is blocked, Ann)",
    "(data:km/h , miles)",
    "data:text/html;这是危险的,请看",
  )
  expect without_files(text) == text
}

test "a long run of types that never end isn't read once for each" {
  types = each(`data:a/b;c="`, `c="data:a/b; "; `, `c="data:a"; `, "data:a/b;c='").repeat(50_000)
  expect without_files("{types} Thanks").ends_with(" Thanks")
}

test "a file in a data URL is withheld behind another scheme, and in plain text" {
  message = each(
    "Content-Type: text/html\n\n<a href='view-source:data:,a U0VDUkVU'>Bill</a>",
    "\n[data:image/png;base64,U0VDUkVU]",
  )
  expect not report_on(message).contains("U0VDUkVU")
}

test "a report depends on nothing in a data URL's file but its size" (noise: List<u8>) {
  page = "Content-Type: text/html\n\n"
  (before, after) = each(
    ("\nSee ", " "),
    ("\nBill <", ">\n"),
    ("\n<img src=\"", "\">"),
    ("Subject: ", "\n\n"),
    ("{page}[", "]"),
    ("{page}<a href='jar:view-source:", "'>"),
    ("{page}<a href='//a.example/?u=", "'></a> "),
    ("{page}<p style='background: url(", ")'>"),
    ("{page}<script>go('", "')</script>"),
  )
  (start, file) = each(
    ("data:image/png;base64,", codec.base64(concat([noise, "SECRET"]))),
    (
      "DATA:image/svg+xml;charset=utf-8,",
      concat(["http://secret.example/", noise]).percent_encode(),
    ),
  )
  report = report_on("{before}{start}{file}{after}evil.example")
  expect report == report_on("{before}{start}{"A".repeat(file.size)}{after}evil.example")
  expect section(report, "Hosts").has("evil[.]example")
}

test "other uses of the word are left alone" {
  text = each("Your data: name/address, age", "http://data:[REDACTED]@evil.example", "data:a/b")
  expect without_files(text) == text
}

test "a line with a percent sign continues a URL's Base64, and no other" {
  note = "! Withheld (pasted file or encoded data): 1 line"
  expect text_of(report_on("\n{"U0VDUkVU".repeat(9)}\n100%")) == [note, "| 100%"]
  expect text_of(report_on("\ndata:a/b;base64,U0VDUkVU\n100%"))
    == ["| data[:]a/b;base64,(embedded file withheld)", note]
}
