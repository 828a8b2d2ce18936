import codec
import ./mail { LineEnd, flowed, link_note, report_on, section, text_of }

test "a wrapped link gives its own host, and the part keeps its size" {
  message = flowed("Go to http://evil-si \nte.example/login now", deletes_space: true)
  expect report_on(message, each(1, 1000)) == """
    == Part 1: text/plain ==
    | Go to http[:]//evil-site[.]example/login now

    == Outline ==
    1 text/plain, 42 bytes

    == Hosts ==
    evil-site[.]example

    == End ==

    """
}

test "a link that's wrapped after its wording is noted" {
  text = "Log in \nat www.bank.example \n<https://evil.example/login>"
  expect text_of(report_on(flowed(text.replace("\n", each(LineEnd.all).text)))) == [
    "| Log in at www[.]bank[.]example <https[:]//evil[.]example/login>",
    link_note("www.bank.example", "evil.example"),
  ]
}

test "only lines with as many marks are joined, and not blank ones or a signature's dashes" {
  expect text_of(report_on(flowed("> Pay \n> now \n>> or \n>>else\n From me \n\nBye \n-- \nAnn")))
    == ["| > Pay now", "| >> or else", "| From me", "|", "| Bye", "| --", "| Ann"]
}

test "parameters may be in any case, and lines are joined after they're decoded" {
  report = report_on(
    "Content-Type: text/plain; Format=\"Flowed\"; DelSp=Yes\n"
      + "Content-Transfer-Encoding: quoted-printable\n\nPay =20\nnow"
  )
  expect text_of(report) == ["| Pay now"]
  expect section(report, "Outline") == ["1 text/plain, 9 bytes"]
}

test "text in UTF-16 is joined too" {
  body = codec.base64("Pa \ny".bytes.flat_map(byte => [byte, 0]))
  header =
    "Content-Type: text/plain; charset={each("utf-16", "utf-16le")}; format=flowed; delsp=yes"
  expect text_of(report_on("{header}\nContent-Transfer-Encoding: base64\n\n{body}")) == ["| Pay"]
}

test "wrapped source is unwrapped, and its body is counted and measured as joined" {
  report = report_on(
    flowed(
      "From: x@spam.example\nSubject: Your account \nis locked\nContent-Type: text/html\n\n"
        + "<a \nhref=\"http://evil.example\">bank.example</a>"
    )
  )
  expect text_of(report).last() == "! Unwrapped below (pasted message): 1 line"
  page = section(report, "Part 2: text/html")
  expect page.has("Subject: Your account is locked")
  expect page.has(link_note("bank.example", "evil.example"))
  expect section(report, "Outline")
    == ["1 text/plain, 126 bytes [pasted message]", "  2 text/html, 46 bytes [misleading links]"]
}

test "a pasted flowed part is joined" {
  report = report_on(
    "Content-Type: text/plain\n\n"
      + "From: x@spam.example\nContent-Type: text/plain; format=flowed\n\nPay \nnow"
  )
  expect text_of(report).last() == "! Unwrapped below (pasted message): 2 lines"
  expect section(report, "Part 2: text/plain") == ["From: x[@]spam[.]example", "| Pay now"]
  expect section(report, "Outline")[1] == "  2 text/plain, 8 bytes"
}

test "other text isn't joined" {
  (media_type, parameter) = each(
    ("text/plain", "delsp=yes"),
    ("text/plain", "format=fixed"),
    ("text/rfc822-headers", "format=flowed"),
  )
  report = report_on("Content-Type: {media_type}; {parameter}\n\nPay \n now")
  expect section(report, "Part 1: {media_type}") == ["| Pay", "|  now"]
}

test "a join drops one space only with delsp=yes, and a line that isn't joined keeps its own" {
  expect join("a  \n  b \n\nc ", deletes_space: true) == "a  b \n\nc "
  expect text_of(report_on("Content-Type: text/plain; format=flowed; delsp=no\n\na \nb"))
    == ["| a b"]
}

table Marks | text: Str {
  unquoted  | ""
  once      | ">"
  twice     | ">>"
}

table Words | text: Str {
  fixed     | "Pay"
  flowing   | "Pay é "
  spaced    | " Pay  "
  mark      | " > a "
  empty     | ""
  spaces    | "  "
  unseen    | "\u{a0} "
  signature | "-- "
  dashes    | "--  "
}

// The rules for flowed text in NOTES.md, applied to one pair of lines at a time.
fn model(lines: [Text], deletes_space: Bool) -> List<Text> {
  var out = List<Text>(), open_marks: Int? = none
  for line in lines {
    after_marks = line.trim_start_chars(">")
    marks = line.size - after_marks.size
    words = after_marks.strip_prefix(" ") else after_marks
    is_alone = after_marks.replace("\u{a0}", "").is_blank() or words == "-- "
    if open_marks == marks and not is_alone {
      edit last = out[out.size - 1]
      if deletes_space { _ = last.pop() }
      last.add(words)
    } else {
      out.push(if marks == 0 { words } else { line })
    }

    open_marks = if line.ends_with(" ") and not is_alone { marks } else { none }
  }

  out
}

test "lines are joined as in a plain model" (drawn: List<(Marks, Bool, Words)>) {
  deletes_space = each(false, true)
  ending = each(LineEnd.all).text
  lines = drawn.map(
    ((marks, is_padded, words)) => "{marks.text}{if is_padded { " " } else { "" }}{words.text}"
  )
  text = lines.join(ending)
  expect join(text, deletes_space) == model(lines, deletes_space).join(ending)
  expect may_change(text) or join(text, deletes_space) == text
}
