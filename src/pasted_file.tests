import codec
import ./mail { LineEnd, flowed, report_on, section, text_of }

fn shown_lines(text: Str) -> List<Text> {
  var filter = Filter.new(), shown = List<Text>()
  for line in text.lines() {
    if not filter.withholds(line) { shown.push(line) }
  }

  shown
}

test "an attachment in pasted source is withheld up to its boundary, and its hosts aren't listed" {
  text = "--b\nContent-Disposition: attachment\nContent-Transfer-Encoding: base64\n\n"
    + "SECRET\n-----\n\nhttp://secret.example\n--b--\nThanks"
  report = report_on("\n{text}")
  expect text_of(report) == [
    "| --b",
    "| Content-Disposition: attachment",
    "| Content-Transfer-Encoding: base64",
    "|",
    "! Withheld (pasted file or encoded data): 4 lines",
    "| --b--",
    "| Thanks",
  ]
  expect section(report, "Hosts") == []
  expect section(report, "Outline")[0].ends_with(" [pasted data withheld]")
}

test "a part whose header is broken by its first line is still withheld" {
  expect not report_on("junk\nContent-Type: application/pdf\n\nSECRET").contains("SECRET")
}

test "Base64 is withheld, even when it's quoted or short" {
  long = codec.base64("SECRET".repeat(9))
  expect shown_lines("See\n> {long}\n> {long}\n> QQ==\nThank you") == ["See", "Thank you"]
  expect shown_lines("Content-Transfer-Encoding: base64\n\nQQ==\n\nThanks")
    == ["Content-Transfer-Encoding: base64", "", "", "Thanks"]
}

test "a uuencoded file is withheld, and its name is shown" {
  expect shown_lines("begin 644 a.exe\n#0V%T\n`\nend\nBye") == ["begin 644 a.exe", "end", "Bye"]
}

test "hashes, wallets and a pasted header with no body are shown" {
  text = each(
    "ba7816bf8f01cfea414140de5dae2223b00361a396177a9cb410ff61f20015ad",
    "bc1qrp33g0q5c5txsp9arysrx4k6zdkfs4nce4xj0gdcccefvpysxf3qccfmv3",
    "Content-Transfer-Encoding: base64\n\nPlease stop this",
    "begin by paying\nnow",
  )
  expect shown_lines(text).join("\n") == text
}

// Whether the body after this header is withheld. Either way, the lines around it have to be shown.
fn withholds_body_after(header: Str) -> Bool {
  quote = each("", "> ")
  lines = "--b\n{header}\n\nSECRET words\n--b\nThanks".lines().map(line => "{quote}{line}")
  shown = shown_lines(lines.join("\n"))
  expect shown == lines or shown == lines.filter(line => not line.contains("SECRET"))
  shown != lines
}

test "a pasted header announces a file by its disposition, its name or its type" {
  header = each(
    "Content-Disposition: attachment",
    "CONTENT-DISPOSITION: inline; FileName=a.txt",
    "Content-Type: application/pdf",
    "Content-Type: image/svg+xml",
    "Content-Type: audio/wav",
    "Content-Type: Video/MP4\nContent-ID: <a>",
    "Content-Type: font/woff",
    "Content-Type: model/obj",
    "Content-Type: text/csv",
    "Content-Type: text/plain; name=a.txt",
    "Content-Type: text/html; charset=utf-8; name*0*=utf-8''a",
  )
  expect withholds_body_after(header)
}

test "a pasted field announces a file however it's folded" {
  header = each(
    "Content-Disposition: inline;\n\tfilename=a.txt",
    "Content-Disposition:\n attachment",
    "Content-Type:\n application/pdf",
    "Content-Type: text/plain;\n charset=utf-8;\n name=\"C:a.txt\"",
    "Content-Type: text/plain\n ; name=a.txt",
    "Content-Type: text/plain;\nContent-Disposition: attachment",
  )
  expect withholds_body_after(header)
}

test "the text after any other pasted header is shown" {
  header = each(
    "Content-Disposition: inline",
    "Content-Type: text/plain; charset=utf-8",
    "Content-Type: text/html",
    "Content-Type: multipart/mixed; boundary=a",
    "Content-Type: message/rfc822",
    "Subject: image/png filename",
    "Content-Type: text/plain;\n charset=utf-8; username=a",
    "Content-Type: text/plain\nX-Mailer: a;\n name=b",
    "Content-Type: text/plain\n\nname=b",
  )
  expect not withholds_body_after(header)
}

test "a file in source that's pasted into HTML mail is withheld" {
  source = each(
    "<div>Content-Type: text/csv</div><div>&nbsp;</div><div>U0VDUkVU</div>",
    "&gt;&nbsp;{codec.base64("SECRET".repeat(9))}",
  )
  expect not report_on("Content-Type: text/html\n\n{source}").contains("U0VDUkVU")
}

table Unseen | text: Str {
  space      | " "
  no_break   | "\u{a0}"
  wide       | "\u{3000}"
  zero_width | "\u{200b}"
  order_mark | "\u{feff}"
}

test "what a reader can't see around a line doesn't change what's withheld" (unseen: List<Unseen>) {
  text = each(
    "--b\nContent-Type: text/csv\n\nSECRET\n--b\nThanks",
    "> {codec.base64("SECRET".repeat(9))}\n> QQ==\nThank you",
    "begin 644 a\n#0V%T\nend\nThanks",
  )
  padding = unseen.map(piece => piece.text).join("")
  padded = text.lines().map(line => "{padding}{line}{padding}")
  expect shown_lines("See\n{padded.join("\n")}")[1..]
    == shown_lines(text).map(line => "{padding}{line}{padding}")
}

test "a pasted file of an uncommon type is withheld" {
  expect withholds_body_after("Content-Type: message/partial; number=1")
}

test "a pasted header withholds its body just if a real one would" {
  media_type = each("text", "message", "chemical") + each("/plain", "/delivery-status", "/x-a")
  disposition = each("inline", "inline (a)", "form-data", "inline; name=a", "inline;\n size=1")
  colon = each(": ", " : ", ":\n ")
  header = "Content-Type{colon}{media_type}{each("", "; filename=a", ";\n type=a/b")}"
    + "\nContent-Disposition{colon}{disposition}"
  part = "{header}\n\nSECRET"
  expect shown_lines(part).has("SECRET") == report_on(part).contains("SECRET")
}

test "the names of fields in a pasted signature don't announce a file" {
  names = each("content-type:to", "content-type : to", "content-disposition:to")
  expect not withholds_body_after("DKIM-Signature: h=from:\n {names}; bh=a/b")
}

test "the end of a pasted file isn't let through" {
  text = each(
    "--b\nContent-Type: text/csv\n\n> --b\nU0VDUkVU\n--b--",
    "Ann\n--\nHere it is\nContent-Type: text/csv\n\n--\nU0VDUkVU",
    "Content-Transfer-Encoding: base64\n{codec.base64("SECRET".repeat(9))}\nU0VDUkVU",
    "begin-base64 644 a\nU0VDUkVU\n====",
  )
  expect not shown_lines(text).has("U0VDUkVU")
}

table FileLine | text: Str {
  words        | "SECRET words"
  blank        | ""
  dashes       | "--"
  quoted       | "> --b"
  indented     | " --b"
  longer       | "--b2"
  field        | "Content-Type: text/plain"
  end          | "end"
}

test "what's shown doesn't depend on a pasted file's lines" (file: List<FileLine>) {
  (before, after) = each(("--\nAnn\n--b", "--b--\nThanks"), ("--\nAnn", ""))
  quote = each("", "> ")
  head = "{before}\nContent-Type: text/csv\n\n".lines().map(line => "{quote}{line}\n")
  tail = after.lines().map(line => "{quote}{line}\n")
  body = file.map(line => "{quote}{line.text}\n")
  expect shown_lines((head + body + tail).join("")).map(line => "{line}\n") == head + tail
}

test "no Base64 is shown, whatever its length and whatever comes before it" (more: List<u8>) {
  before = each("See", "Content-Type: image/png", "Content-Transfer-Encoding: base64")
  encoded = codec.base64(concat(["SECRET".repeat(10), more]))
  lines = encoded.bytes.chunks(76).map(line => line.utf8_lossy())
  expect shown_lines("{before}\n{lines.join("\n")}") == [before]
}

test "a pasted file is withheld when no blank line follows its header" {
  text = "--b\nContent-Type: text/csv\nContent-Disposition: attachment;\nfilename=a.csv\n"
    + "SECRET,1\nSECRET,http://secret.example\n--b--\nThanks"
  report = report_on("Content-Type: text/plain\n\n{text}")
  expect text_of(report) == [
    "| --b",
    "| Content-Type: text/csv",
    "| Content-Disposition: attachment;",
    "| filename=a[.]csv",
    "! Withheld (pasted file or encoded data): 2 lines",
    "| --b--",
    "| Thanks",
  ]
  expect section(report, "Hosts") == []
  expect section(report, "Outline")[0].ends_with(" [pasted data withheld]")
}

table HeaderLines | text: Str {
  field           | "X-Mailer: a"
  folded          | "Content-Description: a\n b\n\tc"
  signature       | "DKIM-Signature: h=from:\n content-type:to;\n bh=a/b"
  bare_name       | "Content-Type: text/plain;\nName=a.txt"
  bare_pieces     | "Content-Disposition: inline;\nfilename*0=a;\nfilename*1=.txt"
  encoding        | "Content-Transfer-Encoding: base64"
}

test "a pasted header is shown and its file isn't, with or without a blank line" (
  fields: List<HeaderLines>,
  file: List<FileLine>,
) {
  margin = each("", "> ", ">>", "  ")
  announcement = each("Content-Type: text/csv", "Content-Disposition:\n attachment")
  first = each("\nSECRET", "SECRET, a: b", "http://secret.example", ":SECRET", "--", "filename,a")
  head = "--b\n{announcement}\n{fields.map(field => "{field.text}\n").join("")}"
  body = "{first}\n{file.map(line => "{line.text}\n").join("")}"
  blank = if first.starts_with("\n") { "\n" } else { "" }
  expect shown_lines(with_margin(margin, "{head}{body}--b--\nThanks"))
    == with_margin(margin, "{head}{blank}--b--\nThanks").lines().map(line => "{line}")
}

fn with_margin(margin: Str, text: Str) -> Text {
  text.lines().map(line => "{margin}{line}\n").join("")
}

test "short Base64 that follows its pasted header at once is withheld, up to its end" {
  header = "Content-Transfer-Encoding: base64"
  expect shown_lines("{header}\nU0VD\nUkVU\n\nThanks") == [header, "", "Thanks"]
  expect shown_lines("{header}\nPlease stop\nThanks") == [header, "Please stop", "Thanks"]
}

test "a folded field that lost its indent still announces a file" {
  before = each("", "Content-Transfer-Encoding: base64\n")
  field = each(
    "Content-Type:\napplication/pdf",
    "Content-Disposition:\nattachment",
    "Content-Type: text/plain;\ncharset=utf-8;\nname=a.txt",
  )
  expect withholds_body_after(before + field)
}

test "a line is indented only if it has more space after the same quote marks" {
  expect shown_lines("> Content-Type: text/csv;\n>\theader=present").size == 2
  expect shown_lines("Content-Type: text/csv\n> SECRET").size == 1
  expect shown_lines(">  Content-Type: text/csv\n> SECRET").size == 1
}

test "a lone CR ends a pasted header's line" {
  report = report_on("Content-Type: text/plain\n\nContent-Type: text/csv\r\rSECRET")
  expect text_of(report)
    == ["| Content-Type: text/csv", "|", "! Withheld (pasted file or encoded data): 1 line"]
}

test "files in text are withheld whatever ends each line" (ends: List<LineEnd>) {
  text = each(
    "--b\nContent-Type: text/csv\n\nSECRET\n--b--",
    "--b\nContent-Type: text/csv\nX-Mailer: a\nSECRET\n--b--",
    "See\n{codec.base64("SECRET".repeat(9))}\nSECRET",
    "begin 644 a\nSECRET\nend",
    "data:a/b;base64,SECRET\nSECRET",
    "'data:a/b,SECRET\nSECRET SECRET\n",
  ) + "\nThank you"
  (media_type, start) = each(("text/plain", ""), ("text/html", "<pre>"))
  usual_end = each(LineEnd.all)
  var mixed = ""
  for at, line in text.lines() {
    end = (ends.get(at) else usual_end).text

    // A CR and the LF of a blank line after it would be one line end.
    mixed.add(if line.is_empty() and mixed.ends_with("\r") { "\r\n" } else { "{line}{end}" })
  }

  header = "Content-Type: {media_type}\n\n{start}"
  shown = section(report_on(header + mixed), "Part 1: {media_type}")
  expect shown == section(report_on(header + text), "Part 1: {media_type}")
  expect shown.last() == "| Thank you" and not shown.any(line => line.contains("SECRET"))
}

test "a header's very long indent isn't read again for each line" {
  text = "{" ".repeat(400_000)}Content-Type: text/csv\n{"\ta\n".repeat(100_000)}SECRET"
  expect shown_lines(text).size == 100_001
}

test "the attributes of a page that follows its pasted header at once don't name a file" {
  text = "Content-Type: text/html\n<form>\n  <input type=text name=pin>\n\nThanks"
  expect shown_lines(text).join("\n") == text
}

test "the evidence between two rows of equals signs is shown" {
  row = "=".repeat(each(60, 64, 72, 76, 80))
  lines: List<Text> = [
    "Send the bitcoin to:",
    row,
    "1BoatSLRHtKNngkdXEeobR76b53LETtpyT",
    row,
    "You have 48 hours.",
  ]
  (media_type, line_break) = each(("text/plain", "\n"), ("text/html", "<br>"))
  report = report_on("Content-Type: {media_type}; charset=utf-8\n\n{lines.join(line_break)}")
  expect section(report, "Part 1: {media_type}") == lines.map(line => "| {line}")
  size = 72 + 2 * row.size + 4 * line_break.size
  expect section(report, "Outline") == ["1 {media_type}, {size} bytes"]
}

test "Base64 under a row of equals signs is still withheld" {
  row = "=".repeat(72)
  expect text_of(report_on("\n{row}\n{"U0VDUkVU".repeat(9)}"))
    == ["| {row}", "! Withheld (pasted file or encoded data): 1 line"]
}

// What may come above a ruled line. Each way that Base64 can go on to a next line is here.
table Above   | text: Str {
  words       | "Pay now"
  word        | "Evidence"
  base64      | "U0VDUkVUU0VDUkVUU0VDUkVUU0VDUkVUU0VDUkVUU0VDUkVUU0VDUkVUU0VDUkVU"
  padded      | "U0VDUkVUU0VDUkVUU0VDUkVUU0VDUkVUU0VDUkVUU0VDUkVUU0VDUkVUU0VDUkVU\nU0VDUkVUQQ=="
  announced   | "Content-Transfer-Encoding: base64\n\nU0VDUkVU"
  encoded     | "begin-base64 644 a\nU0VDUkVU"
  data_url    | "data:a/b;base64,U0VDUkVU"
  wrapped_url | "data:a/b;base64,U0VDUkVU\nU0VDUkVU"
  message     | "From: x\nContent-Type: text/plain\nContent-Transfer-Encoding: base64\n\nUGF5"
}

type RowSize = Int where 3 <= it <= 90

test "a ruled line and the word under it are shown, and no file is" (above: Above, size: RowSize) {
  row = "=".repeat(size)
  word = each("1BoatSLRHtKNngkdXEeobR76b53LETtpyT", "3a7f".repeat(16))
  below = each("", "\n\n{row}\n{"U0VDUkVU".repeat(9)}")
  text = "{above.text}\n{row}\n{word}{below}"
  deletes_space = each(false, true)
  report = report_on(
    each(
      "\n{text}",
      "\n> {text.replace("\n", "\n> ")}",
      "Content-Type: text/html\n\n{text.replace("\n", "<br>")}",
      flowed(text.replace("\n{row}", " \n{row}"), deletes_space),
      flowed(text.replace("{row}\n", "{row} \n"), deletes_space),
      flowed(text.replace("\n{row}\n", " \n{row} \n"), deletes_space),
    )
  )
  expect report.count(row) == text.count(row) and report.contains(word)
  expect not report.contains("U0VDUkVU") and not report.contains("SECRET")
}

test "a ruled line inside a file is withheld with it" {
  (start, end) = each(("--b\nContent-Type: text/csv\n", "\n--b--"), ("'data:a/b,", "'"))
  report = report_on("\n{start}\n=====\nSECRET{end}")
  expect not report.contains("=====") and not report.contains("SECRET")
}

test "Base64's padding isn't a ruled line" {
  expect shown_lines("{"U0VDUkVU".repeat(9)}\nQQ\n==\nThank you") == ["Thank you"]
}

test "a field with an odd name is taken for a file's first line" {
  expect text_of(report_on("\nContent-Type: text/csv\nX.Odd: 1\nSECRET"))
    == ["| Content-Type: text/csv", "! Withheld (pasted file or encoded data): 2 lines"]
  expect text_of(report_on("\nContent-Type: text/csv\nX-Odd: 1\nSECRET")) == [
    "| Content-Type: text/csv",
    "| X-Odd: 1",
    "! Withheld (pasted file or encoded data): 1 line",
  ]
}
