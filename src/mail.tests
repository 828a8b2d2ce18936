// Helpers that build messages and read reports.
import ./report { Report }

// Headers to paste into a text.
pub const html_header = "From: x@spam.example\nContent-Type: text/html"
pub const mixed_header = "From: x@spam.example\nContent-Type: multipart/mixed; boundary=b"

// What `notes_on` gives for the misleading link that most tests use.
pub const noted: List<Text> = ["names bank.example, but leads to evil.example"]

pub table LineEnd | text: Str {
  lf              | "\n"
  cr              | "\r"
  cr_lf           | "\r\n"
}

// The report on a message that arrives in pieces of the given size.
pub fn report_on(message: [u8], piece_size: Int = 1 << 16) -> Text {
  var report = Report.new(), bytes = List<u8>()
  for piece in message.chunks(piece_size) {
    report.push(piece)
    bytes.append(report.drain())
  }

  report.finish()
  (bytes + report.drain()).into_text() else panic("the report isn't UTF-8")
}

// The lines under a heading of the report.
pub fn section(report: Str, title: Str) -> List<Text> {
  lines = report.lines()
  start = (lines.find("== {title} ==") else panic("no such section")) + 1
  size = lines[start..].find("") else panic("the section doesn't end")
  lines[start..start + size].map(line => "{line}")
}

// The lines under the first heading, in the report on a message of plain text.
pub fn text_of(report: Str) -> List<Text> { section(report, "Part 1: text/plain") }

// Tests write a file as `SECRET`, or as the Base64 for that.
pub fn shows_file(report: Str) -> Bool { report.contains("SECRET") or report.contains("U0VDUkVU") }

pub fn outline_of(message: Str) -> List<Text> { section(report_on(message), "Outline") }

// The listed hosts, without their brackets.
pub fn hosts_of(body: Str, media_type: Str = "text/plain") -> List<Text> {
  section(report_on("Content-Type: {media_type}; charset=utf-8\n\n{body}"), "Hosts")
    .map(name => name.replace("[.]", ".").replace("[:]", ":"))
}

// The notes on misleading links, without their brackets.
pub fn notes_on(media_type: Str, body: Str) -> List<Text> {
  report_on("Content-Type: {media_type}\n\n{body}")
    .lines()
    .filter_map(
      line => line.strip_prefix("! Misleading link: ").map(note => note.replace("[.]", "."))
    )
}

// The report's line on a misleading link.
pub fn link_note(named: Str, actual: Str) -> Text {
  "! Misleading link: names {named}, but leads to {actual}".replace(".", "[.]")
}

pub fn multipart(boundary: Str, parts: [Text]) -> Text {
  body = parts.map(part => "--{boundary}\r\n{part}\r\n").join("")
  "Content-Type: multipart/mixed; boundary=\"{boundary}\"\r\n\r\n{body}--{boundary}--\r\n"
}

pub fn forwarded(message: Str) -> Text {
  "Content-Type: message/rfc822\r\nContent-Disposition: attachment; filename=m\r\n\r\n{message}"
}

pub fn flowed(text: Str, deletes_space: Bool = false) -> Text {
  "Content-Type: text/plain; format=flowed{if deletes_space { "; delsp=yes" } else { "" }}\n\n{text}"
}
