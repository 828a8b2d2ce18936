import codec
import ./mail { report_on, section, text_of }

fn shown(media_type: Str, charset: Str, body: [u8]) -> List<Text> {
  header = "Content-Type: {media_type}; charset=\"{charset}\"\nContent-Transfer-Encoding: base64"
  section(report_on("{header}\n\n{codec.base64(body)}"), "Part 1: {media_type}")
}

fn utf16(text: Str, is_big_endian: Bool) -> List<u8> {
  var bytes = List<u8>()
  for unit in text.to_utf16() {
    if is_big_endian { bytes.put_be16(unit) } else { bytes.put_le16(unit) }
  }

  bytes
}

table Word | text: Str {
  latin    | "café"
  russian  | "да"
  chinese  | "请付款"
  emoji    | "💰"
  swapped  | "\u{4e00} "  // read in the wrong order, the first of these is ASCII
}

test "text in UTF-16 gives the same lines as in UTF-8, in either order" (words: List<Word>) {
  charset = each("utf-16", "UTF16", " utf_16 ", "csUTF16", "ucs-2", "ISO-10646-UCS-2", "csUnicode")
  media_type = each("text/plain", "text/html")
  text = "{words.map(word => word.text).join("")} <a href=//evil.example>bank.example</a>"
  encoded = utf16(each("", "\u{feff}") + text, is_big_endian: each(false, true))
  expect shown(media_type, charset, encoded) == shown(media_type, "utf-8", text)
}

test "UTF-16 with as much ASCII in either order is little-endian" {
  text = each("да", "请付款", "a\u{4e00}")
  expect shown("text/plain", "utf-16", utf16(text, is_big_endian: false)) == ["| {text}"]
}

test "an order that's named or marked counts, even if the other gives more ASCII" {
  (is_big_endian, name) = each((true, "utf-16be"), (false, "utf-16le"))
  (charset, mark) = each((name, ""), ("utf-16", "\u{feff}"))
  expect shown("text/plain", charset, utf16("{mark}\u{4e00}", is_big_endian)) == ["| \u{4e00}"]
}

test "text is decoded from its charset before its links are disabled" {
  (charset, body) = each(
    ("iso-8859-1", "caf=E9=2Efr"),
    ("us-ascii", "caf=C3=A9.fr"),
    ("no-such-charset", "caf=C3=A9.fr"),
    ("utf-16be", "=00c=00a=00f=00=E9=00.=00f=00r"),
  )
  header =
    "Content-Type: text/plain; charset={charset}\nContent-Transfer-Encoding: quoted-printable"
  expect text_of(report_on("{header}\n\n{body}")) == ["| café[.]fr"]
}

test "the charsets that only mail uses are decoded" {
  (charset, body) = each(
    ("utf-7", "+xUixVQ evil+AC4-example"),
    ("unicode-1-1-utf-7", "+xUixVQ evil+AC4-example"),
    ("iso-2022-kr", "\u{1b}$)C\u{e}>H3g\u{f} evil.example"),
  )
  media_type = each("text/plain", "text/html")
  report = report_on("Content-Type: {media_type}; charset={charset}\n\n{body}")
  expect section(report, "Part 1: {media_type}") == ["| 안녕 evil[.]example"]
  expect section(report, "Hosts") == ["evil[.]example"]
}

test "a byte order mark or a meta tag gives the charset that a header doesn't" {
  header = "Content-Type: text/html{each("", "; charset=us-ascii", "; charset=no-such-charset")}"
  body = each("=FF=FE=34=04=30=04", "<meta charset=3Dkoi8-r>=C4=C1")
  report = report_on("{header}\nContent-Transfer-Encoding: quoted-printable\n\n{body}")
  expect section(report, "Part 1: text/html") == ["| да"]
}

test "UTF-16 with no byte order mark is read in either order" {
  header = "Content-Type: text/plain; charset=utf-16\nContent-Transfer-Encoding: base64"
  little = report_on("{header}\n\nUABhAHkAIABhAHQAIABlAHYAaQBsAC4AZQB4AGEAbQBwAGwAZQA=")
  big = report_on("{header}\n\nAFAAYQB5ACAAYQB0ACAAZQB2AGkAbAAuAGUAeABhAG0AcABsAGU=")
  expect text_of(little) == ["| Pay at evil[.]example"]
  expect section(little, "Hosts") == ["evil[.]example"]
  expect big == little
}

test "text that's over the limit is cut between characters, and marked" {
  set_time_limit(120s)
  padding = "x ".repeat((4 << 20) / 2 - 1)
  report = report_on("\n{padding}yé and more")
  expect report.contains("x y\n! The rest is too long to show\n")
  expect section(report, "Outline") == ["1 text/plain, 4,194,314 bytes [cut short]"]
}
