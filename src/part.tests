import codec
import ./mail { report_on, section }

fn shown(media_type: Str, charset: Str, body: [u8]) -> List<Text> {
  header = "Content-Type: {media_type}; charset=\"{charset}\"\nContent-Transfer-Encoding: base64"
  section(report_on("{header}\n\n{codec.base64(body)}"), "Part 1: {media_type}")
}

fn utf16(text: Str, is_big_endian: Bool) -> List<u8> {
  var bytes = List<u8>()
  for unit in text.to_utf16() {
    if is_big_endian { bytes.put_be16(unit) } else { bytes.put_le16(unit) }
  }

  bytes
}

table Word | text: Str {
  latin    | "café"
  russian  | "да"
  chinese  | "请付款"
  emoji    | "💰"
  swapped  | "\u{4e00} "  // read in the wrong order, the first of these is ASCII
}

test "text in UTF-16 gives the same lines as in UTF-8, in either order" (words: List<Word>) {
  charset = each("utf-16", "UTF16", " utf_16 ", "csUTF16", "ucs-2", "ISO-10646-UCS-2", "csUnicode")
  media_type = each("text/plain", "text/html")
  text = "{words.map(word => word.text).join("")} <a href=//evil.example>bank.example</a>"
  encoded = utf16(each("", "\u{feff}") + text, is_big_endian: each(false, true))
  expect shown(media_type, charset, encoded) == shown(media_type, "utf-8", text)
}

test "UTF-16 with as much ASCII in either order is little-endian" {
  text = each("да", "请付款", "a\u{4e00}")
  expect shown("text/plain", "utf-16", utf16(text, is_big_endian: false)) == ["| {text}"]
}

test "an order that's named or marked counts, even if the other gives more ASCII" {
  (is_big_endian, name) = each((true, "utf-16be"), (false, "utf-16le"))
  (charset, mark) = each((name, ""), ("utf-16", "\u{feff}"))
  expect shown("text/plain", charset, utf16("{mark}\u{4e00}", is_big_endian)) == ["| \u{4e00}"]
}
