// Gives each host one spelling, which is the one that a browser would look up.
import addr
import unicode
import ./inert
import ./punycode

// The limits of DNS.
const max_label_size = 63
const max_name_size = 253

const forbidden = ascii_set(" \t#%/:<>?@[\\]^|")

// Lowercase ASCII with no final dot. A lookalike letter makes an `xn--` label, so it stands out.
pub type Host = Text where 1 <= it.size <= max_name_size

// Returns none if no browser could reach a host that's written this way.
pub fn canonical(written: Str) -> Host? {
  if written.strip_prefix("[")?.strip_suffix("]") is some(inside) {
    return Host.of("{try addr.parse(inside)}")
  }

  visible = inert.tidy(written)
  if visible.char_count() > 4 * max_name_size { return none }
  folded = fold(visible)
  if folded.bytes.find_in(forbidden) is not none { return none }
  labels = folded.trim_suffix(".").split('.').list()
  if labels.any(label => not 1 <= label.char_count() <= max_label_size) { return none }
  if parse_number(try labels.last()) is not none { return parse_ipv4(labels) }
  ascii = labels.map(label => if label.bytes.is_ascii() {
    "{label}"
  } else {
    "xn--{punycode.encode(label)}"
  })

  Host.of(ascii.join("."))
}

fn fold(name: Str) -> Text {
  if name.bytes.is_ascii() { return name.lower_ascii() }
  unicode.lower_simple(unicode.nfkc(name)).replace("\u{3002}", ".")
}

// A browser takes up to four numbers, and the last fills whatever bytes are left.
fn parse_ipv4(labels: [Str]) -> Host? {
  if labels.size > 4 { return none }
  var address = 0, room = 1 << 32
  for index, label in labels {
    number = try parse_number(label)
    span = if index == labels.size - 1 { room } else { 256 }
    if number >= span { return none }
    room /= span
    address += number * room
  }

  Host.of("{addr.Addr.v4(u32(address))}")
}

fn parse_number(label: Str) -> Int? {
  if label == "0x" { return 0 }
  if label.strip_prefix("0x") is some(hex) { return hex.parse_digits(16) }
  label.parse_digits(if label.starts_with("0") { 8 } else { 10 })
}

// Returns the host and any port, still as written, from what follows a URL's `//`. Whatever comes
// before an `@` is only a user's name, however much it looks like a host.
pub fn authority(rest: Str) -> Text {
  whole = rest.trim_start_chars(ascii_set("/\\")).cut_in(ascii_set("/\\?#")).0
  (before, after) = whole.cut_last('@')
  (after else before).percent_decode_lenient().utf8_lossy()
}

pub fn without_port(authority: Str) -> Str {
  if authority.starts_with("[") and authority.find(']') is some(end) { return authority[..end + 1] }
  authority.cut(':').0
}
