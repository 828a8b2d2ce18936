// Finds the host that a link leads to, and gives each host one spelling, which is the one that a
// browser would look up.
import addr
import unicode
import ./inert
import ./mailto
import ./punycode

// The limits of DNS.
const max_label_size = 63
const max_name_size = 253

const forbidden = ascii_set(" \t#%/:<>?@[\\]^|")

// Lowercase ASCII with no final dot. A lookalike letter makes an `xn--` label, so it stands out.
pub type Host = Text where 1 <= it.size <= max_name_size

// Whether a reader takes a character in prose for part of a host's name.
pub fn is_name_char(char: Char) -> Bool {
  if Int(char) >= 128 { return inert.is_name_letter(char) }
  char is 'a'..='z' | 'A'..='Z' | '0'..='9' | '.' | '-' | '_'
}

// Returns none if no browser could reach a host that's written this way.
pub fn canonical(written: Str) -> Host? {
  if written.strip_prefix("[")?.strip_suffix("]") is some(inside) {
    return Host.of("{try addr.parse(inside)}")
  }

  visible = inert.tidy(written)
  if visible.char_count() > 4 * max_name_size { return none }
  folded = fold(visible)
  if folded.bytes.find_in(forbidden) is not none { return none }
  labels = folded.trim_suffix(".").split('.').list()
  if labels.any(label => not 1 <= label.char_count() <= max_label_size) { return none }
  if parse_number(try labels.last()) is not none { return parse_ipv4(labels) }
  ascii = labels.map(label => if label.bytes.is_ascii() {
    "{label}"
  } else {
    "xn--{punycode.encode(label)}"
  })

  Host.of(ascii.join("."))
}

fn fold(name: Str) -> Text {
  if name.bytes.is_ascii() { return name.lower_ascii() }
  unicode.lower_simple(unicode.nfkc(name)).replace("\u{3002}", ".")
}

// A browser takes up to four numbers, and the last fills whatever bytes are left.
fn parse_ipv4(labels: [Str]) -> Host? {
  if labels.size > 4 { return none }
  var address = 0, room = 1 << 32
  for index, label in labels {
    number = try parse_number(label)
    span = if index == labels.size - 1 { room } else { 256 }
    if number >= span { return none }
    room /= span
    address += number * room
  }

  Host.of("{addr.Addr.v4(u32(address))}")
}

fn parse_number(label: Str) -> Int? {
  if label == "0x" { return 0 }
  if label.strip_prefix("0x") is some(hex) { return hex.parse_digits(16) }
  label.parse_digits(if label.starts_with("0") { 8 } else { 10 })
}

// Returns the host and any port, still as written, from what follows a URL's `//`. Whatever comes
// before an `@` is only a user's name, however much it looks like a host.
pub fn authority(rest: Str) -> Text {
  whole = rest.trim_start_chars(ascii_set("/\\")).cut_in(ascii_set("/\\?#")).0
  (before, after) = whole.cut_last('@')
  (after else before).percent_decode_lenient().utf8_lossy()
}

pub fn without_port(authority: Str) -> Str {
  if authority.starts_with("[") and authority.find(']') is some(end) { return authority[..end + 1] }
  authority.cut(':').0
}

// `nowhere` is for a link with no host, such as a script or a phone number.
pub type Destination = host(Host) | relative | nowhere

const scheme_bytes =
  ascii_set_where(byte => byte is 'a'..='z' | 'A'..='Z' | '0'..='9' | '+' | '-' | '.')

// Reads a link's target as forgivingly as a browser does, since scams rely on that.
// Without two slashes, a link that only repeats its base's scheme is relative.
pub fn destination(target: Str, base_scheme: Str? = none) -> Destination {
  cleaned = clean_target(target)
  (scheme, rest) = split_scheme(cleaned)
  has_slashes = rest.bytes is ['/' | '\\', '/' | '\\', ..]
  if (scheme is none or scheme == base_scheme) and not has_slashes { return :relative }
  written = match (scheme else "http") {
    "http" | "https" | "ftp" | "ws" | "wss" => authority(rest)
    mailto.scheme => mailto.first_domain(rest) else return :nowhere
    "javascript" | "vbscript" | "data" => return :nowhere
    else => if has_slashes { authority(rest) } else { return :nowhere }
  }

  :host(canonical(without_port(written)) else return :nowhere)
}

// Returns the scheme in lower case, if there is one, and what follows it.
pub fn split_scheme(url: Str) -> (Text?, Str) {
  (scheme, some(rest)) = url.cut(':') else return (none, url)
  if scheme.bytes.skip(0, scheme_bytes) < scheme.size { return (none, url) }
  (scheme.lower_ascii(), rest)
}

// A browser ignores tabs and line breaks anywhere in a target, and control codes around it.
pub fn clean_target(target: Str) -> Text {
  target.trim_chars(spaces_and_controls).replace("\t", "").replace("\n", "").replace("\r", "")
}

const spaces_and_controls = ascii_set_where(byte => byte <= ' ')
