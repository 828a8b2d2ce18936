// A `data:` URL holds a whole file, which is an attachment by another route.
import ./host

const type_bytes = ascii_set_where(
  byte => byte is 'a'..='z' | 'A'..='Z' | '0'..='9' | '/' | '+' | '-' | '.' | '_' | ';' | '='
)

const base64_bytes =
  ascii_set_where(byte => byte is 'a'..='z' | 'A'..='Z' | '0'..='9' | '+' | '/' | '=' | '%')

// Whether a link's target is one, even behind other schemes, as in `view-source:data:`.
pub fn is_file(target: Str) -> Bool {
  cleaned = host.clean_target(target)
  var rest: Str = cleaned
  while host.split_scheme(rest) is (some(scheme), after) {
    if scheme == "data" { return true }
    if scheme is not "view-source" | "jar" | "blob" | "feed" | "filesystem" { return false }
    rest = after
  }

  false
}

// Replaces the file in each one that gives a type. The slash in that type means that a link's host
// can't be hidden this way, behind a user's name.
pub fn without_files(text: Str) -> Text {
  var out = "", rest = text
  while rest.cut(':') is (before, some(after)) {
    header = after[..after.bytes.skip(0, type_bytes)]
    out.add(before)
    out.add(":")
    rest = after
    if not before.last_bytes(4).equals_no_case_ascii("data") or not header.has('/') { continue }
    file = after[header.size..].strip_prefix(",") else continue
    out.add("{header},(embedded file withheld)")
    is_base64 = header.lower_ascii().ends_with(";base64")
    rest = file[file_size(file, before.get(before.size - 5), is_base64)..]
  }

  out.add(rest)
  out
}

// A URL has no end of its own, so this goes by the byte that came before it.
fn file_size(rest: [u8], opener: u8?, is_base64: Bool) -> Int {
  match opener {
    some('"') => rest.find_or_end('"')
    some('\'') => rest.find_or_end('\'')
    some('(') => rest.find_or_end(')')
    some('[') => rest.find_or_end(']')
    _ if is_base64 => rest.skip(0, base64_bytes)

    // The file may be markup, with a `>` of its own.
    some('<') => rest.size
    else => rest.find_in(ascii_set(" \t\r\n")) else rest.size
  }
}

test "other uses of the word are left alone" {
  text = each("Your data: name/address, age", "http://data:[REDACTED]@evil.example", "data:a/b")
  expect without_files(text) == text
}
