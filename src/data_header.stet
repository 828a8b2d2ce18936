// Reads the type and parameters that come between a `data:` and its file, and tells them from prose
// that only mentions a type.
import unicode
import ./inert

const plain_bytes = ascii_set_where(
  byte => byte is 'a'..='z' | 'A'..='Z' | '0'..='9' | '/' | '+' | '-' | '.' | '_' | ';' | '='
)

const token_bytes = ascii_set_where(
  byte => byte is 'a'..='z' | 'A'..='Z' | '0'..='9' | '/' | '+' | '-' | '.' | '_' | '%' | '*'
)

// The last two are how a script's source and a page's write the first.
const quote_marks: List<Text> = ["\"", "'", "\\\"", "&quot;"]

// `size` is in bytes, up to the comma.
pub data Header { size: Size, is_base64: Bool }

// Takes what follows a `data:`. `is_enclosed` says that a quote or a bracket comes just before
// that.
pub fn read(text: Str, is_enclosed: Bool) -> Header? {
  plain = text[..text.bytes.skip(0, plain_bytes)]
  if not text[plain.size..].starts_with(",") { return read_loose(text, is_enclosed) }
  if not plain.has('/') { return none }
  Header { size: plain.size, is_base64: plain.bytes.ends_with_no_case_ascii(";base64") }
}

// Reads one that has spaces, quotes or escapes, as prose does too.
fn read_loose(text: Str, is_enclosed: Bool) -> Header? {
  end = try text.bytes.find_in(ascii_set(";,:"))
  if not is_media_type(inert.tidy(text[..end]).trim()) { return none }
  (written, file) = try without_quoted_values(text[end..])
  parameters = inert.tidy(written).lower_ascii().replace("''", "")
  last = (parameters.cut_last(';').1 else parameters).trim()
  header = Header { size: text.size - file.size - 1, is_base64: last == "base64" }
  if header.is_base64 { return header }
  if not parameters.split(';').all(parameter => is_parameter(parameter)) { return none }

  // As in `Your data: name/address; age,job`.
  if text.starts_with(" ") and not is_enclosed and not parameters.has('=') { return none }

  // Prose has a space after its comma. So may a file, but one that nothing encloses ends there.
  if file.first_chars(1).chars.any(char => not char.is_space()) { return header }
  ends_in_words =
    last.bytes.all(byte => byte.is_letter()) or (last.cut_last('=').1 else "").trim().has(' ')
  if is_enclosed and not ends_in_words { header } else { none }
}

// A date such as `07/01/2027` isn't one.
fn is_media_type(word: Str) -> Bool { is_token(word) and word.has('/') and word[0].is_letter() }

fn is_parameter(text: Str) -> Bool {
  (name, value) = text.cut('=')
  is_token(name.trim())
    and (value else "").chars.all(
      char => unicode.is_letter(char) or char is ' ' | '\t' | '=' or is_token("{char}")
    )
}

fn is_token(word: Str) -> Bool { word.trim_chars(token_bytes).is_empty() }

// Returns the parameters without their quoted values, and what follows the comma that ends them.
// It stops at the next URL, or a run of them would be read once for each.
fn without_quoted_values(text: Str) -> (Text, Str)? {
  var parameters = "", rest = text
  loop {
    at = try rest.bytes.find_in(ascii_set("=,:"))
    if rest[at] == ':' { return none }
    if rest[at] == ',' { return (parameters + rest[..at], rest[at + 1..]) }
    parameters.add(rest[..at + 1])
    rest = rest[at + 1..].trim_start()
    mark = quote_marks.first_where(quote => rest.starts_with(quote)) else continue
    (value, some(after)) = rest[mark.size..].cut_text(mark) else continue

    // Another `data:` URL begins the file, or its own would be shown as part of this one's type.
    if value.lower_ascii().cut_text("data:").1?.has('/') == true { return (parameters, rest[1..]) }
    rest = after
  }
}
