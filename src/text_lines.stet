// What a line of a part's text is: where it ends, what its margin is, and which kinds there are.
import unicode

const line_ends = ascii_set("\r\n")

pub const url_base64_bytes =
  ascii_set_where(byte => byte is 'a'..='z' | 'A'..='Z' | '0'..='9' | '+' | '/' | '=' | '%')

const base64_bytes = url_base64_bytes.without("%")

// RFC 5322 allows all of these in a field's name, but mail programs write only the usual ones.
const allowed_name_bytes = ascii_set_where(byte => byte is '!'..='~' and byte != ':')

const usual_name_bytes =
  ascii_set_where(byte => byte is 'a'..='z' | 'A'..='Z' | '0'..='9' | '-' | '_')

// A line ends in CR, LF or both.
pub fn line_end(text: Str, at: Int) -> Int {
  at + (text.bytes[at..].find_in(line_ends) else (text.size - at))
}

pub fn next_line_start(text: Str, end: Int) -> Int {
  match text.bytes[end..] {
    [] => end
    ['\r', '\n', ..] => end + 2
    else => end + 1
  }
}

pub fn count_lines(text: Str) -> Int {
  1 + text.count("\n") + text.count("\r") - text.count("\r\n")
}

pub fn take_last_line(edit text: Str) -> Str {
  lines = text.trim_suffix("\n").trim_suffix("\r")
  start = (lines.bytes.find_last_where(byte => byte is '\r' | '\n') else -1) + 1
  text = lines[..start]
  lines[start..]
}

pub fn is_blank(line: Str) -> Bool { line.chars.all(char => is_unseen(char)) }

fn is_unseen(char: Char) -> Bool { char.is_space() or unicode.is_default_ignorable(char) }

// Ends a text with its last line that isn't blank, without the line break.
pub fn without_last_blanks(text: Str) -> Str {
  var rest = text
  while rest.next_back() is some(char) {
    if not is_unseen(char) { return text[..line_end(text, rest.size)] }
  }

  rest
}

// A line's margin is its indent and its `>` marks. The kinds below are of a line without that.
pub fn margin_of(line: Str) -> Str { line.trim_suffix(unquoted(line)) }

pub fn unquoted(line: Str) -> Str { line.trim_start_chars(ascii_set("> \t")) }

// A row of equals signs that's longer than Base64's padding can be.
pub fn is_ruled(line: Str) -> Bool { line.starts_with("===") and line.trim_chars("=").is_empty() }

pub fn is_base64(line: Str) -> Bool { is_encoded(line, base64_bytes) }

// A URL may escape Base64's punctuation, as in `%2B`. Anywhere else, a line with a `%` is text.
pub fn is_url_base64(line: Str) -> Bool { is_encoded(line, url_base64_bytes) }

inline fn is_encoded(line: Str, alphabet: AsciiSet) -> Bool {
  not line.is_empty() and line.trim_chars(alphabet).is_empty() and not is_ruled(line)
}

// The name of a field in a message's header. Any name that's allowed counts, since one line that
// isn't a field would keep the message from being unwrapped. But a URL has a colon too, and a `>`
// is a quote mark.
pub fn allowed_field_name(line: Str) -> Str? {
  (name, value) = try split_field(line, allowed_name_bytes)
  if name.is_empty() or name.starts_with(">") or value.starts_with("//") { none } else { name }
}

// Whether a line is a field in a file's header. Only a usual name counts, since a file's first line
// is shown if it passes for a field.
pub fn is_usual_field(line: Str) -> Bool {
  (name, _) = split_usual_field(line) else return false
  not name.is_empty() and not line[name.size..].starts_with("://")
}

// Returns the name, which may be empty or a URL's scheme, and all that follows its colon.
pub fn split_usual_field(line: Str) -> (Str, Str)? { split_field(line, usual_name_bytes) }

inline fn split_field(line: Str, name_bytes: AsciiSet) -> (Str, Str)? {
  name = line[..line.bytes.skip(0, name_bytes)]
  (name, try line[name.size..].trim_start().strip_prefix(":"))
}
