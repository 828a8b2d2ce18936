// The one way into a report. Whatever passes through an Output has lost its control codes, and has
// brackets around the punctuation that makes a link work, as in `https[:]//evil[.]example`.
//
// It doesn't look for links, since a link that it missed would stay live. It goes by each mark's
// neighbors alone.
import unicode

const digits = ascii_set("0123456789")

// Whether the byte at `at` is a mark that could hold a link or an address together.
pub spec fn is_live(text: [u8], at: Int) -> Bool {
  if not 0 <= at < text.size - 1 { return false }
  previous = if at > 0 { text[at - 1] } else { ' ' }
  next = text[at + 1]
  match text[at] {
    '.' => next.is_letter()
      or next == '%'
      or (next.is_digit() and not previous.is_digit())
      or (any size in 1..=3 { is_address_group(text, at + 1, size) })
      or (next >= 0x80 and not is_closing_quote(text, at + 1))
    ':' => next == '/'
      or next == '\\'
      or (previous.is_letter() and next > ' ')
      or (previous.is_digit() and next.is_letter())
    '@' => next > ' ' and next != ']'
    '\\' => next == '\\'
    else => false
  }
}

// Whether `size` digits at `at` are followed by a dot and a digit, as in the middle of an IP
// address.
spec fn is_address_group(text: [u8], at: Int, size: Int) -> Bool {
  0 <= at < at + size < text.size - 1
    and text[at + size] == '.'
    and text[at + size + 1].is_digit()
    and (every inside in at..at + size { text[inside].is_digit() })
}

spec fn is_closing_quote(text: [u8], at: Int) -> Bool {
  0 <= at
    and at + 2 < text.size
    and text[at] == 0xe2
    and text[at + 1] == 0x80
    and (text[at + 2] == 0x99 or text[at + 2] == 0x9d)
}

pub spec fn is_inert(text: [u8]) -> Bool {
  every at in 0..text.size { not is_live(text, at) }
}

// The harm that `is_inert` is there to rule out, in its plainest form.
pub proof fn no_url_is_inert(text: [u8]) {
  claim if is_inert(text) { not text.contains("://") }

  // A browser takes a backslash for a slash, and decodes the escapes in a host's name.
  claim if is_inert(text) { not text.contains(`:\`) and not text.contains(`\\`) }
  claim if is_inert(text) { not text.contains(".%") }
}

// Whether the UTF-8 at `at` is a control code other than a tab or a line feed, a separator of lines
// or paragraphs, or a mark that overrides the direction of text.
spec fn is_control(text: [u8], at: Int) -> Bool {
  if not 0 <= at < text.size { return false }
  second = if at + 1 < text.size { text[at + 1] } else { 0 }
  third = if at + 2 < text.size { text[at + 2] } else { 0 }
  match text[at] {
    '\t' | '\n' => false
    0x00..=0x1f | 0x7f => true
    0xc2 => 0x80 <= second <= 0x9f                      // U+0080 to U+009F
    0xe2 => (second == 0x80 and 0xa8 <= third <= 0xae)  // U+2028 to U+202E
      or (second == 0x81 and 0xa6 <= third <= 0xa9)  // U+2066 to U+2069
    else => false
  }
}

pub spec fn is_printable(text: [u8]) -> Bool {
  every at in 0..text.size { not is_control(text, at) }
}

spec fn is_one_line(text: [u8]) -> Bool { is_printable(text) and not text.has('\n') }

// A reader tells the kinds of line apart by their first character. `quoted` is the message's own
// text, and `plain` is a header's field, an entry in the outline, a host or a blank line.
pub type Kind = heading | note | quoted | plain

spec fn apparent_kind(line: [u8]) -> Kind {
  match line {
    ['=', ..] => :heading
    ['!', ..] => :note
    ['|', ..] => :quoted
    else => :plain
  }
}

pub data Line { kind: Kind, text: Text }

// Whole lines that are ready to send.
pub type Output {
  bytes: List<u8>,
  pub readonly lines: ProofOnly<List<Line>> = proof_only([]),  // all that were ever added
}
  claim is_inert(@bytes)
  claim is_printable(@bytes)
  claim @bytes.size == 0 or @bytes[@bytes.size - 1] == '\n'

pub fn Output.new() -> Output { Output { bytes: [] } }

pub spec fn Output.waiting(self) -> [u8] { @bytes }

// Adds exactly one line, whatever `text` holds.
pub fn Output.add_line(edit self, kind: Kind, text: Str) {
  claim @bytes == old @bytes + render(kind, text) + "\n"
  claim @lines == old @lines + [Line { kind, text }]

  @lines = proof_only(@lines + [Line { kind, text }])
  @bytes.append(render(kind, text))
  @bytes.push('\n')
}

// Removes and returns the lines so far.
pub fn Output.drain(edit self) -> List<u8> {
  claim is_inert(result) and is_printable(result)
  claim result == old @bytes and @bytes.is_empty()

  replace(edit @bytes, [])
}

fn render(kind: Kind, text: Str) -> List<u8> {
  claim is_inert(result)

  // No text can start a second line, or make its own pass for another kind.
  claim is_one_line(result)
  claim apparent_kind(result) == kind

  disable_links(with_mark(kind, tidy(text)))
}

fn with_mark(kind: Kind, text: Str) -> Text {
  claim apparent_kind(result) == kind
  claim if is_one_line(text) { is_one_line(result) }

  match kind {
    :heading => "== {text} =="
    :note => "! {text}"
    :quoted => if text.is_empty() { "|" } else { "| {text}" }

    // A browser would look up a host that begins this way, so it's still listed.
    :plain if text.bytes is ['=' | '!' | '|', ..] => "[{text[..1]}]{text[1..]}"
    :plain => text
  }
}

fn disable_links(text: [u8]) -> List<u8> {
  claim is_inert(result)
  claim apparent_kind(result) == apparent_kind(text)
  claim if is_one_line(text) { is_one_line(result) }

  // Brackets are all that's added, and nothing is lost.
  claim without_brackets(result) == without_brackets(text)

  var out = List<u8>()
  for at, byte in text {
    invariant every done in 0..out.size { not is_live(out + text[at..], done) }
    invariant without_brackets(out) == without_brackets(text[..at])
    invariant (at == 0) == (out.size == 0)
    invariant if is_one_line(text) { is_one_line(out + text[at..]) }
    invariant if at > 0 {
      out[out.size - 1] == text[at - 1]
        or (out[out.size - 1] == ']' and not text[at - 1].is_digit())
    }

    if needs_brackets(text, at) { out.extend(['[', byte, ']']) } else { out.push(byte) }
  }

  out
}

spec fn without_brackets(text: [u8]) -> [u8] { text.filter(byte => byte != '[' and byte != ']') }

fn needs_brackets(text: [u8], at: Size) -> Bool {
  require at < text.size

  next = text.get(at + 1) else return false
  previous = if at > 0 { text[at - 1] } else { ' ' }
  match text[at] {
    '.' if next.is_digit() => not previous.is_digit() or has_another_dot(text, at)
    '.' if next >= 0x80 =>
      not text[at + 1..].starts_with("”") and not text[at + 1..].starts_with("’")
    '.' => next.is_letter() or next == '%'
    ':' => next is '/' | '\\'
      or (previous.is_letter() and next > ' ')
      or (previous.is_digit() and next.is_letter())
    '@' => next > ' '
    '\\' => next == '\\'
    else => false
  }
}

// Whether the number around the dot at `at` goes on past a second dot, as an IP address does. A
// number with one dot is an amount, which is left readable.
fn has_another_dot(text: [u8], at: Size) -> Bool {
  require at < text.size

  after = text[text.skip(at + 1, digits)..]
  text[..at].trim_end_chars(digits).ends_with(".") or (after is ['.', next, ..] and next.is_digit())
}

// Returns the text as its reader would see it, on one line. Invisible characters are dropped, since
// they're used to break up a host's name or to reverse a file's.
pub fn tidy(text: Str) -> Text {
  claim is_one_line(result)
  claim if every byte in text.bytes { ' ' <= byte <= '~' } { result == text }

  if text.bytes.all(byte => ' ' <= byte <= '~') { return text }

  var out = "", previous = ' ', held_dot: Char? = none
  for char in text.chars {
    invariant if held_dot is some(dot) { is_wide_dot(dot) }

    if unicode.is_default_ignorable(char) { continue }
    if held_dot.take() is some(dot) {
      add_char(edit out, if is_name_letter(char) { '.' } else { dot })
    }

    if is_wide_dot(char) and is_name_letter(previous) {
      held_dot = char
    } else {
      add_char(edit out, shown(char))
    }

    previous = char
  }

  if held_dot is some(dot) { add_char(edit out, dot) }
  out
}

fn add_char(edit line: Text, char: Char) {
  proved require char == '\t' or not char.is_unsafe_to_print()
  claim if is_one_line(old line) { is_one_line(line) }

  line.push_char(char)
}

// A browser reads these as dots in a host's name, but they also end Chinese and Japanese sentences.
pub fn is_wide_dot(char: Char) -> Bool { char is '\u{3002}' | '\u{ff0e}' | '\u{ff61}' }

// Scripts that put no spaces between words are left out, or a name would run into its sentence.
pub fn is_name_letter(char: Char) -> Bool {
  if unicode.script(char) is :han | :hiragana | :katakana | :hangul | :thai { return false }
  unicode.is_letter(char)
    or unicode.is_digit(char)
    or unicode.category(char) is :nonspacing_mark | :spacing_mark
}

fn shown(char: Char) -> Char {
  claim result == '\t' or not result.is_unsafe_to_print()
  claim result == char or result is ' ' | '\u{fffd}'
  claim if char is '!'..='~' { result == char }

  if char == '\t' { return char }
  if char is '\n' | '\r' or unicode.category(char) is :space_separator { return ' ' }
  if char.is_unsafe_to_print() { '\u{fffd}' } else { char }
}
