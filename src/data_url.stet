// A `data:` URL holds a whole file, which is an attachment by another route.
import ./data_header { Header }
import ./host
import ./inert
import ./text_lines { is_url_base64, margin_of, unquoted, url_base64_bytes }

// Whether a link's target is one, even behind other schemes, as in `view-source:data:`.
pub fn is_file(target: Str) -> Bool {
  cleaned = host.clean_target(target)
  var rest: Str = cleaned
  while host.split_scheme(rest) is (some(scheme), after) {
    if scheme == "data" { return true }
    if scheme is not "view-source" | "jar" | "blob" | "feed" | "filesystem" { return false }
    rest = after
  }

  false
}

// Replaces the file in each one that gives a type. The slash in that type means that a link's host
// can't be hidden this way, behind a user's name.
pub fn without_files(text: Str) -> Text { cut_files(text).0 }

// Follows files over the lines of a text. Each line goes to `after_file`, and what's to be shown of
// it then goes to `without_files`.
pub type Filter {
  file: File? = none,    // the one that the next line may continue
  quote_count: Int = 0,  // of the `>` marks before the line where it began
  last_line: Text = "",  // without its margin, since a URL may have begun there
}

// A URL has no end of its own, so its file's end goes by what came before it.
type File = enclosed(Enclosure) | bare_base64

type Enclosure { opener: Char, closer: Char, depth: Int = 1 }

pub fn Filter.new() -> Filter { Filter {} }

pub fn Filter.is_in_file(self) -> Bool { @file is not none }

pub fn Filter.is_in_bare_file(self) -> Bool { @file is some(:bare_base64) }

// Whether this line has the start of a file whose URL began on the last one.
pub fn Filter.is_wrapped_onto(self, line: Str) -> Bool {
  wrapped_start(@last_line, unquoted(line)) is not none
}

// Returns what's left of a line after any file that's wrapped onto it, or none if that's all of it.
pub fn Filter.after_file(edit self, line: Str) -> Str? {
  if edit @file is some(:enclosed(enclosure)) {
    contents = without_quote_marks(line, @quote_count)
    if not inert.tidy(contents).is_blank() {
      end = try enclosure.find_end(contents)
      @file = none
      return if end == 0 { line } else { contents[end..] }
    }
  } else if @file is not none {
    tidied = inert.tidy(line)
    if is_url_base64(unquoted(tidied.trim_end())) { return none }
  }

  @file = none
  @quote_count = margin_of(line).count(">")
  line
}

pub fn Filter.without_files(edit self, line: Str) -> Text {
  words = unquoted(line)

  // A type's parameters may each have a line.
  goes_on = words.starts_with(";") or (@last_line.ends_with(";") and not words.is_empty())
  if goes_on and not words.has(',') {
    @last_line.add(words)
    return @cut_files(line)
  }

  last_line = replace(edit @last_line, "{words}")
  start = wrapped_start(last_line, words) else return @cut_files(line)
  margin_of(line) + @cut_files(start + words).trim_prefix(start)
}

fn Filter.cut_files(edit self, line: Str) -> Text {
  (shown, unfinished) = cut_files(line)
  @file = unfinished
  shown
}

// Returns the end of a line, from where a URL is opened whose file begins on the next. Prose can
// end a line in `data:` too, so this counts only a file that can itself be wrapped.
fn wrapped_start(line: Str, next_line: Str) -> Text? {
  if not next_line.has(',') { return none }
  joined = line + next_line
  at = try joined.bytes.first_items(line.size + 4).lower_ascii().find_last_bytes("data:")
  opener = opened_by(line[..at])?.opener
  header = try data_header.read(joined[at + 5..], is_enclosed: opener is not none)
  if at + 5 + header.size < line.size { return none }
  if opener is some(char) { return "{char}{line[at..]}" }
  if header.is_base64 { "{line[at..]}" } else { none }
}

// Any more of them are the file's, or close it.
fn without_quote_marks(line: Str, count: Int) -> Str {
  var rest = line
  for _ in 0..count { rest = rest.trim_start().strip_prefix(">") else break }
  rest.trim_start()
}

// Also returns the last file, if the text ends before that does.
fn cut_files(text: Str) -> (Text, File?) {
  var out = "", rest = text, unfinished: File? = none, shown_size: Int? = none
  while rest.cut(':') is (before, some(after)) {
    out.add(before)
    out.add(":")
    rest = after
    if not before.last_bytes(4).equals_no_case_ascii("data") { continue }
    var enclosure = opened_by(before[..before.size - 4])
    Header { size, is_base64 } =
      data_header.read(after, is_enclosed: enclosure is not none) else continue
    out.add("{after[..size]},(embedded file withheld)")
    file = after[size + 1..]
    if edit enclosure is some(open) {
      // The file may be markup with a stray `>`, so nothing more of this text is shown.
      if open.opener == '<' and not is_base64 { shown_size = shown_size else out.size }
      rest = file[(open.find_end(file) else file.size)..]
      if open.depth > 0 { unfinished = :enclosed(open) }
    } else if is_base64 {
      rest = file.trim_start_chars(url_base64_bytes)

      // Looking for a colon first keeps a line of many URLs from being read once for each.
      if not rest.has(':') and inert.tidy(rest).is_blank() { unfinished = :bare_base64 }
    } else {
      rest = file[(file.bytes.find_in(ascii_set(" \t\r\n")) else file.size)..]
    }
  }

  out.add(rest)
  out.truncate(shown_size else out.size)
  (out, unfinished)
}

fn opened_by(before: Str) -> Enclosure? {
  var rest = before
  opener = try rest.next_back()
  closer = match opener {
    '"' | '\'' | '`' => opener
    '“' => '”'
    '‘' => '’'
    '(' => ')'
    '[' => ']'
    '{' => '}'
    '<' => '>'
    else => return none
  }

  Enclosure { opener, closer }
}

// Reads more of a file, which may have pairs of its own brackets, and finds the closing one.
fn Enclosure.find_end(edit self, text: Str) -> Int? {
  var at = 0
  for char in text.chars {
    if char == @closer { @depth -= 1 } else if char == @opener { @depth += 1 }
    if @depth == 0 { return at }
    at += char.utf8_size()
  }

  none
}
