// Cuts joined flowed text back into the lines that were sent, and works out what each of them goes
// on with: a word, a URL or a pasted field.
import unicode
import ./pasted_file { is_file_type }
import ./text_lines { is_base64, is_ruled, is_usual_field, line_end, next_line_start, unquoted }

// More than the size of any type that isn't a file's.
const max_type_size = 32

// A place in the joined text where a line was joined on, or just lost its padding. `removed` is any
// line end and marks that were there, and `is_padded` is only for a line with no marks.
pub data Seam { at: Int, removed: Str, is_padded: Bool }

pub type JoinedLine {
  text: Str,  // all the joined text up to this line's end, so that places in it are as in a Seam
  start: Int,
  words_start: Int,  // after its marks and their padding
  is_padded: Bool,
  joins: [Seam],
}

// A line as it was sent, without its marks and padding.
pub data SentLine {
  words: Str,
  at: Int,  // where its seam is, if it has one
  is_padded: Bool,
  splits_word: Bool = false,
  splits_url: Bool = false,
  in_field: InField = :no,
}

// Whether a line continues a pasted field. One that `may` could also be a file's first line.
pub type InField = no | may | does

// What the last word is so far. It's a URL once it has a scheme, or a dot and then a slash.
type Word = plain | dotted | url

// The field that a joined line begins or continues, as far as that has been read.
type Field {
  colon: Int?,  // none if the line is a continuation
  has_paired_quotes: Bool,
  is_in_quotes: Bool = false,
}

// Calls `found` for each line of the joined text.
pub fn read_joined(joined: Str, seams: [Seam], found: fn(JoinedLine)) {
  var start = 0, rest = seams
  while start < joined.size {
    end = line_end(joined, start)
    is_padded = rest.first()?.at == start
    if is_padded { rest = rest[1..] }
    count = rest.find_where(seam => seam.at > end) else rest.size
    words_start = end - without_marks(joined[start..end]).size
    found(JoinedLine { text: joined[..end], start, words_start, is_padded, joins: rest[..count] })
    rest = rest[count..]
    start = next_line_start(joined, end)
  }
}

fn without_marks(line: Str) -> Str {
  if line.starts_with(">") { line.trim_start_chars(">").trim_prefix(" ") } else { line }
}

pub fn JoinedLine.was_wrapped(self) -> Bool { not @joins.is_empty() }

// The line as if it had been sent whole.
pub fn JoinedLine.whole(self) -> SentLine {
  SentLine { words: @text[@words_start..], at: @start, is_padded: @is_padded }
}

// Calls `found` for each line that was sent, apart from a URL's path that looks like Base64.
pub fn JoinedLine.split(self, found: fn(SentLine)) {
  var from = @words_start, last: Str = "", word = Word.plain, field = @field()
  for index in 0..=@joins.size {
    // The first line may have been nothing but a `>` that had padding before it.
    to = max(from, @end_of(index))
    words = @text[from..to]
    var sent = SentLine { words, at: @start, is_padded: @is_padded }
    if index > 0 {
      sent.at = @joins[index - 1].at
      sent.is_padded = @joins[index - 1].is_padded
      sent.splits_word = are_run_together(last, words)
      sent.splits_url = word is :url
    }

    if edit field is some(open) {
      sent.words = @text[from..type_end(@text, from, to)]
      is_continued = open.read(last, words, from)
      sent.in_field = if is_continued { :does } else if index > 0 { :may } else { :no }
    }

    if not (sent.splits_url and is_base64(words.trim_end())) { found(sent) }
    word = word.after(@text[@start..to].last_bytes(words.size + 2))
    last = words
    from = to
  }
}

// Calls `found` for each seam that has a ruled line on one side, and no space.
pub fn JoinedLine.find_ruled_seams(self, found: fn(Seam)) {
  var before = @text[@words_start..max(@words_start, @end_of(0))]
  for index, seam in @joins {
    after = @text[seam.at..@end_of(index + 1)]
    if are_run_together(before, after) and (is_ruled(before.trim()) or is_ruled(after.trim())) {
      found(seam)
    }

    before = after
  }
}

// Where one of the lines that were sent ends.
fn JoinedLine.end_of(self, index: Int) -> Int { @joins.get(index)?.at else @text.size }

fn are_run_together(before: Str, after: Str) -> Bool {
  not before.ends_with(" ") and not after.starts_with(" ")
}

// `recent` is a sent line and up to two bytes before it, since a seam may be inside `://`.
fn Word.after(self, recent: Str) -> Word {
  (earlier, rest) =
    unicode.split_suffix_where(recent, char => not char.is_space() and char is not '<' | '>' | '"')
  before = if earlier.is_empty() { self } else { Word.plain }
  after_dot = if before is :dotted { rest } else { rest.cut('.').1 }
  if before is :url or rest.contains("://") or after_dot?.has('/') == true { return :url }
  if after_dot is none { :plain } else { :dotted }
}

fn JoinedLine.field(self) -> Field? {
  words = @text[@words_start..]
  colon = if is_usual_field(unquoted(words)) { words.find(':') } else { none }
  if colon is none and words.bytes is not [' ' | '\t', ..] { return none }
  Field { colon: colon.map(at => @words_start + at), has_paired_quotes: words.count("\"") % 2 == 0 }
}

// Takes the sent line that begins at `start`, and returns whether it has to be more of the field.
fn Field.read(edit self, last: Str, words: Str, start: Int) -> Bool {
  is_in_name = @colon is some(colon) and start <= colon
  is_continued = is_in_name or @is_in_quotes or continues_parameter(last, words)
  if @has_paired_quotes and words.count("\"") % 2 == 1 { @is_in_quotes = not @is_in_quotes }
  is_continued
}

fn continues_parameter(last: Str, next: Str) -> Bool {
  lacks_value = last.cut_last(';').1 is some(parameter) and not parameter.has('=')
  (lacks_value and next.has('=')) or next.starts_with(";")
}

// Half of a readable type, such as `text/ht`, would pass for a file's. This moves the end of a sent
// line past the other half.
fn type_end(text: Str, from: Int, to: Int) -> Int {
  before = text[from..to].last_bytes(max_type_size)
  half = before.cut_last(' ').1 else before
  rest = text[to..].first_bytes(max_type_size).cut_in(ascii_set("; \t(")).0
  media_type = "{half.cut_last(':').1 else half}{rest}".lower_ascii()
  if half.has('/') and media_type.has('/') and not is_file_type(media_type) {
    to + rest.size
  } else {
    to
  }
}
