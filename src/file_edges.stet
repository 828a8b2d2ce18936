// Files in text are found by how their lines begin and end, so joining flowed lines could hide one,
// and it would then be shown. This reads the lines as they were sent, and undoes just those joins.
import unicode
import ./data_url
import ./inert
import ./pasted_file
import ./text_lines { is_base64, is_ruled, is_usual_field, line_end, next_line_start, unquoted }

// More than the size of any type that isn't a file's.
const max_type_size = 32

// A place in the joined text where a line was joined on, or just lost its padding. `removed` is any
// line end and marks that were there, and `is_padded` is only for a line with no marks.
pub data Seam { at: Int, removed: Str, is_padded: Bool }

type Opening = restored | indented

// A line as it was sent, without its marks and padding.
type Piece {
  words: Str,
  at: Int,  // where its seam is, if it has one
  is_padded: Bool,
  splits_word: Bool = false,
  splits_url: Bool = false,
  in_field: InField = :no,
}

// Whether a piece continues a pasted field. One that `may` could also be a file's first line.
type InField = no | may | does

// What the last word is so far. It's a URL once it has a scheme, or a dot and then a slash.
type Word = plain | dotted | url

type Dashed { at: Int, is_known: Bool }

type Scan {
  files: pasted_file.Filter = pasted_file.Filter.new(),
  urls: data_url.Filter = data_url.Filter.new(),
  openings: Map<Int, Opening> = Map(),
  has_file: Bool = false,
  follows_base64: Bool = false,
  field_openings: List<(Int, Opening)> = [],  // to make if the last field announces a file
  is_field_open: Bool = false,
  endings: Set<Text> = Set(),  // the lines that could end a file or a part, if they come
  dashed: Dashed? = none,      // the last piece, if it could be a boundary
}

pub fn reopen(joined: Str, seams: [Seam]) -> Text {
  var scan = Scan {}, at = 0, rest = seams
  while at < joined.size {
    end = line_end(joined, at)
    is_padded = rest.first()?.at == at
    if is_padded { rest = rest[1..] }
    count = rest.find_where(seam => seam.at > end) else rest.size
    scan.read_line(joined[..end], at, is_padded, rest[..count])
    rest = rest[count..]
    at = next_line_start(joined, end)
  }

  if not scan.has_file { return joined }
  var text = "", copied = 0
  for seam in seams {
    opening = scan.openings.get(seam.at) else continue
    text.add(joined[copied..seam.at])
    text.add(seam.removed)
    if opening is :indented { text.add(" ") }
    copied = seam.at
  }

  text.add(joined[copied..])
  text
}

// Reads the joined line that begins at `start` and ends `text`.
fn Scan.read_line(edit self, text: Str, start: Int, is_padded: Bool, joins: [Seam]) {
  line = without_marks(text[start..])
  if joins.is_empty() or is_base64(line.trim()) {
    // Base64 may be joined if it's still withheld then.
    if @read(Piece { words: line, at: start, is_padded }) or joins.is_empty() {
      if @follows_base64 { @set_ruled_lines_apart(text, text.size - line.size, joins) }
      return
    }
  }

  var from = text.size - line.size, last: Str = "", is_quoted = false, word = Word.plain
  name_end = from + (if is_usual_field(unquoted(line)) { line.find(':') else 0 } else { -1 })
  is_field_line = name_end >= from or line.bytes is [' ' | '\t', ..]
  has_paired_quotes = line.count("\"") % 2 == 0
  var has_base64 = false
  for index in 0..=joins.size {
    // The first piece may have been nothing but a `>` that had padding before it.
    to = max(from, joins.get(index)?.at else text.size)
    words = text[from..to]
    var piece = Piece { words, at: start, is_padded }
    if index > 0 {
      piece.at = joins[index - 1].at
      piece.is_padded = joins[index - 1].is_padded
      piece.splits_word = not last.ends_with(" ") and not words.starts_with(" ")
      piece.splits_url = word is :url
    }

    if is_field_line {
      piece.words = text[from..type_end(text, from, to)]
      if from <= name_end or is_quoted or continues_parameter(last, words) {
        piece.in_field = :does
      } else if index > 0 {
        piece.in_field = :may
      }
    }

    // A URL's path may look like Base64.
    if not (piece.splits_url and is_base64(words.trim_end())) { _ = @read(piece) }
    if @follows_base64 or @urls.is_in_bare_file() { has_base64 = true }
    word = word.after(text[start..to].last_bytes(to - from + 2))
    if has_paired_quotes and words.count("\"") % 2 == 1 { is_quoted = not is_quoted }
    last = words
    from = to
  }

  if has_base64 { @set_ruled_lines_apart(text, text.size - line.size, joins) }
}

// A ruled line that's joined to a word with no space could pass for Base64, and take the word with
// it. The joined line's words begin at `start`.
fn Scan.set_ruled_lines_apart(edit self, text: Str, start: Int, joins: [Seam]) {
  var from = start
  for index, seam in joins {
    last = text[min(from, seam.at)..seam.at]
    next = text[seam.at..joins.get(index + 1)?.at else text.size]
    splits_word = not last.ends_with(" ") and not next.starts_with(" ")
    if splits_word and (is_ruled(last.trim()) or is_ruled(next.trim())) {
      @openings[seam.at] = :restored
    }

    from = seam.at
  }
}

// Returns whether the piece is withheld.
fn Scan.read(edit self, piece: Piece) -> Bool {
  words = inert.tidy(piece.words)
  line = unquoted(words.trim_end())

  // One `data:` URL's Base64 would take the start of another, or a ruled line.
  if @urls.is_in_bare_file() and (line.lower_ascii().contains("data:") or is_ruled(line)) {
    @openings[piece.at] = :restored
    @has_file = true
  }

  after_url = @urls.after_file(piece.words)

  // A word's pieces are joined with no space, so a `data:` URL's file takes them all.
  if piece.splits_word and after_url is none and is_base64(line) { return true }
  in_bare_url = after_url is none and @urls.is_in_bare_file()
  begins_url_file = after_url is some(rest) and @urls.is_wrapped_onto(rest)
  if after_url is some(rest) { _ = @urls.without_files(rest.trim_end()) }
  if (in_bare_url or begins_url_file) and not piece.splits_word { @openings[piece.at] = :restored }

  begins_field = is_usual_field(line) or pasted_file.begins_file(line)
  follows_announcement = @files.has_announced
  was_in_file = @files.is_in_file()
  may_begin_file = follows_announcement or was_in_file
  is_folded = not begins_field
    and (piece.in_field is :does or (piece.in_field is :may and not may_begin_file))
  is_withheld = @files.withholds(words, is_folded)

  // An indent keeps a pasted header unbroken, so that its message is still unwrapped.
  if is_withheld or @follows_base64 or (follows_announcement and begins_field) {
    @openings[piece.at] = if is_folded { :indented } else { :restored }
  }

  if was_in_file or is_withheld or in_bare_url or begins_url_file { @has_file = true }
  @read_boundary(piece, line)
  @read_field(piece, line, begins_field)
  @follows_base64 =
    (is_withheld and @files.is_in_base64()) or (in_bare_url and not piece.splits_word)

  // Any other file is withheld whatever its lines are. This goes on as if it had ended, since a
  // pasted multipart can end it where the filter wouldn't.
  if is_withheld and not @files.is_in_base64() { @files = pasted_file.Filter.new() }
  is_withheld or in_bare_url
}

// A field that announces a file has to begin a line. It also needs the padding that was its only
// indent, unless the line before shows that it goes on.
fn Scan.read_field(edit self, piece: Piece, line: Str, begins_field: Bool) {
  if begins_field {
    @field_openings = [(piece.at, :restored)]
  } else if piece.is_padded and not @is_field_open {
    @field_openings.push((piece.at, :indented))
  }

  @is_field_open = line.bytes is [.., ':' | ';']

  // A message's header may be all that keeps a file out of a pasted page before it.
  if is_message_field(line) { @openings[piece.at] = :restored }
  if not @files.has_announced { return }
  for (at, opening) in replace(edit @field_openings, []) { @openings[at] = opening }
}

// Without its boundary, a pasted file would be read as more of the part before it. A dashed line is
// a boundary if it has come before, or if a field follows it.
fn Scan.read_boundary(edit self, piece: Piece, line: Str) {
  if @dashed.take() is some(last)
      and (is_usual_field(line) or (last.is_known and not piece.splits_word)) {
    @openings[last.at] = :restored
    @openings[piece.at] = :restored
  }

  if pasted_file.begins_file(line) { @endings.add("end") }
  if line != "end" and not line.starts_with("--") { return }
  is_known = @endings.has(line) or @endings.has(line.trim_suffix("--"))
  if is_known and piece.is_padded and @has_file {
    // Without its padding, a file's line could pass for its boundary.
    @openings[piece.at] = :indented
    return
  }

  if is_known { @openings[piece.at] = :restored }
  if line == "end" {
    if not is_known { return }
    _ = @endings.swap_remove(line)
  } else if not piece.splits_url and not piece.is_padded {
    @endings.add(line)
  }

  @dashed = Dashed { at: piece.at, is_known }
}

fn is_message_field(line: Str) -> Bool {
  ["from:", "content-type:"].any(name => line.bytes.starts_with_no_case_ascii(name))
}

fn without_marks(line: Str) -> Str {
  if line.starts_with(">") { line.trim_start_chars(">").trim_prefix(" ") } else { line }
}

// `recent` is a piece and up to two bytes before it, since a seam may be inside `://`.
fn Word.after(self, recent: Str) -> Word {
  (earlier, rest) =
    unicode.split_suffix_where(recent, char => not char.is_space() and char is not '<' | '>' | '"')
  before = if earlier.is_empty() { self } else { Word.plain }
  after_dot = if before is :dotted { rest } else { rest.cut('.').1 }
  if before is :url or rest.contains("://") or after_dot?.has('/') == true { return :url }
  if after_dot is none { :plain } else { :dotted }
}

fn continues_parameter(last: Str, next: Str) -> Bool {
  lacks_value = last.cut_last(';').1 is some(parameter) and not parameter.has('=')
  (lacks_value and next.has('=')) or next.starts_with(";")
}

// Half of a readable type, such as `text/ht`, would pass for a file's. This moves the end of a
// piece past the other half.
fn type_end(text: Str, from: Int, to: Int) -> Int {
  before = text[from..to].last_bytes(max_type_size)
  half = before.cut_last(' ').1 else before
  rest = text[to..].first_bytes(max_type_size).cut_in(ascii_set("; \t(")).0
  media_type = "{half.cut_last(':').1 else half}{rest}".lower_ascii()
  if half.has('/') and media_type.has('/') and not pasted_file.is_file_type(media_type) {
    to + rest.size
  } else {
    to
  }
}
