// Files in text are found by how their lines begin and end, so joining flowed lines could hide one,
// and it would then be shown. This reads the lines as they were sent, and undoes just those joins.
import ./data_url
import ./inert
import ./pasted_file
import ./sent_lines { JoinedLine, Seam, SentLine }
import ./text_lines { is_base64, is_ruled, is_usual_field, unquoted }

type Opening = restored | indented

type Dashed { at: Int, is_known: Bool }

type Scan {
  files: pasted_file.Filter = pasted_file.Filter.new(),
  urls: data_url.Filter = data_url.Filter.new(),
  openings: Map<Int, Opening> = Map(),
  has_file: Bool = false,
  follows_base64: Bool = false,
  field_openings: List<(Int, Opening)> = [],  // to make if the last field announces a file
  is_field_open: Bool = false,
  endings: Set<Text> = Set(),  // the lines that could end a file or a part, if they come
  dashed: Dashed? = none,      // the last line, if it could be a boundary
}

pub fn reopen(joined: Str, seams: [Seam]) -> Text {
  var scan = Scan {}
  sent_lines.read_joined(joined, seams, line => scan.read_joined(line))
  if not scan.has_file { return joined }
  var text = "", copied = 0
  for seam in seams {
    opening = scan.openings.get(seam.at) else continue
    text.add(joined[copied..seam.at])
    text.add(seam.removed)
    if opening is :indented { text.add(" ") }
    copied = seam.at
  }

  text.add(joined[copied..])
  text
}

fn Scan.read_joined(edit self, line: JoinedLine) {
  var has_base64 = false
  if @stays_whole(line) {
    has_base64 = @follows_base64
  } else {
    line.split(sent => {
      _ = @read(sent)
      if @follows_base64 or @urls.is_in_bare_file() { has_base64 = true }
    })
  }

  // A ruled line that's run together with a word could pass for Base64, and take the word with it.
  if has_base64 {
    line.find_ruled_seams(seam => @openings[seam.at] = :restored)
  }
}

// Reads a line that wasn't wrapped, or is all Base64. That may be joined if it's still withheld.
fn Scan.stays_whole(edit self, line: JoinedLine) -> Bool {
  whole = line.whole()
  if line.was_wrapped() and not is_base64(whole.words.trim()) { return false }
  @read(whole) or not line.was_wrapped()
}

// Returns whether the line is withheld.
fn Scan.read(edit self, sent: SentLine) -> Bool {
  words = inert.tidy(sent.words)
  line = unquoted(words.trim_end())

  // One `data:` URL's Base64 would take the start of another, or a ruled line.
  if @urls.is_in_bare_file() and (line.lower_ascii().contains("data:") or is_ruled(line)) {
    @openings[sent.at] = :restored
    @has_file = true
  }

  after_url = @urls.after_file(sent.words)

  // A word's pieces are joined with no space, so a `data:` URL's file takes them all.
  if sent.splits_word and after_url is none and is_base64(line) { return true }
  in_bare_url = after_url is none and @urls.is_in_bare_file()
  begins_url_file = after_url is some(rest) and @urls.is_wrapped_onto(rest)
  if after_url is some(rest) { _ = @urls.without_files(rest.trim_end()) }
  if (in_bare_url or begins_url_file) and not sent.splits_word { @openings[sent.at] = :restored }

  begins_field = is_usual_field(line) or pasted_file.begins_file(line)
  follows_announcement = @files.has_announced
  was_in_file = @files.is_in_file()
  may_begin_file = follows_announcement or was_in_file
  is_folded =
    not begins_field and (sent.in_field is :does or (sent.in_field is :may and not may_begin_file))
  is_withheld = @files.withholds(words, is_folded)

  // An indent keeps a pasted header unbroken, so that its message is still unwrapped.
  if is_withheld or @follows_base64 or (follows_announcement and begins_field) {
    @openings[sent.at] = if is_folded { :indented } else { :restored }
  }

  if was_in_file or is_withheld or in_bare_url or begins_url_file { @has_file = true }
  @read_boundary(sent, line)
  @read_field(sent, line, begins_field)
  @follows_base64 =
    (is_withheld and @files.is_in_base64()) or (in_bare_url and not sent.splits_word)

  // Any other file is withheld whatever its lines are. This goes on as if it had ended, since a
  // pasted multipart can end it where the filter wouldn't.
  if is_withheld and not @files.is_in_base64() { @files = pasted_file.Filter.new() }
  is_withheld or in_bare_url
}

// A field that announces a file has to begin a line. It also needs the padding that was its only
// indent, unless the line before shows that it goes on.
fn Scan.read_field(edit self, sent: SentLine, line: Str, begins_field: Bool) {
  if begins_field {
    @field_openings = [(sent.at, :restored)]
  } else if sent.is_padded and not @is_field_open {
    @field_openings.push((sent.at, :indented))
  }

  @is_field_open = line.bytes is [.., ':' | ';']

  // A message's header may be all that keeps a file out of a pasted page before it.
  if is_message_field(line) { @openings[sent.at] = :restored }
  if not @files.has_announced { return }
  for (at, opening) in replace(edit @field_openings, []) { @openings[at] = opening }
}

// Without its boundary, a pasted file would be read as more of the part before it. A dashed line is
// a boundary if it has come before, or if a field follows it.
fn Scan.read_boundary(edit self, sent: SentLine, line: Str) {
  if @dashed.take() is some(last)
      and (is_usual_field(line) or (last.is_known and not sent.splits_word)) {
    @openings[last.at] = :restored
    @openings[sent.at] = :restored
  }

  if pasted_file.begins_file(line) { @endings.add("end") }
  if line != "end" and not line.starts_with("--") { return }
  is_known = @endings.has(line) or @endings.has(line.trim_suffix("--"))
  if is_known and sent.is_padded and @has_file {
    // Without its padding, a file's line could pass for its boundary.
    @openings[sent.at] = :indented
    return
  }

  if is_known { @openings[sent.at] = :restored }
  if line == "end" {
    if not is_known { return }
    _ = @endings.swap_remove(line)
  } else if not sent.splits_url and not sent.is_padded {
    @endings.add(line)
  }

  @dashed = Dashed { at: sent.at, is_known }
}

fn is_message_field(line: Str) -> Bool {
  ["from:", "content-type:"].any(name => line.bytes.starts_with_no_case_ascii(name))
}
