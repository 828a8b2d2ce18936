// Works out what's shown of a text, which is its lines without the files that are in them, and
// without the bodies of pasted messages.
import ./data_url
import ./pasted_file

// `lines` are joined by line feeds.
pub type Piece = lines(Text) | withheld(line_count: Int) | unwrapped(line_count: Int)

// A line is `shortened` if it begins with the end of a file.
type Fate = shown | shortened | withheld | begins_body | continues_body

// The lines that have been read so far. Each has a fate, and a line in `shown` that may be empty.
pub type Draft {
  files: pasted_file.Filter = pasted_file.Filter.new(),
  urls: data_url.Filter = data_url.Filter.new(),
  fates: List<Fate> = [],
  shown: Text = "",
}

pub fn pieces_of(text: Str) -> List<Piece> {
  var draft = Draft.new()
  lines = text.replace("\r\n", "\n").replace("\r", "\n")
  for line in lines.trim_end().split('\n') { draft.add(line) }
  draft.pieces()
}

pub fn Draft.new() -> Draft { Draft {} }

// Takes the text's next line.
pub fn Draft.add(edit self, line: Str) {
  // Both see every line, so that neither kind of file can hide the start or end of the other.
  after_url = @urls.after_file(line)
  rest = if @files.withholds(line) { none } else { after_url }
  if rest is some(words) { @shown.add(@urls.without_files(words.trim_end())) }
  @shown.push('\n')
  @fates.push(if rest is none { :withheld } else if rest == line { :shown } else { :shortened })
}

pub fn Draft.line_count(self) -> Int { @fates.size }

pub fn Draft.shows_last_line(self) -> Bool { @fates.last() == :shown }

pub fn Draft.is_in_file(self) -> Bool { @files.is_in_file() }

// The next line is a multipart's boundary. That ends a file that has no end of its own.
pub fn Draft.expect_boundary(edit self) {
  if not @urls.is_in_file() { @files.end_unbounded_file() }
}

// Passes over lines of a pasted multipart, whose files all end with it.
pub fn Draft.skip(edit self, line_count: Int) {
  @files = pasted_file.Filter.new()
  @urls = data_url.Filter.new()
  @fates.grow_by(line_count, :withheld)
  @shown.add("\n".repeat(line_count))
}

// Marks lines that have been read as a pasted message's body.
pub fn Draft.take_out(edit self, first_line: Int, line_count: Int) {
  for index, edit fate in @fates[first_line..first_line + line_count] {
    fate = if index == 0 { :begins_body } else { :continues_body }
  }
}

pub fn Draft.pieces(self) -> List<Piece> {
  var pieces = List<Piece>(), lines = @shown.split('\n')
  for fate in @fates {
    line = lines.next() else panic("each fate has a line")
    if fate is :withheld | :shortened { add_withheld(edit pieces) }
    if fate is :shown | :shortened { add_shown(edit pieces, line) }
    if fate is :begins_body { pieces.push(:unwrapped(1)) }
    if fate is :continues_body and edit pieces.last() is some(:unwrapped(count)) { count += 1 }
  }

  pieces
}

fn add_withheld(edit pieces: List<Piece>) {
  if edit pieces.last() is some(:withheld(line_count)) {
    line_count += 1
  } else {
    pieces.push(:withheld(1))
  }
}

fn add_shown(edit pieces: List<Piece>, line: Str) {
  if edit pieces.last() is some(:lines(lines)) {
    lines.push('\n')
    lines.add(line)
  } else {
    pieces.push(:lines(line))
  }
}
