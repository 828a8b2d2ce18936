// Finds a pasted multipart's boundary lines. They have to be just the ones that the mail library's
// reader would find, or a body could end inside an attachment. So only LF ends a line here.
import extra/mime

// The reader allows this many spaces after a boundary, counting any CR.
const max_padding = 999

// The line that begins each of a multipart's parts.
pub fn line_for(header: Str) -> Text? {
  // The reader doesn't decode a boundary that looks like an encoded word, but `param_lossy` would.
  headers = mime.Headers.parse(header.replace("?", "\u{0}"))
  name = try headers.param_lossy("content-type", "boundary")
  if name.is_blank() { none } else { "--{name.trim_end().replace("\u{0}", "?")}" }
}

// Returns where one of these lines next begins.
pub fn find(text: Str, start: Int, wanted: [Text]) -> Int? {
  var at = start
  for line in text[start..].split('\n') {
    if line.starts_with("--") and wanted.has(without_padding(line)) { return at }
    at += line.size + 1
  }

  none
}

// Where each of a text's dashed lines last begins. Without it, the text would be read to its end
// for each boundary that isn't there.
pub type Index { last_starts: Map<Str, Int> }

pub fn Index.new(text: Str) -> Index {
  var last_starts = Map<Str, Int>(), at = 0
  for line in text.split('\n') {
    if line.starts_with("--") { last_starts[without_padding(line)] = at }
    at += line.size + 1
  }

  Index { last_starts }
}

pub fn Index.has(self, start: Int, wanted: [Text]) -> Bool {
  wanted.any(line => @last_starts.get(line) is some(at) and at >= start)
}

fn without_padding(line: Str) -> Str {
  bare = line.trim_suffix("\r").trim_end_chars(ascii_set(" \t"))
  if line.size - bare.size <= max_padding { bare } else { line }
}
