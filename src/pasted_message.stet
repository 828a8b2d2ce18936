// Finds the messages whose source is pasted into a text, and takes their bodies out of it.
import unicode
import extra/mime
import ./boundary
import ./excerpt { Draft, Piece }
import ./label { Label, Place }
import ./limits { max_depth, max_parts }
import ./paste_budget { BodySize }
import ./pasted_file
import ./text_lines {
  allowed_field_name, count_lines, is_base64, is_blank, line_end, next_line_start, unquoted,
  without_last_blanks,
}

// `source` is a header and its body, with the line ends that they were pasted with.
pub data Message { source: Text, body_size: BodySize }

type Search {
  text: Str,
  end: Int,     // of the text's last word
  at: Int = 0,  // where the next line begins
  draft: Draft = Draft.new(),
  fields: Fields? = none,                // the run of them that the next line may continue
  header: Header? = none,                // the one that the last line ended
  dashed_lines: boundary.Index? = none,  // made for the first multipart
  last_hint: Int? = none,                // found for the first open body
  lines_read: Int = 0,
  messages: List<Message> = [],
}

type Fields { start: Int, has_from: Bool = false, has_type: Bool = false }
type Header { start: Int, source: Text }

// Returns what's left of the text, and the messages in order.
pub fn split(text: Str) -> (List<Piece>, List<Message>) {
  var search = Search { text, end: text.trim_end().size }

  // An empty text has a line too.
  loop {
    search.read_line()
    while search.header.take() is some(header) { search.read_body(header.source) }
    if search.is_done() { return (search.draft.pieces(), take search.messages) }
  }
}

fn Search.is_done(self) -> Bool { @at >= @end }

fn Search.read_line(edit self) {
  start = @at
  end = line_end(@text, start)
  @at = next_line_start(@text, end)
  line = @text[start..min(end, @end)]
  @draft.add(line)
  @lines_read += 1
  if is_blank(line) {
    fields = @fields.take() else return
    if fields.has_from and fields.has_type and not @draft.is_in_file() {
      @header = Header { start: fields.start, source: @text[fields.start..start] + @text[end..@at] }
    }
  } else if line.bytes is not [' ' | '\t', ..] {
    @read_field(line, start)
  }
}

fn Search.read_field(edit self, line: Str, start: Int) {
  var fields = @fields.take() else Fields { start }
  name = allowed_field_name(line) else return
  if not @draft.shows_last_line() { return }
  if name.equals_no_case_ascii("from") { fields.has_from = true }
  if name.equals_no_case_ascii("content-type") { fields.has_type = true }
  @fields = fields
}

fn Search.read_body(edit self, header: Str) {
  label = label_of(mime.Headers.parse(header))
  lines_before = @lines_read
  var start = @at, first_line = @draft.line_count()
  end = if label.media_type.starts_with("multipart/") {
    dashed_line = boundary.line_for(header) else return
    start = @read_first_boundary(dashed_line) else return
    first_line = @draft.line_count() - 1
    @read_parts(header, start, dashed_line)
  } else if label.encoding is :base64 {
    @read_base64()
  } else {
    @read_open_body(label, ends_at_message: true)
  }

  body = without_last_blanks(@text[start..end])
  if body.is_empty() { return }
  @draft.take_out(first_line, count_lines(body))
  body_size = BodySize { char_count: body.char_count(), searched_lines: @lines_read - lines_before }
  @messages.push(Message { source: header + body, body_size })
}

// Returns where that line begins, unless there's none or it's inside a file.
fn Search.read_first_boundary(edit self, dashed_line: Str) -> Int? {
  if @dashed_lines is none { @dashed_lines = boundary.Index(@text) }
  start = try @find_boundary(@at, [dashed_line, "{dashed_line}--"])
  while @at < start { @read_line() }
  @draft.expect_boundary()
  @read_line()

  // The search goes on only after the body.
  @header = none
  if @draft.shows_last_line() { start } else { none }
}

fn Search.find_boundary(self, start: Int, wanted: [Text]) -> Int? {
  if @dashed_lines?.has(start, wanted) == true { boundary.find(@text, start, wanted) } else { none }
}

// Reads the rest of the multipart whose body begins at `start`, and returns where it ends.
fn Search.read_parts(edit self, header: Str, start: Int, dashed_line: Str) -> Int {
  if @find_boundary(start, ["{dashed_line}--"]) is some(closing) {
    @skip_to(next_line_start(@text, line_end(@text, closing)))
  } else if @disguising_part(header, start) is some((label, body_start)) {
    @skip_to(body_start)
    if label.encoding is not :base64 { return @read_open_body(label, ends_at_message: false) }
    while @at < body_start { @read_line() }
    return @read_base64()
  } else {
    @skip_to(@text.size)
  }

  @at
}

// A file that's pasted after an unclosed multipart lands in its last part. If that's HTML or is
// encoded, the file couldn't be found there. This returns such a part, and where its body begins.
fn Search.disguising_part(self, header: Str, start: Int) -> (Label, Int)? {
  // Parsing all of the rest would read a text once for each unclosed multipart in it.
  var size = 64
  loop {
    size *= 4
    end = line_end(@text, min(start + size, @text.size))
    source = header + without_last_blanks(@text[start..end])
    var part = mime.parse(source, mime.Limits { max_depth, max_parts }).0, has_more = false
    loop {
      if @has_parts_after(end, part.headers) { has_more = true }
      part = part.parts.pop() else break
    }

    // Where a malformed header ends can depend on the lines up to the next Content- field.
    if end < @text.size and (has_more or not part.body.lower_ascii().contains("\ncontent-")) {
      continue
    }

    label = label_of(part.headers)
    if part.end < source.size or label.treatment() is :withhold(_) { return none }
    if label.media_type != "text/html" and label.encoding is :identity { return none }
    return (label, start + part.body_start - header.size)
  }
}

fn Search.has_parts_after(self, at: Int, headers: mime.Headers) -> Bool {
  if not headers.content_type().starts_with("multipart/") { return false }
  line = boundary.line_for(headers.raw.utf8_lossy()) else return false
  @dashed_lines?.has(at, [line, "{line}--"]) == true
}

fn label_of(headers: mime.Headers) -> Label { Label(headers, Place {}, was_cut: false) }

// Blank lines at the end are left to be read, since they stay in the text.
fn Search.skip_to(edit self, end: Int) {
  lines = without_last_blanks(@text[@at..end])
  @fields = none
  if lines.is_empty() { return }
  @draft.skip(count_lines(lines))
  @at = next_line_start(@text, @at + lines.size)
}

// Returns where the lines of Base64 end.
fn Search.read_base64(edit self) -> Int {
  while is_base64(@text[@at..line_end(@text, @at)].trim_end()) { @read_line() }
  @at
}

// Reads a body that has no end of its own, and returns where the next message or file begins.
fn Search.read_open_body(edit self, label: Label, ends_at_message: Bool) -> Int {
  start = @at
  is_page = label.media_type == "text/html"

  // A page's lines are run together, so Base64 after its last tag couldn't be withheld from it.
  var data_start: Int? = none, follows_blank = true
  last_hint = @last_hint else find_last_hint(@text)
  @last_hint = last_hint
  while not @is_done() {
    if follows_blank and @at > last_hint and not is_page {
      @skip_to(@text.size)
      break
    }

    line_start = @at
    @read_line()
    follows_blank = is_blank(@text[line_start..@at])
    if not ends_at_message { @header = none }
    if @header is some(next) { return min(next.start, data_start else next.start) }
    if @draft.is_in_file() {
      end = start + pasted_file.announcement_start(@text[start..@at])
      return min(end, data_start else end)
    }

    if not is_page { continue }
    if @fields is none and ends_a_tag(@text[line_start..@at]) {
      data_start = none
    } else if not @draft.shows_last_line() {
      data_start = data_start else line_start
    }
  }

  data_start else @at
}

// No message or file begins in a paragraph after this. Nested bodies would otherwise be read line
// by line once for each level.
fn find_last_hint(text: Str) -> Int {
  lowered = text.lower_ascii()
  word = max(
    lowered.bytes.find_last_bytes("content-") else 0,
    lowered.bytes.find_last_bytes("begin") else 0,
  )

  // An invisible character may break up those words.
  var rest = text
  while rest.size > word and rest.next_back() is some(char) {
    if unicode.is_default_ignorable(char) { break }
  }

  rest.size
}

// An address or a URL in angle brackets isn't a tag.
fn ends_a_tag(line: Str) -> Bool {
  (tags, some(_)) = unquoted(line).cut_last('>') else return false
  tags.split('>').any(tag => {
    inside = tag.cut_last('<').1 else ""
    inside.has(' ') or not (inside.has('@') or inside.contains("://"))
  })
}
