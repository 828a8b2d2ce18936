// Finds attachments inside a text part. They get there when someone pastes a message's source into
// a complaint, when a bounce quotes it, or when a file is uuencoded.
import ./inert
import ./label { continues_field, readable_types }
import ./parameters { Mender }
import ./text_lines {
  is_base64, is_usual_field, margin_of, split_usual_field, take_last_line, unquoted,
}

// Mail programs wrap Base64 at 60 to 76 columns.
const min_base64_line_size = 60

const hex_bytes = ascii_set("0123456789abcdefABCDEF")

pub type Filter {
  state: State = :prose,
  in_base64: Bool = false,    // in a run of it that began with a long line
  dashed_line: Text? = none,  // it's a boundary if the next line that isn't blank is a field
  boundary: Text? = none,     // the last one, with its quote marks and indent
  field: OpenField? = none,
  margin: Margin = Margin {},                // of the pasted header's fields
  pub readonly has_announced: Bool = false,  // whether the last line announced a file or Base64
}

// A Content- field that the next line may continue.
type OpenField {
  name: Text,
  has_value: Bool = false,         // whether its value has begun
  mender: Mender? = Mender.new(),  // of its parameters, until a page's markup begins
}

type Margin { quote_marks: Text = "", indent: Text = "" }

// `header` is a pasted header, and holds the state that its end leads to.
type State = prose | header(Body) | body(Body)
type Body = base64 | attachment | uuencoded | base64_file

pub fn Filter.new() -> Filter { Filter {} }

// Takes the text's next line, and returns whether it's part of a file. `is_folded` says that the
// line is known to continue a field, though it may not be indented.
pub fn Filter.withholds(edit self, quoted_line: Str, is_folded: Bool = false) -> Bool {
  @has_announced = false
  tidied = inert.tidy(quoted_line)
  whole_line = tidied.trim_end()
  line = unquoted(whole_line)
  if @state is :header(body) and not is_folded and @starts_body(body, whole_line) {
    @state = :body(body)

    // A header that has only given an encoding may yet go on to name a file.
    if body is :attachment { @field = none }
  }

  if @state is :body(body) {
    if @continues(body, whole_line) { return true }
    @state = :prose
  }

  // Such a run doesn't end a header, which may have a signature in it.
  @in_base64 = is_long_base64(line) or (@in_base64 and is_base64(line))
  if @in_base64 { return true }

  announced = @read_field(whole_line)
  @has_announced = announced is not none
  if line.is_empty() {
    if @state is :header(body) { @state = :body(body) }
    return false
  }

  if @dashed_line.take() is some(dashed) and split_usual_field(line) is not none {
    @boundary = dashed
  }

  if line.starts_with("--") and not line.has(' ') {
    @dashed_line = "{whole_line}"
  } else if begun_file(line) is some(body) {
    @state = :body(body)
    @has_announced = true
  } else if announced is some(body) and @state is not :header(:attachment) {
    @state = :header(body)
  }

  false
}

// Whether a file has been announced, and hasn't ended.
pub fn Filter.is_in_file(self) -> Bool {
  @state is :header(:attachment) | :body(:attachment | :uuencoded | :base64_file)
}

// Whether a line that was just withheld has to be Base64 for that.
pub fn Filter.is_in_base64(self) -> Bool { @state is not :body(:attachment | :uuencoded) }

// Ends a file that would otherwise go on to the end of the text.
pub fn Filter.end_unbounded_file(edit self) {
  if @boundary is none and @state is :header(:attachment) | :body(:attachment) { @state = :prose }
}

// Takes lines whose last has announced a file, and finds where that announcement begins.
pub fn announcement_start(text: Str) -> Int {
  var rest = text
  var line = inert.tidy(take_last_line(edit rest))
  if begun_file(unquoted(line)) is not none { return rest.size }
  while not is_usual_field(unquoted(line)) and not rest.is_empty() {
    line = inert.tidy(take_last_line(edit rest))
  }

  // The header's earlier fields have the same margin as this one.
  margin = margin_of(line)
  var start = rest.size
  while not rest.is_empty() {
    tidied = inert.tidy(take_last_line(edit rest))
    earlier = tidied.trim_end().strip_prefix(margin) else break
    if continues_field(earlier) { continue }
    if not is_usual_field(earlier) { break }
    start = rest.size
  }

  start
}

// Whether a pasted header's body begins at this line, though no blank line came first.
fn Filter.starts_body(self, body: Body, whole_line: Str) -> Bool {
  line = unquoted(whole_line)
  if line.is_empty() or is_usual_field(line) or continues_field(line) { return false }

  // A value that lost its indent, such as `application/pdf`, can look like Base64.
  if body is :base64 and @field?.has_value == false { return false }
  not @margin.is_indented(whole_line)
}

fn Margin.new(whole_line: Str) -> Margin {
  margin = margin_of(whole_line)
  quote_marks = margin.trim_end()
  Margin { quote_marks, indent: margin.trim_prefix(quote_marks) }
}

fn Margin.is_indented(self, whole_line: Str) -> Bool {
  rest = whole_line.strip_prefix(@quote_marks) else return false
  not @indent.starts_with(rest.trim_suffix(rest.trim_start()))
}

fn Filter.continues(self, body: Body, whole_line: Str) -> Bool {
  match body {
    :base64 | :base64_file => is_base64(unquoted(whole_line))
    :uuencoded => unquoted(whole_line) != "end"
    :attachment =>
      not (@boundary is some(boundary) and whole_line.strip_prefix(boundary) is some("" | "--"))
  }
}

// Hashes and wallets' addresses are long too, and they're evidence. Their sizes or letters differ.
fn is_long_base64(line: Str) -> Bool {
  if line.size < min_base64_line_size or not is_base64(line) { return false }
  is_hash = line.trim_chars(hex_bytes).is_empty() and line.bytes.any(byte => byte.is_digit())
  not is_hash and (line.size % 4 == 0 or line.has('+') or line.has('/'))
}

pub fn begins_file(line: Str) -> Bool { begun_file(line) is not none }

// Reads the first line that uuencode writes.
fn begun_file(line: Str) -> Body? {
  if not line.starts_with("begin") { return none }
  [command, mode, _] = line.words_n(3) else return none
  if not 3 <= mode.size <= 4 or mode.parse_digits(8) is none { return none }
  match command {
    "begin" => :uuencoded
    "begin-base64" => :base64_file
    else => none
  }
}

// Returns what a line of a pasted header says that its body will be. Pasting often loses the indent
// of a folded field, so a field goes on until another one or a blank line.
fn Filter.read_field(edit self, whole_line: Str) -> Body? {
  line = unquoted(whole_line)
  if line.is_empty() { @field = none }
  if @field is none and not line.bytes.starts_with_no_case_ascii("content-") { return none }
  lowered = line.lower_ascii()
  (name, value) = split_usual_field(lowered) else {
    edit field = @field else return none
    return field.read_continuation(lowered)
  }

  if @state is :prose { @margin = Margin(whole_line) }
  @field = if name.starts_with("content-") { OpenField { name } } else { none }
  edit field = @field else return none
  field.read_value(value.trim())
}

fn OpenField.read_continuation(edit self, line: Str) -> Body? {
  // A page may follow its header at once, and `<input name=a>` names no file.
  if @mender?.is_in_quotes == false and line.cut_in(ascii_set("=\"")).0.has('<') { @mender = none }
  @read_value(line)
}

// Takes one line's share of the field's value, in lower case.
fn OpenField.read_value(edit self, value: Str) -> Body? {
  kind = if @has_value { "" } else { value.cut_in(ascii_set("; \t(")).0 }
  @has_value = not value.is_empty()
  if edit @mender is some(mender) {
    return announced_body(@name, kind, mender.with_semicolons(value))
  }

  announced_body(@name, kind, value)
}

// `kind` is the first word of the field's value, if that's on this line. Just any word there isn't
// enough, since a signature's folded list of fields has lines such as `content-type:to`.
fn announced_body(field_name: Str, kind: Str, value: [u8]) -> Body? {
  match field_name {
    "content-transfer-encoding" if kind == "base64" => :base64
    "content-disposition" | "content-type" if has_name(value) => :attachment
    "content-disposition" if kind.starts_with("attachment") or kind == "form-data" => :attachment
    "content-type" if is_file_type(kind) => :attachment
    else => none
  }
}

pub fn is_file_type(media_type: Str) -> Bool {
  media_type.has('/')
    and not readable_types.has(media_type)
    and not media_type.starts_with("multipart/")
    and media_type is not "message/rfc822" | "message/global"
}

fn has_name(value: [u8]) -> Bool {
  value.contains("filename")
    or value.split(';').any(parameter => parameter.cut_in(ascii_set("=*")).0.trim() == "name".bytes)
}
