// What a part's header says about it, and what's done with the part because of that.
import extra/mime
import ./limits { max_depth }
import ./parameters { Mender }

// Where a part is, and what it inherits from the multipart around it.
pub data Place {
  depth: Int = 1,  // the whole message is at depth 1
  starts_message: Bool = false,
  is_attached: Bool = false,
  is_unclear: Bool = false,
  origin: Origin = :sent,
}

// Where a part's bytes came from. Those that were `pasted` are UTF-8, whatever their header says.
pub type Origin = sent | pasted | decoded_from_paste

pub data Label {
  media_type: Text,
  file_name: Text? = none,
  charset: Text?,
  encoding: mime.Encoding,
  is_flowed: Bool,           // it has `format=flowed`
  deletes_space: Bool,       // it has `delsp=yes`
  fields: List<Field> = [],  // the ones to show, if the part starts a message
  depth: Int,
  is_attached: Bool,  // it, or a multipart around it, is marked or named as a file
  is_unclear: Bool,   // mail programs could disagree about its header, or its multipart's
  origin: Origin,     // of its body, once any transfer encoding is undone
}

pub data Field { name: Text, value: Text }

pub type Treatment = show | unwrap | withhold(Reason)

pub table Reason | text: Str {
  attachment     | "attachment"
  too_deep       | "nested too deeply"
  unclear_header | "unclear header"
  no_boundary    | "no usable boundary"
}

const shown_field_names: List<Text> = [
  "From", "Sender", "Reply-To", "Return-Path", "To", "Cc", "Date", "Subject", "Message-ID",
  "Received", "X-Originating-IP",
]

// Reads the header of a part. `was_cut` says that it was too long to keep whole.
pub fn Label.new(headers: mime.Headers, place: Place, was_cut: Bool) -> Label {
  claim result.depth == place.depth
  claim if place.depth > max_depth { result.fields.is_empty() }
  claim if place.is_attached { result.is_attached }
  claim if place.is_unclear or was_cut { result.is_unclear }

  fields = headers.fields()

  // A forwarded message with no header is probably some other file under the wrong type.
  lacks_header = place.starts_message and place.depth > 1 and fields.is_empty()
  var is_attached = place.is_attached, is_unclear = place.is_unclear or was_cut or lacks_header
  media_type = headers.content_type()
  encoding = headers.transfer_encoding()

  // Mail programs differ on which of two fields counts, so each one has to agree.
  if boundaries(headers).size > 1 { is_unclear = true }
  for field in fields {
    if hides_lines(field) { is_unclear = true }
    name = field.name.lower_ascii()
    if name == "content-transfer-encoding" and encoding_in(field) != encoding { is_unclear = true }
    if name is not "content-type" | "content-disposition" { continue }
    kind = field.unfolded_value().cut(';').0.trim().lower_ascii()
    if names_a_file(field) { is_attached = true }
    if name == "content-disposition" and kind.cut('(').0.trim() != "inline".bytes {
      is_attached = true
    }

    if name == "content-type" and not names_type(kind, media_type) { is_unclear = true }
  }

  // A multipart is split as it is, whatever encoding it gives.
  is_decoded = encoding is not :identity and not media_type.starts_with("multipart/")
  origin = if place.origin is :pasted and is_decoded {
    Origin.decoded_from_paste
  } else {
    place.origin
  }

  var label = Label {
    media_type,
    charset: if origin is :pasted {
      "utf-8"
    } else {
      headers.param_lossy("content-type", "charset")
    },
    encoding,
    is_flowed: has_parameter(headers, "format", "flowed"),
    deletes_space: has_parameter(headers, "delsp", "yes"),
    depth: place.depth,
    is_attached,
    is_unclear,
    origin,
  }

  shown = if label.may_be_file() { without_stray_lines(fields) } else { headers }
  label.file_name = shown.param_lossy("content-disposition", "filename")
    else shown.param_lossy("content-type", "name")
  if place.starts_message and place.depth <= max_depth {
    label.fields = shown_fields(shown, place.origin)
  }

  label
}

fn has_parameter(headers: mime.Headers, name: Str, value: Str) -> Bool {
  headers.param_lossy("content-type", name) is some(found) and found.equals_no_case_ascii(value)
}

// Some programs end a line at a lone CR. This is whether they'd find a Content- field, or the end
// of the header, inside this field.
fn hides_lines(field: mime.Field) -> Bool {
  field.raw.lower_ascii().split('\n').any(ended => {
    line = ended.trim_end()
    line.starts_with("\r") or line.contains("\r\r") or line.contains("\rcontent-")
  })
}

fn Label.may_be_file(self) -> Bool {
  @is_attached
    or @is_unclear
    or @treatment() is :withhold(:attachment | :too_deep | :unclear_header)
}

// The library adds a line that isn't a field to the field before it, though it may be the body's.
fn without_stray_lines(fields: [mime.Field]) -> mime.Headers {
  var raw = List<u8>()
  for field in fields {
    for index, ended in mended(field).split('\n').list() {
      (line, after_cr) = ended.trim_end().cut('\r')
      if index > 0 and not continues_field(line) { break }
      raw.extend(line)
      raw.push('\n')
      if after_cr is not none { break }
    }
  }

  mime.Headers.parse(raw)
}

// A field as it was sent, but with a `;` before each name that it gives a file.
fn mended(field: mime.Field) -> List<u8> {
  if field.name.lower_ascii() is not "content-type" | "content-disposition" { return field.raw }
  var mender = Mender.new()
  mender.with_semicolons(field.raw)
}

// Some mail programs leave out the indent before a file's name.
pub fn continues_field(line: [u8]) -> Bool {
  [" ", "\t", "name=", "name*", "filename=", "filename*"].any(
    start => line.starts_with_no_case_ascii(start)
  )
}

fn shown_fields(headers: mime.Headers, origin: Origin) -> List<Field> {
  shown_field_names.flat_map(name => {
    values_of(headers, name, origin)
      .map(value => Field { name, value: mime.decode_header_text(value) })
  })
}

// `get_all` reads a value in the charset that the header names.
fn values_of(headers: mime.Headers, name: Str, origin: Origin) -> List<List<u8>> {
  if origin is not :pasted { return headers.get_all(name) }
  headers.fields()
    .filter(field => field.name.equals_no_case_ascii(name))
    .map(field => field.unfolded_value())
}

// A comment or stray punctuation may follow the type, but not more of a type's name.
fn names_type(value: [u8], media_type: Str) -> Bool {
  rest = value.strip_prefix(media_type) else return false
  rest is not ['a'..='z' | '0'..='9' | '-' | '+' | '.' | '_', ..]
}

fn encoding_in(field: mime.Field) -> mime.Encoding {
  mime.Headers.parse(field.raw).transfer_encoding()
}

// The library gives only one of a repeated parameter. A boundary in sections counts by its first.
fn boundaries(headers: mime.Headers) -> Set<List<u8>> {
  var found = Set<List<u8>>()
  for value in headers.get_all("content-type") {
    for parameter in value.split(';') {
      (name, some(boundary)) = parameter.cut('=') else continue
      if name.trim().trim_end_chars(ascii_set("*0")).equals_no_case_ascii("boundary") {
        found.add(boundary.trim_chars(ascii_set(" \t\"")))
      }
    }
  }

  found
}

// A name that can't be decoded still counts. It's listed with its section, as in `name*1`.
fn names_a_file(field: mime.Field) -> Bool {
  mime.Headers.parse(mended(field))
    .params(field.name)
    .any(((name, _)) => name.cut('*').0 is "name" | "filename")
}

// The place of a multipart's children.
pub fn Label.inside(self) -> Place {
  claim result.is_attached == @is_attached and result.is_unclear == @is_unclear

  Place { depth: @depth + 1, is_attached: @is_attached, is_unclear: @is_unclear, origin: @origin }
}

// Decides what to do with a part that isn't split at its boundaries.
pub fn Label.treatment(self) -> Treatment {
  // A forwarded message is unwrapped even if it's attached, unless it's too deep or unclear.
  claim (result is :unwrap)
    == (@media_type is "message/rfc822" | "message/global"
      and @depth <= max_depth
      and not @is_unclear
      and @encoding is not :unknown)

  if @depth > max_depth { return :withhold(:too_deep) }
  if @media_type.starts_with("multipart/") { return :withhold(:no_boundary) }
  is_message = @media_type is "message/rfc822" | "message/global"
  if not is_message and not @is_inline_text() { return :withhold(:attachment) }
  if @is_unclear or @encoding is :unknown { return :withhold(:unclear_header) }
  if is_message { :unwrap } else { :show }
}

// Whatever is uuencoded is a file, and carries its name in its first line.
fn Label.is_inline_text(self) -> Bool {
  not @is_attached and @encoding is not :uuencode and readable_types.has(@media_type)
}

// Besides ordinary text, these are the readable parts of bounces and of abuse reports (RFC 5965).
pub const readable_types: List<Text> = [
  "text/plain", "text/html", "text/rfc822-headers", "message/feedback-report",
  "message/delivery-status",
]
