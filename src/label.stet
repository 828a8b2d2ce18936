// What a part's header says about it, and what's done with the part because of that.
import extra/mime

pub data Label {
  media_type: Text,
  file_name: Text? = none,
  charset: Text? = none,
  encoding: mime.Encoding = :identity,
  depth: Int = 1,             // the whole message is at depth 1
  is_attached: Bool = false,  // it, or a multipart around it, is marked or named as a file
  is_unclear: Bool = false,   // mail programs could disagree about its header, or its multipart's
}

pub type Treatment = show | withhold(Reason)

pub table Reason | text: Str {
  attachment     | "attachment"
  unclear_header | "unclear header"
  no_boundary    | "no usable boundary"
}

// Reads the header of a part. `parent` is the multipart that it's in, if any, and `was_cut` says
// that the header was too long to keep whole.
pub fn Label.new(headers: mime.Headers, depth: Int, parent: Label?, was_cut: Bool) -> Label {
  var label = Label {
    media_type: headers.content_type(),
    file_name: headers.param_lossy("content-disposition", "filename")
      else headers.param_lossy("content-type", "name"),
    charset: headers.param_lossy("content-type", "charset"),
    encoding: headers.transfer_encoding(),
    depth,
    is_attached: parent?.is_attached else false,
    is_unclear: was_cut or (parent?.is_unclear else false),
  }

  // Mail programs differ on which of two fields counts, so each one has to agree.
  for field in headers.fields() {
    name = field.name.lower_ascii()
    if name is not "content-type" | "content-disposition" { continue }
    kind = field.unfolded_value().cut(';').0.trim().lower_ascii()
    if names_a_file(field) { label.is_attached = true }
    if name == "content-disposition" and kind != "inline".bytes { label.is_attached = true }
    if name == "content-type" and not kind.starts_with(label.media_type) { label.is_unclear = true }
  }

  label
}

// A name that can't be decoded still counts. It's listed with its section, as in `name*1`.
fn names_a_file(field: mime.Field) -> Bool {
  mime.Headers.parse(field.raw)
    .params(field.name)
    .any(((name, _)) => name.cut('*').0 is "name" | "filename")
}

pub fn Label.is_multipart(self) -> Bool { @media_type.starts_with("multipart/") }

// Besides ordinary text, these are the readable parts of bounces and of abuse reports (RFC 5965).
table is_readable_type(media_type: Str) -> Bool {
  "text/plain" or "text/rfc822-headers" => true
  "message/feedback-report" or "message/delivery-status" => true
  else                                  => false
}

// Decides what to do with a part that isn't split into others.
pub fn Label.treatment(self) -> Treatment {
  if @is_multipart() { return :withhold(:no_boundary) }

  // Whatever is uuencoded is a file, and carries its name in its first line.
  if @is_attached or @encoding is :uuencode or not is_readable_type(@media_type) {
    return :withhold(:attachment)
  }

  if @is_unclear or @encoding is :unknown { :withhold(:unclear_header) } else { :show }
}
