// Turns a part's body into text to show, or into a description. Only this module can make a Part,
// and the report is written from Parts alone.
import codec
import sha256
import extra/mime
import ./excerpt { Piece }
import ./flowed
import ./label { Label, Reason }
import ./limits { max_depth, max_text_size }
import ./paste_budget { Budget }
import ./pasted_message { Message }
import ./text_lines { count_lines }

pub type Content = parts | text(Readable) | withheld(reason: Reason, sha256: Text)
pub type Readable = html(source: Text) | plain(List<Piece>)

pub type Part {
  pub readonly label: Label,
  pub readonly content: Content,
  pub readonly size: Int = 0,  // the decoded body's, unless it holds other parts
  pub readonly is_damaged: Bool = false,
  pub readonly is_cut: Bool = false,  // the end of its text is left out
}
  // No part that's attached, or that might be, has its text in a Part.
  claim if @content is :text(_) { is_safe_to_show(@label) }

  // A part that's too deep is withheld, and gives that as the reason.
  claim (@label.depth > max_depth) == (@content is :withheld(:too_deep, _))

spec fn is_safe_to_show(label: Label) -> Bool {
  not label.is_attached
    and not label.is_unclear
    and label.encoding is :identity | :base64 | :quoted_printable
    and label.media_type is "text/plain" | "text/html" | "text/rfc822-headers"
      | "message/feedback-report" | "message/delivery-status"
}

pub fn Part.container(take label: Label) -> Part {
  require label.depth <= max_depth

  Part { label, content: :parts }
}

// A part whose body is still arriving. Text is decoded only once it's whole, so it doesn't matter
// where its lines or the network's packets end.
pub type Leaf {
  pub readonly label: Label,
  decoder: mime.Decoder,
  size: Int = 0,
  hash: sha256.Sha256 = sha256.Sha256.new(),
  kept: List<u8> = [],
} where label.treatment() is not :unwrap
  // An attachment's bytes aren't even kept.
  claim @kept.is_empty() or is_safe_to_show(@label)
  claim @kept.size <= max_text_size

pub fn Leaf.new(take label: Label) -> Leaf {
  require label.treatment() is not :unwrap

  decoder = mime.Decoder.new(label.encoding)
  Leaf { label, decoder }
}

// Takes the next piece of the body, as it was sent.
pub fn Leaf.push(edit self, piece: [u8]) {
  var decoded = List<u8>()
  @decoder.push(piece, edit decoded)
  @add_decoded(decoded)
}

fn Leaf.add_decoded(edit self, decoded: [u8]) {
  @size += decoded.size
  if @label.treatment() is :show {
    @kept.extend(decoded.first_items(max_text_size - @kept.size))
  } else {
    @hash.add(decoded)
  }
}

// Also returns the messages that are pasted into the part.
pub fn Leaf.finish(edit self, edit budget: Budget) -> (Part, List<Message>) {
  claim result.0.label == old @label and result.0.content is not :parts

  // Ordinary text is always shown.
  claim (result.0.content is :text(_)) == (is_safe_to_show(@label) and @label.depth <= max_depth)

  // Nothing is unwrapped from a part that's withheld.
  claim result.1.is_empty() or result.0.content is :text(_)

  var rest = List<u8>(), pasted = List<Message>(), is_cut = false
  @decoder.end_lossy(edit rest)
  @add_decoded(rest)
  content: Content = match @label.treatment() {
    :show => {
      var text = @take_text()
      fits_budget = budget.admit(edit text, @label.origin)
      is_cut = @size > max_text_size or not fits_budget
      :text(to_readable(@label, text, edit pasted, edit budget))
    }
    :unwrap => panic("a message isn't a leaf")
    :withhold(reason) => :withheld(reason, codec.hex(@hash.digest()))
  }

  (Part { label: @label, content, size: @size, is_damaged: @decoder.had_errors, is_cut }, pasted)
}

// The bytes aren't kept while the messages in them are unwrapped.
fn Leaf.take_text(edit self) -> Text {
  kept = replace(edit @kept, [])
  decode(@label, if @size > max_text_size { kept.trim_partial_char() } else { kept })
}

fn to_readable(
  label: Label,
  take text: Text,
  edit pasted: List<Message>,
  edit budget: Budget,
) -> Readable {
  if label.media_type == "text/html" { return :html(text) }
  if label.media_type != "text/plain" { return :plain(excerpt.pieces_of(text)) }
  var joined_lines = 0
  if label.is_flowed and flowed.may_change(text) {
    joined_lines = count_lines(text)
    text = flowed.join(text, label.deletes_space)
  }

  (pieces, messages) = pasted_message.split(text)
  budget.count_joined_lines(joined_lines, holds_bodies: not messages.is_empty())
  pasted = messages
  :plain(pieces)
}

// Much mail that says it's ASCII is really UTF-8, so that charset counts as none. Only a mime.Part
// reads the charsets that mail has and the web doesn't, such as UTF-7.
fn decode(label: Label, bytes: [u8]) -> Text {
  charset = with_byte_order(label.charset else "", bytes)
  named = if charset.lower_ascii() is "" | "us-ascii" {
    ""
  } else {
    "; charset*=''{charset.percent_encode()}"
  }

  whole = mime.Part {
    headers: mime.Headers.parse("Content-Type: {label.media_type}{named}\n\n"),
    body: bytes,
    start: 0,
    body_start: 0,
    end: bytes.size,
    is_multipart: false,
    parts: [],
  }

  whole.text_lossy()
}

// These names of UTF-16 give no byte order, and mail programs send both. A byte order mark still
// outranks the name that's returned.
fn with_byte_order(charset: Str, bytes: [u8]) -> Str {
  name = charset.trim().lower_ascii().replace("-", "").replace("_", "")
  if name is not "utf16" | "csutf16" | "ucs2" | "iso10646ucs2" | "csunicode" { return charset }
  var little_endian_ascii = 0, big_endian_ascii = 0
  for unit in bytes.chunks(2) {
    if unit is [0..=127, 0] { little_endian_ascii += 1 }
    if unit is [0, 0..=127] { big_endian_ascii += 1 }
  }

  if big_endian_ascii > little_endian_ascii { "utf-16be" } else { "utf-16le" }
}
