// Follows a message's boundaries as its bytes arrive, and finds each part in order.
//
// A mime.Reader doesn't say how deep a part is. So each multipart and each forwarded message gets a
// Reader of its own, and passes the body of any that's inside it on to the next.
import extra/mime
import ./label { Label, Place, max_depth }
import ./part { Leaf, Part }

// The outline is held until the message ends, so it needs a limit.
pub const max_parts = 50_000

pub data TooManyParts {}

// What's wrong with a part that holds others, which is only known after its Part has been found.
pub table Flaw | text: Str {
  no_boundary  | "withheld: its boundary never appears"
  unclosed     | "no closing boundary"
  damaged      | "damaged encoding"
}

// Parts are numbered from 1, in the order that they're found.
pub type Finding = part(Part) | flaw(number: Int, flaw: Flaw)

pub type Unwrapper { outermost: Level, findings: Findings = Findings {} }

type Findings { waiting: List<Finding> = [], part_count: Int = 0 }

// A part, and its direct children if it's a multipart.
type Level {
  reader: mime.Reader,
  place: Place,  // of the next part
  multipart_number: Int? = none,
  body: Body = :between_parts,
  next_is_multipart: Bool = false,
  next_was_cut: Bool = false,
}

type Body = between_parts | leaf(Leaf) | multipart(Box<Level>) | message(Message)
type Message { number: Int, decoder: mime.Decoder, level: Box<Level> }

pub fn Unwrapper.new() -> Unwrapper {
  Unwrapper { outermost: Level(Place { starts_message: true }) }
}

// After TooManyParts, only `drain` may be called.
pub fn Unwrapper.push(edit self, bytes: [u8]) { @outermost.push(bytes, edit @findings) }

pub fn Unwrapper.finish(edit self) { @outermost.finish(edit @findings) }

// Removes and returns what has been found so far.
pub fn Unwrapper.drain(edit self) -> List<Finding> { replace(edit @findings.waiting, []) }

fn Findings.add_part(edit self, take part: Part) -> Int {
  @waiting.push(:part(part))
  @part_count += 1
  @part_count
}

// The Reader splits only this level's own part, and not even that if it's too deep.
fn Level.new(place: Place) -> Level {
  limits = mime.Limits { max_depth: if place.depth <= max_depth { 1 } else { 0 } }
  Level { reader: mime.Reader.new(limits), place }
}

// allow(may-not-terminate): each level is deeper than the last, and none opens past max_depth
fn Level.push(edit self, bytes: [u8], edit findings: Findings) {
  @reader.push(bytes)
  @read_events(edit findings)
}

fn Level.finish(edit self, edit findings: Findings) {
  @reader.end_input()
  @read_events(edit findings)
  if @reader.is_truncated() { @add_flaw(:unclosed, edit findings) }
}

fn Level.add_flaw(self, flaw: Flaw, edit findings: Findings) {
  number = @multipart_number else panic("only a multipart has boundaries")
  findings.waiting.push(:flaw(number, flaw))
}

fn Level.read_events(edit self, edit findings: Findings) {
  loop {
    event = @reader.next() catch problem {
      match problem {
        :too_deep => @next_is_multipart = true
        :header_too_long => @next_was_cut = true
        :boundary_not_found => @add_flaw(:no_boundary, edit findings)
        else => panic("only mime.parse fails with that")
      }

      continue
    }

    match event else return {
      :headers => @begin_part(edit findings)
      :body => @body.push(@reader.event_bytes(), edit findings)
      :body_end => replace(edit @body, :between_parts).finish(edit findings)
      :other => {}
    }
  }
}

fn Level.begin_part(edit self, edit findings: Findings) {
  if findings.part_count >= max_parts { fail TooManyParts {} }
  headers = @reader.headers()
  is_unsplit_multipart = replace(edit @next_is_multipart, false)
  was_cut = replace(edit @next_was_cut, false)

  // The inner level reads the header again, and reports the part itself.
  if is_unsplit_multipart and not was_cut and @place.depth <= max_depth {
    @body = :multipart(Box.of(Level(@place)))
    return @body.push(headers.raw, edit findings)
  }

  label = Label(headers, @place, was_cut)
  if @reader.is_multipart() {
    @place = label.inside()
    @multipart_number = findings.add_part(Part.container(label))
  } else if label.treatment() is :unwrap {
    decoder = mime.Decoder.new(label.encoding)
    level = Box.of(Level(Place { depth: label.depth + 1, starts_message: true }))
    @body = :message(Message { number: findings.add_part(Part.container(label)), decoder, level })
  } else {
    @body = :leaf(Leaf(label))
  }
}

fn Body.push(edit self, piece: [u8], edit findings: Findings) {
  match edit self {
    :between_parts => panic("a body comes after its header")
    :leaf(leaf) => leaf.push(piece)
    :multipart(level) => level.push(piece, edit findings)
    :message(message) => message.push(piece, edit findings)
  }
}

fn Body.finish(edit self, edit findings: Findings) {
  match edit self {
    :between_parts => panic("a body comes after its header")
    :leaf(leaf) => _ = findings.add_part(leaf.finish())
    :multipart(level) => level.finish(edit findings)
    :message(message) => message.finish(edit findings)
  }
}

fn Message.push(edit self, piece: [u8], edit findings: Findings) {
  var decoded = List<u8>()
  @decoder.push(piece, edit decoded)
  @level.push(decoded, edit findings)
}

fn Message.finish(edit self, edit findings: Findings) {
  var rest = List<u8>()
  @decoder.end_lossy(edit rest)
  @level.push(rest, edit findings)
  @level.finish(edit findings)
  if @decoder.had_errors { findings.waiting.push(:flaw(@number, :damaged)) }
}
