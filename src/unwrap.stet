// Follows a message's boundaries as its bytes arrive, and finds each part in order.
//
// A mime.Reader doesn't say how deep a part is. So each multipart gets a Reader of its own, and
// passes the body of any multipart inside it on to the next.
import extra/mime
import ./label { Label }
import ./part { Leaf, Part }

// What's wrong with a multipart, which is only known after its Part has been found.
pub table Flaw | text: Str {
  no_boundary  | "withheld: its boundary never appears"
  unclosed     | "no closing boundary"
}

// Parts are numbered from 1, in the order that they're found.
pub type Finding = part(Part) | flaw(number: Int, flaw: Flaw)

pub type Unwrapper { outermost: Level, findings: Findings = Findings {} }

type Findings { waiting: List<Finding> = [], part_count: Int = 0 }

// A part, and its direct children if it's a multipart.
type Level {
  reader: mime.Reader,
  depth: Int,
  parent: Label?,                // the multipart that this level is in
  multipart: Multipart? = none,  // this level's own part, once it's known to have children
  body: Body = :between_parts,
  next_is_multipart: Bool = false,
  next_was_cut: Bool = false,
}

type Multipart { number: Int, label: Label }
type Body = between_parts | leaf(Leaf) | inner(Box<Level>)

pub fn Unwrapper.new() -> Unwrapper { Unwrapper { outermost: Level.new(1, none) } }

pub fn Unwrapper.push(edit self, bytes: [u8]) { @outermost.push(bytes, edit @findings) }

pub fn Unwrapper.finish(edit self) { @outermost.finish(edit @findings) }

// Removes and returns what has been found so far.
pub fn Unwrapper.drain(edit self) -> List<Finding> { replace(edit @findings.waiting, []) }

fn Findings.add_part(edit self, take part: Part) -> Int {
  @waiting.push(:part(part))
  @part_count += 1
  @part_count
}

fn Level.new(depth: Int, take parent: Label?) -> Level {
  Level { reader: mime.Reader.new(mime.Limits { max_depth: 1 }), depth, parent }
}

fn Level.push(edit self, bytes: [u8], edit findings: Findings) {
  @reader.push(bytes)
  @read_events(edit findings)
}

fn Level.finish(edit self, edit findings: Findings) {
  @reader.end_input()
  @read_events(edit findings)
  if @reader.is_truncated() { @add_flaw(:unclosed, edit findings) }
}

fn Level.add_flaw(self, flaw: Flaw, edit findings: Findings) {
  multipart = @multipart else panic("only a multipart has boundaries")
  findings.waiting.push(:flaw(multipart.number, flaw))
}

fn Level.read_events(edit self, edit findings: Findings) {
  loop {
    event = @reader.next() catch problem {
      match problem {
        :too_deep => @next_is_multipart = true
        :header_too_long => @next_was_cut = true
        :boundary_not_found => @add_flaw(:no_boundary, edit findings)
        else => panic("only mime.parse fails with that")
      }

      continue
    }

    match event else return {
      :headers => @begin_part(edit findings)
      :body => @body.push(@reader.event_bytes(), edit findings)
      :body_end => replace(edit @body, :between_parts).finish(edit findings)
      :other => {}
    }
  }
}

fn Level.begin_part(edit self, edit findings: Findings) {
  headers = @reader.headers()
  is_inner_multipart = replace(edit @next_is_multipart, false)
  was_cut = replace(edit @next_was_cut, false)
  depth = if @multipart is none { @depth } else { @depth + 1 }
  parent = @multipart?.label else @parent

  // The inner level reads the header again, and reports the part itself.
  if is_inner_multipart and not was_cut {
    @body = :inner(Box.of(Level.new(depth, parent)))
    return @body.push(headers.raw, edit findings)
  }

  label = Label(headers, depth, parent, was_cut)
  if @reader.is_multipart() {
    @multipart = Multipart { number: findings.add_part(Part.container(label)), label }
  } else {
    @body = :leaf(Leaf(label))
  }
}

fn Body.push(edit self, piece: [u8], edit findings: Findings) {
  match edit self {
    :between_parts => panic("a body comes after its header")
    :leaf(leaf) => leaf.push(piece)
    :inner(level) => level.push(piece, edit findings)
  }
}

fn Body.finish(edit self, edit findings: Findings) {
  match edit self {
    :between_parts => panic("a body comes after its header")
    :leaf(leaf) => _ = findings.add_part(leaf.finish())
    :inner(level) => level.finish(edit findings)
  }
}
