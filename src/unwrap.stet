// Follows a message's boundaries as its bytes arrive, and finds each part in order.
//
// A mime.Reader doesn't say how deep a part is. So each multipart and each forwarded message gets a
// Reader of its own, and passes the body of any that's inside it on to the next. A message
// that's pasted into a text gets one too, once that text has ended.
import extra/mime
import ./label { Label, Place }
import ./limits { max_depth, max_parts }
import ./part { Leaf, Part }
import ./paste_budget { Budget }
import ./pasted_message

// A pasted message is read in pieces, since each level that's open holds a copy of one.
const piece_size = 64 << 10

data TooManyParts {}

// What's wrong with a part that holds others, which is only known after its Part has been found.
pub table Flaw | text: Str {
  no_boundary  | "withheld: its boundary never appears"
  unclosed     | "no closing boundary"
  damaged      | "damaged encoding"
}

// Parts are numbered from 1, in the order that they're found.
pub type Finding = part(Part) | flaw(number: Int, flaw: Flaw)

// `full` means that the message has too many parts, so the rest of it is ignored.
pub type Status = reading | ended | full

pub type Unwrapper {
  outermost: Level,
  findings: Findings = Findings {},
  pub readonly status: Status = :reading,
}
  claim match @status {
    :reading => @outermost.depth() == 1 and @outermost.agrees_with(@findings.progress())
    :ended => @findings.is_settled(depth: 1)
    :full => @findings.is_full()
  }

type Findings {
  waiting: List<Finding> = [],
  part_count: Int = 0,
  paste_budget: Budget = Budget.new(),

  // The label of each part whose header has been read, and of each that has been drained.
  begun: ProofOnly<List<Label>> = proof_only([]),
  drained: ProofOnly<List<Label>> = proof_only([]),

  // The parts that have been found, hold others and haven't ended, outermost first.
  open: ProofOnly<List<Label>> = proof_only([]),
}
  claim @part_count == @found().size

// A part, and its direct children if it's a multipart.
type Level {
  reader: mime.Reader,
  place: Place,  // of the next part
  multipart_number: Int? = none,
  body: Body = :between_parts,
  next_is_multipart: Bool = false,
  next_was_cut: Bool = false,
}

type Body = between_parts | leaf(Leaf) | multipart(Box<Level>) | message(Forwarded)
type Forwarded { number: Int, decoder: mime.Decoder, level: Box<Level> }

pub fn Unwrapper.new() -> Unwrapper {
  Unwrapper { outermost: Level(Place { starts_message: true }) }
}

pub fn Unwrapper.push(edit self, bytes: [u8]) {
  claim @drained() == (old self).drained()

  if @status is not :reading { return }
  @outermost.push(bytes, edit @findings) catch TooManyParts(_) { @status = :full }
}

pub fn Unwrapper.finish(edit self) {
  claim @drained() == (old self).drained()
  claim @status is not :reading

  if @status is not :reading { return }
  @status = :ended
  @outermost.finish(edit @findings) catch TooManyParts(_) { @status = :full }
}

// Removes and returns what has been found so far.
pub fn Unwrapper.drain(edit self) -> List<Finding> {
  claim @drained() == (old self).drained() + labels_in(result)
  claim @status == old @status

  // By the end, each part whose header was read has come out exactly once, and in order.
  claim if @status is not :reading { @drained() == @begun() }

  @findings.drain()
}

fn Findings.drain(edit self) -> List<Finding> {
  @drained = proof_only(@found())
  replace(edit @waiting, [])
}

fn Findings.read_header(edit self, headers: mime.Headers, place: Place, was_cut: Bool) -> Label {
  label = Label(headers, place, was_cut)
  @begun = proof_only(@begun + [label])
  label
}

fn Findings.add_part(edit self, take part: Part, holds_parts: Bool = true) -> Int {
  // A part's recorded depth is its real one: one more than the number of parts that it's inside.
  proved require part.label.depth == @open.size + 1

  // Only a text may either hold parts or not.
  proved require part.content is :text(_) or holds_parts == (part.content is :parts)

  @open = proof_only(if holds_parts { @open + [part.label] } else { @open })
  @waiting.push(:part(part))
  @part_count += 1
  @part_count
}

// Ends the innermost part that holds others.
fn Findings.close(edit self) {
  proved require not @open.is_empty()

  @open = proof_only(@open[..@open.size - 1])
}

// The Reader splits only this level's own part, and not even that if it's too deep.
fn Level.new(place: Place) -> Level {
  limits = mime.Limits { max_depth: if place.depth <= max_depth { 1 } else { 0 } }
  Level { reader: mime.Reader.new(limits), place }
}

// allow(may-not-terminate): each level is deeper than the last, and none opens past max_depth
fn Level.push(edit self, bytes: [u8], edit findings: Findings) {
  proved require @agrees_with(findings.progress())
  claim if succeeds {
    @agrees_with(findings.progress()) and @depth() == (old self).depth()
  }

  claim if fails { findings.is_full() }

  @reader.push(bytes)
  @read_events(edit findings)
}

fn Level.finish(edit self, edit findings: Findings) {
  proved require @agrees_with(findings.progress())
  claim if succeeds { findings.is_settled((old self).depth()) }
  claim if fails { findings.is_full() }

  @reader.end_input()
  @read_events(edit findings)
  if @body is not :between_parts { panic("a body ends before its input does") }
  if @reader.is_truncated() { @add_flaw(:unclosed, edit findings) }
  if @multipart_number is not none { findings.close() }
}

fn Level.add_flaw(self, flaw: Flaw, edit findings: Findings) {
  number = @multipart_number else panic("only a multipart has boundaries")
  findings.waiting.push(:flaw(number, flaw))
}

fn Level.read_events(edit self, edit findings: Findings) {
  proved require @agrees_with(findings.progress())
  claim if succeeds {
    @agrees_with(findings.progress()) and @depth() == (old self).depth()
  }

  claim if fails { findings.is_full() }

  loop {
    invariant @agrees_with(findings.progress()) and @depth() == (old self).depth()

    event = @reader.next() catch problem {
      match problem {
        :too_deep => @next_is_multipart = true
        :header_too_long => @next_was_cut = true
        :boundary_not_found => @add_flaw(:no_boundary, edit findings)
        else => panic("only mime.parse fails with that")
      }

      continue
    }

    match event else return {
      :headers => @begin_part(edit findings)
      :body => @body.push(@reader.event_bytes(), edit findings)
      :body_end => replace(edit @body, :between_parts).finish(edit findings)
      :other => {}
    }
  }
}

fn Level.begin_part(edit self, edit findings: Findings) {
  proved require @agrees_with(findings.progress())
  claim if succeeds {
    @agrees_with(findings.progress()) and @depth() == (old self).depth()
  }

  claim if fails { findings.is_full() }

  // No header is skipped.
  claim if succeeds {
    findings.begun.size == old findings.begun.size + 1 or @body is :multipart(_)
  }

  if @body is not :between_parts { panic("a body ends before the next header") }
  if findings.part_count >= max_parts { fail TooManyParts {} }
  headers = @reader.headers()
  is_unsplit_multipart = replace(edit @next_is_multipart, false)
  was_cut = replace(edit @next_was_cut, false)

  // The inner level reads the header again, and reports the part itself.
  if is_unsplit_multipart and not was_cut and @place.depth <= max_depth {
    @body = :multipart(Box.of(Level(@place)))
    return @body.push(headers.raw, edit findings)
  }

  label = findings.read_header(headers, @place, was_cut)
  if @reader.is_multipart() {
    if @multipart_number is not none { panic("a Reader splits only one multipart") }
    @place = label.inside()
    @multipart_number = findings.add_part(Part.container(label))
  } else if label.treatment() is :unwrap {
    decoder = mime.Decoder.new(label.encoding)
    level =
      Box.of(Level(Place { depth: label.depth + 1, starts_message: true, origin: label.origin }))
    @body = :message(Forwarded { number: findings.add_part(Part.container(label)), decoder, level })
  } else {
    @body = :leaf(Leaf(label))
  }
}

fn Body.push(edit self, piece: [u8], edit findings: Findings) {
  proved require @agrees_with(findings.progress())
  claim if succeeds {
    @agrees_with(findings.progress()) and @depth() == (old self).depth()
  }

  claim if fails { findings.is_full() }
  claim (self is :multipart(_)) == (old self is :multipart(_))

  match edit self {
    :between_parts => panic("a body comes after its header")
    :leaf(leaf) => leaf.push(piece)
    :multipart(level) => level.push(piece, edit findings)
    :message(message) => message.push(piece, edit findings)
  }
}

fn Body.finish(edit self, edit findings: Findings) {
  proved require @agrees_with(findings.progress())
  claim if succeeds {
    (old self).depth() is some(depth) and findings.is_settled(depth)
  }

  claim if fails { findings.is_full() }

  match edit self {
    :between_parts => panic("a body comes after its header")
    :leaf(leaf) => finish_leaf(edit leaf, edit findings)
    :multipart(level) => level.finish(edit findings)
    :message(message) => message.finish(edit findings)
  }
}

fn finish_leaf(edit leaf: Leaf, edit findings: Findings) {
  proved require findings.found() + [leaf.label] == findings.begun
  proved require findings.open.size + 1 == leaf.label.depth
  claim if succeeds { findings.is_settled(old leaf.label.depth) }
  claim if fails { findings.is_full() }

  (part, messages) = leaf.finish(edit findings.paste_budget)
  place = Place { depth: part.label.depth + 1, starts_message: true, origin: :pasted }
  _ = findings.add_part(part, holds_parts: not messages.is_empty())
  if messages.is_empty() { return }
  for message in take messages {
    invariant findings.is_settled(place.depth)

    body = findings.paste_budget.open(message.body_size)
    var level = read_pasted(message, place, edit findings)
    level.finish(edit findings)
    findings.paste_budget.close(body)
  }

  findings.close()
}

// The source is dropped before the level ends, which may unwrap another that's almost as long.
fn read_pasted(
  take message: pasted_message.Message,
  place: Place,
  edit findings: Findings,
) -> Level {
  proved require findings.is_settled(place.depth)
  claim if succeeds {
    result.agrees_with(findings.progress()) and result.depth() == place.depth
  }

  claim if fails { findings.is_full() }

  var level = Level(place)
  for piece in message.source.bytes.chunks(piece_size) { level.push(piece, edit findings) }
  level
}

fn Forwarded.push(edit self, piece: [u8], edit findings: Findings) {
  proved require @level.agrees_with(findings.progress())
  claim if succeeds {
    @level.agrees_with(findings.progress()) and @level.depth() == (old self).level.depth()
  }

  claim if fails { findings.is_full() }

  var decoded = List<u8>()
  @decoder.push(piece, edit decoded)
  @level.push(decoded, edit findings)
}

fn Forwarded.finish(edit self, edit findings: Findings) {
  proved require @level.agrees_with(findings.progress()) and @level.depth() > 1
  claim if succeeds { findings.is_settled((old self).level.depth() - 1) }
  claim if fails { findings.is_full() }

  var rest = List<u8>()
  @decoder.end_lossy(edit rest)
  @level.push(rest, edit findings)
  @level.finish(edit findings)
  if @decoder.had_errors { findings.waiting.push(:flaw(@number, :damaged)) }
  findings.close()
}

// The rest of this file defines the terms that the claims use.

pub spec fn labels_in(findings: [Finding]) -> [Label] {
  findings.flat_map(finding => if finding is :part(part) { [part.label] } else { [] })
}

pub spec fn Unwrapper.begun(self) -> [Label] { @findings.begun }

pub spec fn Unwrapper.drained(self) -> [Label] { @findings.drained }

spec fn Findings.found(self) -> [Label] { @drained + labels_in(@waiting) }

// Every part that has begun has been found, and the next one would be at this depth.
spec fn Findings.is_settled(self, depth: Int) -> Bool {
  @found() == @begun and @open.size + 1 == depth
}

spec fn Findings.is_full(self) -> Bool { @found() == @begun and @begun.size >= max_parts }

// The depth of the level's own part.
spec fn Level.depth(self) -> Int {
  if @multipart_number is none { @place.depth } else { @place.depth - 1 }
}

spec fn Body.depth(self) -> Int? {
  match self {
    :between_parts => none
    :leaf(leaf) => leaf.label.depth
    :multipart(level) => level.depth()
    :message(message) => message.level.depth() - 1
  }
}

spec data Progress { begun: List<Label>, found: List<Label>, open_count: Int }

spec fn Findings.progress(self) -> Progress {
  Progress { begun: @begun, found: @found(), open_count: @open.size }
}

// Each level is one part deeper than the last, and together they hold all the open parts. Only the
// leaf that's being read has begun and is still to be found.
spec fn Level.agrees_with(self, progress: Progress) -> Bool {
  @depth() >= 1
    and if @body is :between_parts {
      progress.found == progress.begun and progress.open_count + 1 == @place.depth
    } else {
      @body.depth() == @place.depth and @body.agrees_with(progress)
    }
}

spec fn Body.agrees_with(self, progress: Progress) -> Bool {
  match self {
    :between_parts => true
    :leaf(leaf) => progress.found + [leaf.label] == progress.begun
      and progress.open_count + 1 == leaf.label.depth
    :multipart(level) => level.agrees_with(progress)
    :message(message) => message.level.depth() > 1 and message.level.agrees_with(progress)
  }
}
