// The list of a message's parts, which is held until the message ends.
import ./inert { Line }
import ./label { Label }
import ./limits { max_depth }
import ./part { Part }

// The most bytes that are shown of a file's name or type.
const max_name_size = 256

pub type Outline { entries: List<Entry> = [] }

type Entry { depth: Int, summary: Text, label: ProofOnly<Label> }
  claim @depth == @label.depth and describes(@summary, @label)

// The parts that have an entry, in order.
pub spec fn Outline.labels(self) -> [Label] { @entries.map(entry => entry.label) }

// A summary gives its part's type, and says so if the part is too deep.
spec fn describes(summary: [u8], label: Label) -> Bool {
  (label.media_type.size > max_name_size or summary.starts_with(label.media_type))
    and (label.depth <= max_depth or summary.contains(" [withheld: nested too deeply]"))
}

// Whether there's one line for each part, in order, that's indented by its depth and has its
// number.
pub spec fn lists(lines: [Line], parts: [Label]) -> Bool {
  lines.size == parts.size
    and every index, part in parts { is_entry(lines[index], index + 1, part) }
}

spec fn is_entry(line: Line, number: Int, part: Label) -> Bool {
  start = "  ".repeat(part.depth - 1) + signed_decimal(number) + " "
  line.kind is :plain
    and line.text.starts_with(start)
    and describes(line.text.bytes[start.size..], part)
}

pub fn Outline.new() -> Outline { Outline {} }

// The number of the part that was added last.
pub fn Outline.last_number(self) -> Int { @entries.size }

pub fn Outline.add(edit self, part: Part) {
  claim @labels() == (old self).labels() + [part.label]

  @entries.push(Entry {
    depth: part.label.depth,
    summary: summary(part),
    label: proof_only(part.label),
  })
}

pub fn Outline.mark(edit self, part_number: Int, note: Str) {
  claim @labels() == (old self).labels()

  // The mark goes on that part's line.
  claim @entries[part_number - 1].summary.ends_with(" [" + note + "]")

  @entries[part_number - 1].summary.add(" [{note}]")
}

pub fn Outline.write(self, edit output: inert.Output) {
  claim (old output.lines).is_prefix_of(output.lines)
  claim lists(output.lines[old output.lines.size..], @labels())

  for index, entry in @entries {
    output.add_line(:plain, "{"  ".repeat(entry.depth - 1)}{index + 1} {entry.summary}")
  }
}

// What the outline says about a part, apart from what's only known later.
fn summary(part: Part) -> Text {
  claim describes(result, part.label)

  var text = shorten(part.label.media_type)
  if part.label.file_name is some(name) { text.add(" \"{shorten(name).replace("\"", "'")}\"") }
  if part.content is not :parts { text.add(", {part.size.with_noun("byte", "bytes")}") }
  spec mark_at = text.size
  if part.content is :withheld(reason, _) { text.add(" [withheld: {reason.text}]") }
  prove if part.label.depth > max_depth {
    appears_at(text, " [withheld: nested too deeply]", mark_at)
  }

  if part.is_damaged { text.add(" [damaged encoding]") }
  if part.is_cut { text.add(" [cut short]") }
  text
}

// Keeps both ends, since a long name is a way to push its extension out of sight.
pub fn shorten(name: Str) -> Text {
  if name.size <= max_name_size { return name }
  "{name.first_bytes(max_name_size / 2)}…{name.last_bytes(max_name_size / 2)}"
}
