// Joins the lines that a mail program has wrapped and marked as `format=flowed` (RFC 3676).
import ./file_edges
import ./sent_lines { Seam }
import ./text_lines { is_blank, line_end, next_line_start }

// `margin` is the line's marks and their padding.
type Line { mark_count: Int, margin: Str, words: Str, ending: Str }

// A quick look. Text changes only if it has a space at the start or the end of a line.
pub fn may_change(text: Str) -> Bool {
  text.starts_with(" ") or [" \n", " \r", "\n ", "\r "].any(edge => text.contains(edge))
}

// `deletes_space` is `delsp=yes`. Lines that aren't joined keep the ends that they came with.
pub fn join(text: Str, deletes_space: Bool) -> Text {
  (joined, seams) = join_all(text, deletes_space)
  if seams.is_empty() { joined } else { file_edges.reopen(joined, seams) }
}

fn join_all(text: Str, deletes_space: Bool) -> (Text, List<Seam>) {
  var joined = "", seams = List<Seam>(), at = 0, line = line_at(text, 0)
  while at < text.size {
    if line.mark_count > 0 {
      joined.add(line.margin)
    } else if not line.margin.is_empty() {
      seams.push(Seam { at: joined.size, removed: "", is_padded: true })
    }

    loop {
      at += line.margin.size + line.words.size + line.ending.size
      last = replace(edit line, line_at(text, at))
      if not last.flows_into(line) {
        joined.add(last.words)
        joined.add(last.ending)
        break
      }

      joined.add(if deletes_space { last.words.trim_suffix(" ") } else { last.words })
      end = if line.mark_count > 0 { at + line.margin.size } else { at }
      removed = text[at - last.ending.size..end]
      seams.push(Seam { at: joined.size, removed, is_padded: line.margin == " " })
    }
  }

  (joined, seams)
}

fn line_at(text: Str, start: Int) -> Line {
  end = line_end(text, start)
  line = text[start..end]
  mark_count = line.bytes.skip(0, ">")
  words = line[mark_count..].trim_prefix(" ")
  margin = line[..line.size - words.size]
  Line { mark_count, margin, words, ending: text[end..next_line_start(text, end)] }
}

fn Line.flows_into(self, next: Line) -> Bool {
  @words.ends_with(" ")
    and @mark_count == next.mark_count
    and not @stands_alone()
    and not next.stands_alone()
}

fn Line.stands_alone(self) -> Bool { is_blank(@words) or @words == "-- " }
