// Writes the report on one message. Each part is written as soon as it has arrived, and the outline
// and the hosts come at the end. The message's own text is set off by `|`, so it can't pass for the
// report's.
import ./host_list { HostList }
import ./html_text
import ./inert { Line }
import ./label { Label }
import ./misleading { Misleading }
import ./outline { Outline, shorten }
import ./part { Part }
import ./pasted
import ./unwrap { Finding, Unwrapper, labels_in, max_parts }

pub type Report { unwrapper: Unwrapper = Unwrapper.new(), writer: Writer = Writer {} }
  claim @writer.outline.labels() == @unwrapper.drained()

type Writer {
  outline: Outline = Outline.new(),
  hosts: HostList = HostList.new(),
  output: inert.Output = inert.Output.new(),
}

pub fn Report.new() -> Report { Report {} }

// Takes the next bytes of the message.
pub fn Report.push(edit self, bytes: [u8]) {
  @unwrapper.push(bytes)
  @writer.write_findings(@unwrapper.drain())
}

// Ends the message, and writes the rest of the report.
pub fn Report.finish(edit self) {
  // The outline has exactly one line for each part whose header was read.
  claim has_outline(@writer.output.lines, @unwrapper.begun())

  @unwrapper.finish()
  @writer.write_findings(@unwrapper.drain())
  @writer.write_ending(is_full: @unwrapper.status is :full)
}

// Removes and returns what has been written so far.
pub fn Report.drain(edit self) -> List<u8> {
  claim inert.is_inert(result) and inert.is_printable(result)

  @writer.output.drain()
}

spec fn has_outline(lines: [Line], parts: [Label]) -> Bool {
  any heading in 0..lines.size { has_outline_at(lines, heading, parts) }
}

spec fn has_outline_at(lines: [Line], heading: Int, parts: [Label]) -> Bool {
  end = heading + 1 + parts.size
  0 <= heading
    and end < lines.size
    and lines[heading] == Line { kind: :heading, text: "Outline" }
    and outline.lists(lines[heading + 1..end], parts)
    and lines[end] == Line { kind: :plain, text: "" }
}

fn Writer.write_ending(edit self, is_full: Bool) {
  claim has_outline_at(@output.lines, old @output.lines.size, @outline.labels())

  @output.add_line(:heading, "Outline")
  @outline.write(edit @output)
  @output.add_line(:plain, "")
  @output.add_line(:heading, "Hosts")
  @hosts.write(edit @output)
  @output.add_line(:plain, "")
  @output.add_line(:heading, if is_full { "Stopped: more than {max_parts} parts" } else { "End" })
}

fn Writer.write_findings(edit self, findings: [Finding]) {
  claim @outline.labels() == (old @outline).labels() + labels_in(findings)

  for at, finding in findings {
    invariant @outline.labels() == (old @outline).labels() + labels_in(findings[..at])

    match finding {
      :part(part) => @write_part(part)
      :flaw(number, flaw) => @outline.mark(number, flaw.text)
    }
  }
}

fn Writer.write_part(edit self, part: Part) {
  claim @outline.labels() == (old @outline).labels() + [part.label]

  @outline.add(part)
  if part.content is :parts and part.label.fields.is_empty() { return }
  @output.add_line(:heading, "Part {@outline.last_number()}: {shorten(part.label.media_type)}")
  for field in part.label.fields {
    @output.add_line(:plain, "{field.name}: {field.value}")
    @hosts.add_from_prose(field.value)
  }

  match part.content {
    :parts => {}
    :text(source) if part.label.media_type == "text/html" => @write_html(source)
    :text(text) => @write_plain(text)
    :withheld(reason, sha256) => {
      @output.add_line(
        :note,
        "Withheld ({reason.text}): {part.size.with_noun("byte", "bytes")}, SHA-256 {sha256}",
      )
      if part.label.file_name is some(name) {
        @output.add_line(:note, "File name: {shorten(name)}")
      }
    }
  }

  if part.is_cut() { @output.add_line(:note, "The rest is too long to show") }
  @output.add_line(:plain, "")
}

fn Writer.write_html(edit self, source: Str) {
  page = html_text.render(source)
  @write_text(page.text, _ => {})
  for name in page.hosts { @hosts.add(name) }
  @write_notes(Misleading.in_page(page))
}

fn Writer.write_plain(edit self, text: Str) {
  var misleading = Misleading.new()
  @write_text(text, line => misleading.check_plain_line(line))
  @write_notes(misleading)
}

fn Writer.write_notes(edit self, misleading: Misleading) {
  misleading.write(edit @output)
  if not misleading.is_empty() { @outline.mark(@outline.last_number(), "misleading links") }
}

// Calls `on_line` for each line that's shown.
fn Writer.write_text(edit self, text: Str, on_line: fn(Str)) {
  var filter = pasted.Filter.new(), withheld_run = 0, has_withheld = false
  lines = text.replace("\r\n", "\n").replace("\r", "\n")
  for line in lines.trim_end().split('\n') {
    if filter.withholds(line) {
      withheld_run += 1
      has_withheld = true
      continue
    }

    @write_withheld_run(replace(edit withheld_run, 0))
    @output.add_line(:quoted, line.trim_end())
    @hosts.add_from_prose(line)
    on_line(line)
  }

  @write_withheld_run(withheld_run)
  if has_withheld {
    @outline.mark(@outline.last_number(), "pasted data withheld")
  }
}

fn Writer.write_withheld_run(edit self, line_count: Int) {
  if line_count == 0 { return }
  @output.add_line(
    :note,
    "Withheld (pasted file or encoded data): {line_count.with_noun("line", "lines")}",
  )
}
