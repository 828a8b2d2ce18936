// Writes the report on one message. Each part is written as soon as it has arrived, and the outline
// and the hosts come at the end. The message's own text is set off by `|`, so it can't pass for the
// report's.
import ./data_url
import ./excerpt { Piece }
import ./host_list { HostList }
import ./html_text
import ./inert { Line }
import ./label { Label }
import ./limits { max_parts }
import ./misleading {
  Misleading, checked_line_is_noted, checked_page_is_noted, notes_page, notes_plain_line,
}
import ./outline { Outline, shorten }
import ./part { Part }
import ./unwrap { Finding, Unwrapper, labels_in }

pub type Report { unwrapper: Unwrapper = Unwrapper.new(), writer: Writer = Writer {} }
  claim @writer.outline.labels() == @unwrapper.drained()

type Writer {
  outline: Outline = Outline.new(),
  hosts: HostList = HostList.new(),
  output: inert.Output = inert.Output.new(),
}

pub fn Report.new() -> Report { Report {} }

// Takes the next bytes of the message.
pub fn Report.push(edit self, bytes: [u8]) {
  // Until it ends, a message can only bring about the headings of its parts.
  claim before inert.Output.add_line(_, kind, text) {
    kind is not :heading or text.starts_with("Part ")
  }

  @unwrapper.push(bytes)
  @writer.write_findings(@unwrapper.drain())
}

// Ends the message, and writes the rest of the report.
pub fn Report.finish(edit self) {
  // The outline has exactly one line for each part whose header was read.
  claim has_outline(@writer.output.lines, @unwrapper.begun())

  // It says that it's complete unless the message had too many parts.
  claim (@writer.output.lines.last() == Line { kind: :heading, text: "End" })
    == (@unwrapper.status is :ended)

  @unwrapper.finish()
  @writer.write_findings(@unwrapper.drain())
  @writer.write_ending(is_full: @unwrapper.status is :full)
}

// Removes and returns what has been written so far.
pub fn Report.drain(edit self) -> List<u8> {
  claim inert.is_inert(result) and inert.is_printable(result)
  claim result == (old self).writer.output.waiting() and @writer.output.waiting().is_empty()

  @writer.output.drain()
}

spec fn has_outline(lines: [Line], parts: [Label]) -> Bool {
  any heading in 0..lines.size { has_outline_at(lines, heading, parts) }
}

spec fn has_outline_at(lines: [Line], heading: Int, parts: [Label]) -> Bool {
  end = heading + 1 + parts.size
  0 <= heading
    and end < lines.size
    and lines[heading] == Line { kind: :heading, text: "Outline" }
    and outline.lists(lines[heading + 1..end], parts)
    and lines[end] == Line { kind: :plain, text: "" }
}

fn Writer.write_ending(edit self, is_full: Bool) {
  claim has_outline_at(@output.lines, old @output.lines.size, @outline.labels())
  claim (@output.lines.last() == Line { kind: :heading, text: "End" }) == not is_full
  claim @hosts.hosts.all(name => @output.lines.has(Line { kind: :plain, text: name }))

  @output.add_line(:heading, "Outline")
  @outline.write(edit @output)
  @output.add_line(:plain, "")
  @output.add_line(:heading, "Hosts")
  @hosts.write(edit @output)
  @output.add_line(:plain, "")
  @output.add_line(:heading, if is_full { "Stopped: more than {max_parts} parts" } else { "End" })
}

fn Writer.write_findings(edit self, findings: [Finding]) {
  claim @outline.labels() == (old @outline).labels() + labels_in(findings)

  for finding in findings {
    match finding {
      :part(part) => @write_part(part)
      :flaw(number, flaw) => @outline.mark(number, flaw.text)
    }
  }
}

fn Writer.write_part(edit self, part: Part) {
  claim @outline.labels() == (old @outline).labels() + [part.label]
  claim (part.content is :text(_)) == (Writer.write_html called or Writer.write_plain called)

  @outline.add(part)
  if part.content is :parts and part.label.fields.is_empty() { return }
  @output.add_line(:heading, "Part {@outline.last_number()}: {shorten(part.label.media_type)}")
  for field in part.label.fields {
    value = data_url.without_files(field.value)
    @output.add_line(:plain, "{field.name}: {value}")
    @hosts.add_from_prose(value)
  }

  match part.content {
    :parts => {}
    :text(:html(source)) => @write_html(source)
    :text(:plain(pieces)) => @write_plain(pieces)
    :withheld(reason, sha256) => {
      @output.add_line(
        :note,
        "Withheld ({reason.text}): {part.size.with_noun("byte", "bytes")}, SHA-256 {sha256}",
      )
      if part.label.file_name is some(name) {
        @output.add_line(:note, "File name: {shorten(name)}")
      }
    }
  }

  if part.is_cut { @output.add_line(:note, "The rest is too long to show") }
  @output.add_line(:plain, "")
}

fn Writer.write_html(edit self, source: Str) {
  claim before inert.Output.add_line(_, kind, line) { may_come_from_text(kind, line) }
  claim (old @output.lines).is_prefix_of(@output.lines)
  claim notes_page(@output.lines[old @output.lines.size..], html_text.render(source))

  // The hosts in its markup are listed, or else the list says that it's incomplete.
  claim @hosts.covers(html_text.render(source).hosts)

  spec start = @output.lines.size
  page = html_text.render(source)
  _ = @write_text(excerpt.pieces_of(page.text), checks_links: false)
  @hosts.add_all(page.hosts)
  misleading = Misleading.in_page(page)
  spec shown = @output.lines[start..]
  @write_notes(misleading)

  // Without these steps, the proof takes a long search.
  spec notes = @output.lines[start + shown.size..]
  prove notes_page(@output.lines[start..], page) by {
    prove @output.lines[start..] == shown + notes
    checked_page_is_noted(misleading, page, shown, notes)
  }
}

fn Writer.write_plain(edit self, pieces: [Piece]) {
  claim before inert.Output.add_line(_, kind, line) { may_come_from_text(kind, line) }
  claim (old @output.lines).is_prefix_of(@output.lines)

  // Each line that's shown has had its misleading links noted.
  claim notes_quoted(@output.lines[old @output.lines.size..])

  spec start = @output.lines.size
  misleading = @write_text(pieces, checks_links: true)
  spec shown = @output.lines[start..]
  @write_notes(misleading)
  spec notes = @output.lines[start + shown.size..]
  prove @output.lines[start..] == shown + notes
  proof quoted_lines_are_noted(misleading, shown, notes)
}

fn Writer.write_notes(edit self, misleading: Misleading) {
  claim (old @output.lines).is_prefix_of(@output.lines)
  claim misleading.is_reported(@output.lines[old @output.lines.size..])
  claim every line in @output.lines[old @output.lines.size..] { line.kind is :note }

  misleading.write(edit @output)
  if not misleading.is_empty() { @outline.mark(@outline.last_number(), "misleading links") }
}

// Returns the misleading links in the lines that are shown, if it's asked to check them.
fn Writer.write_text(edit self, pieces: [Piece], checks_links: Bool) -> Misleading {
  claim (old @output.lines).is_prefix_of(@output.lines)
  claim if checks_links {
    has_checked_quoted(result, @output.lines[old @output.lines.size..])
  }

  var misleading = Misleading.new()
  for piece in pieces {
    invariant if checks_links {
      has_checked_quoted(misleading, @output.lines[old @output.lines.size..])
    }

    match piece {
      :lines(lines) => for line in lines.split('\n') {
        invariant if checks_links {
          has_checked_quoted(misleading, @output.lines[old @output.lines.size..])
        }

        @output.add_line(:quoted, line)
        @hosts.add_from_prose(line)
        if checks_links { misleading.check_plain_line(line) }
      }
      :withheld(count) => @write_gap("Withheld (pasted file or encoded data)", count)
      :unwrapped(count) => @write_gap("Unwrapped below (pasted message)", count)
    }
  }

  if pieces.any(piece => piece is :unwrapped(_)) {
    @outline.mark(@outline.last_number(), "pasted message")
  }

  if pieces.any(piece => piece is :withheld(_)) {
    @outline.mark(@outline.last_number(), "pasted data withheld")
  }

  misleading
}

// A part's text is always quoted. It can bring about three of the server's notes, and no more.
spec fn may_come_from_text(kind: inert.Kind, line: [u8]) -> Bool {
  match kind {
    :quoted => true
    :note => line.starts_with("Withheld (pasted file")
      or line.starts_with("Unwrapped below (pasted message): ")
      or line.starts_with("Misleading link: ")
    :heading | :plain => false
  }
}

spec fn notes_quoted(lines: [Line]) -> Bool {
  every line in lines {
    line.kind is not :quoted or notes_plain_line(lines, line.text)
  }
}

spec fn has_checked_quoted(misleading: Misleading, lines: [Line]) -> Bool {
  every line in lines {
    line.kind is not :quoted or misleading.has_checked_line(line.text)
  }
}

proof fn quoted_lines_are_noted(misleading: Misleading, shown: [Line], notes: [Line]) {
  require has_checked_quoted(misleading, shown), misleading.is_reported(notes)
  require every line in notes { line.kind is :note }
  claim notes_quoted(shown + notes)

  prove every line in shown {
    if line.kind is :quoted { notes_plain_line(shown + notes, line.text) }
  } by {
    checked_line_is_noted(misleading, line.text, shown, notes)
  }
}

fn Writer.write_gap(edit self, reason: Str, line_count: Int) {
  @output.add_line(:note, "{reason}: {line_count.with_noun("line", "lines")}")
}
