// Writes the report on one message. Each part is written as soon as it has arrived, and the outline
// and the hosts come at the end. The message's own text is set off by `|`, so it can't pass for the
// report's.
import ./host
import ./host_list { HostList, max_hosts }
import ./html_text
import ./inert
import ./misleading { Misleading }
import ./part { Part }
import ./pasted
import ./unwrap { Unwrapper, max_parts }

// The most bytes that are shown of a file's name or type.
const max_name_size = 256

pub type Report {
  unwrapper: Unwrapper = Unwrapper.new(),
  outline: List<Entry> = [],
  hosts: HostList = HostList.new(),
  output: inert.Output = inert.Output.new(),
}

type Entry { depth: Int, summary: Text }

pub fn Report.new() -> Report { Report {} }

// Takes the next bytes of the message.
pub fn Report.push(edit self, bytes: [u8]) {
  @unwrapper.push(bytes)
  @write_findings()
}

// Ends the message, and writes the rest of the report.
pub fn Report.finish(edit self) {
  @unwrapper.finish()
  @write_findings()
  @output.add_line(:heading, "Outline")
  for index, entry in @outline {
    @output.add_line(:plain, "{"  ".repeat(entry.depth - 1)}{index + 1} {entry.summary}")
  }

  @output.add_line(:plain, "")
  @output.add_line(:heading, "Hosts")
  for name in @hosts.hosts { @output.add_line(:plain, name) }
  if @hosts.has_overflowed {
    @output.add_line(:note, "Only the first {max_hosts} hosts are listed")
  }

  @output.add_line(:plain, "")
  @output.add_line(
    :heading,
    if @unwrapper.status is :full { "Stopped: more than {max_parts} parts" } else { "End" },
  )
}

// Removes and returns what has been written so far.
pub fn Report.drain(edit self) -> List<u8> {
  claim inert.is_inert(result) and inert.is_printable(result)

  @output.drain()
}

fn Report.write_findings(edit self) {
  for finding in @unwrapper.drain() {
    match finding {
      :part(part) => @write_part(part)
      :flaw(number, flaw) => @mark(number, flaw.text)
    }
  }
}

fn Report.write_part(edit self, part: Part) {
  @outline.push(Entry { depth: part.label.depth, summary: summary(part) })
  if part.content is :parts and part.label.fields.is_empty() { return }
  @output.add_line(:heading, "Part {@outline.size}: {shorten(part.label.media_type)}")
  for field in part.label.fields {
    @output.add_line(:plain, "{field.name}: {field.value}")
    @hosts.add_from_prose(field.value)
  }

  match part.content {
    :parts => {}
    :text(source) if part.label.media_type == "text/html" => @write_html(source)
    :text(text) => @write_plain(text)
    :withheld(reason, sha256) => {
      @output.add_line(
        :note,
        "Withheld ({reason.text}): {part.size.with_noun("byte", "bytes")}, SHA-256 {sha256}",
      )
      if part.label.file_name is some(name) {
        @output.add_line(:note, "File name: {shorten(name)}")
      }
    }
  }

  if part.is_cut() { @output.add_line(:note, "The rest is too long to show") }
  @output.add_line(:plain, "")
}

fn Report.write_html(edit self, source: Str) {
  page = html_text.render(source)
  @write_text(page.text, _ => {})
  for name in page.hosts { @hosts.add(name) }
  base = page.base.map(target => host.destination(target))
  base_host: host.Host? = if base is some(:host(name)) { name } else { none }
  var misleading = Misleading.new()
  for link in page.links {
    misleading.check_link(link.wording, link.target, base_host)
    if link.visible_wording != link.wording {
      misleading.check_link(link.visible_wording, link.target, base_host)
    }
  }

  @write_notes(misleading)
}

fn Report.write_plain(edit self, text: Str) {
  var misleading = Misleading.new()
  @write_text(text, line => misleading.check_plain_line(line))
  @write_notes(misleading)
}

fn Report.write_notes(edit self, misleading: Misleading) {
  for target, names in misleading.names_by_target {
    @output.add_line(
      :note,
      "Misleading link: names {names.keys().join(" and ")}, but leads to {target else "no host"}",
    )
  }

  if not misleading.names_by_target.is_empty() { @mark(@outline.size, "misleading links") }
}

fn Report.mark(edit self, part_number: Int, note: Str) {
  @outline[part_number - 1].summary.add(" [{note}]")
}

// Calls `on_line` for each line that's shown.
fn Report.write_text(edit self, text: Str, on_line: fn(Str)) {
  var filter = pasted.Filter.new(), withheld_run = 0, has_withheld = false
  lines = text.replace("\r\n", "\n").replace("\r", "\n")
  for line in lines.trim_end().split('\n') {
    if filter.withholds(line) {
      withheld_run += 1
      has_withheld = true
      continue
    }

    @write_withheld_run(replace(edit withheld_run, 0))
    @output.add_line(:quoted, line.trim_end())
    @hosts.add_from_prose(line)
    on_line(line)
  }

  @write_withheld_run(withheld_run)
  if has_withheld { @mark(@outline.size, "pasted data withheld") }
}

fn Report.write_withheld_run(edit self, line_count: Int) {
  if line_count == 0 { return }
  @output.add_line(
    :note,
    "Withheld (pasted file or encoded data): {line_count.with_noun("line", "lines")}",
  )
}

// What the outline says about a part, apart from what's only known later.
fn summary(part: Part) -> Text {
  var text = shorten(part.label.media_type)
  if part.label.file_name is some(name) { text.add(" \"{shorten(name).replace("\"", "'")}\"") }
  if part.content is not :parts { text.add(", {part.size.with_noun("byte", "bytes")}") }
  if part.content is :withheld(reason, _) { text.add(" [withheld: {reason.text}]") }
  if part.is_damaged { text.add(" [damaged encoding]") }
  if part.is_cut() { text.add(" [cut short]") }
  text
}

// Keeps both ends, since a long name is a way to push its extension out of sight.
fn shorten(name: Str) -> Text {
  if name.size <= max_name_size { return name }
  "{name.first_bytes(max_name_size / 2)}…{name.last_bytes(max_name_size / 2)}"
}
