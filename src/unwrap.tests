import codec
import extra/mime
import ./mail { forwarded, multipart, outline_of, report_on, section }

// Each step adds a part to a stack, or wraps the parts on top of it in another.
type Step = text | file | named_text | group(size: GroupSize) | forward | forward_encoded
type GroupSize = Int where 0 <= it <= 3

// A message, with the outline that it would get if there were no limit on depth. `text_depths` has
// the depth of each part that a `text` step made, in order.
type Sample { source: Text, outline: List<(Int, Text)>, text_depths: List<Int> }

fn Sample.around(take source: Text, media_type: Str, children: [Sample]) -> Sample {
  var outline: List<(Int, Text)> = [(1, "{media_type}")], text_depths = List<Int>()
  for child in children {
    for (depth, name) in child.outline { outline.push((depth + 1, name)) }
    for depth in child.text_depths { text_depths.push(depth + 1) }
  }

  Sample { source, outline, text_depths }
}

fn group(boundary: Str, children: [Sample]) -> Sample {
  Sample.around(
    multipart(boundary, children.map(child => child.source)),
    "multipart/mixed",
    children,
  )
}

fn leaf(media_type: Str, parameters: Str, body: Str) -> Sample {
  Sample.around("Content-Type: {media_type}{parameters}\r\n\r\n{body}", media_type, [])
}

fn build(steps: [Step]) -> Sample {
  var stack = List<Sample>()
  for index, step in steps {
    sample = match step {
      :text => Sample {
        ..leaf("text/plain", "", "<{index}> http://evil.example"),
        text_depths: [1],
      }
      :file => leaf("image/png", "", "SECRET\r\n--\r\n\r\nSECRET")
      :named_text => leaf("text/plain", "; name=a", "SECRET")
      :group(size) => group("b{index}", stack.split_off(max(stack.size - size, 0)))
      :forward | :forward_encoded => {
        inner = stack.pop() else continue
        source = if step is :forward {
          forwarded(inner.source)
        } else {
          "Content-Transfer-Encoding: base64\r\n{forwarded(codec.base64(inner.source))}"
        }

        Sample.around(source, "message/rfc822", [inner])
      }
    }

    stack.push(sample)
  }

  group("b", stack)
}

// The depth and type of each line in a report's outline, whose numbers have to count up from 1.
fn read_outline(report: Str) -> List<(Int, Text)> {
  var outline = List<(Int, Text)>()
  for index, line in section(report, "Outline") {
    words = line.words().list()
    expect words[0] == "{index + 1}"
    outline.push(((line.size - line.trim_start().size) / 2 + 1, "{words[1].trim_suffix(",")}"))
  }

  outline
}

// With 30 steps at most, no part is too deep.
type Steps = List<Step> where it.size <= 30

test "every part is outlined once, every text is shown once, and no file is" (
  steps: Steps,
  size: u8,
) {
  sample = build(steps)
  report = report_on(sample.source, Int(size) + 1)
  expect read_outline(report) == sample.outline
  expect not report.contains("SECRET")
  for index, step in steps {
    if step is :text {
      expect report.count("| <{index}> http[:]//evil[.]example\n") == 1
    }
  }
}

type Wrappers = Int where 27 <= it <= 32

// Puts a sample that many levels deeper. Each multipart around it has a part before it and after
// it.
fn bury(take sample: Sample, levels: Wrappers, forward_every: Int) -> Sample {
  var buried = sample
  for level in 1..=levels {
    buried = if level % forward_every == 0 {
      Sample.around(forwarded(buried.source), "message/rfc822", [buried])
    } else {
      group("w{level}", [leaf("text/html", "", "before"), buried, leaf("image/gif", "", "SECRET")])
    }
  }

  buried
}

fn check_depth_limit(sample: Sample, steps: [Step], piece_size: Int) {
  report = report_on(sample.source, piece_size)
  expected = sample.outline.filter(((depth, _)) => depth <= 33)
  expect read_outline(report) == expected
  expect section(report, "Outline").map(line => line.ends_with("[withheld: nested too deeply]"))
    == expected.map(((depth, _)) => depth == 33)
  expect not report.contains("SECRET")
  var texts_seen = 0
  for index, step in steps {
    if step is not :text { continue }
    expect report.count("<{index}>") == if sample.text_depths[texts_seen] <= 32 { 1 } else { 0 }
    texts_seen += 1
  }
}

test "a tree that crosses the depth limit loses only what's inside its parts that are too deep" (
  steps: Steps,
  levels: Wrappers,
  forward_gap: u8,
  size: u8,
) {
  check_depth_limit(bury(build(steps), levels, Int(forward_gap) + 1), steps, Int(size) + 1)
}

test "the parts before, between and after those that are too deep are all outlined" {
  steps: List<Step> = [
    :text,
    :text,
    :file,
    :group(2),
    :text,
    :forward,
    :file,
    :text,
    :forward_encoded,
    :text,
  ]
  sample = bury(build(steps), each(29, 30, 31, 32), forward_every: each(2, 1000))
  check_depth_limit(sample, steps, each(1, 1000))
}

// Lines that make malformed mail when they come in any order.
table Line    | text: Str {
  multipart_a | "Content-Type: multipart/mixed; boundary=a\n"
  multipart_b | "Content-Type: multipart/mixed; boundary=b\r\n"
  message     | "Content-Type: message/rfc822\n"
  file        | "Content-Type: image/png\n"
  mbox        | "From a\n"
  blank       | "\n"
  stray       | "words\n"
  folded      | " more\r"
  open_a      | "--a\n"
  open_b      | "--b\r\n"
  close_a     | "--a--\n"
  close_b     | "--b--\n"
}

type Lines = List<Line> where it.size <= 30

// A message isn't unwrapped if its part's header, or a multipart's around it, gives two types or
// hides one behind a lone CR.
fn flatten(part: mime.Part, depth: Int, inside_unclear: Bool = false) -> List<(Int, Text)> {
  media_type = part.headers.content_type()
  is_unclear = inside_unclear
    or part.headers.raw.contains("\rContent-Type")
    or part.headers.get_all("content-type").any(value => not value.starts_with(media_type))
  var outline: List<(Int, Text)> = [(depth, media_type)]
  if is_unclear and media_type == "message/rfc822" { return outline }
  for child in part.parts { outline.append(flatten(child, depth + 1, is_unclear)) }
  outline
}

test "malformed mail gets the same report however it's split" (lines: Lines, size: u8) {
  message = "{Line.multipart_a.text}\n--a\n{lines.map(line => line.text).join("")}"
  report = report_on(message)
  expect report_on(message, 1) == report
  expect report_on(message, Int(size) + 1) == report
}

test "malformed mail has the parts that the library's whole-message parser finds" (lines: Lines) {
  // That parser gives a reused boundary to the inner multipart, so each is declared only once.
  var message = "{Line.multipart_a.text}\n--a\n"
  for line in lines {
    if line is :multipart_a | :multipart_b and message.contains(line.text) { continue }
    message.add(line.text)
  }

  expect read_outline(report_on(message)) == flatten(mime.parse(message, mime.Limits {}).0, 1)
}

test "a reused boundary belongs to the outer multipart, as RFC 2046 has it" {
  message = "{Line.multipart_a.text}\n--a\n{Line.multipart_a.text}\n--a\n\nhi\n--a--"
  expect read_outline(report_on(message))
    == [(1, "multipart/mixed"), (2, "multipart/mixed"), (2, "text/plain")]
}

test "a message with too many parts is stopped, and its report says so" {
  set_time_limit(120s)
  count = each(max_parts, max_parts + 1)
  report = report_on(multipart("b", List.filled(count - 1, "")))
  expect section(report, "Outline").size == max_parts
  expect report.ends_with(
    if count == max_parts { "== End ==\n" } else { "== Stopped: more than 50000 parts ==\n" }
  )
}

test "the limit on parts holds whether the message goes on, or ends in the next part's header" {
  set_time_limit(120s)
  rest = each("Subject: SECRET", "\nSECRET\n--a\n".repeat(10_000))
  report = report_on("{Line.multipart_a.text}\n{"--a\n\n".repeat(max_parts - 1)}--a\n{rest}")
  expect section(report, "Outline").size == max_parts
  expect report.ends_with("== Stopped: more than 50000 parts ==\n")
  expect not report.contains("SECRET")
}

// A complaint whose text has the source of a multipart with this sample in it.
fn paste(boundary: Str, sample: Sample) -> Sample {
  message = group(boundary, [sample])
  Sample.around("\r\nSee:\r\n\r\nFrom: x\r\n{message.source}Thanks", "text/plain", [message])
}

test "a pasted tree's parts are reported as they would be if it were attached" (steps: Steps) {
  source = "From: x@spam.example\r\n{build(steps).source}".replace("\r\n", each("\r\n", "\n"))
  pasted = report_on("\n{source}").cut_text("== Part 2: ").1 else panic("nothing was unwrapped")
  attached = report_on("Content-Type: message/rfc822\n\n{source}").trim_prefix("== Part 2: ")
  text_entry = "1 text/plain, {source.size.with_noun("byte", "bytes")} [pasted message]"
  expect pasted == attached.replace("1 message/rfc822\n  2", "{text_entry}\n  2")
}

test "pasted parts are outlined once, on both sides of the depth limit" (
  steps: Steps,
  levels: Wrappers,
  size: u8,
) {
  sample = paste("p", paste("q", build(steps)))
  check_depth_limit(each(sample, bury(sample, levels, forward_every: 2)), steps, Int(size) + 1)
}

test "damage is marked, and an unclosed multipart doesn't swallow the next part" {
  unclosed =
    "Content-Type: multipart/mixed; boundary=b\n\n--b\nContent-Transfer-Encoding: base64\n\nYW*Jj"
  expect outline_of(multipart("a", [unclosed, "Content-Type: image/png\n\nSECRET"])) == [
    "1 multipart/mixed",
    "  2 multipart/mixed [no closing boundary]",
    "    3 text/plain, 3 bytes [damaged encoding]",
    "  4 image/png, 6 bytes [withheld: attachment]",
  ]
}

test "a forwarded message is unwrapped, even if it's encoded" {
  scam = "Subject: =?utf-8?Q?Visit_evil=2Eexample?=\nX-Other: 1\nFrom: <a@evil.example>\n\nPay"
  encoded =
    "Content-Type: message/rfc822\nContent-Transfer-Encoding: base64\n\n{codec.base64(scam)}"
  report = report_on("Subject: Fwd\r\n{multipart("b", [forwarded(encoded)])}", each(1, 1000))
  expect section(report, "Part 1: multipart/mixed") == ["Subject: Fwd"]
  expect section(report, "Part 4: text/plain")
    == ["From: <a[@]evil[.]example>", "Subject: Visit evil[.]example", "| Pay"]
  expect section(report, "Outline") == [
    "1 multipart/mixed",
    "  2 message/rfc822 \"m\"",
    "    3 message/rfc822",
    "      4 text/plain, 3 bytes",
  ]
}

test "a forwarded message in Base64 keeps its last bytes when it has no padding" {
  header = "Content-Type: message/rfc822\nContent-Transfer-Encoding: base64"
  report = report_on("{header}\n\nRnJvbTogYQoKaHR0cDovL2V2aWwuZXhhbXBsZQ", each(1, 1000))
  expect section(report, "Part 2: text/plain") == ["From: a", "| http[:]//evil[.]example"]
  expect section(report, "Outline")[1] == "  2 text/plain, 19 bytes"
  expect section(report, "Hosts") == ["evil[.]example"]
}

test "the parts of a digest are messages" {
  digest = "Content-Type: multipart/digest; boundary=b\n\n--b\n\nSubject: Hi\n\nPay\n--b--"
  expect section(report_on(digest), "Part 3: text/plain") == ["Subject: Hi", "| Pay"]
}

test "a part at depth 32 is shown, and anything deeper is withheld and marked" {
  depth = each(31, 32, 33, 34, 200)
  forward_every = each(1, 2, 3, 1000)
  var message = "Subject: SECRET\r\n\r\nSECRET"
  for level in 1..depth {
    message = if level % forward_every == 0 {
      forwarded(message)
    } else {
      multipart("b{level}", [message])
    }
  }

  report = report_on(message)
  outline = section(report, "Outline")
  expect outline.size == min(depth, 33)
  expect report.contains("SECRET") == (depth <= 32)
  expect outline[outline.size - 1].ends_with("[withheld: nested too deeply]") == (depth > 32)
}

test "both types of forwarded message are unwrapped, and marked only if their encoding is damaged" {
  media_type = each("message/rfc822", "message/global")
  (damage, mark) = each(("", ""), ("*", " [damaged encoding]"))
  body = "{damage}{codec.base64("Subject: Café\n\nPay")}"
  report = report_on(multipart("b", [
    "Content-Type: {media_type}\nContent-Transfer-Encoding: base64\n\n{body}",
    "\nBye",
  ]))
  expect section(report, "Part 3: text/plain") == ["Subject: Café", "| Pay"]
  expect section(report, "Outline") == [
    "1 multipart/mixed",
    "  2 {media_type}{mark}",
    "    3 text/plain, 3 bytes",
    "  4 text/plain, 3 bytes",
  ]
}
