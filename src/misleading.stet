// Finds the links whose wording names one host, but which lead to another.
import ./host { Host }
import ./html_text { Link, Page }
import ./inert { Line }
import ./mentions

// The misleading links in one part. For each place that they lead to, it has the other hosts that
// their wording names. The key is none for links that lead to no host.
pub type Misleading { names_by_target: Map<Host?, Set<Host>> = Map() }

pub fn Misleading.new() -> Misleading { Misleading {} }

pub fn Misleading.is_empty(self) -> Bool { @names_by_target.is_empty() }

pub fn Misleading.in_page(page: Page) -> Misleading {
  // Each link is checked, with and without its hidden text.
  claim result.has_checked_page(page)

  base = base_of(page)
  var found = Misleading.new()
  for at, link in page.links {
    invariant every done in page.links[..at] { found.has_checked_link(done, base) }

    found.check_link(link, base)
  }

  found
}

pub fn Misleading.check_plain_line(edit self, line: Str) {
  claim @has_checked_line(line) and @keeps(old self)

  links = plain_links(line)
  for at, link in links {
    invariant @keeps(old self)
    invariant every done in links[..at] { @has_checked_link(done, none) }

    @check_link(link, none)
  }
}

fn Misleading.check_link(edit self, link: Link, base: Base?) {
  claim @has_checked_link(link, base) and @keeps(old self)

  for at, wording in link.wordings {
    invariant @keeps(old self)
    invariant every done in link.wordings[..at] { @has_checked(done, link.target, base) }

    @check_wording(wording, link.target, base)
  }
}

fn Misleading.check_wording(edit self, wording: Str, target: Str, base: Base?) {
  claim @has_checked(wording, target, base) and @keeps(old self)

  actual = actual_host(target, base)
  names = mentions.named_in_wording(wording)
  for named in names { @check_name(named, actual) }
}

fn Misleading.check_name(edit self, named: Host, actual: Host?) {
  // A name is noted if it differs from the link's host by more than `www.`, and only then.
  claim @has_noted(named, actual) == ((old self).has_noted(named, actual) or differs(named, actual))
  claim @keeps(old self)

  if actual is some(name) and is_same_host(named, name) { return }
  @names_by_target.get_or_insert(actual, Set()).add(named)
}

pub fn Misleading.write(self, edit output: inert.Output) {
  claim (old output.lines).is_prefix_of(output.lines)
  claim @is_reported(output.lines[old output.lines.size..])
  claim every line in output.lines[old output.lines.size..] { line.kind is :note }

  for target, names in @names_by_target { output.add_line(:note, note(names.keys(), target)) }
}

fn note(names: [Host], actual: Host?) -> Text {
  claim every named in names { tells_of(result, named, actual) }

  "Misleading link: names {names.join(" and ")}, but leads to {actual else "no host"}"
}

// Where a page's relative links lead.
type Base { scheme: Text?, host: Host }

fn base_of(page: Page) -> Base? {
  url = host.clean_target(try page.base)
  :host(name) = host.destination(url) else return none
  Base { scheme: host.split_scheme(url).0, host: name }
}

fn actual_host(target: Str, base: Base?) -> Host? {
  match host.destination(target, base?.scheme) {
    :host(name) => name

    // With no base, a mail program may guess that `www.example.com` is meant to be a host.
    :relative => base?.host else mentions.named_in(target.cut_in(ascii_set("/\\?#")).0).first()
    :nowhere => none
  }
}

// Mail programs write a link in plain text as `wording <target>`. Where its wording begins isn't
// marked, so only the last word counts.
fn plain_links(line: Str) -> List<Link> {
  var links = List<Link>(), rest = line
  while rest.cut('<') is (before, some(after)) {
    rest = after
    target = after.cut_in(ascii_set("<> ")).0
    if host.destination(target) is :host(_) and before.words().last() is some(word) {
      links.push(Link { target, wordings: [word] })
    }
  }

  links
}

fn is_same_host(a: Host, b: Host) -> Bool {
  a == b or a.strip_prefix("www.") == b or b.strip_prefix("www.") == a
}

// The rest of this file defines the terms that the claims use.

spec fn differs(named: Host, actual: Host?) -> Bool {
  match actual {
    some(name) => named != name and named != "www." + name and name != "www." + named
    none => true
  }
}

spec fn Misleading.has_noted(self, named: Host, actual: Host?) -> Bool {
  @names_by_target.get(actual) is some(names) and names.has(named)
}

pub spec fn Misleading.keeps(self, earlier: Misleading) -> Bool {
  every actual: Host? {
    every named: Host {
      not earlier.has_noted(named, actual) or @has_noted(named, actual)
    }
  }
}

// Each host that the wording names is noted, unless the link leads there.
spec fn Misleading.has_checked(self, wording: Str, target: Str, base: Base?) -> Bool {
  actual = actual_host(target, base)
  every named in mentions.named_in_wording(wording) {
    not differs(named, actual) or @has_noted(named, actual)
  }
}

spec fn Misleading.has_checked_link(self, link: Link, base: Base?) -> Bool {
  every wording in link.wordings { @has_checked(wording, link.target, base) }
}

pub spec fn Misleading.has_checked_page(self, page: Page) -> Bool {
  every link in page.links { @has_checked_link(link, base_of(page)) }
}

pub spec fn Misleading.has_checked_line(self, line: Str) -> Bool {
  every link in plain_links(line) { @has_checked_link(link, none) }
}

// Each pair that was noted is in one of these lines.
pub spec fn Misleading.is_reported(self, lines: [Line]) -> Bool {
  every actual, names in @names_by_target {
    any line in lines {
      line.kind is :note and every named in names { tells_of(line.text, named, actual) }
    }
  }
}

spec fn tells_of(text: [u8], named: Host, actual: Host?) -> Bool {
  text.starts_with("Misleading link: names ")
    and text.contains(named)
    and text.ends_with(", but leads to " + (actual else "no host"))
}

// Each link in the page has a note among these lines, for each other host that its wording names.
pub spec fn notes_page(lines: [Line], page: Page) -> Bool {
  every link in page.links {
    every wording in link.wordings { notes_link(lines, wording, link.target, base_of(page)) }
  }
}

// The same, for the links in a line of plain text.
pub spec fn notes_plain_line(lines: [Line], text: Str) -> Bool {
  every link in plain_links(text) {
    every wording in link.wordings { notes_link(lines, wording, link.target, none) }
  }
}

spec fn notes_link(lines: [Line], wording: Str, target: Str, base: Base?) -> Bool {
  actual = actual_host(target, base)
  every named in mentions.named_in_wording(wording) {
    not differs(named, actual)
      or any line in lines { line.kind is :note and tells_of(line.text, named, actual) }
  }
}

pub proof fn checked_line_is_noted(found: Misleading, text: Str, shown: [Line], notes: [Line]) {
  require found.has_checked_line(text), found.is_reported(notes)
  claim notes_plain_line(shown + notes, text)
}

pub proof fn checked_page_is_noted(found: Misleading, page: Page, shown: [Line], notes: [Line]) {
  require found.has_checked_page(page), found.is_reported(notes)
  claim notes_page(shown + notes, page)
}
