// Finds the hosts that a text mentions. Nothing here affects whether a link is disabled.
//
// A `find_` function searches text for any number of hosts. A `read_` one takes text that begins
// with one host.
import unicode
import ./bare_host
import ./data_url
import ./host { Host, is_name_char }
import ./inert
import ./ipv6
import ./mailto

// A host is `named` if a reader would take the text to be about it, and `embedded` if it's inside
// another URL, as a redirect's target or a `cc` recipient is. A `decoy` is a URL's user name that
// looks like a host. A `run_on` is all that a browser would take for a URL's host, where a reader
// may see less.
pub type Role = named | embedded | decoy | run_on

// Redirects are wrapped in redirects, and each one escapes the last again.
const max_escape_layers = 3

// In letters, as in `Bank.Info` but not `Mr.Smith`.
const max_short_ending = 4

const hair_space = "\u{200a}"

const letters = ascii_set_where(byte => byte is 'a'..='z' | 'A'..='Z')

// Calls `found` for each host in a line of prose, in order. The `embedded` ones take most of the
// time, and are found only with `looks_in_urls`.
pub fn find_in_prose(line: Str, found: fn(Host, Role), looks_in_urls: Bool = true) {
  // Someone who complains has often disabled the link already.
  text = inert.tidy(line).replace("[.]", ".").replace("[:]", ":").replace("[://]", "://")
  var rest: Str = text
  while not rest.is_empty() {
    (word, after) = rest.cut_in(ascii_set(" \t<>\""))
    if word.has('.') or word.has(':') { find_in_word(word, found, looks_in_urls) }
    rest = after else ""
  }
}

pub fn named_in(line: Str) -> List<Host> {
  var hosts = List<Host>()
  find_in_prose(line, (name, role) => if role is :named { hosts.push(name) })
  hosts
}

// A link's wording is written to be taken for a name, so more counts as one than in prose: fancy
// forms of letters and dots, a capital in an ending that's short or has a path after it, and
// decoys.
pub fn named_in_wording(wording: Str) -> List<Host> {
  var plain = "", hosts = List<Host>()
  for char in inert.tidy(wording.replace(hair_space, "")).chars {
    plain.push_char(plain_form(char))
  }

  for word in plain.words() {
    ending = word.trim_end_chars(".").cut_last('.').1 else ""
    ignores_case = ending.bytes.skip(0, letters) <= max_short_ending or word.has('/')
    find_in_prose(
      if ignores_case { word.lower_ascii() } else { word },
      (name, role) => if role is :named | :decoy { hosts.push(name) },
      looks_in_urls: false,
    )
  }

  hosts
}

// The letter or dot that a character is a form of. Signs such as ™ and ² stay as they are.
fn plain_form(char: Char) -> Char {
  if Int(char) < 128 { return char }
  if unicode.nfkc("{char}").bytes is [byte] and (byte.is_letter() or byte == '.') {
    return Char(byte)
  }

  char
}

// Calls `found` for the host of each full URL, and ignores other names. It suits code and markup.
fn find_after_schemes(text: Str, found: fn(Host)) {
  var rest = text
  while rest.cut_text("://").1 is some(after) {
    read_url_host(after, (name, _) => found(name))
    rest = after
  }
}

// Like `find_after_schemes`, but also looks under the escapes in a URL's path and query.
fn find_under_escapes(url: Str, found: fn(Host)) {
  var text = "{url}"
  find_after_schemes(text, found)
  for _ in 0..max_escape_layers {
    if not text.has('%') { return }
    text = text.percent_decode_lenient().utf8_lossy()
    find_after_schemes(text, found)
  }
}

// Like `find_under_escapes`, but also finds `//host`, and the slashes that scripts and JSON escape.
pub fn find_in_markup(markup: Str, found: fn(Host)) {
  text = markup.replace(`\/`, "/")
  find_under_escapes(text, found)
  var rest: Str = text
  while rest.cut_text("//") is (before, some(after)) {
    rest = after

    // Anywhere else, two slashes are in a path or begin a comment.
    if before.trim_end().bytes is not [] | [.., '"' | '\'' | '(' | '=' | ','] { continue }
    if not after.starts_with("/") { read_dotted_host(after, found) }
  }
}

// Calls `found` for the host that a link leads to, and for those of all its recipients if it's
// mail.
pub fn find_in_target(target: Str, found: fn(Host)) {
  if host.destination(target) is :host(name) { found(name) }
  cleaned = host.clean_target(target)
  if mailto.is_link(cleaned) { find_recipients(data_url.without_files(cleaned), found) }
}

fn find_in_word(word: Str, found: fn(Host, Role), looks_in_urls: Bool) {
  if ipv6.whole_word(word) is some(address) { return found(address, :named) }
  (before, url) = word.cut_text("://")
  var is_in_path = false
  bare_host.find(if url is none { before } else { before.trim_end_chars(letters) }, bare => {
    found(bare.name, :named)
    is_in_path = bare.has_path
  })

  own_url = if is_in_path { none } else { url }
  if own_url is some(rest) {
    if not before.bytes.ends_with_no_case_ascii(mailto.scheme) { find_decoys(rest, found) }
    read_url_host(rest, found)
  }

  if not looks_in_urls { return }
  if word.has(':') { find_recipients(word, name => found(name, :embedded)) }
  if is_in_path or url is not none {
    find_under_escapes(own_url else word, name => found(name, :embedded))
  }
}

fn find_recipients(text: Str, found: fn(Host)) {
  mailto.find_domains(text, domain => read_dotted_host(domain, found))
}

// Where there's no scheme, only a name with a dot counts.
fn read_dotted_host(text: Str, found: fn(Host)) {
  read_url_host(text, (name, _) => if name.has('.') { found(name) })
}

// The hosts that a URL's user name looks like.
fn find_decoys(after_scheme: Str, found: fn(Host, Role)) {
  authority = after_scheme.trim_start_chars("/").cut_in(ascii_set("/\\?#")).0
  (user_name, some(_)) = authority.cut_last('@') else return
  decoded = user_name.replace("@", " ").percent_decode_lenient().utf8_lossy()
  bare_host.find(decoded, bare => found(bare.name, :decoy))
}

// In prose a URL has no clear end, so its host stops at the first punctuation, as in
// `(http://a.b)`. Other letters and symbols may be the host's or the sentence's, so it's read both
// ways.
fn read_url_host(after_scheme: Str, found: fn(Host, Role)) {
  // Stopping at a slash too keeps a long run of URLs from being read once for each.
  first_segment = after_scheme.trim_start_chars("/").cut_in(ascii_set("/ \t\r\n<>\"")).0
  authority = host.authority(first_segment)
  written = host.without_port(authority)
  apparent = apparent_host(written)
  if host.canonical(apparent) is some(name) { found(name, :named) }
  if written.bytes.is_ascii() { return }
  whole = unicode.split_prefix_where(written, char => browser_keeps(char)).0.cut_text("..").0
  if whole != apparent and host.canonical(whole) is some(name) { found(name, :run_on) }
}

// The part that a reader would take for the host.
fn apparent_host(written: Str) -> Str {
  if written.starts_with("[") { return written }
  short = unicode.split_prefix_where(written, char => is_name_char(char)).0.trim_end_chars(".")
  if short.has('.') { return short.cut_text("..").0 }
  long =
    unicode.split_prefix_where(written, char => is_name_char(char) or unicode.is_letter(char)).0
  long.trim_end_chars(".")
}

// Outside ASCII, a browser keeps symbols and any script's letters in a host. The wide `<`, `>` and
// `|` are symbols, but serve as punctuation, and no browser takes them.
fn browser_keeps(char: Char) -> Bool {
  if Int(char) < 128 { return is_name_char(char) }
  not char.is_space()
    and not unicode.category(char).label.starts_with("P")
    and char is not '＜' | '＞' | '｜' | '\u{fffd}'
}
