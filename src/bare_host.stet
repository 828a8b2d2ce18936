// Finds the hosts in a word of prose that have no scheme before them.
import unicode
import ./host { Host, is_name_char }
import ./ipv6

// There's no list of top-level domains here, so any word might be one, apart from these. Endings
// that are also domains, such as zip and mov, are left out.
const file_extensions: Set<Text> = Set.of([
  "asp", "aspx", "bat", "bmp", "cgi", "css", "csv", "dll", "doc", "docm", "docx", "eml", "exe",
  "gif", "gz", "htm", "html", "ics", "iso", "jar", "jpeg", "jpg", "js", "json", "jsp", "lnk", "msg",
  "msi", "pdf", "php", "png", "ppt", "pptx", "rar", "rtf", "scr", "svg", "tar", "txt", "vbs", "wav",
  "webp", "xls", "xlsm", "xlsx", "xml",
])

pub data BareHost { name: Host, has_path: Bool = false }

// A word is runs of a name's characters, with gaps of punctuation before them.
type Cursor { rest: Str, last_run: Str = "" }

// Calls `found` for each, up to one that has a path. The rest of the word is that path.
pub fn find(word: Str, found: fn(BareHost)) {
  spaced = word.replace("..", "  ")
  var cursor = Cursor { rest: spaced }
  while not cursor.rest.is_empty() {
    gap = unicode.split_prefix_where(cursor.rest, char => not is_name_char(char)).0
    bare = (cursor.take_address(gap) else cursor.take_name(gap)) else continue
    found(bare)
    if bare.has_path { return }
  }
}

// Moves on only if there's an IPv6 address.
inline fn Cursor.take_address(edit self, gap: Str) -> BareHost? {
  (address, after) = try ipv6.split_off(@rest, gap, @last_run)
  @rest = after
  BareHost { name: address }
}

// Moves past the next run, whether or not it's a host.
inline fn Cursor.take_name(edit self, gap: Str) -> BareHost? {
  (run, after) = unicode.split_prefix_where(@rest[gap.size..], char => is_name_char(char))
  @rest = after
  @last_run = run
  name = run.trim_chars(ascii_set(".-_"))
  is_mailbox_name = after.starts_with("@")
  if is_mailbox_name or not looks_like_host(name, gap.ends_with("@")) { return none }
  BareHost { name: try host.canonical(name), has_path: after.bytes is ['/' | '?', ..] }
}

fn looks_like_host(name: Str, follows_at_sign: Bool) -> Bool {
  (_, some(ending)) = name.cut_last('.') else return false
  if ending.to_u64() is not none { return name.count(".") == 3 }
  lowered = ending.lower_ascii()
  if follows_at_sign or name.bytes.starts_with_no_case_ascii("www.") { return true }
  if lowered.starts_with("xn--") or lowered is "com" | "net" | "org" { return true }

  // A capital suggests a missing space, as in `Mr.Smith`.
  if file_extensions.has(lowered) { return false }
  [first, second, ..] = ending.first_chars(2).char_list() else return false
  not (unicode.is_upper(first) and unicode.is_lower(second))
    and not ending.bytes.any(byte => byte.is_digit() or byte is '-' | '_')
}
