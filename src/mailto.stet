// Picks a `mailto:` link apart. The domains that it gives are still as they were written.

pub const scheme = "mailto"

const prefix = "{scheme}:"

pub fn is_link(target: Str) -> Bool { target.bytes.starts_with_no_case_ascii(prefix) }

// The domain of the first recipient, which is where the link leads.
pub fn first_domain(after_scheme: Str) -> Text? {
  recipients = decode(split(after_scheme).0)
  "{(try recipients.cut(',').0.cut_last('@').1).trim_chars(ascii_set(" >"))}"
}

// Takes text that may have a link in it, and calls `found` for what follows each recipient's `@`.
// The recipients of copies count too.
pub fn find_domains(text: Str, found: fn(Str)) {
  lowered = text.lower_ascii()
  (recipients, query) = split(lowered.cut_text(prefix).1 else return)
  find_after_at_signs(recipients, found)
  for field in query.split_in(ascii_set("?&")) {
    // A page's source writes `&` as `&amp;`.
    (name, some(value)) = field.trim_prefix("amp;").cut('=') else continue
    if name is "to" | "cc" | "bcc" { find_after_at_signs(value, found) }
  }
}

// Returns the link's own recipients, and its query.
fn split(after_scheme: Str) -> (Str, Str) {
  (recipients, query) = after_scheme.cut('?')
  (recipients, query else "")
}

fn find_after_at_signs(recipients: Str, found: fn(Str)) {
  decoded = decode(recipients)
  for domain in (decoded.cut('@').1 else return).split('@') { found(domain) }
}

fn decode(recipients: Str) -> Text { recipients.percent_decode_lenient().utf8_lossy() }
