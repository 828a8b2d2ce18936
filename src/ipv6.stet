// Tells an IPv6 address in prose from a time, a fingerprint or code, which have colons too. A whole
// word needs only a long first group. An address that's a part of its word has more to prove.
import ./host { Host }

const digits = ascii_set("0123456789")
const address_bytes = ascii_set("0123456789abcdefABCDEF:.")

// As in a Received field.
pub fn whole_word(word: Str) -> Host? {
  written = word.trim_chars(ascii_set("[]().,;")).trim_prefix("IPv6:")
  if has_long_first_group(written) { parse(written) } else { none }
}

// Reads an address inside a word, and also returns what follows it. `text` begins with `gap`, which
// is any punctuation after the word's `last_run` of letters and digits.
pub fn split_off(text: Str, gap: Str, last_run: Str) -> (Host, Str)? {
  from text

  if continues_groups(last_run, gap) { return none }
  before = gap.trim_suffix("::")
  end = text.bytes.skip(before.size, address_bytes)
  written = without_sentence_end(text[before.size..end])
  after = text[end..]
  if not written.has(':') or may_be_code(written, after) { return none }
  if not has_long_first_group(written) and not is_set_off(before, written, after) { return none }
  without_port = written.trim_end_chars(digits).strip_suffix(":") else written.cut('.').0
  (try (parse(written) else parse(without_port)), after)
}

fn parse(written: Str) -> Host? { host.canonical("[{written}]") }

// A first group of four digits tells an address from a time.
fn has_long_first_group(written: Str) -> Bool { written.find(':') == 4 }

// The last groups of a longer run, such as a fingerprint or `x2001:0db8::1`, aren't an address.
fn continues_groups(last_run: Str, gap: Str) -> Bool {
  not last_run.is_empty()
    and gap.trim_chars(":").is_empty()
    and (last_run.trim_chars(address_bytes).is_empty()
      or last_run.last_bytes(4).to_u64() is not none)
}

// A dot or a lone colon at the end is the sentence's.
fn without_sentence_end(run: Str) -> Str {
  bare = run.trim_end_chars(".")
  if bare.ends_with("::") { bare } else { bare.trim_suffix(":") }
}

// Code such as `Feed::add` has two groups and no digit, or goes on with other letters.
fn may_be_code(written: Str, after: Str) -> Bool {
  after.bytes is ['a'..='z' | 'A'..='Z' | '_', ..]
    or (written.count(":") <= 2 and not written.bytes.any(byte => byte.is_digit()))
}

// As in `[::1]:25` or `ip=::1`. An IPv4 address at the end is left to be found by itself.
fn is_set_off(before: Str, written: Str, after: Str) -> Bool {
  has_port = after.bytes is [']', ':', '0'..='9', ..]
  not written.has('.') and (has_port or (before.ends_with("=") and written.contains("::")))
}
