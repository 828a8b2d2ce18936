// Some mail programs leave out the `;` before a file's name, and others still take it for a name.
// The mail library would read it as more of the parameter before, so this puts the `;` back.

const section_bytes = ascii_set("*0123456789")

// Reads one field, which may come a line at a time.
pub type Mender {
  pub readonly is_in_quotes: Bool = false,
  is_escaped: Bool = false,
  follows_equals: Bool = false,  // apart from white space
  comment_depth: Int = 0,
}

pub fn Mender.new() -> Mender { Mender {} }

pub fn Mender.with_semicolons(edit self, text: [u8]) -> List<u8> {
  var out = List<u8>()
  for at, byte in text {
    if not @is_in_quotes
        and out.last() is some(' ' | '\t' | '\r' | '\n' | '"' | ')')
        and begins_name(text[at..])
        and not out.trim_end().ends_with(";") {
      out.insert(out.trim_end().size, ';')
    }

    out.push(byte)
    @read(byte)
  }

  out
}

fn Mender.read(edit self, byte: u8) {
  if @is_in_quotes {
    @is_in_quotes = @is_escaped or byte != '"'
    @is_escaped = not @is_escaped and byte == '\\'
    return
  }

  // Any other quote mark is a stray one, which mustn't hide a name after it.
  @is_in_quotes = byte == '"' and @follows_equals and @comment_depth == 0
  if byte == '(' { @comment_depth += 1 }
  if byte == ')' and @comment_depth > 0 { @comment_depth -= 1 }
  if not byte.is_space() { @follows_equals = byte == '=' }
}

// It takes an `=` too, so that `name=my name (1).txt` stays one name.
fn begins_name(text: [u8]) -> Bool {
  name =
    ["name", "filename"].first_where(word => text.starts_with_no_case_ascii(word)) else return false
  var rest = text[name.size..]
  if rest.starts_with("*") { rest = rest.trim_start_chars(section_bytes) }
  if rest.trim_start().strip_prefix("(") is some(comment) {
    rest = comment.cut_in(ascii_set("()")).1 else return false
  }

  rest.trim_start().starts_with("=")
}
