// Outlook reads a page differently from a browser, because it acts on conditional comments and
// draws `v:` shapes.
import html

pub type Reader = browser | outlook

// A quick look, which spares most pages a second reading.
pub fn may_differ_in_outlook(source: Str) -> Bool {
  lowered = source.lower_ascii()
  lowered.contains("[if") or lowered.contains("<v:")
}

// Calls `found` for each token that this reader acts on.
pub fn Reader.read(self, source: Str, found: fn(html.Token)) {
  var is_skipping = false
  for token in html.tokenizer(source) {
    if self is :outlook and token is :comment(text) {
      lowered = text.lower_ascii()
      is_ended = lowered.contains("[endif]")
      if is_ended { is_skipping = false }
      if not lowered.trim_start().starts_with("[if") { continue }
      if not is_ended and excludes_outlook(lowered.cut(']').0) { is_skipping = true }

      // A condition inside this one isn't a comment of its own.
      markup = (text.cut('>').1 else "").replace("<!--[", "<![")
      for inner in html.tokenizer(markup) { found(inner) }
    } else if not is_skipping {
      found(token)
    }
  }
}

// As in `<!--[if !mso]><!-->`, after which the markup is for every other reader.
fn excludes_outlook(condition: Str) -> Bool {
  bare = condition.replace("(", "").replace(" ", "")
  bare.contains("!mso") or bare.contains("!vml")
}
