// Judges whether a reader would see an HTML element. It doesn't lay the page out, so it may only be
// able to say that it's in doubt.
import html
import html/appearance
import html/css_syntax
import ./reader { Reader }

pub type Visibility = shown | doubtful | hidden

// What a page's `<style>` elements may hide. A selector counts by its last `.class`, `#id` or tag.
pub type Sheet { hiding_selectors: Set<Text> = Set() }

pub fn Sheet.new(page: Str, reader: Reader) -> Sheet {
  var sheet = Sheet {}, css = "", in_style = false
  reader.read(page, token => {
    match token {
      :start(tag) => in_style = tag.name == "style"
      :end(_) => in_style = false
      :text(text) => if in_style { css.add(text) }
      :comment(_) => {}
    }
  })

  for rule in css_syntax.strip_comments(css).lower_ascii().split('}') {
    (selectors, some(declarations)) = rule.cut_last('{') else continue
    if styled(declarations) is :shown { continue }
    for selector in selectors.split(',') { sheet.hiding_selectors.add(last_step(selector.trim())) }
  }

  sheet
}

fn last_step(selector: Str) -> Str {
  at = selector.bytes.find_last_where(byte => not css_syntax.is_ident_byte(byte))
    else return selector
  if selector[at] is '.' | '#' { selector[at..] } else { selector[at + 1..] }
}

pub fn Sheet.visibility(self, tag: html.Tag) -> Visibility {
  if tag.get("hidden") is not none { return :hidden }
  own = if tag.get("style") is some(style) { styled(style) } else { :shown }
  if own is :shown and (has_fallback_text(tag.name) or @may_hide(tag)) { :doubtful } else { own }
}

// These show their text, or their `alt`, only in some programs if at all.
fn has_fallback_text(tag_name: Str) -> Bool {
  tag_name is "img" | "title" | "template" | "iframe" | "noscript" | "noembed" | "noframes"
    | "datalist" | "desc" | "rp"
}

fn Sheet.may_hide(self, tag: html.Tag) -> Bool {
  @hiding_selectors.has(tag.name)
    or (tag.get("id") is some(id) and @hiding_selectors.has("#{id.lower_ascii()}"))
    or (tag.get("class") else "").words()
      .any(name => @hiding_selectors.has(".{name.lower_ascii()}"))
}

fn styled(declarations: Str) -> Visibility {
  style = appearance.read_style(declarations, none)
  if style.is_displayed == false or style.is_invisible { return :hidden }
  if declares(declarations, (name, value) => may_hide(name, value)) { :doubtful } else { :shown }
}

// Whether an element's own style keeps it in the line, even if it's a block.
pub fn is_styled_inline(tag: html.Tag) -> Bool {
  tag.get("style") is some(style)
    and declares(style, (name, value) => name == "display" and value.starts_with("inline"))
}

fn declares(declarations: Str, test: fn(Str, Str) -> Bool) -> Bool {
  css_syntax.strip_comments(declarations).lower_ascii().split(';').any(declaration => {
    declaration.cut(':') is (name, some(value)) and test(name.trim(), value.cut('!').0.trim())
  })
}

fn may_hide(property: Str, value: Str) -> Bool {
  match property {
    "font" | "font-size" | "opacity" | "width" | "height" | "max-width" | "max-height" =>
      is_tiny(value)
    "color" => value == "transparent"
    "position" => value is "absolute" | "fixed"
    "mso-hide" => value == "all"
    else => false
  }
}

fn is_tiny(value: Str) -> Bool {
  end = value.bytes.skip(0, ascii_set("0123456789."))
  number = "0{value[..end]}".to_float() else return false
  end > 0 and number <= if value[end..] is "px" | "pt" | "%" { 2.0 } else { 0.1 }
}
