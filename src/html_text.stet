// Turns an HTML part into plain text, with each link's target written out after its wording.
// Text that a style would hide is shown too, since it's evidence.
import html
import ./host { Host }
import ./mentions

pub data Page {
  text: Text = "",
  hosts: Set<Host> = Set(),  // the ones in its markup, which may not be in `text`
}

type Writer {
  page: Page = Page {},
  open_link: Text? = none,  // its target
  in_code: Bool = false,
  in_pre: Bool = false,
}

type Break = none_needed | space | line | paragraph

table break_at(tag_name: Str) -> Break {
  "p" or "h1" or "h2" or "h3" or "h4" or "h5" or "h6" => :paragraph
  "blockquote" or "pre" or "hr" or "ul" or "ol" => :paragraph
  "div" or "table" or "tr" or "li" or "dt" or "dd" or "center" => :line
  "title" or "form" or "section" or "article" or "header" or "footer" => :line
  "td" or "th" or "option" or "button" => :space
  else                                 => :none_needed
}

pub fn render(source: Str) -> Page {
  var writer = Writer {}
  for token in html.tokenizer(source) {
    match token {
      :start(tag) => writer.start(tag)
      :end(name) => writer.end(name)
      :text(text) => if writer.in_code { writer.scan_markup(text) } else { writer.add_text(text) }

      // Outlook acts on the markup in some comments.
      :comment(text) => if not text.bytes.starts_with_no_case_ascii("doctype") {
        writer.scan_markup(text)
      }
    }
  }

  writer.close_link()
  writer.page
}

fn Writer.start(edit self, tag: html.Tag) {
  @in_code = tag.name is "script" | "style"
  for (name, value) in tag.attributes {
    if name.starts_with("xmlns") or is_embedded_file(value) { continue }
    if name is "href" | "src" | "action" and host.destination(value) is :host(found) {
      @page.hosts.add(found)
    }

    @scan_markup(value)
  }

  @add_break(break_at(tag.name))
  match tag.name {
    "a" => {
      @close_link()
      @open_link = tag.get("href").map(target => "{target}")
    }
    "br" => @page.text.add("\n")
    "pre" => @in_pre = true
    "img" => if tag.get("alt") is some(alt) and not alt.is_blank() { @add_text(" [image: {alt}] ") }
    "area" | "base" => @add_labeled_target(tag.name, tag.get("href"))
    "form" => @add_labeled_target(tag.name, tag.get("action"))
    "iframe" | "frame" => @add_labeled_target(tag.name, tag.get("src"))
    else => {}
  }
}

fn Writer.end(edit self, name: Str) {
  @in_code = false
  if name == "a" { @close_link() }
  if name == "pre" { @in_pre = false }
  @add_break(break_at(name))
}

fn Writer.close_link(edit self) {
  if @open_link.take() is some(target) { @add_target(target) }
}

fn Writer.add_labeled_target(edit self, label: Str, target: Str?) {
  written = target else return
  @add_text(" [{label}]")
  @add_target(written)
}

fn Writer.add_target(edit self, target: Str) {
  @add_break(:space)
  @page.text.add(
    if is_embedded_file(target) {
      "<embedded file withheld>"
    } else {
      "<{host.clean_target(target)}>"
    }
  )
}

// A `data:` URL holds a whole file, which is an attachment by another route.
fn is_embedded_file(target: Str) -> Bool {
  host.clean_target(target).bytes.starts_with_no_case_ascii("data:")
}

fn Writer.scan_markup(edit self, text: Str) {
  mentions.scan_embedded(text, found => @page.hosts.add(found))
}

fn Writer.add_text(edit self, text: Str) {
  if @in_pre { return @page.text.add(text) }
  for char in text.chars {
    if char is ' ' | '\t' | '\n' | '\r' | '\u{c}' {
      @add_break(:space)
    } else {
      @page.text.push_char(char)
    }
  }
}

// Adds only what's missing, so that nested blocks don't pile up blank lines.
fn Writer.add_break(edit self, kind: Break) {
  edit text = @page.text
  if text.is_empty() { return }
  if kind is :space and not text.ends_with(" ") and not text.ends_with("\n") { text.add(" ") }
  if kind is :line | :paragraph and not text.ends_with("\n") { text.add("\n") }
  if kind is :paragraph and not text.ends_with("\n\n") { text.add("\n") }
}
