// Turns an HTML part into plain text, with each link's target written out after its wording.
// Text that a style would hide is shown too, since it's evidence.
import html
import html/appearance
import ./data_url
import ./host { Host }
import ./mentions

pub data Page {
  text: Text = "",
  hosts: Set<Host> = Set(),  // the ones in its markup, which may not be in `text`
  links: List<Link> = [],
  base: Text? = none,  // the address that relative links start from
}

// Hidden text can break up a name in a link's wording, so there's a version without it too.
pub data Link { target: Text, wording: Text = "", visible_wording: Text = "" }

// A hidden element inside a link, and how many elements of its name are open.
type Hidden { tag_name: Text, open_count: Int = 1 }

// A link that a table inside it has kept open, while another link in that table is being read.
type OuterLink { link: Link, hidden: Hidden?, open_tables: Int }

type Writer {
  page: Page = Page {},
  open_link: Link? = none,
  hidden: Hidden? = none,

  // The tables that are open inside `open_link`. A browser lets no tag in them end that link.
  open_tables: Int = 0,
  outer_links: List<OuterLink> = [],
  in_code: Bool = false,
  in_pre: Bool = false,
}

type Break = none_needed | space | line | paragraph

table break_at(tag_name: Str) -> Break {
  "br" => :none_needed  // it adds a line of its own, even after another
  "p" or "h1" or "h2" or "h3" or "h4" or "h5" or "h6" => :paragraph
  "blockquote" or "pre" or "hr" or "ul" or "ol" => :paragraph
  "div" or "table" or "tr" or "li" or "dt" or "dd" or "center" => :line
  "title" or "form" or "section" or "article" or "header" or "footer" => :line
  else => if appearance.separates_words(tag_name) { :space } else { :none_needed }
}

pub fn render(source: Str) -> Page {
  var writer = Writer {}
  for token in html.tokenizer(source) {
    match token {
      :start(tag) => writer.start(tag)
      :end(name) => writer.end(name)
      :text(text) => if writer.in_code { writer.scan_markup(text) } else { writer.add_text(text) }

      // Outlook acts on the markup in some comments.
      :comment(text) => if not text.bytes.starts_with_no_case_ascii("doctype") {
        writer.scan_markup(text)
      }
    }
  }

  while writer.open_link is not none { writer.close_link() }
  writer.page
}

fn Writer.start(edit self, tag: html.Tag) {
  @in_code = tag.name is "script" | "style" and not (tag.foreign and tag.is_self_closing)
  for (name, value) in tag.attributes {
    if name.starts_with("xmlns") or data_url.is_file(value) { continue }
    if name is "href" | "src" | "action" and host.destination(value) is :host(found) {
      @page.hosts.add(found)
    }

    @scan_markup(value)
  }

  @track_hidden(tag)
  @add_break(break_at(tag.name))
  match tag.name {
    "a" => @start_link(link_target(tag))
    "table" => if @open_link is not none { @open_tables += 1 }
    "br" => {
      @page.text.add("\n")
      @add_wording(" ")
    }
    "pre" => @in_pre = true
    "img" => if tag.get("alt") is some(alt) and not alt.is_blank() { @add_text(" [image: {alt}] ") }
    "area" => if tag.get("href") is some(target) {
      @page.links.push(Link { target, wording: tag.get("alt") else "" })
      @add_labeled_target(tag.name, target)
    }
    "base" => if tag.get("href") is some(target) {
      if @page.base is none { @page.base = "{target}" }
      @add_labeled_target(tag.name, target)
    }
    "form" => @add_labeled_target(tag.name, tag.get("action"))
    "iframe" | "frame" => @add_labeled_target(tag.name, tag.get("src"))
    else => {}
  }
}

fn Writer.end(edit self, name: Str) {
  @in_code = false
  if name == "a" and @open_tables == 0 { @close_link() }
  if name == "table" { @end_table() }
  if name == "pre" { @in_pre = false }
  @add_break(break_at(name))
  if edit @hidden is some(hidden) and hidden.tag_name == name {
    hidden.open_count -= 1
    if hidden.open_count == 0 { @hidden = none }
  }
}

fn Writer.track_hidden(edit self, tag: html.Tag) {
  if @open_link is none or html.is_void(tag.name) { return }
  if edit @hidden is some(hidden) {
    if hidden.tag_name == tag.name { hidden.open_count += 1 }
    return
  }

  style = appearance.read_style(tag.get("style") else "", tag.get("hidden"))
  if style.is_displayed == false or style.is_invisible { @hidden = Hidden { tag_name: tag.name } }
}

fn Writer.add_wording(edit self, text: Str) {
  edit link = @open_link else return
  link.wording.add(text)
  if @hidden is none { link.visible_wording.add(text) }
}

// SVG has a name of its own for the target.
fn link_target(tag: html.Tag) -> Text? { "{try (tag.get("href") else tag.get("xlink:href"))}" }

fn Writer.start_link(edit self, target: Text?) {
  if @open_tables == 0 { @close_link() }
  written = target else return
  if @open_link.take() is some(link) {
    @outer_links.push(OuterLink { link, hidden: @hidden.take(), open_tables: @open_tables })
  }

  (@open_link, @open_tables) = (Link { target: written }, 0)
}

fn Writer.close_link(edit self) {
  link = @open_link.take() else return
  (@hidden, @open_tables) = (none, 0)
  @add_target(link.target)
  @page.links.push(link)
  if @outer_links.pop() is some(outer) {
    (@open_link, @hidden, @open_tables) = (outer.link, outer.hidden, outer.open_tables)
  }
}

fn Writer.end_table(edit self) {
  if @open_tables == 0 and not @outer_links.is_empty() { @close_link() }
  if @open_tables > 0 { @open_tables -= 1 }
}

fn Writer.add_labeled_target(edit self, label: Str, target: Str?) {
  written = target else return
  @add_text(" [{label}]")
  @add_target(written)
}

fn Writer.add_target(edit self, target: Str) {
  @add_break(:space)
  @page.text.add(
    if data_url.is_file(target) {
      "<embedded file withheld>"
    } else {
      "<{host.clean_target(target)}>"
    }
  )
}

fn Writer.scan_markup(edit self, text: Str) {
  mentions.scan_markup(data_url.without_files(text), found => @page.hosts.add(found))
}

fn Writer.add_text(edit self, text: Str) {
  @add_wording(text)
  if @in_pre { return @page.text.add(text) }
  for char in text.chars {
    if char is ' ' | '\t' | '\n' | '\r' | '\u{c}' {
      @add_space()
    } else {
      @page.text.push_char(char)
    }
  }
}

// Adds only what's missing, so that nested blocks don't pile up blank lines.
fn Writer.add_break(edit self, kind: Break) {
  if kind is :none_needed { return }
  @add_wording(" ")
  if kind is :space { return @add_space() }
  edit text = @page.text
  if text.is_empty() { return }
  if not text.ends_with("\n") { text.add("\n") }
  if kind is :paragraph and not text.ends_with("\n\n") { text.add("\n") }
}

fn Writer.add_space(edit self) {
  if @page.text.bytes is [.., last] and last is not ' ' | '\n' { @page.text.add(" ") }
}
