// Turns an HTML part into plain text, with each link's target written out after its wording.
// Text that a style would hide is shown too, since it's evidence.
import html
import html/appearance
import ./data_url
import ./forms { Forms }
import ./host { Host }
import ./mentions
import ./open_links { Ended, OpenLinks, Role, is_in_tables_only }
import ./reader { Reader, may_differ_in_outlook }
import ./visibility { Sheet, Visibility }

pub data Page {
  text: Text = "",
  hosts: Set<Host> = Set(),  // the ones in its markup, which may not be in `text`
  links: List<Link> = [],
  base: Text? = none,  // the address that relative links start from
}

// `wordings` has each way that a reader might see it.
pub data Link { target: Text, wordings: List<Text> }

// Text inside links of two kinds is the wording of both. `Writer.role_of` says what begins each.
type LinkKind = anchor | button | shape

// Where a link leads. A `shown_url` is written out after its wording.
type Target = shown_url(Text) | url(Text) | form(forms.Target)

type Writer {
  reader: Reader,
  sheet: Sheet,
  page: Page = Page {},
  forms: Forms = Forms.new(),

  // One for each kind, in order.
  open_links: [OpenLinks<Target>; LinkKind.all.size] = [OpenLinks.new(); LinkKind.all.size],

  // By tag name, whether the gap around each open block can be seen.
  open_blocks: Map<Text, List<Visibility>> = Map(),
  in_code: Bool = false,
  in_pre: Bool = false,
}

type Break = none_needed | space | line | paragraph

table break_at(tag_name: Str) -> Break {
  "br" => :none_needed  // it adds a line of its own, even after another
  "p" or "h1" or "h2" or "h3" or "h4" or "h5" or "h6" => :paragraph
  "blockquote" or "pre" or "hr" or "ul" or "ol" => :paragraph
  "div" or "table" or "tr" or "li" or "dt" or "dd" or "center" => :line
  "title" or "form" or "section" or "article" or "header" or "footer" => :line
  else => if appearance.separates_words(tag_name) { :space } else { :none_needed }
}

// The text is what a browser shows, but the links are Outlook's too.
pub fn render(source: Str) -> Page {
  var page = render_for(source, :browser)
  if not may_differ_in_outlook(source) { return page }
  in_outlook = render_for(source, :outlook)
  known = Set.of(page.links)
  page.links.append(in_outlook.links.filter(link => not known.has(link)))
  page.hosts.add_all(in_outlook.hosts)
  page
}

fn render_for(source: Str, reader: Reader) -> Page {
  var writer = Writer { reader, sheet: Sheet(source, reader) }
  reader.read(source, token => {
    match token {
      :start(tag) => writer.start(tag)
      :end(name) => writer.end(name)
      :text(text) => if writer.in_code { writer.add_hosts_in(text) } else { writer.add_text(text) }

      // Outlook acts on the markup in some comments.
      :comment(text) => if not text.bytes.starts_with_no_case_ascii("doctype") {
        writer.add_hosts_in(text)
      }
    }
  })

  for kind in LinkKind.all {
    while writer.open_links[Int(kind)].end_innermost() is some(ended) { writer.add_link(ended) }
  }

  // Outlook submits no forms.
  if reader is :browser { writer.page.links.append(writer.forms.links()) }
  writer.page
}

fn Writer.start(edit self, tag: html.Tag) {
  @in_code = tag.name is "script" | "style" and not (tag.foreign and tag.is_self_closing)
  for (name, value) in tag.attributes {
    if name.starts_with("xmlns") or data_url.is_file(value) { continue }
    if name is "href" | "src" | "action" | "formaction" {
      mentions.find_in_target(value, found => @page.hosts.add(found))
    }

    @add_hosts_in(value)
  }

  if @open_links.any(links => not links.is_empty()) {
    seen = @sheet.visibility(tag)
    for edit links in @open_links { links.start_element(tag.name, seen) }
  }

  @start_block(tag)
  for kind in LinkKind.all {
    role = @role_of(tag, kind)
    if @open_links[Int(kind)].start_tag(tag.name, role) is some(ended) { @add_link(ended) }
  }

  match tag.name {
    "br" => {
      @page.text.add("\n")
      @add_wording(" ")
    }
    "pre" => @in_pre = true
    "img" => if tag.get("alt") is some(alt) and not alt.is_blank() { @add_text(" [image: {alt}] ") }
    "area" => if tag.get("href") is some(target) {
      @page.links.push(Link { target, wordings: [tag.get("alt") else ""] })
      @add_labeled_target(tag.name, target)
    }
    "base" => if tag.get("href") is some(target) {
      if @page.base is none { @page.base = "{target}" }
      @add_labeled_target(tag.name, target)
    }
    "form" => {
      @forms.start(tag)
      @add_labeled_target(tag.name, tag.get("action"))
    }
    "input" => if forms.label(tag) is some(label) and not label.is_blank() {
      if @forms.target_of(tag) is some(target) { @forms.add_label(target, label) }

      // Some mail programs leave forms' controls out, so this may not be in a link around it.
      @add_text(" {label} ", :doubtful)
    }
    "iframe" | "frame" => @add_labeled_target(tag.name, tag.get("src"))
    else => {}
  }

  if html.is_void(tag.name) { @end(tag.name) }
}

fn Writer.end(edit self, name: Str) {
  @in_code = false
  for kind in LinkKind.all {
    if @open_links[Int(kind)].end_tag(name) is some(ended) { @add_link(ended) }
  }

  if name == "form" { @forms.end() }
  if name == "pre" { @in_pre = false }
  @end_block(name)
  for edit links in @open_links { links.end_element(name) }
}

// A browser ignores a table's rows and cells outside one, and puts SVG's text wherever it's told
// to.
fn Writer.start_block(edit self, tag: html.Tag) {
  kind = break_at(tag.name)
  if kind is :none_needed { return }
  is_stray = is_in_tables_only(tag.name) and (@open_blocks.get("table")?.is_empty() else true)
  may_touch = is_stray or tag.foreign or visibility.is_styled_inline(tag)
  gap: Visibility = if may_touch { :doubtful } else { :shown }
  @open_blocks.get_or_insert(tag.name, []).push(gap)
  @add_break(kind, gap)
}

// A browser ignores most end tags that have no start.
fn Writer.end_block(edit self, name: Str) {
  gap = if edit @open_blocks.get(name) is some(gaps) { gaps.pop() } else { none }
  @add_break(break_at(name), gap else :doubtful)
}

fn Writer.add_wording(edit self, text: Str, seen: Visibility = :shown) {
  for edit links in @open_links { links.add_wording(text, seen) }
}

fn Writer.role_of(self, tag: html.Tag, kind: LinkKind) -> Role<Target> {
  match kind {
    :anchor => if tag.name == "a" {
      return :link(link_target(tag).map(url => Target.shown_url(url)))
    }
    :button => if tag.name == "button" {
      return :link(@forms.target_of(tag).map(form => Target.form(form)))
    }
    :shape => if @reader is :outlook and tag.name.starts_with("v:") and not tag.is_self_closing {
      return :nested_link(link_target(tag).map(url => Target.url(url)))
    }
  }

  :other
}

// SVG has a name of its own for the target.
fn link_target(tag: html.Tag) -> Text? { "{try (tag.get("href") else tag.get("xlink:href"))}" }

fn Writer.add_link(edit self, take link: Ended<Target>) {
  Ended { target, wordings } = take link
  if target is :shown_url(url) { @add_target(url) }
  match take target {
    :shown_url(url) | :url(url) => @page.links.push(Link { target: url, wordings })
    :form(form) => @forms.add_label(form, wordings.join(" "))
  }
}

fn Writer.add_labeled_target(edit self, label: Str, target: Str?) {
  written = target else return
  @add_space()
  @page.text.add("[{label}]")
  @add_target(written)
}

fn Writer.add_target(edit self, target: Str) {
  @add_space()
  @page.text.add(
    if data_url.is_file(target) {
      "<embedded file withheld>"
    } else {
      "<{host.clean_target(target)}>"
    }
  )
}

fn Writer.add_hosts_in(edit self, text: Str) {
  // A browser's reading has scanned it all, comments included.
  if @reader is :outlook { return }
  mentions.find_in_markup(data_url.without_files(text), found => @page.hosts.add(found))
}

fn Writer.add_text(edit self, text: Str, seen: Visibility = :shown) {
  @add_wording(text, seen)
  if @in_pre { return @page.text.add(text) }
  for char in text.chars {
    if char is ' ' | '\t' | '\n' | '\r' | '\u{c}' {
      @add_space()
    } else {
      @page.text.push_char(char)
    }
  }
}

// Adds only what's missing, so that nested blocks don't pile up blank lines.
fn Writer.add_break(edit self, kind: Break, gap: Visibility) {
  if kind is :none_needed { return }
  @add_wording(" ", gap)
  if kind is :space { return @add_space() }
  edit text = @page.text
  if text.is_empty() { return }
  if not text.ends_with("\n") { text.add("\n") }
  if kind is :paragraph and not text.ends_with("\n\n") { text.add("\n") }
}

fn Writer.add_space(edit self) {
  if @page.text.bytes is [.., last] and last is not ' ' | '\n' { @page.text.add(" ") }
}
