// Tracks where links of one kind end, and collects their wordings until then.
import ./visibility { Visibility }
import ./wording { Wording }

// T says where a link leads. Each link is in a scope inside the one before it.
pub type OpenLinks<T> { links: List<OpenLink<T>> = [] }

// `scopes` names those that are open inside the link, outermost first.
type OpenLink<T> { tag_name: Text, target: T, wording: Wording, scopes: List<Text> = [] }

pub data Ended<T> { target: T, wordings: List<Text> }

// What a start tag is to links of this kind. Its target is none if it leads nowhere.
pub type Role<T> = link(T?) | nested_link(T?) | other

// A browser lets no tag inside one of these end a link that's around it.
fn is_scope(tag_name: Str) -> Bool {
  tag_name is "table" | "object" | "marquee" | "applet" | "template"
}

pub fn is_in_tables_only(tag_name: Str) -> Bool { tag_name is "tr" | "td" | "th" | "caption" }

pub fn OpenLinks.new<T>() -> OpenLinks<T> { OpenLinks<T> {} }

pub fn OpenLinks.is_empty(self) -> Bool { @links.is_empty() }

pub fn OpenLinks.start_element(edit self, tag_name: Str, visibility: Visibility) {
  if edit @links.last() is some(link) { link.wording.start_element(tag_name, visibility) }
}

pub fn OpenLinks.end_element(edit self, tag_name: Str) {
  if edit @links.last() is some(link) { link.wording.end_element(tag_name) }
}

pub fn OpenLinks.add_wording(edit self, text: Str, visibility: Visibility) {
  if edit @links.last() is some(link) { link.wording.add(text, visibility) }
}

// Returns any link that the tag ends.
pub fn OpenLinks.start_tag(edit self, name: Str, take role: Role<T>) -> Ended<T>? {
  match take role {
    :link(target) => @start_link(name, target)
    :nested_link(target) => {
      @start_nested(name, target)
      none
    }
    :other => @start_other(name)
  }
}

// A tag of the links' own kind ends the link before it, even if it leads nowhere itself.
fn OpenLinks.start_link(edit self, tag_name: Str, take target: T?) -> Ended<T>? {
  ended = @end_unless_in_scope()
  if take target is some(found) {
    @links.push(OpenLink { tag_name, target: found, wording: Wording.new() })
  }

  ended
}

// Like `start_link`, for an element that nests inside the link before it.
fn OpenLinks.start_nested(edit self, tag_name: Str, take target: T?) {
  if edit @links.last() is some(link) and (target is not none or link.tag_name == tag_name) {
    link.scopes.push(tag_name)
  }

  if target is not none { _ = @start_link(tag_name, target) }
}

fn OpenLinks.start_other(edit self, name: Str) -> Ended<T>? {
  if is_scope(name) and edit @links.last() is some(link) { link.scopes.push(name) }
  if is_in_tables_only(name) and @is_inside("table") { @end_unless_in_scope() } else { none }
}

pub fn OpenLinks.end_tag(edit self, name: Str) -> Ended<T>? {
  ends_link = (try @links.last()).tag_name == name
    or @is_inside(if is_in_tables_only(name) { "table" } else { name })
  ended = if ends_link { @end_unless_in_scope() } else { none }
  if edit @links.last() is some(link) and link.scopes.last() == name { _ = link.scopes.pop() }
  ended
}

pub fn OpenLinks.end_innermost(edit self) -> Ended<T>? {
  link = try @links.pop()
  Ended { wordings: link.wording.versions(), target: take link.target }
}

fn OpenLinks.end_unless_in_scope(edit self) -> Ended<T>? {
  if (try @links.last()).scopes.is_empty() { @end_innermost() } else { none }
}

// Whether the innermost link is in such a scope of another.
fn OpenLinks.is_inside(self, scope: Str) -> Bool {
  @links is [.., outer, _] and outer.scopes.last() == scope
}
