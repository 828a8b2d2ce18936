// Collects a link's wording. Text that can't be seen may break up a name in it, and what's seen
// isn't always known, so there are three versions.
import ./visibility { Visibility }

pub type Wording {
  whole: Text = "",
  without_hidden: Version = Version {},
  without_doubtful: Version = Version {},
}

type Version { text: Text = "", skipped: Element? = none }

// An element, and how many of its name are open.
type Element { tag_name: Text, open_count: Int = 1 }

pub fn Wording.new() -> Wording { Wording {} }

pub fn Wording.start_element(edit self, tag_name: Str, visibility: Visibility) {
  @without_hidden.start_element(tag_name, is_skipped: visibility is :hidden)
  @without_doubtful.start_element(tag_name, is_skipped: visibility is not :shown)
}

pub fn Wording.end_element(edit self, tag_name: Str) {
  @without_hidden.end_element(tag_name)
  @without_doubtful.end_element(tag_name)
}

pub fn Wording.add(edit self, text: Str, visibility: Visibility) {
  @whole.add(text)
  if visibility is not :hidden { @without_hidden.add(text) }
  if visibility is :shown { @without_doubtful.add(text) }
}

pub fn Wording.versions(self) -> List<Text> {
  var versions: List<Text> = [@whole, @without_hidden.text, @without_doubtful.text]
  versions.dedup()
  versions
}

fn Version.start_element(edit self, tag_name: Str, is_skipped: Bool) {
  if edit @skipped is some(element) {
    if element.tag_name == tag_name { element.open_count += 1 }
  } else if is_skipped {
    @skipped = Element { tag_name }
  }
}

fn Version.end_element(edit self, tag_name: Str) {
  if edit @skipped is some(element) and element.tag_name == tag_name {
    element.open_count -= 1
    if element.open_count == 0 { @skipped = none }
  }
}

fn Version.add(edit self, text: Str) {
  if @skipped is none { @text.add(text) }
}
