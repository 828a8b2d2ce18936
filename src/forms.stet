// Works out where a page's submit buttons lead.
import html
import ./html_text { Link }

// A form is known by its number or its id, since a button can name one that comes later.
pub type Target = url(Text) | numbered(Int) | named(Text)

pub type Forms {
  count: Int = 0,
  is_open: Bool = false,
  actions: Map<Target, Text?> = Map(),

  // A form's buttons make one link, so that a long action isn't read once for each.
  labels: Map<Target, Text> = Map(),
}

pub fn Forms.new() -> Forms { Forms {} }

// A browser ignores a form inside another, and takes the first that has an id.
pub fn Forms.start(edit self, form: html.Tag) {
  if @is_open { return }
  @is_open = true
  @count += 1
  action = form.get("action").map(url => "{url}")
  @actions[:numbered(@count)] = action
  if form.get("id") is some(id) { _ = @actions.get_or_insert(:named("{id}"), action) }
}

pub fn Forms.end(edit self) { @is_open = false }

// Returns none for a `<button>` or an `<input>` that submits nothing.
pub fn Forms.target_of(self, tag: html.Tag) -> Target? {
  if not is_submit_button(tag) { return none }
  if tag.get("formaction") is some(url) { return :url("{url}") }
  if tag.get("form") is some(id) { return :named("{id}") }
  if @is_open { :numbered(@count) } else { none }
}

fn is_submit_button(tag: html.Tag) -> Bool {
  if tag.name == "button" { type_of(tag) is not "button" | "reset" } else { label(tag) is not none }
}

// The label of an `<input>`, if it's a submit button.
pub fn label(input: html.Tag) -> Str? {
  match type_of(input) {
    "submit" => input.get("value")
    "image" => input.get("alt")
    else => none
  }
}

fn type_of(tag: html.Tag) -> Text { (tag.get("type") else "").lower_ascii() }

pub fn Forms.add_label(edit self, take target: Target, label: Str) {
  @labels.get_or_insert(target, "").add("{label} ")
}

pub fn Forms.links(self) -> List<Link> {
  @labels.filter_map((target, labels) => {
    action = if target is :url(url) { url } else { try try @actions.get(target) }
    Link { target: action, wordings: [labels] }
  })
}
