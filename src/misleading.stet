// Finds the links whose wording names one host, but which lead to another.
import ./host { Host }
import ./mentions

// The misleading links in one part. For each place that they lead to, it has the other hosts that
// their wording names. The key is none for links that lead to no host.
pub type Misleading { pub readonly names_by_target: Map<Host?, Set<Host>> = Map() }

pub fn Misleading.new() -> Misleading { Misleading {} }

// `base` is the host that the page's relative links lead to.
pub fn Misleading.check_link(edit self, wording: Str, target: Str, base: Host? = none) {
  actual: Host? = match host.destination(target) {
    :host(name) => name

    // With no base, a mail program may guess that `www.example.com` is meant to be a host.
    :relative => base else mentions.named_in(target).first()
    :nowhere => none
  }

  for named in mentions.named_in(wording) { @check_name(named, actual) }
}

// Mail programs write a link in plain text as `wording <target>`. Where its wording begins isn't
// marked, so only the last word counts.
pub fn Misleading.check_plain_line(edit self, line: Str) {
  var rest = line
  while rest.cut('<') is (before, some(after)) {
    rest = after
    target = after.cut_in(ascii_set("<> ")).0
    if host.destination(target) is :host(_) and before.words().last() is some(word) {
      @check_link(word, target)
    }
  }
}

fn Misleading.check_name(edit self, named: Host, actual: Host?) {
  // A name is noted if it differs from the link's host by more than `www.`, and only then.
  claim @has_noted(named, actual)
    == ((old self).has_noted(named, actual) or match actual {
      some(name) => named != name and named != "www." + name and name != "www." + named
      none => true
    })

  if actual is some(name) and is_same_host(named, name) { return }
  @names_by_target.get_or_insert(actual, Set()).add(named)
}

spec fn Misleading.has_noted(self, named: Host, actual: Host?) -> Bool {
  @names_by_target.get(actual) is some(names) and names.has(named)
}

fn is_same_host(a: Host, b: Host) -> Bool {
  a == b or a.strip_prefix("www.") == b or b.strip_prefix("www.") == a
}
