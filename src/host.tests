test "each spelling of a name gives the same host" {
  written = each(
    "evil.example",
    "EVIL.Example.",
    "ev\u{ad}il。example",
    "ｅｖｉｌ．example",
    "𝐄𝐯𝐢𝐥.ⓔxample",
  )
  expect canonical(written) == "evil.example"
}

test "a lookalike letter gives a different host" {
  expect canonical("p\u{430}ypal.com") == "xn--pypal-4ve.com"
  expect canonical("MÜNCHEN.de") == canonical("xn--mnchen-3ya.de")
}

test "each spelling of an address gives the same host" {
  written = each("192.0.2.1", "3221225985", "0xC0000201", "0300.0x.2.01", "192.513", "192.0.513")
  expect canonical(written) == "192.0.2.1"
  expect canonical("[2001:DB8:0::1]") == "2001:db8::1"
}

test "what can't be a host is refused" {
  written = each(
    "",
    ".",
    "a..b",
    "a b.c",
    "1.2.3.256",
    "1.2.3.4.5",
    "4294967296",
    "a.1",
    "[a]",
    "{"a".repeat(64)}.com",
    "{"a.".repeat(126)}com",
  )
  expect canonical(written) is none
}

test "a URL's host comes after any user name, and before any port or path" {
  rest = each(
    "evil.example",
    "bank.example:x@y@evil.example:81/@z",
    `/\evil.example\@bank.example`,
    "%65vil.example#@bank.example",
  )
  expect without_port(authority(rest)) == "evil.example"
  expect without_port(authority("[::1]:80/")) == "[::1]"
}

test "a host is always ASCII" (written: Text) {
  if canonical(written) is some(host) { expect host.bytes.is_ascii() }
}

test "a link leads where a browser would take it" {
  target = each(
    " HT\tTPS://evil.example\u{1}",
    "http:evil.example",
    `https:\\evil.example\bank.example`,
    "//evil.example",
    `/\evil.example`,
    "https://bank.example, please@evil.example:443",
    "mailto:bank.example%40evil.example?cc=a@bank.example",
    "file://evil.example/share",
  )
  expect destination(target) == :host("evil.example")
  expect destination("http://bank.example&a.evil.example") == :host("bank.example&a.evil.example")
}

test "some links lead to no host" {
  expect destination(each("", "#top", "/a:b", "bank.example")) == :relative
  expect destination(each("tel:5550100", "javascript://bank.example/%0Ago()", "http://", "mailto:"))
    == :nowhere
}
