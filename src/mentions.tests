import ./mail { hosts_of, notes_on }

fn embedded_in(line: Str) -> List<Host> {
  var hosts = List<Host>()
  find_in_prose(line, (name, role) => if role is :embedded { hosts.push(name) })
  hosts
}

test "a host is found however prose sets it off" {
  line = each(
    "Go to https://evil.example/a.b/c.zip now",
    "(HTTP://Evil.Example:8080).",
    "Go now.http://evil.example...",
    "http://bank.example@evil.example/",
    "hxxps[:]//evil[.]example",
    "Ann <ann.lee@evil.example>",
    "wait...evil.example/pay.now",
    "请访问evil.example了解",
    "请访问http://evil.example了解",
    "e\u{200b}vil。example",
    "ｅｖｉｌ．ｅｘａｍｐｌｅ",
    `\\evil.example\share`,
  )
  expect named_in(line) == ["evil.example"]
}

test "addresses and unusual names are found" {
  expect named_in("from a.example ([192.0.2.1]) by [IPv6:2001:db8::1]; 10:30:00")
    == ["a.example", "192.0.2.1", "2001:db8::1"]
  expect named_in("http://3221225985/ http://[::1]/ http://intranet, http://例え.jp/")
    == ["192.0.2.1", "::1", "intranet", "xn--r8jz45g.jp"]
  expect named_in("PayPal.Com,a@b.example,WWW.Shop.Top")
    == ["paypal.com", "b.example", "www.shop.top"]
}

test "prose that only has dots names no host" {
  expect named_in("Mr.Smith, e.g. sent $1,250.50 in bill.PDF on 6.1.2027 (v2.0b). Ok...") == []
}

test "the target of a redirect is embedded, and not named" {
  line = each(
    "https://safe.example/?u=http://evil.example&x=1",
    "https://safe.example/?u=https%253A%252F%252Fevil.example%252F",
    "safe.example/?u=http%3A%2F%2Fevil.example",
  )
  expect named_in(line) == ["safe.example"]
  expect embedded_in(line) == ["evil.example"]
}

test "a very long word takes no longer than many short ones" {
  expect named_in(each("a..", "://", "%25", "@.", "1a2b:", "1.1::").repeat(100_000)) == []
}

test "a host with other letters is listed as far as it's clear, and then whole" {
  expect hosts_of("https://account.bank.exampleんlogin.evil.example/")
    == ["account.bank.example", "account.bank.xn--examplelogin-nv4k.evil.example"]
  expect hosts_of("http://www.evil.中国/") == ["www.evil", "www.evil.xn--fiqs8s"]
  expect hosts_of("http://i❤.ws/x") == ["i", "xn--i-7iq.ws"]
  expect hosts_of("http://ⓔⓥⓘⓛ.com/x") == ["evil.com"]
  expect hosts_of("http://b.example，谢谢") == ["b.example"]
}

table Letters | text: Str {
  latin       | "bank"
  dot         | ".a"
  accented    | "é"
  cyrillic    | "д"
  han         | "中"
  kana        | "ん"
  thai        | "กี"
  circled     | "ⓔ"
  slash       | "\u{2215}"
  emoji       | "❤\u{fe0f}"
  number      | "②x"
  escaped     | "%E4%B8%AD"
}

type Name = List<Letters> where it.size <= 6

test "the host that a link in a page leads to is listed wherever text has its URL" (name: Name) {
  url = "https://{each("", "ann@")}w{name.map(letters => letters.text).join("")}.example"
  :host(actual) = host.destination(url) else panic("it's a host")
  (media_type, before) = each(
    ("text/plain", "See "),
    ("text/plain", "请访问"),
    ("text/plain", "http://a.example/?u="),
    ("text/html", "<p>"),
    ("text/html", "<script>go('"),
  )
  after = each("", "/x", ":81", "，谢谢", "）", "＞", "...", "...and", ").")
  expect hosts_of("{before}{url}{after}", media_type).last() == actual
}

test "a whole host isn't one that a link's wording names" {
  expect notes_on("text/plain", "http://b.example谢谢 <http://b.example>") == []
  expect notes_on("text/html", "<a href=//c.example>http://b.example谢谢</a>")
    == ["names b.example, but leads to c.example"]
}

test "a link whose slashes are in brackets is listed" {
  expect hosts_of("Phishing at hxxps[://]evil[.]example/login") == ["evil.example"]
}

test "a link gives the same hosts whichever of its marks are in brackets" (dots: List<Bool>) {
  (start, hosts) = each(
    ("evil.example/a.b", "evil.example"),
    ("192.0.2.1:81", "192.0.2.1"),
    ("bank.example@evil.example", "evil.example"),
    ("a.b.example/?u=http://evil.example", "a.b.example evil.example"),
  )
  separator = each("://", "[:]//", "[://]")
  var link = ""
  for index, piece in "hxxps://{start}".replace("://", separator).split('.').list() {
    if index > 0 {
      link.add(if dots.get(index - 1) == true { "[.]" } else { "." })
    }

    link.add(piece)
  }

  expect hosts_of("See {link} now", each("text/plain", "text/html")).join(" ") == hosts
}
