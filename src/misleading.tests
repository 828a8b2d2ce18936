import ./mail { noted, notes_on, outline_of, report_on, section }

test "a link whose wording names a different host is noted" {
  source = each(
    "<a href=http://evil.example>https://bank.example/login</a>",
    "<a href=http://bank.example@evil.example>Log in at Bank.EXAMPLE.",
    "<a href=http://evil.example><b>ba</b>n&#8203;k&#46;example</a>",
    "<a href=http://evil.example>bank<i style='display: none'> <i>x</i> </i>.example</a>",
    "<a href=http://evil.example>evil.example or bank.example</a>",
    "<a href=http://evil.example><img alt=bank.example></a>",
    "<a href=http://evil.example><div>bank.example</div>now</a>",
    "<a href=mailto:a@evil.example>help@bank.example</a>",
    "<a href=/login>bank.example</a><base href=http://evil.example><base href=http://bank.example>",
    "<svg><a xlink:href=http://evil.example><text>bank.example</text></a></svg>",
    "<area href=http://evil.example alt=bank.example>",
  )
  expect notes_on("text/html", source) == noted
}

test "a tag inside a table doesn't end the link around that table" {
  cell = each(
    "</a>bank.example</table>",
    "<a name=top></a>bank.example</table>",
    "<a href=//c.example>c.example</a> bank.example</table>",
    "<a href=//c.example>c.example</table>bank.example",
    "<table></table></a>bank.example</table>",
  )
  expect notes_on("text/html", "<a href=//evil.example><table><tr><td>{cell}</a> other.example")
    == noted
  expect notes_on("text/html", "<a href=//evil.example>bank.example<table><td><a href=/b>") == noted
}

test "a host that only resembles the named one is different" {
  actual = each("bank.example.evil.example", "mybank.example", "sites.bank.example", "192.0.2.1")
  expect notes_on("text/html", "<a href=//{actual}>bank.example</a>")
    == ["names bank.example, but leads to {actual}"]
  expect notes_on("text/html", "<a href=//p\u{430}ypal.com>paypal.com</a>")
    == ["names paypal.com, but leads to xn--pypal-4ve.com"]
}

test "a link that names a host and leads to none is noted" {
  expect notes_on("text/html", "<a href='javascript:go()'>bank.example</a>")
    == ["names bank.example, but leads to no host"]
}

test "an honest link isn't noted" {
  source = each(
    "<a href=https://www.bank.example:443/a>BANK.example</a> or other.example",
    "<a href=https://bank.example>www.bank.example/a.b</a>",
    "<a href=www.bank.example>www.bank.example</a>",
    "<a href=http://xn--mnchen-3ya.de>münchen.de</a>",
    "<a href=http://a.example/?u=http://b.example>http://a.example/?u=http://b.example</a>",
    "<a href=http://a.example>Download bill.pdf</a>",
    "<a name=top>bank.example</a>",
  )
  expect notes_on("text/html", source) == []
}

test "links that were flattened to plain text are checked too, and grouped by their target" {
  body = "a.example<http://evil.example> b.example <http://evil.example/b>\n"
    + "c.example <http://c.example> bank.example <ann@d.example> 1 < 2"
  expect notes_on("text/plain", body)
    == ["names a.example and b.example, but leads to evil.example"]
}

test "the outline marks a part that has a misleading link" {
  expect outline_of("\na.example <http://b.example>")
    == ["1 text/plain, 28 bytes [misleading links]"]
}

test "text of size zero can't break up the name in a link's wording" {
  source = "<a href=//evil.example>bank<span style=font-size:0> x </span>.example</a>"
  expect notes_on("text/html", source) == noted
}

// Markup that leaves no mark on the screen.
table Unseen | markup: Str {
  no_display | "<b style=display:none> x </b>"
  tiny       | "<b style='FONT-SIZE: .5px !important'> x </b>"
  clear      | "<b style=opacity:0> </b>"
  moved      | "<b style=position:absolute;left:-999px> x </b>"
  by_class   | "<b class='c h'> x </b>"
  by_id      | "<b id=z> x </b>"
  line_break | "<br hidden>"
  picture    | "<img src=a width=0 alt=x>"
  title      | "<title> x </title>"
  template   | "<template> x </template>"
  area       | "<area href=a>"
  not_block  | "<div style=display:inline></div>"
  stray_end  | "</div>"
  stray_cell | "<td>"
}

test "a link is noted whatever unseen markup is in its wording" (insertions: List<(u8, Unseen)>) {
  var pieces = "bank.example".char_list().map(char => "{char}")
  for (at, unseen) in insertions { pieces[Int(at) % pieces.size].add(unseen.markup) }
  (start, end) = each(
    ("<a href=//evil.example>", "</a>"),
    ("<button formaction=//evil.example>", "</button>"),
    ("<v:rect href=//evil.example>", "</v:rect>"),
  )
  link = start + pieces.join("") + end
  sheet =
    "<style>/* } */ @media screen \{ p, a b.h \{ display: none } } #z \{ font-size: 0 }</style>"
  [note] = notes_on("text/html", each(sheet + link, link + sheet)) else panic("not one note")
  expect note.replace(",", "").words().has("bank.example")
}

test "markup that can be seen doesn't make an honest link misleading" {
  wording = each(
    "<div>bank.example</div><div>Sign in</div>",
    "<table><td>bank.example<td>now</table>",
    "b<b class=c style='font-size: 1em; width: auto; opacity: 1'>an</b>k.example",
  )
  sheet = "<style>.c \{ color: red } .h \{ display: none }</style>"
  expect notes_on("text/html", "{sheet}<a href=//bank.example>{wording}</a>") == []
}

test "a link in a cell ends with that cell" {
  source = "<a href=//evil.example><table><td><a href=//bank.example>Go<td>bank.example</table></a>"
  expect notes_on("text/html", source) == noted
}

test "every element that HTML's parser treats as a link's scope keeps the link around it open" {
  (open, close) = each(
    ("<table><td>", "</td><td>"),
    ("<table><th>", "<tr><td>"),
    ("<table><caption>", "</caption><td>"),
    ("<object>", "</object>"),
    ("<marquee>", "</marquee>"),
    ("<applet>", "</applet>"),
    ("<template>", "</template>"),
  )
  inside = each("</a>", "<a href=//bank.example>", "<a href=//bank.example></a></a>")
  expect notes_on("text/html", "<a href=//evil.example>{open}{inside}{close}bank.example</a>")
    == noted
}

test "a name in a relative link's path isn't where it leads" {
  expect notes_on("text/html", "<a href='#bank.example' onclick=go()>bank.example</a>")
    == ["names bank.example, but leads to no host"]
  expect notes_on(
    "text/html",
    "<base href=http://evil.example><a href=http:bank.example>bank.example",
  ) == noted
}

test "a link is resolved against its base as the URL standard has it" {
  base_scheme = each("http:", "HTTPS:")
  scheme = each("", "http:", "https:")
  start = each("", "/", `\`, "//", `/\`, "///")
  has_own_host = start.size >= 2 or (scheme != "" and scheme != base_scheme.lower_ascii())
  link = "<a href='{scheme}{start}bank.example'>bank.example</a>"
  expect notes_on("text/html", "<base href={base_scheme}//evil.example>{link}").is_empty()
    == has_own_host
}

test "with no base, only the start of a relative link can be taken for a host" {
  start = each("/", "./", "#", "?", "go?to=", "a/", `a\`, "/go?to=http://")
  expect notes_on("text/html", "<a href='{start}bank.example'>bank.example</a>")
    == ["names bank.example, but leads to no host"]
}

test "a name in capitals or with a lookalike dot is still a name" {
  expect notes_on(
    "text/html",
    "<a href=//evil.example>{each("Bank.Co.Uk", "bank\u{2024}co\u{2024}uk")}",
  ) == ["names bank.co.uk, but leads to evil.example"]
}

type Form = small | capital | wide | ornate

test "a link is noted however its name's characters are written" (forms: List<Form>) {
  (name, path) = each(("bank.de", ""), ("tax.gov", ""), ("a.b.info", ""), ("bank.example", "/a"))
  var wording = ""
  for at, char in name.char_list() {
    code = match forms.get(at) else :small {
      :small => Int(char)
      :capital => if char == '.' { Int(char) } else { Int(char) - 32 }
      :wide => Int(char) + 0xfee0
      :ornate => if char == '.' { 0xfe52 } else { Int(char) - 97 + 0x24d0 }
    }

    wording.push_char(Char.of(u32(code)) else panic("not a character"))
  }

  expect notes_on("text/html", "<a href=//evil.example>Mr.Smith at {wording}{path}.</a>")
    == ["names {name}, but leads to evil.example"]
}

test "a sign after a name isn't part of it, and a gap that may not show doesn't split it" {
  wording = each(
    "bank.example™",
    "bank.example²",
    "bank\u{200a}.example",
    "<svg><text>bank</text><text x=30>.example</text></svg>",
  )
  expect notes_on("text/html", "<a href=//bank.example>{wording}</a>") == []
  expect notes_on("text/html", "<a href=//evil.example>{wording}</a>") == noted
}

test "a URL whose user name looks like a host names that host, which isn't listed" {
  url = "https://bank.example@evil.example"
  (media_type, body) =
    each(("text/html", "<a href=\"{url}\">{url}</a>"), ("text/plain", "{url} <{url}>"))
  expect notes_on(media_type, body) == noted
  report = report_on("Content-Type: {media_type}\n\n{body}")
  expect section(report, "Outline")[0].ends_with(" [misleading links]")
  expect section(report, "Hosts") == ["evil[.]example"]
}

test "a host in a user name counts whatever else that name has" {
  before = each("", "ann:", "ann@", "ann.lee%40")
  after = each("", ":443", ":pass", "@x", "%2Flogin.now", "&id=1")
  url = "{each("https://", "(FTP://")}{before}Bank.Example{after}@evil.example{each("", "/a@b.cd")}"
  expect notes_on("text/html", "<a href=//evil.example>Go to {url}</a>") == noted
}

test "a mailbox's name, or a user name that's no other host, doesn't make a link misleading" {
  expect notes_on(
    "text/html",
    `<a href="mailto:john.smith@bank.example">john.smith@bank.example</a>`,
  ) == []
  wording = each(
    "mailto:john.smith@bank.example",
    "mailto://john.smith@bank.example",
    "https://bank.example/john.smith@bank.example",
    "https://bank.example?to=john.smith@bank.example",
    "https://john:pass@bank.example",
    "https://www.bank.example@bank.example",
  )
  expect notes_on("text/html", "<a href=//bank.example>{wording}</a>") == []
}

test "a name at the end of a long wording is noted" {
  source =
    `<a href="http://evil.example">To keep your account open please log in at bank.example</a>`
  expect notes_on("text/html", source) == noted
}

// Pieces of a wording that name no host but the link's own.
table Filler | text: Str {
  word       | "please "
  sentence   | "Log in now. "
  file       | "bill.pdf, "
  own_host   | "evil.example,"
  own_url    | "https://evil.example/a "
  markup     | "<b>now</b><br>"
}

test "a name is noted wherever it is in a wording of any length" (fillers: List<Filler>) {
  start = each("<a href=//evil.example>", "<button formaction=//evil.example>")
  (before, after) = each((0, 0), (300, 0), (0, 300), (300, 300))
  name = each("bank.example", "bank<b hidden> </b>.example")
  mix = fillers.map(filler => filler.text).join("")
  wording = "{"Dear sir ".repeat(before)}{mix}{name} {mix}{"thank you ".repeat(after)}"
  expect notes_on("text/html", start + wording) == noted
}

test "every name is noted, however many a wording has" {
  names = List.filled_by(each(2, 300), number => "h{number}.example")
  expect notes_on("text/html", "<a href=//evil.example>{names.join(each(" ", ",", "<br>"))}")
    == ["names {names.join(" and ")}, but leads to evil.example"]
}

test "every link is noted, however many a line or a page has" {
  (media_type, link) = each(
    ("text/plain", "bank.example <http://*> "),
    ("text/html", "<a href=//*>bank.example</a>"),
    ("text/html", "<form action=//*><button>bank.example</button></form>"),
    ("text/html", "<!--[if mso]><v:rect href=//*>bank.example</v:rect><![endif]-->"),
  )
  targets = List.filled_by(300, number => "h{number}.example")
  expect notes_on(media_type, targets.map(target => link.replace("*", target)).join(""))
    == targets.map(target => "names bank.example, but leads to {target}")
}
