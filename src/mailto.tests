import ./mail { hosts_of, notes_on }

test "the host of a copy's recipient is listed, but the link doesn't lead there" {
  page = `<a href="mailto:help@bank.example?cc=x@evil.example">help@bank.example</a>`
  expect hosts_of(page, "text/html") == ["bank.example", "evil.example"]
  expect notes_on("text/html", page) == []
}

// `*` stands for a host.
table MailField | text: Str               | has_recipient: Bool {
  copy_to       | "cc=x@*"                | true
  blind         | "BCC=ann.lee%40*"       | true
  direct        | "to=x@*"                | true
  second        | "cc=x@bank.example,y@*" | true
  named         | "cc=Ann%20%3Cx@*%3E"    | true
  subject       | "subject=x@*"           | false
  body          | "body=cc%3Dx@*"         | false
}

test "each recipient of a mailto: link is listed, and no other address" (fields: List<MailField>) {
  var query = "subject=Hi", hosts: List<Text> = ["bank.example"]
  for index, field in fields {
    query.add("&{field.text.replace("*", "h{index}.example")}")
    if field.has_recipient { hosts.push("h{index}.example") }
  }

  link = "{each("mailto", "MAILTO")}:help@bank.example?{query}"
  (media_type, body) = each(
    ("text/plain", "help@bank.example <{link}>"),
    ("text/plain", "<a href=\"{link.replace("&", "&amp;")}\">"),
    ("text/html", "<a href='{link}'>help@bank.example</a>"),
    ("text/html", "<!--[if mso]><v:rect href='{link.replace("Hi", "Hi Ann")}'><![endif]-->"),
    ("text/html", "<form><button formaction='{link}'>help@bank.example</button>"),
  )
  expect hosts_of(body, media_type) == hosts
  expect notes_on(media_type, body) == []
}

test "a mailto: link leads to its first recipient, and lists them all" {
  page = `<a href="mailto:a@one.example,b@two.example">two.example</a>`
  expect notes_on("text/html", page) == ["names two.example, but leads to one.example"]
  expect hosts_of(page, "text/html") == ["two.example", "one.example"]
}
