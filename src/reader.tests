import ./mail { link_note, noted, notes_on, report_on, section }

fn for_outlook(markup: Str) -> Text { "<!--[if mso]>{markup}<![endif]-->" }

test "a misleading link in a comment for Outlook is noted and marked, and isn't shown" {
  source = each(
    `<!--[if mso]><a href="http://evil.example">bank.example</a><![endif]-->Hello`,
    `<!--[if gte mso 9]><v:roundrect href="http://evil.example"><center>bank.example</center>`
      + "</v:roundrect><![endif]-->Hello",
  )
  report = report_on("Content-Type: text/html\n\n{source}")
  expect section(report, "Part 1: text/html")
    == ["| Hello", link_note("bank.example", "evil.example")]
  expect section(report, "Outline")[0].ends_with(" [misleading links]")
}

test "a link in any other comment isn't noted" {
  source = `<!-- <a href="http://evil.example">bank.example</a> -->Hello`
  expect notes_on("text/html", each("", for_outlook("<b>")) + source) == []
}

test "a link is noted under any condition, and whatever other comments hold" {
  condition = each("if gte mso 9", "IF (mso)|(IE)", "if !mso", "if mso]><!--[if vml")
  before = each("", for_outlook("<textarea>"), for_outlook("<p a='"), "<![if !mso]>")
  source = "{before}<!--[{condition}]><a href=//evil.example>bank.example</a><![endif]-->"
  expect notes_on("text/html", source) == noted
}

test "a link is noted whichever of its pieces are in comments" (in_comment: [Bool; 4]) {
  (actual, notes) = each(("evil", noted), ("www.bank", []))
  name = each("a", "v:rect")
  pieces = ["<{name} href=//{actual}.example>", "bank", ".example", "</{name}>"]
  var source = ""
  for at, piece in pieces {
    source.add(if in_comment[at] { for_outlook(piece) } else { piece })
  }

  // Other readers never reach the end of a link that only Outlook ends.
  after = if in_comment[3] and not in_comment[0] { "" } else { " c.example" }
  expect notes_on("text/html", source + after) == notes
}

test "what Outlook skips or hides doesn't change its link" {
  unseen = each(
    "<!--[if !mso]><!--><a href=//c.example>x</a><!--<![endif]-->",
    "<!--[if (!mso)&(!IE)]><!-- --> x <!--<![endif]-->",
    "<![if !vml]> x <![endif]>",
    "{for_outlook("<style>.h \{ display: none }</style>")}<b class=h> x </b>",
  )
  source = "{for_outlook("<a href=//evil.example>")}bank{unseen}.example{for_outlook("</a>")}"
  expect notes_on("text/html", source) == noted
}

test "a comment doesn't change the link that other readers see" {
  markup = each("</a>", "<a href=//bank.example>", " x ")
  expect notes_on("text/html", "<a href=//evil.example>bank{for_outlook(markup)}.example") == noted
}

test "the host of a link for Outlook is listed, however it's written" {
  report = report_on("Content-Type: text/html\n\n{for_outlook("<a href=http:evil&#46;example>")}")
  expect section(report, "Hosts") == ["evil[.]example"]
}

test "a shape's link lasts until its own end, whatever is inside it" {
  inside = each(
    "<w:anchorlock/><v:fill color=red><v:textbox>bank.example</v:textbox>",
    "<a href=//bank.example>bank.example</a>",
    "<v:rect></v:rect><v:rect/>bank.example",
    "<v:rect href=//c.example>c.example</v:rect>bank.example",
    "<v:oval href=//c.example>c.example</v:oval><v:oval href=//c.example />bank.example",
    "<table><td></v:rect>bank.example</table>",
    "bank<b hidden> x </b>.example",
  )
  source = for_outlook("<v:rect href=//evil.example>{inside}</v:rect> d.example")
  expect notes_on("text/html", source) == noted
}

test "a shape with no target isn't a link, and doesn't end one" {
  shape = "<v:rect>bank.example</v:rect>"
  expect notes_on("text/html", for_outlook(shape)) == []
  expect notes_on("text/html", for_outlook("<a href=//evil.example>{shape}</a>")) == noted
}
