import ./mail { notes_on, report_on, section }

const noted: List<Text> = ["names bank.example, but leads to evil.example"]

fn for_outlook(markup: Str) -> Text { "<!--[if mso]>{markup}<![endif]-->" }

test "a misleading link in a comment for Outlook is noted and marked, and isn't shown" {
  source = `<!--[if mso]><a href="http://evil.example">bank.example</a><![endif]-->Hello`
  report = report_on("Content-Type: text/html\n\n{source}")
  expect section(report, "Part 1: text/html")
    == ["| Hello", "! Misleading link: names bank[.]example, but leads to evil[.]example"]
  expect section(report, "Outline")[0].ends_with(" [misleading links]")
}

test "a link in any other comment isn't noted" {
  source = `<!-- <a href="http://evil.example">bank.example</a> -->Hello`
  expect notes_on("text/html", each("", for_outlook("<b>")) + source) == []
}

test "a link is noted under any condition, and whatever other comments hold" {
  condition = each("if gte mso 9", "IF (mso)|(IE)", "if !mso", "if mso]><!--[if vml")
  before = each("", for_outlook("<textarea>"), for_outlook("<p a='"), "<![if !mso]>")
  source = "{before}<!--[{condition}]><a href=//evil.example>bank.example</a><![endif]-->"
  expect notes_on("text/html", source) == noted
}

test "a link is noted whichever of its pieces are in comments" (in_comment: [Bool; 4]) {
  (actual, notes) = each(("evil", noted), ("www.bank", []))
  pieces = ["<a href=//{actual}.example>", "bank", ".example", "</a>"]
  var source = ""
  for at, piece in pieces {
    source.add(if in_comment[at] { for_outlook(piece) } else { piece })
  }

  // Other readers never reach the end of a link that only Outlook ends.
  after = if in_comment[3] and not in_comment[0] { "" } else { " c.example" }
  expect notes_on("text/html", source + after) == notes
}

test "what Outlook skips or hides doesn't change its link" {
  unseen = each(
    "<!--[if !mso]><!--><a href=//c.example>x</a><!--<![endif]-->",
    "<!--[if (!mso)&(!IE)]><!-- --> x <!--<![endif]-->",
    "<![if !vml]> x <![endif]>",
    "{for_outlook("<style>.h \{ display: none }</style>")}<b class=h> x </b>",
  )
  source = "{for_outlook("<a href=//evil.example>")}bank{unseen}.example{for_outlook("</a>")}"
  expect notes_on("text/html", source) == noted
}

test "a comment doesn't change the link that other readers see" {
  markup = each("</a>", "<a href=//bank.example>", " x ")
  expect notes_on("text/html", "<a href=//evil.example>bank{for_outlook(markup)}.example") == noted
}

test "the host of a link for Outlook is listed, however it's written" {
  report = report_on("Content-Type: text/html\n\n{for_outlook("<a href=http:evil&#46;example>")}")
  expect section(report, "Hosts") == ["evil[.]example"]
}
