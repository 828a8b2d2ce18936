import ./mail { link_note, noted, notes_on, report_on, section }

test "a misleading submit button is noted and marked, and its label is shown" {
  (source, shown) = each(
    (
      `<form action="http://evil.example"><button>bank.example</button></form>`,
      "| [form] <http[:]//evil[.]example> bank[.]example",
    ),
    (
      `<form action="http://bank.example"><input type=submit formaction="http://evil.example" `
        + `value="Log in at bank.example"></form>`,
      "| [form] <http[:]//bank[.]example> Log in at bank[.]example",
    ),
  )
  report = report_on("Content-Type: text/html\n\n{source}")
  expect section(report, "Part 1: text/html") == [shown, link_note("bank.example", "evil.example")]
  expect section(report, "Outline")[0].ends_with(" [misleading links]")
}

test "every kind of submit button leads to its formaction, or else to its form's action" {
  (start, end) = each(
    ("<button", ">bank.example</button>"),
    ("<button type=other", "><img alt=bank.example></button>"),
    ("<input type=SUBMIT", " value=bank.example>"),
    ("<input type=image", " alt=bank.example>"),
  )
  (actual, other, notes) = each(("evil", "bank", noted), ("www.bank", "evil", []))
  good = "//{actual}.example"
  form = "<form action=//{other}.example>"
  (before, attribute, after) = each(
    ("<form action={good}>", "", "</form>"),
    ("{form}</form><div><form action={good}></div>", "", ""),
    ("<form action={good}>{form}", "", ""),
    ("<base href={good}><form action=/a>", "", ""),
    (form, "formaction={good}", ""),
    ("", "formaction={good}", ""),
    ("<form id=f action={good}></form>{form}", "form=f", ""),
    (form, "form=f", "</form><form id=f action={good}></form><form id=f action=//c.example>"),
  )
  expect notes_on("text/html", "{before}{start} {attribute}{end} c.example{after}") == notes
}

test "a button that's honest, or that submits nothing, isn't noted" {
  form = "<form action=//evil.example>"
  source = each(
    `<form action="http://www.bank.example"><button>bank.example</button></form>`,
    "<button>bank.example</button>",
    "<form><input type=submit value=bank.example></form>",
    "{form}</form><button>bank.example</button>",
    "{form}<button form=missing>bank.example</button>",
    "{form}<button type=Button>bank.example</button><button type=reset>bank.example</button>",
    "{form}<input value=bank.example><input type=hidden value=bank.example>",
    "{form}<button>Go<button type=button>bank.example",
  )
  expect notes_on("text/html", source) == []
}

test "each of a form's buttons is checked, and their labels don't run together" {
  buttons = "<button>a.example</button><input type=submit value=b.example><button>c.example"
  expect notes_on("text/html", "<form action=//evil.example>{buttons}")
    == ["names a.example and b.example and c.example, but leads to evil.example"]
}

test "neither a button nor a link takes the wording of the other" {
  source = each(
    "<a href=//evil.example><button formaction=//bank.example>bank.example</button></a>",
    "<a href=//evil.example><input type=submit value=bank.example></a>",
    "<a href=//evil.example>bank<input type=image alt=x>.example</a>",
    "<button formaction=//evil.example><a href=//bank.example>bank.example</a></button>",
    "<button formaction=//evil.example><table><td></button>bank.example",
  )
  expect notes_on("text/html", source) == noted
}

test "only a submit input's label is shown, and the host that it leads to is listed" {
  source = "Go<input type=submit formaction=http:evil.example value=Pay><input value=x>now"
  report = report_on("Content-Type: text/html\n\n{source}")
  expect section(report, "Part 1: text/html") == ["| Go Pay now"]
  expect section(report, "Hosts") == ["evil[.]example"]
}
