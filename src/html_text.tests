import ./mail { link_note, report_on, section }

test "markup becomes lines of text" {
  source =
    "<!DOCTYPE html><style>p \{}</style><div><p>Dear\n <b>s</b>ir,<p>Pay&nbsp;&lt;now&gt;<br>"
      + "<table><tr><td>a<td>b</table><pre>x  y\nz</pre><script>hidden()</script></div>"
  expect render(source).text == "Dear sir,\n\nPay\u{a0}<now>\na b\n\nx  y\nz\n\n"
}

test "a link's target follows its wording, even if the link is never closed" {
  expect render(
    "<a href='ht\ntp://a&#46;example'>Pay</a>! <a href=/b><img alt=Logo><a href=/c>Go"
  ).text == "Pay <http://a.example>! [image: Logo] </b>Go </c>"
  expect render("<form action=//a.example>PIN</form>").text == "[form] <//a.example>PIN\n"
}

test "hosts are found in markup that shows nothing" {
  source = each(
    "<img src=//evil.example/pixel>",
    "<a href='http:evil.example'></a>",
    "<p style=\"background: url('http://evil.example/a')\">",
    "<meta http-equiv=refresh content='0; url=http://evil.example'>",
    "<script>go('https://evil.example')</script>",
    "<!--[if mso]><v:rect href='http://evil.example'><![endif]-->",
  )
  noise = "<!DOCTYPE html PUBLIC 'http://www.w3.org/a.dtd'><html xmlns:o='http://o.example'>"
  expect render(noise + source).hosts.keys() == ["evil.example"]
}

test "a frame's, an area's and a base's targets are written out, if they have any" {
  (name, attribute) = each(("iframe", "src"), ("frame", "src"), ("area", "href"), ("base", "href"))
  expect render("<{name} {attribute}=//a.example>").text == "[{name}] <//a.example>"
  expect render("<{name}>").text == ""
}

test "a file in a data URL is withheld" {
  file = "DA\tTA:text/html,SECRET http://secret.example"
  page = render("<a href=' {file}'>Bill</a><img src='{file}'><iframe src='{file}'></iframe>")
  expect page.text == "Bill <embedded file withheld> [iframe] <embedded file withheld>"
  expect page.hosts.is_empty()
}

test "a background's host is listed even if it has no scheme" {
  expect render("<body background=//evil.example/a>").hosts.keys() == ["evil.example"]
}

test "a URL's host is listed wherever markup has it, and however the URL starts" {
  (before, after) = each(
    ("<video poster='", "'>"),
    ("<button formaction='", "'>"),
    ("<svg><a xlink:href='", "'>"),
    ("<img srcset='a.png 1x, ", " 2x'>"),
    ("<p style='background: url( ", ")'>"),
    ("<meta http-equiv=refresh content='0;url=", "'>"),
    ("<style>@import \"", "\"</style>"),
    ("<script>a = b //not.example\ngo('", "')</script>"),
    ("<!--[if mso]><v:rect href=", "><![endif]-->"),
  )
  url = "{each("https://", "//", `https:\/\/`)}evil.example/a//not.example"
  expect render("{before}{url}{after}").hosts.keys() == ["evil.example"]
}

test "every element that a browser sets apart keeps its words apart" {
  name = each("address", "aside", "caption", "figure", "legend", "main", "nav", "summary")
  expect render("a.example<{name}>b.example</{name}>c").text == "a.example b.example c"
}

test "an SVG style or script that closes itself doesn't hide the text after it" {
  expect render("<svg><{each("style", "script")}/>bank.example").text == "bank.example"
  expect render("<{each("style", "script")}/>code").text == ""
}

test "text inside a link of each kind is the wording of all three" {
  source =
    "<v:rect href=//c.example><button formaction=//b.example><a href=//a.example>bank.example"
  report = report_on("Content-Type: text/html\n\n{source}")
  expect section(report, "Part 1: text/html") == [
    "| bank[.]example <//a[.]example>",
    link_note("bank.example", "a.example"),
    link_note("bank.example", "b.example"),
    link_note("bank.example", "c.example"),
  ]
  expect section(report, "Hosts") == ["bank[.]example", "a[.]example", "c[.]example", "b[.]example"]
}
