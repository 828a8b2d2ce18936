import ./mail { report_on, section }

test "a wrapped URL is withheld up to its closing quote" {
  text = "<img src=\"data:image/png;base64,U0VDUkVU\nU0VDUkVU\nU0VDUkVU\"> see evil.example\nThanks"
  report = report_on("Content-Type: text/plain\n\n{text}")
  expect section(report, "Part 1: text/plain") == [
    "| <img src=\"data[:]image/png;base64,(embedded file withheld)",
    "! Withheld (pasted file or encoded data): 2 lines",
    "| \"> see evil[.]example",
    "| Thanks",
  ]
  expect section(report, "Outline")[0].ends_with(" [pasted data withheld]")
  expect section(report, "Hosts") == ["evil[.]example"]
}

test "a wrapped URL that nothing opened is withheld while its lines are Base64" {
  report =
    report_on("Content-Type: text/plain\n\ndata:image/png;base64,U0VDUkVU\nU0VDUkVU\nThank you")
  expect section(report, "Part 1: text/plain") == [
    "| data[:]image/png;base64,(embedded file withheld)",
    "! Withheld (pasted file or encoded data): 1 line",
    "| Thank you",
  ]
  expect section(report, "Outline")[0].ends_with(" [pasted data withheld]")
}
