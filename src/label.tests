import ./mail { forwarded, multipart, outline_of, report_on, section }

test "a message whose lines end in CR doesn't spill its attachment into its subject" {
  message = "Subject: Bill\r\n{multipart("b", ["Content-Type: application/pdf\r\n\r\nSECRET"])}"
  report = report_on(message.replace("\r\n", "\r"))
  expect not report.contains("SECRET")
  expect report.contains("Subject: Bill\n! Withheld (unclear header)")
}

test "a file with no blank line before it doesn't spill into its name" {
  expect outline_of("Content-Type: text/csv; name=a\nSECRET\nTotal: 1\n\nrest")
    == ["1 text/csv \"a\", 4 bytes [withheld: attachment]"]
}
