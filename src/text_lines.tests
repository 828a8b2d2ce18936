import ./mail { LineEnd }

test "each kind of line end ends one line" {
  text = "Pay{each(LineEnd.all).text}now"
  expect line_end(text, 0) == 3 and text[next_line_start(text, 3)..] == "now"
  expect count_lines(text) == 2
}

test "only a URL's Base64 may have escapes, and no Base64 is empty or ruled" {
  expect is_base64("QQ+/==") and is_url_base64("QQ+/==")
  expect not is_base64("QQ%2B") and is_url_base64("QQ%2B")
  line = each("", "===", "Pay now")
  expect not is_base64(line) and not is_url_base64(line)
}

test "only a message's field may have an odd name, and a URL is no field" {
  expect allowed_field_name("X-Odd : 1") == "X-Odd" and is_usual_field("X-Odd : 1")
  expect allowed_field_name("X.Odd: 1") == "X.Odd" and not is_usual_field("X.Odd: 1")
  line = each("http://a.example", ": 1", ">To: a", "Pay now: 1")
  expect allowed_field_name(line) is none and not is_usual_field(line)
}
