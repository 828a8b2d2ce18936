fn line(text: Str, kind: Kind = :plain) -> Text {
  var output = Output.new()
  output.add_line(kind, text)
  output.drain().utf8()?.strip_suffix("\n") else panic("not a line of UTF-8")
}

test "links and addresses are disabled" {
  expect line("See https://evil.example/a.php") == "See https[:]//evil[.]example/a[.]php"
  expect line("WWW.163.COM") == "WWW[.]163[.]COM"
  expect line("mailto:ann@evil.example") == "mailto[:]ann[@]evil[.]example"
  expect line("tel:+15550100 h323:gate") == "tel[:]+15550100 h323[:]gate"
  expect line("192.0.2.44:8080") == "192[.]0[.]2[.]44:8080"
  expect line(`\\files\share`) == `[\]\files\share`
  expect line("пример.рф") == "пример[.]рф"
}

test "a link that's spelled with backslashes or escapes is disabled" {
  expect line(`h323:\gate :\a`) == `h323[:]\gate [:]\a`
  expect line("evil.%65xample") == "evil[.]%65xample"
}

test "prose, amounts and times are left alone" {
  text = each(
    "Dear sir: pay $1,250.50 by 10:30. Now...",
    "He said “go.” Meet @ noon",
    "你好。再见。",
    "OK。",
    "",
  )
  expect line(text) == text
}

test "invisible characters and wide dots don't hide a link" {
  expect line("http:\u{200b}//ev\u{ad}il.\u{2060}example") == "http[:]//evil[.]example"
  expect line("evil。\u{200b}example") == "evil[.]example"
}

test "control codes and line breaks don't get through" {
  expect line("a\u{1b}[2Jb\u{9b}c\u{2028}") == "a\u{fffd}[2Jb\u{fffd}c\u{fffd}"
  expect line("a\r\nb\u{a0}c\td") == "a  b c\td"
  expect line("bill\u{202e}fdp.exe") == "billfdp[.]exe"
}

test "a line begins with its own kind's mark, whatever its text begins with" {
  expect line("End", :heading) == "== End =="
  expect line("| a", :note) == "! | a"
  expect line("! a", :quoted) == "| ! a"
  expect line("", :quoted) == "|"
  mark = each("=", "!", "|")
  expect line("{each("", "\u{200b}")}{mark} a") == "[{mark}] a"
}

test "any text becomes one printable line" (text: Text) {
  expect line(text).char_list().all(char => char == '\t' or not char.is_unsafe_to_print())
}

table Piece | text: Str {
  word      | "www"
  number    | "10"
  dot       | "."
  colon     | ":"
  slashes   | "//"
  at        | "@"
  space     | " "
  accent    | "é"
  backslash | `\`
  escape    | "%65"
}

test "brackets are all that's added, and no link is left" (pieces: List<Piece>) {
  text = pieces.map(piece => piece.text).join("")
  result = line(text)
  expect result.replace("[", "").replace("]", "") == text
  for link in [
    "://",
    ".www",
    ".é",
    "www.10",
    ".10.10",
    "@www",
    "www:www",
    "10:www",
    `:\`,
    `\\`,
    ".%",
  ] {
    expect not result.contains(link)
  }
}

test "a wide dot doesn't hide a link in another alphabet" { expect line("evil。рф") == "evil[.]рф" }

test "every dot that a browser accepts is disabled, between the letters of any alphabets" {
  letters = ["a", "é", "1", "р", "λ", "م", "א", "भ", "ա"]
  before = letters[each(0..9)]
  after = letters[each(0..9)]
  if before == "1" and after == "1" { return }  // an amount
  expect line("{before}{each(".", "。", "．", "｡")}{after}") == "{before}[.]{after}"
}
