import ./mail { report_on, section }
import ./mentions { named_in }

test "an IPv6 address is listed with a port after it, or a name before it" {
  report = report_on(
    "Received: from a.example ([2001:db8::1]:52314 helo=a.example)\n\n"
      + "client-ip=2001:db8::2; unknown[2001:db8::3] std::vector at 10:30:15"
  )
  expect section(report, "Hosts")
    == ["a[.]example", "2001[:]db8::1", "2001[:]db8::2", "2001[:]db8::3"]
}

// `*` stands for an address.
table Setting  | text: Str {
  alone        | "*"
  port         | "([*]:52314"
  bare_port    | "*:52314: "
  dotted_label | "smtp.remote-ip=*;"
  named        | "unknown[*]"
  host_named   | "b.example[*]:25"
  labeled      | "ip6:*/32 "
  logged       | "rip=*,helo=c.example"
  query        | "*#53:"
  sentence     | "地址*，"
}

test "an IPv6 address is listed wherever an IPv4 one is" (settings: List<Setting>, low: u16) {
  written = each(
    "2001:db8::{Int(low).hex(1)}",
    "2001:0DB8:85A3:0:0:0:{Int(low).hex(4)}:1",
    "fdab:beef::cafe",
    "fe80::{Int(low).hex(1)}:abcd",
  )
  address = host.canonical("[{written}]") else panic("it's an address")
  line = settings.map(setting => setting.text).join(each(" ", ","))
  expect named_in(line.replace("*", written))
    == named_in(line.replace("*", "192.0.2.1")).map(name => name.replace("192.0.2.1", address))
}

test "code, times and fingerprints aren't addresses, wherever they are" (setting: Setting) {
  text = each(
    "std::vector",
    "Feed::add(item)",
    "ns::cafe::b1",
    "Face::b64encode",
    "10:30:15",
    "2027:10:30:15",
    "id=00:1a:2b:3c:4d:5e:6f:70 ",
    "1a2b:".repeat(15) + "1a2b",
    "xs[1::2];",
  )
  expect named_in(setting.text.replace("*", text)) == named_in(setting.text.replace("*", "x"))
}

test "an address with a short first group is listed where it can't be code" {
  expect named_in("[::1]:25 ip=64:ff9b::1 xs[::2] 64:ff9b::2 [::ffff:192.0.2.1]:25")
    == ["::1", "64:ff9b::1", "192.0.2.1"]
}

test "an address that could be code is listed only as a whole word, or after an equals sign" {
  expect section(report_on("\ndead::beef x=face::feed ip=::1 ::2"), "Hosts")
    == ["dead[:]:beef", "::1"]
}
