// Punycode (RFC 3492), which spells a label of a host's name in ASCII.

const base = 36
const min_threshold = 1
const max_threshold = 26
const alphabet = "abcdefghijklmnopqrstuvwxyz0123456789"

pub fn encode(label: Str) -> Text {
  codes = label.char_list().map(char => Int(char))
  var out = ""
  for char in label.chars {
    if Int(char) < 128 { out.push_char(char) }
  }

  ascii_count = out.size
  if ascii_count > 0 { out.add("-") }
  var others = codes.filter(code => code >= 128).sorted()
  others.dedup()
  var handled = ascii_count, lowest_left = 128, delta = 0, bias = 72
  for next in others {
    delta += (next - lowest_left) * (handled + 1)
    for code in codes {
      if code < next { delta += 1 }
      if code != next { continue }
      add_number(edit out, delta, bias)
      bias = adapt(delta, handled + 1, handled == ascii_count)
      delta = 0
      handled += 1
    }

    delta += 1
    lowest_left = next + 1
  }

  out
}

fn add_number(edit out: Text, number: Int, bias: Int) {
  var rest = number, position = base
  loop {
    threshold = (position - bias).clamp(min_threshold, max_threshold)
    if rest < threshold { return out.add(alphabet[rest..rest + 1]) }
    digit = threshold + (rest - threshold) % (base - threshold)
    out.add(alphabet[digit..digit + 1])
    rest = (rest - threshold) / (base - threshold)
    position += base
  }
}

// The constants are the RFC's damp (700) and skew (38).
fn adapt(delta: Int, count: Int, is_first: Bool) -> Int {
  var scaled = delta / (if is_first { 700 } else { 2 }), bias = 0
  scaled += scaled / count
  while scaled > (base - min_threshold) * max_threshold / 2 {
    scaled /= base - min_threshold
    bias += base
  }

  bias + (base - min_threshold + 1) * scaled / (scaled + 38)
}

expect encode("münchen") == "mnchen-3ya"
expect encode("他们为什么不说中文") == "ihqwcrb4cv8a8dqg056pqjye"
expect encode("3年B組金八先生") == "3B-ww4c5e180e575a65lsy2b"
expect encode("почемужеонинеговорятпорусски") == "b1abfaaepdrnnbgefbadotcwatmq2g4l"
