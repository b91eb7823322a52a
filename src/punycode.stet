// The ASCII spelling of one label of a domain, as RFC 3492 defines it.

const digits = "abcdefghijklmnopqrstuvwxyz0123456789"

// As in "xn--mller-kva" for "müller". The label has to be in lower case already.
pub fn ascii_label(label: Str) -> Text {
  var codes = List<Int>(), spelled = ""
  for c in label.chars {
    codes.push(Int(c))
    if Int(c) < 128 { spelled.push_char(c) }
  }

  ascii_count = spelled.size
  if ascii_count == codes.size { return spelled }
  if ascii_count > 0 { spelled.push('-') }

  // Each other character is written as its distance from the last, in order of code and then place.
  var done: Int = ascii_count, next_code = 128, distance = 0, bias = 72
  for code in codes.sorted() {
    if code < next_code { continue }
    distance += (code - next_code) * (done + 1)
    for other in codes {
      if other < code { distance += 1 }
      if other != code { continue }
      spelled.add(number(distance, bias))
      bias = next_bias(distance / if done == ascii_count { 700 } else { 2 }, done + 1)
      distance = 0
      done += 1
    }

    distance += 1
    next_code = code + 1
  }

  "xn--{spelled}"
}

fn number(value: Int, bias: Int) -> Text {
  var written = "", rest = value
  loop {
    threshold = (36 * (written.size + 1) - bias).clamp(1, 26)
    if rest < threshold { break }
    written.push(digits[threshold + (rest - threshold) % (36 - threshold)])
    rest = (rest - threshold) / (36 - threshold)
  }

  written.push(digits[rest])
  written
}

fn next_bias(damped: Int, count: Int) -> Int {
  var rest = damped + damped / count, bias = 0
  while rest > 455 {
    rest /= 35
    bias += 36
  }

  bias + 36 * rest / (rest + 38)
}
