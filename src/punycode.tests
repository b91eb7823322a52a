import smtp

expect ascii_label("example") == "example"
expect ascii_label("i❤") == "xn--i-7iq"
expect ascii_label("😀") == "xn--e28h"

const letters = ["a", "z", "7", "ü", "é", "ß", "ж", "海", "한", "𠀀"]

type Letter = Int where 0 <= it < 10

test "a label that mail converts is spelled just as mail spells it" (picked: List<Letter>) {
  label = "a" + picked[..min(picked.size, 12)].map(index => letters[index]).join("")
  sample = smtp.Address.parse_international("a@{label}.com") else panic("it's an address")
  expect sample.with_ascii_domain().as_str() == "a@{ascii_label(label)}.com"
}
