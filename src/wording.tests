import unicode

test "no invisible character changes a text's key, wherever it is" {
  text = "Add 2 (x)."
  for code in 0..=0x10ffff {
    c = Char.of(u32(code)) else continue
    if not unicode.is_default_ignorable(c) { continue }
    for at in 0..=text.size { expect key("{text[..at]}{c}{text[at..]}") == key(text) }
    expect tidy("{c} {c}") == ""
  }
}

test "no visible character is dropped" {
  for code in 0..0x3000 {
    c = Char.of(u32(code)) else continue
    if unicode.is_default_ignorable(c) or not unicode.is_printable(c) { continue }
    expect tidy("x{c}y") == "x{c}y" and key("x{c}y") != key("xy")
  }
}

test "the invisible characters that shape letters are still printed" {
  word = each("می\u{200c}خواند", "क्\u{200d}ष", "葛\u{e0100}")
  expect tidy(word) == word
}
