import unicode { Script }

test "words that run from left to right are shown just as they were typed" {
  words = each("a flood", "café (3)", "雨", "👩\u{200d}🚀", "a\u{200e} flood")
  expect set_apart(words) == words
}

test "right-to-left words keep their joiners and marks" {
  expect set_apart("می\u{200c}روم\u{200f}!") == "\u{2068}می\u{200c}روم\u{200f}!\u{2069}"
}

test "every letter of a right-to-left script is set apart, and no Latin, Greek or Han one is" {
  leftward: List<Script> = [:hebrew, :arabic, :syriac, :thaana, :nko, :mandaic, :adlam, :phoenician]
  for code in 0..0x20000 {
    c = Char.of(code) else continue
    if not unicode.is_letter(c) { continue }
    if leftward.has(unicode.script(c)) { expect set_apart("a {c}") == "\u{2068}a {c}\u{2069}" }
    if unicode.script(c) is :latin | :greek | :han { expect set_apart("{c}") == "{c}" }
  }
}
