// Every character that Unicode says is drawn as nothing, such as a soft hyphen or a direction mark.
fn invisibles() -> List<Char> {
  var found = List<Char>()
  for code in 0..0xf0000 {
    if Char.of(code) is some(c) and unicode.is_default_ignorable(c) { found.push(c) }
  }

  found
}

test "nothing invisible makes a meaning, or sets one apart, wherever it's put in the words" {
  set_time_limit(2m)
  journey = Meaning { words: "a journey", counsel: :bold }
  for c in invisibles() {
    for typed in [
      "{c}a journey",
      "a{c} journey",
      "a {c} journey",
      "a jour{c}ney",
      "a journey {c}",
    ] {
      expect coin(typed, :bold, [journey]) == journey
      expect Meaning { words: typed, counsel: :wary }.differs_only_in_counsel(journey)
    }

    expect coin("{c} {c}", :bold, []) is none
  }
}

test "an emoji is the same whether or not it asks for color" {
  star = Meaning { words: "⭐", counsel: :bold }
  expect coin("⭐\u{fe0f}", :bold, [star]) == star
}

test "words that look different stay different, and are kept as they were typed" {
  (used, typed) = each(
    ("now here", "nowhere"),
    ("resume", "résumé"),
    ("👩🚀", "👩\u{200d}🚀"),
    // The flags of Scotland and Wales differ only in characters that are invisible by themselves.
    (
      "🏴\u{e0067}\u{e0062}\u{e0073}\u{e0063}\u{e0074}\u{e007f}",
      "🏴\u{e0067}\u{e0062}\u{e0077}\u{e006c}\u{e0073}\u{e007f}",
    ),
    ("rain", "می\u{200c}روم"),
  )
  expect coin(typed, :bold, [Meaning { words: used, counsel: :bold }])?.words == typed
}
