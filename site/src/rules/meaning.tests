import ./edition { latest_edition }

// Every character that Unicode says is drawn as nothing, such as a soft hyphen or a direction mark.
fn invisibles() -> List<Char> {
  var found = List<Char>()
  for code in 0..0xf0000 {
    if Char.of(code) is some(c) and unicode.is_default_ignorable(c) { found.push(c) }
  }

  found
}

test "nothing invisible makes a meaning, or sets one apart, wherever it's put in the words" {
  set_time_limit(2m)
  journey = Meaning { words: "a journey", counsel: :bold }
  for c in invisibles() {
    for typed in [
      "{c}a journey",
      "a{c} journey",
      "a {c} journey",
      "a jour{c}ney",
      "a journey {c}",
    ] {
      expect coin(typed, :bold, [journey]) == journey
      expect Meaning { words: typed, counsel: :wary }.differs_only_in_counsel(
        journey, latest_edition,
      )
    }

    expect coin("{c} {c}", :bold, []) is none
  }
}

test "an emoji is the same whether or not it asks for color" {
  star = Meaning { words: "⭐", counsel: :bold }
  expect coin("⭐\u{fe0f}", :bold, [star]) == star
}

test "words that look different stay different, and are kept as they were typed" {
  (used, typed) = each(
    ("now here", "nowhere"),
    ("resume", "résumé"),
    ("👩🚀", "👩\u{200d}🚀"),
    // The flags of Scotland and Wales differ only in characters that are invisible by themselves.
    (
      "🏴\u{e0067}\u{e0062}\u{e0073}\u{e0063}\u{e0074}\u{e007f}",
      "🏴\u{e0067}\u{e0062}\u{e0077}\u{e006c}\u{e0073}\u{e007f}",
    ),
    ("rain", "می\u{200c}روم"),
  )
  expect coin(typed, :bold, [Meaning { words: used, counsel: :bold }])?.words == typed
}

const unheard = [".", ",", ":", ";", "!", "?", "…", "'", "\"", "‘", "’", "“", "”"]

// Whether typed words are taken for these, both as they're coined and as they're spoken of.
fn is_taken_for(typed: Str, words: Str) -> Bool {
  used = Meaning { words, counsel: :bold }
  is_same = Meaning { words: typed, counsel: :wary }.differs_only_in_counsel(used, latest_edition)
  expect coin(typed, :bold, [used])?.words == if is_same { words } else { typed }
  is_same
}

fn run_of(picks: [u8]) -> Text {
  pieces = unheard.list() + [" ", "\u{a0}", "\u{200b}"]
  picks[..min(picks.size, 8)].map(pick => pieces[Int(pick) % pieces.size]).join("")
}

test "no run of stops, quotes and spaces at either end sets a meaning apart" (
  before: List<u8>,
  after: List<u8>,
) {
  words = each("rain", "we’ll see, then", "¿(é)", "🌧")
  dressed = "{run_of(before)}{words}{run_of(after)}"
  expect is_taken_for(dressed, words) and is_taken_for(words, dressed)
}

test "at either end, just the listed marks go unheard, of all punctuation and symbols" {
  set_time_limit(2m)
  for code in 0..0x10000 {
    c = Char.of(code) else continue
    if not unicode.is_punctuation_or_symbol(c) { continue }

    // The Greek question mark is another way to type a semicolon.
    is_listed = unheard.has(unicode.nfc("{c}"))
    expect is_taken_for("{c}rain", "rain") == is_listed
    expect is_taken_for("rain {c}", "rain") == is_listed
  }
}

test "those marks count in the middle of a phrase, and in one that has nothing else" {
  for mark in unheard {
    expect not is_taken_for("rain{mark} snow", "rain snow")
    expect not is_taken_for("{mark}{mark}", mark)
    for other in unheard {
      expect is_taken_for(mark, other) == (mark == other)
      expect is_taken_for("{mark}  {other}", "{mark} {other}")
    }
  }
}

test "a new meaning keeps the punctuation that it was typed with" {
  expect coin("“Snow!”", :bold, suggestions) == Meaning { words: "“Snow!”", counsel: :bold }
  expect coin("A journey.", :wary, suggestions) == Meaning { words: "A journey.", counsel: :wary }
}
