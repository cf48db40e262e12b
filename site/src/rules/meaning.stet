// What a sign can be said to mean. The words are the oracle's own, and the counsel is what a
// villager does about them.
import json { Json }
import unicode
import ./edition { Edition }

pub table Counsel | advice: Str {
  bold            | "be bold"
  wary            | "be wary"
  generous        | "be generous"
  patient         | "be patient"
}

pub Counsel is Json

pub data Meaning { words: Text, counsel: Counsel }
pub Meaning is Json

// Whether someone who heard only the words would take two meanings for one.
pub fn Meaning.differs_only_in_counsel(self, other: Meaning, edition: Edition) -> Bool {
  if @counsel == other.counsel { return false }
  if not edition.has(:unheard_stops) { return spelling_of(@words) == spelling_of(other.words) }
  sound_of(@words) == sound_of(other.words)
}

// Whether respelling this meaning would have it taken for another. An old tale may have both ‘rain’
// and ‘rain.’, and those stay apart for as long as their punctuation does.
pub fn Meaning.would_pass_for(self, other: Meaning, respelled: Meaning) -> Bool {
  if other == self or other.counsel != @counsel { return false }
  if sound_of(@words) == sound_of(other.words) {
    return spelling_of(respelled.words) == spelling_of(other.words)
  }

  sound_of(respelled.words) == sound_of(other.words)
}

pub spec fn Meaning.sounds_like(self, other: Meaning) -> Bool {
  @counsel == other.counsel and sound_of(@words) == sound_of(other.words)
}

const unheard_at_ends = ".,:;!?…'\"‘’“” "

// Nobody can hear the stops and quotes round a phrase, unless they're all that it has.
fn sound_of(words: Str) -> Text {
  spelling = spelling_of(words)
  heard = unicode.trim_where(spelling, c => unheard_at_ends.contains("{c}"))
  if heard.is_empty() { spelling } else { heard }
}

// This leaves out capitals, invisible characters, and how much space there is between two words.
fn spelling_of(words: Str) -> Text { unicode.name_key(unicode.words(visible(words)).join(" ")) }

// An emoji keeps its joiners and tags, since they make it a different picture.
fn visible(words: Str) -> Text {
  var kept = ""
  for cluster in unicode.graphemes(words) {
    var is_picture = false
    for c in cluster.chars {
      if unicode.category(c) == :other_symbol { is_picture = true }
      alters_picture = is_picture and unicode.category(c) == :format
      if alters_picture or not unicode.is_default_ignorable(c) { kept.push_char(c) }
    }
  }

  kept
}

// A meaning has to fit in a villager's sentence.
pub const longest_words = 40

pub const suggestions: List<Meaning> = [
  Meaning { words: "a journey", counsel: :bold },
  Meaning { words: "an open door", counsel: :bold },
  Meaning { words: "a coming storm", counsel: :wary },
  Meaning { words: "a false friend", counsel: :wary },
  Meaning { words: "plenty to share", counsel: :generous },
  Meaning { words: "a debt to repay", counsel: :generous },
  Meaning { words: "a slow ripening", counsel: :patient },
  Meaning { words: "still water", counsel: :patient },
]

// Makes a meaning from typed words. If only their spelling sets them apart from a meaning that's in
// use, it's that one, since nobody could hear the difference.
pub fn coin(typed: Str, counsel: Counsel, in_use: [Meaning]) -> Meaning? {
  // A new meaning can be told by ear from every one that's in use.
  claim if result is some(coined) and not in_use.has(coined) {
    every used in in_use {
      used.counsel != coined.counsel or sound_of(used.words) != sound_of(coined.words)
    }
  }

  // The oracle is never taken to have said something else, and is refused only for too little or
  // too much.
  claim match result {
    some(coined) => coined.counsel == counsel and sound_of(coined.words) == sound_of(tidied(typed))
    none => sound_of(tidied(typed)).is_empty() or tidied(typed).char_count() > longest_words
  }

  words = tidied(typed)
  key = sound_of(words)
  if key.is_empty() or words.char_count() > longest_words { return none }

  // An old tale may have both ‘rain’ and ‘rain.’, and the oracle has to be able to repeat either.
  alike = in_use.filter(used => used.counsel == counsel and sound_of(used.words) == key)
  alike.first_where(used => spelling_of(used.words) == spelling_of(words))
    else alike.first()
    else Meaning { words, counsel }
}

pub fn is_blank(typed: Str) -> Bool { sound_of(tidied(typed)).is_empty() }

pub fn tidied(typed: Str) -> Text { unicode.trim(typed).words().list().join(" ") }

expect coin(" too  many geese ", :wary, []) == Meaning { words: "too many geese", counsel: :wary }
expect coin("A Journey", :bold, suggestions) == Meaning { words: "a journey", counsel: :bold }
expect coin("A Journey", :wary, suggestions) == Meaning { words: "A Journey", counsel: :wary }
expect coin("a\u{a0}journey", :bold, suggestions) == suggestions[0]
expect coin("  ", :bold, []) is none
expect coin("é".repeat(40), :bold, []) is not none
expect coin("é".repeat(41), :bold, []) is none
