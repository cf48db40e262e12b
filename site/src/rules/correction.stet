// What the oracle may put in place of a slip of the pen.
import ./meaning { Meaning }
import ./reading { Reading }

pub type Refusal =
  | blank
  | too_long
  // This reading gave one of the slip's signs the very meaning that the slip would become.
  | already_given(Reading)
  // The slip would become this meaning, but with a second spelling.
  | spelled_otherwise(Meaning)

// Villagers only ever compare meanings of one sign. So as long as those stay apart, the week goes
// just as it did. `spoken` is all that the oracle has said.
pub fn mend(slip: Meaning, typed: Str, spoken: [Reading]) -> Meaning {
  spec wanted = Meaning { words: meaning.tidied(typed), counsel: slip.counsel }
  spec fits = not meaning.is_blank(typed) and wanted.words.char_count() <= meaning.longest_words
  claim if succeeds { fits and result == wanted }

  // No contradiction is wiped out, and nobody is left objecting to their own words.
  claim if succeeds {
    every own in spoken {
      every other in spoken {
        if own.meaning == slip and other.meaning != slip and own.sign() == other.sign() {
          result != other.meaning
            and (slip.sounds_like(other.meaning) or not result.sounds_like(other.meaning))
        }
      }
    }
  }

  // Words that fit are refused only if they sound like another meaning.
  claim if fails and fits {
    any used in meaning.suggestions { used != slip and wanted.sounds_like(used) }
      or any other in spoken { other.meaning != slip and wanted.sounds_like(other.meaning) }
  }

  mended = meaning.coin(typed, slip.counsel, [])
    else fail if meaning.is_blank(typed) { Refusal.blank } else { Refusal.too_long }
  if mended == slip { return mended }

  for other in spoken {
    shares_a_sign = spoken.any(own => own.meaning == slip and own.sign() == other.sign())
    if shares_a_sign and slip.would_pass_for(other.meaning, mended) {
      fail Refusal.already_given(other)
    }
  }

  in_use = meaning.suggestions + spoken.map(reading => copy reading.meaning)
  if not in_use.has(mended)
      and in_use.first_where(used => slip.would_pass_for(used, mended)) is some(used) {
    fail Refusal.spelled_otherwise(used)
  }

  mended
}
