// The handbook of the tradition, which is compiled from every reading that was given.
import ./meaning { Meaning }
import ./reading { Reading }
import ./sign { Sign }

// One meaning of a sign, and each occasion on which it was given.
pub data Entry { meaning: Meaning, readings: List<Reading> }

pub data Chapter { sign: Sign, entries: List<Entry> }

// A sign that was never read has no chapter.
pub fn compile(readings: [Reading]) -> List<Chapter> {
  // Nothing is left out, whether it was contradicted, excused or taken back.
  claim every reading in readings {
    any chapter in result {
      chapter.sign == reading.sign() and chapter.lists(reading.meaning)
    }
  }

  // Nothing is made up.
  claim every chapter in result {
    every entry in chapter.entries {
      any reading in readings {
        reading.sign() == chapter.sign and reading.meaning == entry.meaning
      }
    }
  }

  // An entry's occasions are just the readings that gave it, so its picture is of the right sign.
  claim every chapter in result { not chapter.entries.is_empty() and chapter.cites(readings) }

  chapters = Sign.all.map(sign => chapter_on(sign, readings))

  chapters.filter(chapter => not chapter.entries.is_empty())
}

spec fn Chapter.lists(self, meaning: Meaning) -> Bool {
  any entry in @entries { entry.meaning == meaning }
}

spec fn Chapter.cites(self, readings: [Reading]) -> Bool {
  every entry in @entries {
    identical(
      entry.readings,
      readings
        .filter(reading => reading.sign() == @sign)
        .filter(reading => reading.meaning == entry.meaning),
    )
  }
}

fn chapter_on(sign: Sign, readings: [Reading]) -> Chapter {
  claim result.sign == sign and result.cites(readings)
  claim every reading in readings {
    if reading.sign() == sign { result.lists(reading.meaning) }
  }

  claim every entry in result.entries {
    any reading in readings { reading.sign() == sign and reading.meaning == entry.meaning }
  }

  of_sign = readings.filter(reading => reading.sign() == sign)
  entries = meanings_in(of_sign).map(meaning => {
    Entry { meaning, readings: of_sign.filter(reading => reading.meaning == meaning) }
  })

  Chapter { sign, entries }
}

// Each meaning once, in the order in which they were first given.
pub fn meanings_in(readings: [Reading]) -> List<Meaning> {
  claim every reading in readings { result.has(reading.meaning) }
  claim every meaning in result {
    any reading in readings { reading.meaning == meaning }
  }

  claim every later in 0..result.size {
    every earlier in 0..later { result[earlier] != result[later] }
  }

  var meanings = List<Meaning>()
  for reading in readings {
    if not meanings.has(reading.meaning) { meanings.push(reading.meaning) }
  }

  meanings
}

// Each meaning of a sign after its first contradicts what went before.
pub fn contradictions(chapters: [Chapter]) -> Int {
  chapters.sum(chapter => chapter.entries.size - 1)
}
