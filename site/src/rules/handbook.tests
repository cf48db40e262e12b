import ./samples { reading_for, sighting_of }

fn outline(chapters: [Chapter]) -> List<Text> {
  chapters.flat_map(chapter => {
    chapter.entries.map(entry => {
      clients = entry.readings.map(reading => reading.client.called).join(", ")
      "{chapter.sign.name}: {entry.meaning.words} ({clients})"
    })
  })
}

test "every meaning is listed under its sign, with each time that it was given" {
  fork = sighting_of(:fork)
  chapters = compile([
    reading_for(:wren, sighting_of(:moon), "rain"),
    reading_for(:odo, fork, "rain"),
    reading_for(:pip, fork, "sun", stance: :overruling),
    reading_for(:marta, fork, "frogs", stance: :withdrawn),
    reading_for(:marta, fork, "rain"),
  ])
  expect outline(chapters)
    == ["fork: rain (Odo, Marta)", "fork: sun (Pip)", "fork: frogs (Marta)", "moon: rain (Wren)"]
  expect contradictions(chapters) == 2
}

test "the handbook is empty before the first reading" { expect compile([]).is_empty() }
