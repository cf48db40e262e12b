import ./correction
import ./edition { latest_edition }
import ./handbook
import ./legacy
import ./notes { Notes, lesson_in }
import ./rehearsal
import ./samples { sighting_of }
import ./script { Script }
import ./sign { recognize }

// A careless oracle, who says anything about any sign.
fn any_move(scene: Scene, edit rng: Rng, meanings: [Meaning] = meaning.suggestions) -> Move {
  match scene {
    :visit(current) => :pronounce(Pronouncement {
      index: rng.below(current.stain.marks.size),
      circle: [],
      meaning: meanings[rng.below(meanings.size)],
    })
    :challenge(challenge) => {
      answers =
        challenge.excuses().map(each => Answer.excuse(each)) + [Answer.concede, Answer.overrule]
      :answer(answers[rng.below(answers.size)])
    }
    :hearing(heard) => {
      verdicts = quarrel.Side.all.flat_map(side => {
        heard.distinctions(side).map(each => Verdict.distinguish(side, each))
          + [Verdict.uphold(side)]
      }) + [Verdict.pronounce(meanings[rng.below(meanings.size)]), Verdict.send_away]

      :judge(verdicts[rng.below(verdicts.size)])
    }
    else => :go_on
  }
}

// This one harps on the sign that has been read most, so that rulings on it pile up.
fn harping_move(tale: Tale, edit rng: Rng, meanings: [Meaning]) -> Move {
  var move = any_move(tale.scene, edit rng, meanings: meanings)
  if tale.scene is :visit(current) and edit move is :pronounce(said) {
    times_read = current.stain.marks.map(mark => {
      tale.lore.readings.count(past => past.sign() == mark.sign)
    })

    said.index = times_read.find_where(times => times == times_read.max()) else panic("no marks")
  }

  move
}

// Plays a week against an eavesdropper's notes, and returns the tale as it stood after each move.
fn checked_week(seed: Int, meanings: [Meaning], is_harping: Bool = false) -> List<Tale> {
  var tale = Tale(seed, latest_edition)
  var rng = random.new(seed)
  var overheard = Notes()
  var history = List<Tale>()
  while tale.scene is not :handbook {
    move = if is_harping {
      harping_move(tale, edit rng, meanings)
    } else {
      any_move(tale.scene, edit rng, meanings: meanings)
    }

    overheard.follow(edit tale, move)
    overheard.check(tale)
    for belief in tale.beliefs() {
      expect recognize(belief.sighting.mark().ink) == belief.source.sign()
    }

    check_handbook(tale.lore, overheard)
    history.push(tale)
  }

  expect tale.decisions.size == 21 and tale.decisions.count(made => made.was_alone) == 8
  expect not tale.play(:go_on)
  check_school(history)
  history
}

// The school goes by the answers that were given, whatever each one put on record.
fn check_school(history: [Tale]) {
  answers =
    history.filter_map(tale => if tale.scene is :aftermath(after) { after.answer } else { none })
  verdicts = history.filter_map(tale => if tale.scene is :judged(judgment) {
    some(judgment.verdict)
  } else {
    none
  })

  ways_out: List<(legacy.School, Int)> = [
    (
      :subtle,
      answers.count(answer => answer is :excuse(_))
        + verdicts.count(verdict => verdict is :distinguish(_, _)),
    ),
    (
      :reformed,
      answers.count(answer => answer == :overrule)
        + verdicts.count(verdict => verdict is :uphold(_) | :pronounce(_)),
    ),
    (:humble, answers.count(answer => answer == :concede)),
  ]
  (favorite, times) = ways_out.sorted_by(way => -way.1)[0]
  school = legacy.of(history[history.size - 1]).school
  expect if times == 0 { school is :plain | :whispered } else { school == favorite }
}

fn check_handbook(lore: Lore, overheard: Notes) {
  var listed = List<(Sign, Meaning)>()
  for chapter in handbook.compile(lore.readings) {
    for entry in chapter.entries {
      listed.push((chapter.sign, entry.meaning))
      expect entry.readings.map(lesson_in) == overheard.said.filter(
        said => said.sign == chapter.sign and said.meaning == entry.meaning
      )
      expect lore.who_has_learned(chapter.sign, entry.meaning)
        == overheard.learners(chapter.sign, entry.meaning)
    }
  }

  given = Set.of(overheard.said.map(said => (said.sign, copy said.meaning)))
  expect listed.size == given.size and listed.all(entry => given.has(entry))
}

test "a careless week keeps all three rules, and reaches the handbook" {
  set_time_limit(120s)
  expect checked_week(each(0..12), meaning.suggestions).any(tale => tale.scene is :challenge(_))
}

// With so few, a sign is often given the same words with two counsels, or a meaning that was once
// taken back.
const forecasts: List<Meaning> = [
  Meaning { words: "rain", counsel: :wary },
  Meaning { words: "rain", counsel: :bold },
  Meaning { words: "snow", counsel: :wary },
]

test "a week of the same words with different counsels keeps them too" (
  seed: u32,
  is_harping: Bool,
) {
  set_time_limit(5m)
  _ = checked_week(seed, forecasts, is_harping: is_harping)
}

test "the notes are tried on each kind of objection and verdict, and each way of knowing" {
  set_time_limit(120s)
  var challenges = List<Challenge>(), beliefs = List<Belief>(), granted = List<Reading>()
  var judgments = List<Judgment>()
  for seed in 0..8 {
    for tale in checked_week(seed, forecasts) + checked_week(seed, forecasts, is_harping: true) {
      beliefs += tale.beliefs()
      if tale.scene is :judged(judgment) { judgments.push(judgment) }
      if tale.scene is :challenge(challenge) { challenges.push(challenge) }
      if tale.scene is :aftermath(after) and after.answer == :concede {
        granted.push(after.reading)
      }
    }
  }

  expect challenges.any(each => each.spoken.meaning.words == each.objection.source.meaning.words)
  expect challenges.any(
    each => each.spoken.meaning.counsel == each.objection.source.meaning.counsel
  )
  expect challenges.any(each => each.objection.holder == each.spoken.client)
  expect challenges.any(each => each.objection.holder == each.spoken.companion)
  expect granted.any(reading => reading.stance == :plain)
  expect granted.any(reading => reading.stance is :exception(_))

  expect judgments.any(each => each.verdict is :uphold(_) and each.ruling()?.stance == :overruling)
  expect judgments.any(each => each.verdict is :uphold(_) and each.ruling()?.stance != :overruling)
  expect judgments.any(each => each.verdict is :distinguish(_, _))
  expect judgments.any(each => each.verdict is :pronounce(_))
  expect judgments.any(each => each.verdict is :send_away)
  expect challenges.any(each => each.objection.source.is_from_hearing)

  hearsay = beliefs.filter(belief => belief.teller is not none)
  expect 0 < hearsay.size < beliefs.size
  expect hearsay.any(belief => belief.source.stance is :exception(:lies_in(_)))
  expect hearsay.any(belief => belief.source.stance is :exception(:shares_with(_)))
  expect hearsay.any(belief => belief.source.stance is :overruling)
  expect hearsay.any(belief => belief.source.is_from_hearing)
}

test "the first mushroom always has a fork, a ring and an island" (seed: u32) {
  var tale = Tale(seed, latest_edition)
  expect tale.play(:go_on)
  expect tale.scene is :visit(first)
    and first.stain.marks.map(mark => mark.sign.name).sorted() == ["fork", "island", "ring"]
}

test "a client acts on the counsel of the meaning that they're given" {
  var tale = Tale(1, latest_edition)
  expect tale.play(:go_on)
  :visit(current) = copy tale.scene else panic("the week begins with a visit")
  storm = Meaning { words: "a storm", counsel: :wary }
  expect tale.play(:pronounce(Pronouncement { index: 0, circle: [], meaning: storm }))
  expect tale.scene is :aftermath(after) and after.outcome == current.trouble.wary
}

test "an oracle who concedes sends the client off with the objector's meaning" {
  var tale = Tale(1, latest_edition), rng = random.new(1)
  while tale.scene is not :challenge(_) { expect tale.play(any_move(tale.scene, edit rng)) }

  :challenge(challenge) = copy tale.scene else panic("the loop ends at a challenge")
  expect not tale.play(:go_on)
  expect tale.play(:answer(:concede))
  wanted = challenge.objection.source.meaning
  :aftermath(after) = tale.scene else panic("an answer ends the challenge")
  expect after.reading.meaning == wanted
  expect after.outcome == challenge.visit.trouble.outcome(wanted.counsel)
}

test "a client who hears the oracle give way to an exception goes by it only where it holds" {
  var played = rehearsal.marta_objects()
  played.play(:answer(:concede))
  lore = played.tale.lore
  with_island = lore.interpret(:aldous, sighting_of(:moon, others: [:island]))
  expect with_island?.source.meaning.words == "a slow ripening"
  expect lore.interpret(:aldous, sighting_of(:moon)) is none
}

test "a move that doesn't fit the scene is refused" {
  var tale = Tale(1, latest_edition)
  expect not tale.play(:answer(:concede))
  expect tale.play(:go_on)
  expect not tale.play(:go_on)
  said = Pronouncement { index: each(-1, 3), circle: [], meaning: meaning.suggestions[0] }
  expect not tale.play(:pronounce(said))
}

test "a hearing has to be answered, once, and only with a distinction that's on offer" {
  var tale = rehearsal.odo_against_wren().tale
  for move in [
    Move.go_on,
    Move.answer(:concede),
    Move.judge(:distinguish(:reader, :lies_in(:stem))),
    Move.judge(:distinguish(:dissenter, :shares_with(:island))),
    Move.judge(:distinguish(:dissenter, :shares_with(:spiral))),
  ] {
    expect not tale.play(move)
  }

  expect tale.quarrels.is_empty() and tale.play(:judge(:send_away))
  expect not tale.play(:judge(:uphold(:reader)))
}

// What a villager takes a mark to mean, and the day of the reading that they have it from.
fn Tale.reads(self, villager: Villager, sighting: Sighting) -> Text? {
  @lore.interpret(villager, sighting)
    .map(belief => "{belief.source.meaning.words}, {belief.source.day.called}")
}

test "after a distinction both go by it where it holds, and elsewhere each by their own reading" {
  var tale = rehearsal.odo_against_wren().tale
  expect tale.play(:judge(:distinguish(:reader, :shares_with(:island))))
  (with_island, alone) = (sighting_of(:fork, others: [:island]), sighting_of(:fork))
  expect tale.reads(:odo, with_island) == "a coming storm, Wednesday"
  expect tale.reads(:wren, with_island) == "a coming storm, Wednesday"
  expect tale.reads(:odo, alone) == "a coming storm, Monday"
  expect tale.reads(:wren, alone) == "an open door, Monday"
}

test "upholding an exception keeps its condition, and a distinction replaces it" {
  var tale = rehearsal.wren_against_marta().tale
  (verdict, with_island, in_stem) = each(
    (Verdict.uphold(:dissenter), "a slow ripening, Friday", "plenty to share, Monday"),
    (
      Verdict.distinguish(:dissenter, :lies_in(:stem)),
      "plenty to share, Monday",
      "a slow ripening, Friday",
    ),
  )
  expect tale.play(:judge(verdict))
  expect tale.reads(:wren, sighting_of(:moon, others: [:island])) == with_island
  expect tale.reads(:wren, sighting_of(:moon, part: :stem)) == in_stem
}

test "a villager at home acts on the counsel that they remember" {
  var tale = Tale(2, latest_edition), rng = random.new(2), counsels = Set<meaning.Counsel>()
  while tale.scene is not :handbook {
    if tale.scene is :home(home) {
      worry = troubles.all.first_where(each => each.plea == home.plea) else panic("it was dealt")
      expect worry.villager == home.belief.holder
      expect home.outcome == worry.outcome(home.belief.source.meaning.counsel)
      counsels.add(home.belief.source.meaning.counsel)
    }

    expect tale.play(any_move(tale.scene, edit rng))
  }

  expect counsels.size > 1
}

// The scenes of a careless week in which every quarrel is sent away.
fn unheeding_week(seed: Int, edition: Edition) -> List<Tale> {
  var tale = Tale(seed, edition), rng = random.new(seed), history = List<Tale>()
  while tale.scene is not :handbook {
    expect tale.play(
      if tale.scene is :hearing(_) { :judge(:send_away) } else { any_move(tale.scene, edit rng) }
    )
    history.push(tale)
  }

  history
}

test "if every quarrel is sent away, the week goes as it did before there were hearings" {
  set_time_limit(120s)
  var now = List<Tale>(), before = List<Tale>()
  for seed in 0..6 {
    now += unheeding_week(seed, :third)
    before += unheeding_week(seed, :second)
  }

  dissents = before.filter(tale => tale.scene is :home(home) and home.dissent is not none)
  expect 0 < now.count(tale => tale.scene is :hearing(_)) < dissents.size
  expect now.count(tale => tale.scene is :hearing(_))
    == dissents.count(tale => tale.day() != :sunday)

  expect before.all(tale => tale.quarrels.is_empty())

  rest = now.filter(tale => tale.scene.ongoing_hearing() is none)
  expect rest.size == before.size
  for i, tale in rest {
    expect tale.scene == before[i].scene and tale.decisions == before[i].decisions
    expect tale.lore.readings == before[i].lore.readings
    expect tale.lore.tellings == before[i].lore.tellings
  }
}

// Whether a tale is another's twin, but for the spelling of one meaning.
fn Tale.is_respelling_of(self, original: Tale, slip: Meaning, mended: Meaning) -> Bool {
  (@turn, @decisions, @lore.tellings, legacy.of(self))
      == (original.turn, original.decisions, original.lore.tellings, legacy.of(original))
    and @spoken() == original.spoken().map(reading => respelled(reading, slip, mended))
    and @sides().map(side => (side.holder, side.teller, copy side.sighting, copy side.source))
      == original.sides().map(side => {
        (side.holder, side.teller, copy side.sighting, respelled(side.source, slip, mended))
      })
}

fn Tale.sides(self) -> List<Belief> {
  @beliefs() + @quarrels.flat_map(past => [past.quarrel.reader, past.quarrel.dissenter])
}

fn respelled(reading: Reading, slip: Meaning, mended: Meaning) -> Reading {
  Reading { ..reading, meaning: if reading.meaning == slip { mended } else { reading.meaning } }
}

test "no villager notices a correction, and one is refused only if it would hide a contradiction" {
  set_time_limit(5m)
  edition = each(Edition.first, Edition.second, Edition.third)
  pool = forecasts + ["hail", "fog", "sleet"].map(words => Meaning { words, counsel: :wary })
  var refused = 0, joined = 0, renamed = 0
  for seed in 0..12 {
    var rng = random.new(seed), tale = Tale(seed, edition)
    var script = Script { seed, edition }
    for _ in 0..(6 + 5 * seed) {
      if tale.scene is :handbook { break }
      move = any_move(tale.scene, edit rng, meanings: pool)
      expect tale.play(move)
      script.moves.push(move)
    }

    spoken = tale.spoken()
    slip = (rng.choice(tale.lore.readings) else panic("Monday has begun")).meaning
    for words in ["rain", "snow", "hail", "thaw"] {
      wanted = Meaning { words, counsel: slip.counsel }
      mended = correction.mend(slip, words, spoken) catch _ {
        merged = spoken.map(reading => respelled(reading, slip, wanted))
        expect handbook.contradictions(handbook.compile(merged))
          < handbook.contradictions(handbook.compile(spoken))
        refused += 1
        continue
      }

      expect mended == wanted
      expect script.respelled(slip, mended).perform().is_respelling_of(tale, slip, mended)
      if mended == slip { continue }
      if spoken.any(reading => reading.meaning == mended) { joined += 1 } else { renamed += 1 }
    }
  }

  expect refused > 0 and joined > 0 and renamed > 0
}
