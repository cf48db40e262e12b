// An eavesdropper's notes, which are a slow model of who knows what. They're taken from the moves
// and from what each scene shows, and must share no logic with the rules that they check.
import ./lore { Belief }
import ./meaning { Meaning }
import ./quarrel { Verdict }
import ./reading { Day, Reading, Stance }
import ./sign { Sign }
import ./stain { Stain }
import ./tale { Move, Tale }
import ./villager { Villager }
import ./visit { Answer, Pronouncement, Visit }

// One thing that the oracle said. The stance has its condition, if it's an exception.
pub data Lesson {
  day: Day,
  room: List<Villager>,
  sign: Sign,
  meaning: Meaning,
  stance: Stance,
  settles_quarrel: Bool = false,
}

pub fn lesson_in(reading: Reading) -> Lesson {
  Lesson {
    day: reading.day,
    room: room_of(reading.client, reading.companion),
    sign: reading.sign(),
    meaning: reading.meaning,
    stance: reading.stance,
    settles_quarrel: reading.is_from_hearing,
  }
}

fn room_of(client: Villager, companion: Villager?) -> List<Villager> {
  if companion is some(other) { [client, other] } else { [client] }
}

fn Lesson.bears_on(self, stain: Stain, index: Int) -> Bool {
  stain.marks[index].sign == @sign and match @stance {
    :exception(:lies_in(part)) => stain.marks[index].spot.part == part
    :exception(:shares_with(other)) => stain.marks.any(mark => mark.sign == other)
    else => true
  }
}

// `number` is the lesson's place among all that were said.
data Memory { holder: Villager, number: Int, lesson: Lesson, teller: Villager? }

// A lesson that awaits the oracle's answer, and the memory that was set against it.
data Objection { lesson: Lesson, grounds: Memory }

// What the reader and the dissenter went by at home, in that order.
data Dissent { day: Day, sides: List<Memory>, stain: Stain, index: Int }

// How the handbook ought to list a quarrel.
data Account { day: Day, names: List<Villager>, cited: List<Lesson>, verdict: Verdict? }

fn Dissent.ended(self, verdict: Verdict?) -> Account {
  Account {
    day: @day,
    names: @sides.map(memory => memory.holder),
    cited: @sides.map(memory => copy memory.lesson),
    verdict,
  }
}

pub type Notes {
  pub readonly said: List<Lesson>,
  memories: List<Memory>,
  objection: Objection?,
  at_the_door: Dissent?,
  accounts: List<Account>,
}

pub fn Notes.new() -> Notes {
  Notes { said: [], memories: [], objection: none, at_the_door: none, accounts: [] }
}

// Makes a move, and notes down what's heard.
pub fn Notes.follow(edit self, edit tale: Tale, move: Move) {
  match (tale.scene, move) {
    (:visit(current), :pronounce(said)) => @hear_reading(tale.day(), current, said)
    (_, :answer(answer)) => @hear_answer(answer)
    (:home(home), :go_on) => @hear_dissent(tale.day(), home.belief)
    (_, :judge(verdict)) => @hear_verdict(verdict)
    else => {}
  }

  expect tale.play(move)
  if tale.scene is :evening { @hear_gossip(tale) }
}

fn Notes.hear_reading(edit self, day: Day, current: Visit, said: Pronouncement) {
  room = room_of(current.trouble.villager, current.companion)
  sign = current.stain.marks[said.index].sign
  lesson = Lesson { day, room, sign, meaning: said.meaning, stance: :plain }
  trusted = room.filter_map(villager => @trusted_by(villager, current.stain, said.index))
  if trusted.first_where(memory => memory.lesson.meaning != said.meaning) is some(grounds) {
    @objection = Objection { lesson, grounds }
  } else {
    @teach(lesson)
  }
}

fn Notes.hear_answer(edit self, answer: Answer) {
  Objection { lesson, grounds } = @objection.take() else panic("nobody had grounds to object")
  match answer {
    :overrule => @teach(Lesson { ..lesson, stance: :overruling })
    :excuse(condition) => @teach(Lesson { ..lesson, stance: :exception(condition) })
    :concede => {
      // The slip was said, but nobody learns it.
      @said.push(Lesson { ..lesson, stance: :withdrawn })
      var granted = Lesson { ..lesson, meaning: grounds.lesson.meaning }
      if grounds.lesson.stance is :exception(condition) { granted.stance = :exception(condition) }
      @teach(granted)
    }
  }
}

fn Notes.hear_dissent(edit self, day: Day, reader: Belief) {
  (stain, index) = (reader.sighting.stain, reader.sighting.index)
  own = @trusted_by(reader.holder, stain, index) else panic("the reader went by nothing")
  trusted = Villager.all.filter_map(neighbor => @trusted_by(neighbor, stain, index))
  other = trusted.first_where(memory => memory.lesson.meaning != own.lesson.meaning) else return
  dissent = Dissent { day, sides: [own, other], stain, index }
  if day is :wednesday | :thursday | :friday | :saturday {
    @at_the_door = dissent
  } else {
    @accounts.push(dissent.ended(none))
  }
}

fn Notes.hear_verdict(edit self, verdict: Verdict) {
  dissent = @at_the_door.take() else panic("nobody came with a quarrel")
  @accounts.push(dissent.ended(verdict))
  (meaning, stance) = match verdict {
    :uphold(side) => {
      cited = dissent.sides[Int(side)].lesson
      (copy cited.meaning, if cited.stance == :plain { Stance.overruling } else { cited.stance })
    }
    :distinguish(side, condition) =>
      (copy dissent.sides[Int(side)].lesson.meaning, Stance.exception(condition))
    :pronounce(own) => (copy own, Stance.overruling)
    :send_away => return
  }

  room = dissent.sides.map(memory => memory.holder)
  sign = dissent.stain.marks[dissent.index].sign
  @teach(Lesson { day: dissent.day, room, sign, meaning, stance, settles_quarrel: true })
}

fn Notes.teach(edit self, lesson: Lesson) {
  for holder in lesson.room {
    @memories.push(Memory { holder, number: @said.size, lesson, teller: none })
  }

  @said.push(lesson)
}

// Only what this evening lists is heard.
fn Notes.hear_gossip(edit self, tale: Tale) {
  tonight = tale.lore.tellings_on(tale.day())
  for told in tonight {
    expect @remembers(told.teller, told.id) and not @remembers(told.hearer, told.id)
    expect @would_be_news(told.hearer, told.id)
    expect tonight.count(other => other.hearer == told.hearer) == 1
    @memories.push(Memory {
      holder: told.hearer,
      number: told.id,
      lesson: @said[told.id],
      teller: told.teller,
    })
  }
}

fn Notes.would_be_news(self, villager: Villager, number: Int) -> Bool {
  known = @memories.filter(memory => memory.holder == villager).map(memory => memory.number)
  is_news(@said, number, known)
}

// Whether a lesson can be told to someone who knows the lessons with these numbers.
pub fn is_news(said: [Lesson], number: Int, known: [Int]) -> Bool {
  lesson = said[number]
  if lesson.stance == :withdrawn { return false }

  on_sign = known.filter(each => said[each].sign == lesson.sign)
  alike = on_sign.filter(
    each => said[each].meaning == lesson.meaning and said[each].stance == lesson.stance
  )
  if lesson.stance == :plain { return alike.is_empty() }

  different =
    on_sign.filter(each => said[each].stance is :exception(_) | :overruling and not alike.has(each))
  alike.all(same => different.any(other => same < other < number))
}

fn Notes.remembers(self, villager: Villager, number: Int) -> Bool {
  @memories.any(memory => memory.holder == villager and memory.number == number)
}

fn Notes.trusted_by(self, villager: Villager, stain: Stain, index: Int) -> Memory? {
  usable = @memories
    .filter(memory => memory.holder == villager and memory.lesson.bears_on(stain, index))
    .sorted_by(memory => memory.number)
  if usable.last_where(memory => memory.lesson.stance != :plain) is some(ruling) { return ruling }
  if usable.first_where(memory => memory.teller is none) is some(firsthand) { return firsthand }
  usable.first()
}

pub fn Notes.learners(self, sign: Sign, meaning: Meaning) -> List<Villager> {
  learned =
    @memories.filter(memory => memory.lesson.sign == sign and memory.lesson.meaning == meaning)
  Villager.all.filter(villager => learned.any(memory => memory.holder == villager))
}

// The tale's records, and all that's said in its scene, have to agree with the notes.
pub fn Notes.check(self, tale: Tale) {
  expect tale.lore.readings.map(lesson_in) == @said
  for villager in Villager.all {
    for number, lesson in @said {
      saw_slip = lesson.stance == :withdrawn and lesson.room.has(villager)
      expect tale.lore.knows(villager, number) == (saw_slip or @remembers(villager, number))
    }
  }

  for belief in tale.beliefs() { @check_belief(belief) }

  objector = if tale.scene is :challenge(challenge) {
    some(challenge.objection.holder)
  } else {
    none
  }

  expect objector == @objection?.grounds.holder

  expect @accounts == tale.quarrels.map(past => {
    (reader, dissenter) = (past.quarrel.reader, past.quarrel.dissenter)
    Account {
      day: past.quarrel.day,
      names: [reader.holder, dissenter.holder],
      cited: [lesson_in(reader.source), lesson_in(dissenter.source)],
      verdict: past.verdict,
    }
  })

  expect (tale.scene is :hearing(_)) == (@at_the_door is not none)
  if tale.scene is :hearing(heard) and @at_the_door is some(dissent) {
    expect [heard.reader.holder, heard.dissenter.holder]
      == dissent.sides.map(memory => memory.holder)
    expect heard.sighting().stain == dissent.stain and heard.sighting().index == dissent.index
  }

  if tale.scene is :home(home) {
    seen = home.belief.sighting
    trusted = Villager.all.filter_map(neighbor => @trusted_by(neighbor, seen.stain, seen.index))
    expect home.dissent?.holder
      == trusted.first_where(memory => memory.lesson.meaning != home.belief.source.meaning)?.holder
  }
}

fn Notes.check_belief(self, belief: Belief) {
  trusted = @trusted_by(belief.holder, belief.sighting.stain, belief.sighting.index)
  expect trusted?.lesson == lesson_in(belief.source)
  expect trusted?.teller == belief.teller
}
