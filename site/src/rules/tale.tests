import ./handbook
import ./sign { recognize }
import ./villager { Villager }

// A careless oracle, who says anything about any sign.
fn any_move(scene: Scene, edit rng: Rng) -> Move {
  match scene {
    :visit(current) => :pronounce(Pronouncement {
      index: rng.below(current.stain.marks.size),
      circle: [],
      meaning: meaning.suggestions[rng.below(meaning.suggestions.size)],
    })
    :challenge(challenge) => {
      answers =
        challenge.excuses().map(each => Answer.excuse(each)) + [Answer.concede, Answer.overrule]
      :answer(answers[rng.below(answers.size)])
    }
    else => :go_on
  }
}

// An eavesdropper's notes, which are kept apart from the tale's own records.
type Notes { heard: Set<(Villager, Sign, Text)> = Set(), said: Set<(Sign, Text)> = Set() }

fn Notes.overhear(edit self, audience: [Villager], about: Sign, words: Str) {
  @said.add((about, words))
  for villager in audience { @heard.add((villager, about, copy words)) }
}

fn Notes.follow(edit self, tale: Tale, move: Move) {
  match (tale.scene, move) {
    (:visit(current), :pronounce(said)) => {
      @overhear(current.audience(), current.stain.marks[said.index].sign, said.meaning.words)
    }
    (:challenge(challenge), :answer(:concede)) => {
      @overhear(
        challenge.visit.audience(),
        challenge.spoken.sign(),
        challenge.objection.source.meaning.words,
      )
    }
    (:evening, _) => for telling in tale.village.tellings {
      past = tale.village.readings[telling.id]
      expect @heard.has((telling.teller, past.sign(), copy past.meaning.words))
      @overhear([telling.hearer], past.sign(), past.meaning.words)
    }
    else => {}
  }
}

test "a careless week keeps all three rules, and reaches the handbook" {
  set_time_limit(120s)
  seed = each(0..12)
  var tale = Tale(seed), rng = random.new(seed), notes = Notes {}, challenges = 0
  while tale.scene is not :handbook {
    for belief in tale.beliefs() {
      named = belief.source.sign()
      expect recognize(belief.sighting.mark().ink) == named
      expect notes.heard.has((belief.holder, named, copy belief.source.meaning.words))
    }

    if tale.scene is :challenge(_) { challenges += 1 }
    move = any_move(tale.scene, edit rng)
    notes.follow(tale, move)
    expect tale.play(move)
  }

  listed = handbook.compile(tale.village.readings)
    .flat_map(chapter => chapter.entries.map(entry => (chapter.sign, copy entry.meaning.words)))
  expect listed.size == notes.said.size and listed.all(entry => notes.said.has(entry))
  expect challenges > 0
  expect tale.decisions.size == 21 and tale.decisions.count(made => made.was_alone) == 8
  expect not tale.play(:go_on)
}

test "a client acts on the counsel of the meaning that they're given" {
  var tale = Tale(1)
  expect tale.play(:go_on)
  :visit(current) = copy tale.scene else panic("the week begins with a visit")
  storm = Meaning { words: "a storm", counsel: :wary }
  expect tale.play(:pronounce(Pronouncement { index: 0, circle: [], meaning: storm }))
  expect tale.scene is :aftermath(after) and after.outcome == current.trouble.wary
}

test "an oracle who concedes sends the client off with the objector's meaning" {
  var tale = Tale(1), rng = random.new(1)
  while tale.scene is not :challenge(_) { expect tale.play(any_move(tale.scene, edit rng)) }

  :challenge(challenge) = copy tale.scene else panic("the loop ends at a challenge")
  expect not tale.play(:go_on)
  expect tale.play(:answer(:concede))
  wanted = challenge.objection.source.meaning
  :aftermath(after) = tale.scene else panic("an answer ends the challenge")
  expect after.reading.meaning == wanted
  expect after.outcome == challenge.visit.trouble.outcome(wanted.counsel)
}

test "a move that doesn't fit the scene is refused" {
  var tale = Tale(1)
  expect not tale.play(:answer(:concede))
  expect tale.play(:go_on)
  expect not tale.play(:go_on)
  said = Pronouncement { index: each(-1, 3), circle: [], meaning: meaning.suggestions[0] }
  expect not tale.play(:pronounce(said))
}

test "a villager at home acts on the counsel that they remember" {
  var tale = Tale(2), rng = random.new(2), counsels = Set<meaning.Counsel>()
  while tale.scene is not :handbook {
    if tale.scene is :home(home) {
      worry = troubles.all.first_where(each => each.plea == home.plea) else panic("it was dealt")
      expect worry.villager == home.belief.holder
      expect home.outcome == worry.outcome(home.belief.source.meaning.counsel)
      counsels.add(home.belief.source.meaning.counsel)
    }

    expect tale.play(any_move(tale.scene, edit rng))
  }

  expect counsels.size > 1
}
