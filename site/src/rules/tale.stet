// The whole tale, as a value that the player's moves carry from one scene to the next.
import json { Json }
import random { Rng }
import ./edition { Edition }
import ./gossip
import ./lore { Belief, Lore, Telling }
import ./meaning { Meaning }
import ./quarrel { Judgment, PastQuarrel, Quarrel, Verdict }
import ./reading { Day, Reading }
import ./sign { Sign }
import ./stain { Sighting }
import ./trouble { Outcome, Trouble }
import ./troubles
import ./visit { Answer, Challenge, Pronouncement, Visit }
import ./week
import ./villager { Villager }

part play

// A client has acted on a reading. There's an answer if it was challenged first.
pub data Aftermath { visit: Visit, reading: Reading, answer: Answer?, outcome: Outcome }

// A villager has decided something without the oracle.
pub data HomeReading { plea: Text, belief: Belief, dissent: Belief?, outcome: Outcome }

pub type Scene =
  | prologue
  | visit(Visit)
  | challenge(Challenge)
  | aftermath(Aftermath)
  | home(HomeReading)
  | hearing(Quarrel)
  | judged(Judgment)
  | evening
  | farewell(Belief)
  | handbook

// A visit lasts through its challenge and its aftermath.
pub fn Scene.ongoing_visit(self) -> Visit? {
  match self {
    :visit(current) => current
    :challenge(challenge) => challenge.visit
    :aftermath(after) => after.visit
    else => none
  }
}

// A hearing lasts until the two have left.
pub fn Scene.ongoing_hearing(self) -> Quarrel? {
  match self {
    :hearing(current) => current
    :judged(judgment) => judgment.quarrel
    else => none
  }
}

// Whether the scene's mushroom has ink in the shape of this sign.
spec fn Scene.shows(self, sign: Sign) -> Bool {
  match self {
    :visit(current) => current.stain.has(sign)
    :challenge(challenge) => challenge.visit.stain.has(sign)
    :home(home) => home.belief.sighting.stain.has(sign)
    :hearing(current) => current.sighting().stain.has(sign)
    :farewell(belief) => belief.sighting.stain.has(sign)
    else => false
  }
}

pub type Move = go_on | pronounce(Pronouncement) | answer(Answer) | judge(Verdict)
pub Move is Json

pub data Decision { outcome: Outcome, was_alone: Bool }

// These claims, and those on each move in play.stet, are under the headings of README.md's rules.
pub type Tale {
  seed: Int,
  pub readonly turn: Int,
  pub readonly scene: Scene,
  pub readonly lore: Lore,
  pub readonly decisions: List<Decision>,
  pub readonly quarrels: List<PastQuarrel>,
}
  // ---- The week ----
  claim 0 <= @turn < week.turns.size
  // It's evening just when the week's plan says so.
  claim (@scene is :evening) == (week.turns[@turn].happening is :evening)
  // A client leaves with the reading that's on record, and acts on its counsel.
  claim if @scene is :aftermath(after) {
    @lore.readings.last() is some(last)
      and identical(last, after.reading)
      and after.outcome == after.visit.trouble.outcome(after.reading.meaning.counsel)
  }

  // ---- Signs ----
  // Everyone in a scene is looking at the same mushroom.
  claim if @scene is :challenge(challenge) {
    identical(challenge.objection.sighting.stain, challenge.visit.stain)
  }
  claim if @scene is :home(home) and home.dissent is some(other) {
    identical(other.sighting, home.belief.sighting)
  }

  // ---- Who knows what ----
  // Whatever a villager makes of a sign, they have it from a reading that they know of.
  claim match @scene {
    :challenge(challenge) => @lore.supports(challenge.objection)
    :home(home) => @lore.supports(home.belief)
      and if home.dissent is some(other) { @lore.supports(other) }
    :hearing(current) => @lore.supports(current.reader) and @lore.supports(current.dissenter)
    :farewell(belief) => @lore.supports(belief)
    else => true
  }
  // What the oracle took back is never passed on.
  claim every telling in @lore.tellings { @lore.readings[telling.id].stance != :withdrawn }
  // Nobody has been told anything on an evening that's still to come.
  claim every telling in @lore.tellings {
    Int(telling.day) < Int(week.turns[@turn].day)
      or (telling.day == week.turns[@turn].day and @scene is :evening)
  }

  // ---- Objections ----
  // An objector is in the room, and has another meaning for the very mark that was circled.
  claim if @scene is :challenge(challenge) {
    challenge.visit.audience().has(challenge.objection.holder)
      and challenge.objection.source.meaning != challenge.spoken.meaning
      and identical(challenge.objection.sighting, challenge.spoken.sighting)
  }
  // A neighbor dissents just when one of them knows better.
  claim if @scene is :home(home) {
    (home.dissent is not none) == any neighbor in Villager.all {
      @lore.knows_better(neighbor, home.belief.sighting, home.belief.source.meaning)
    }
  }
  claim if @scene is :home(home) and home.dissent is some(other) {
    other.source.meaning != home.belief.source.meaning
  }

  // ---- Hearings ----
  // A hearing is of today's quarrel, between two villagers who differ over one mark.
  claim if @scene is :hearing(current) {
    current.day == week.turns[@turn].day
      and identical(current.dissenter.sighting, current.reader.sighting)
      and current.dissenter.source.meaning != current.reader.source.meaning
      and current.dissenter.holder != current.reader.holder
  }
  // Once the oracle has ruled, both read that mark as was ruled, and nobody else knows of it.
  claim if @scene is :judged(judgment) and judgment.verdict is not :send_away {
    @lore.readings.size > 0 and every villager: Villager {
      if judgment.quarrel.is_between(villager) {
        @lore.trusts(villager, @lore.readings.size - 1, judgment.quarrel.reader.sighting)
      } else {
        not @lore.knows(villager, @lore.readings.size - 1)
      }
    }
  }

  // ---- The handbook ----
  // A visit is dated today, and a challenge is to something that was said at that visit.
  claim if @scene.ongoing_visit() is some(current) { current.day == week.turns[@turn].day }
  claim if @scene is :challenge(challenge) {
    challenge.visit.is_occasion_of(challenge.spoken) and challenge.spoken.stance == :plain
  }

  // ---- Editions ----
  // A tale from before there were hearings has none, and lists no quarrel.
  claim if @lore.edition is :first | :second {
    @scene is not (:hearing(_) | :judged(_)) and @quarrels.is_empty()
  }

// The same seed, edition and moves always give the same tale.
pub fn Tale.new(seed: Int, edition: Edition) -> Tale {
  Tale { seed, turn: 0, scene: :prologue, lore: Lore(edition), decisions: [], quarrels: [] }
}

pub fn Tale.day(self) -> Day { week.turns[@turn].day }

// All that the oracle has said, including what waits for an answer to a challenge.
pub fn Tale.spoken(self) -> List<Reading> {
  claim every sign: Sign {
    every meaning: Meaning {
      @has_said(sign, meaning)
        == any said in result { said.sign() == sign and said.meaning == meaning }
    }
  }

  if @scene is :challenge(challenge) { return @lore.readings + [challenge.spoken] }
  @lore.readings
}

// Every sign that a villager names in this scene, and what they make of it.
pub fn Tale.beliefs(self) -> List<Belief> {
  claim every belief in result { @lore.supports(belief) }

  // Nobody names a sign that the player could search the mushroom for in vain.
  claim every belief in result {
    @scene.shows(belief.source.sign())
      and if belief.source.stance is :exception(:shares_with(other)) { @scene.shows(other) }
  }

  match @scene {
    :visit(current) => current.remarks(@lore)
    :challenge(challenge) => [challenge.objection]
    :home(home) => if home.dissent is some(other) { [home.belief, other] } else { [home.belief] }
    :hearing(current) => [current.reader, current.dissenter]
    :farewell(belief) => [belief]
    else => []
  }
}

// `Tale.play` hands each move to one of the functions from here on.
fn Tale.pronounce(edit self, current: Visit, said: Pronouncement) -> Bool {
  proved require identical(@scene, Scene.visit(current))
  claim @lore.tellings == old @lore.tellings and @scene is not :evening

  spoken = current.hear(said) else return false

  // Without this step, the proof of who objects is a long search.
  prove identical(spoken.sighting, Sighting { stain: current.stain, index: said.index })
  if current.objection(@lore, spoken) is some(objection) {
    @scene = :challenge(Challenge { visit: current, spoken, objection })
  } else {
    @send_off(current, spoken, none)
  }

  true
}

fn Tale.answer(edit self, challenge: Challenge, answer: Answer) -> Bool {
  proved require identical(@scene, Scene.challenge(challenge))
  claim result == (old @scene).allows(:answer(answer))
  claim every reading in @lore.readings { (old self).has_said(reading.sign(), reading.meaning) }
  claim @lore.tellings == old @lore.tellings and @scene is not :evening

  var final = challenge.settle(answer) else return false
  if answer == :concede {
    // The slip stays on record, and is followed by the reading that the objector wanted.
    prove @has_on_record(challenge.spoken.sign(), challenge.objection.source.meaning)
    @lore.record(final)
    final = challenge.concession(@lore.edition)
  }

  @send_off(challenge.visit, final, answer)
  true
}

fn Tale.send_off(edit self, current: Visit, reading: Reading, answer: Answer?) {
  proved require identical(@scene.ongoing_visit(), some(current))

  outcome = current.trouble.outcome(reading.meaning.counsel)
  @lore.record(reading)
  @decisions.push(Decision { outcome, was_alone: false })
  @scene = :aftermath(Aftermath { visit: current, reading, answer, outcome })
}

// A hearing shares the turn of the reading at home, since each turn's number seeds what it draws.
fn Tale.leave(edit self, home: HomeReading) {
  proved require identical(@scene, Scene.home(home))

  if not @lore.edition.has(:hearings) { return @go_on() }
  dissenter = home.dissent else return @go_on()
  current = Quarrel { day: @day(), reader: home.belief, dissenter }
  if current.day == :sunday {
    @quarrels.push(PastQuarrel { quarrel: current, verdict: none })
    @go_on()
  } else {
    @scene = :hearing(current)
  }
}

fn Tale.judge(edit self, current: Quarrel, verdict: Verdict) -> Bool {
  proved require identical(@scene, Scene.hearing(current))

  if not current.admits(verdict) { return false }
  judgment = Judgment { quarrel: current, verdict }
  if judgment.ruling() is some(ruling) { @lore.record(ruling) }
  @quarrels.push(PastQuarrel { quarrel: current, verdict })
  @scene = :judged(judgment)
  true
}

fn Tale.go_on(edit self) {
  claim identical(@lore.readings, old @lore.readings)
  claim @lore.tellings == old @lore.tellings + @gossip_on_show()

  next = @turn + 1
  (day, happening) = (week.turns[next].day, week.turns[next].happening)
  var rng = random.stream(@seed, next)
  @scene = match happening {
    :prologue => :prologue
    :visit(number) => :visit(visit.arrange(day, @trouble(number), @lore, edit rng))
    :home(number) => :home(@decide_at_home(@trouble(number), edit rng))
    :evening => {
      gossip.spread(edit @lore, day, edit rng)
      :evening
    }
    :farewell => :farewell(gossip.read_alone(:pip, @lore, edit rng) else panic(untaught))
    :handbook => :handbook
  }

  @turn = next
}

const untaught = "every villager visits the oracle before reading alone"

fn Tale.decide_at_home(edit self, worry: Trouble, edit rng: Rng) -> HomeReading {
  belief = gossip.read_alone(worry.villager, @lore, edit rng) else panic(untaught)
  dissent = gossip.dissent(belief, @lore)
  outcome = worry.outcome(belief.source.meaning.counsel)
  @decisions.push(Decision { outcome, was_alone: true })
  HomeReading { plea: worry.plea, belief, dissent, outcome }
}

fn Tale.trouble(self, number: Int) -> Trouble {
  var rng = random.stream(@seed, 0)
  troubles.deal(edit rng)[number]
}
