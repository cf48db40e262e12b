// The whole tale, as a value that the player's moves carry from one scene to the next.
import json { Json }
import random { Rng }
import ./edition { Edition }
import ./gossip
import ./lore { Belief, Lore, Telling }
import ./meaning { Meaning }
import ./quarrel { Judgment, PastQuarrel, Quarrel, Verdict }
import ./reading { Day, Reading }
import ./sign { Sign }
import ./stain { Sighting }
import ./trouble { Outcome, Trouble }
import ./troubles
import ./visit { Answer, Challenge, Pronouncement, Visit }
import ./week
import ./villager { Villager }

// A client has acted on a reading. There's an answer if it was challenged first.
pub data Aftermath { visit: Visit, reading: Reading, answer: Answer?, outcome: Outcome }

// A villager has decided something without the oracle.
pub data HomeReading { plea: Text, belief: Belief, dissent: Belief?, outcome: Outcome }

pub type Scene =
  | prologue
  | visit(Visit)
  | challenge(Challenge)
  | aftermath(Aftermath)
  | home(HomeReading)
  | hearing(Quarrel)
  | judged(Judgment)
  | evening
  | farewell(Belief)
  | handbook

// A visit lasts through its challenge and its aftermath.
pub fn Scene.ongoing_visit(self) -> Visit? {
  match self {
    :visit(current) => current
    :challenge(challenge) => challenge.visit
    :aftermath(after) => after.visit
    else => none
  }
}

// A hearing lasts until the two have left.
pub fn Scene.ongoing_hearing(self) -> Quarrel? {
  match self {
    :hearing(current) => current
    :judged(judgment) => judgment.quarrel
    else => none
  }
}

// Whether the scene's mushroom has ink in the shape of this sign.
spec fn Scene.shows(self, sign: Sign) -> Bool {
  match self {
    :visit(current) => current.stain.has(sign)
    :challenge(challenge) => challenge.visit.stain.has(sign)
    :home(home) => home.belief.sighting.stain.has(sign)
    :hearing(current) => current.sighting().stain.has(sign)
    :farewell(belief) => belief.sighting.stain.has(sign)
    else => false
  }
}

pub type Move = go_on | pronounce(Pronouncement) | answer(Answer) | judge(Verdict)
pub Move is Json

pub data Decision { outcome: Outcome, was_alone: Bool }

pub type Tale {
  seed: Int,
  pub readonly turn: Int,
  pub readonly scene: Scene,
  pub readonly lore: Lore,
  pub readonly decisions: List<Decision>,
  pub readonly quarrels: List<PastQuarrel>,
}
  claim 0 <= @turn < week.turns.size
  // Whatever a villager makes of a sign, they have it from a reading that they know of.
  claim match @scene {
    :challenge(challenge) => @lore.supports(challenge.objection)
    :home(home) => @lore.supports(home.belief)
      and if home.dissent is some(other) { @lore.supports(other) }
    :hearing(current) => @lore.supports(current.reader) and @lore.supports(current.dissenter)
    :farewell(belief) => @lore.supports(belief)
    else => true
  }
  // Everyone in a scene is looking at the same mushroom.
  claim if @scene is :challenge(challenge) {
    identical(challenge.objection.sighting.stain, challenge.visit.stain)
  }
  claim if @scene is :home(home) and home.dissent is some(other) {
    identical(other.sighting, home.belief.sighting)
  }
  // A visit is dated today, and a challenge is to something that was said at that visit.
  claim if @scene.ongoing_visit() is some(current) { current.day == week.turns[@turn].day }
  claim if @scene is :challenge(challenge) {
    challenge.visit.is_occasion_of(challenge.spoken) and challenge.spoken.stance == :plain
  }
  // An objector is in the room, and has another meaning for the very mark that was circled.
  claim if @scene is :challenge(challenge) {
    challenge.visit.audience().has(challenge.objection.holder)
      and challenge.objection.source.meaning != challenge.spoken.meaning
      and identical(challenge.objection.sighting, challenge.spoken.sighting)
  }
  // A client leaves with the reading that's on record, and acts on its counsel.
  claim if @scene is :aftermath(after) {
    @lore.readings.last() is some(last)
      and identical(last, after.reading)
      and after.outcome == after.visit.trouble.outcome(after.reading.meaning.counsel)
  }
  // A neighbor dissents just when one of them knows better.
  claim if @scene is :home(home) {
    (home.dissent is not none) == any neighbor in Villager.all {
      @lore.knows_better(neighbor, home.belief.sighting, home.belief.source.meaning)
    }
  }
  claim if @scene is :home(home) and home.dissent is some(other) {
    other.source.meaning != home.belief.source.meaning
  }
  // A hearing is of today's quarrel, between two villagers who differ over one mark.
  claim if @scene is :hearing(current) {
    current.day == week.turns[@turn].day
      and identical(current.dissenter.sighting, current.reader.sighting)
      and current.dissenter.source.meaning != current.reader.source.meaning
      and current.dissenter.holder != current.reader.holder
  }
  // Once the oracle has ruled, both read that mark as was ruled, and nobody else knows of it.
  claim if @scene is :judged(judgment) and judgment.verdict is not :send_away {
    @lore.readings.size > 0 and every villager: Villager {
      if judgment.quarrel.is_between(villager) {
        @lore.trusts(villager, @lore.readings.size - 1, judgment.quarrel.reader.sighting)
      } else {
        not @lore.knows(villager, @lore.readings.size - 1)
      }
    }
  }
  // A tale from before there were hearings has none, and lists no quarrel.
  claim if @lore.edition is :first | :second {
    @scene is not (:hearing(_) | :judged(_)) and @quarrels.is_empty()
  }
  // It's evening just when the week's plan says so.
  claim (@scene is :evening) == (week.turns[@turn].happening is :evening)
  // What the oracle took back is never passed on.
  claim every telling in @lore.tellings { @lore.readings[telling.id].stance != :withdrawn }
  // Nobody has been told anything on an evening that's still to come.
  claim every telling in @lore.tellings {
    Int(telling.day) < Int(week.turns[@turn].day)
      or (telling.day == week.turns[@turn].day and @scene is :evening)
  }

// The same seed, edition and moves always give the same tale.
pub fn Tale.new(seed: Int, edition: Edition) -> Tale {
  Tale { seed, turn: 0, scene: :prologue, lore: Lore(edition), decisions: [], quarrels: [] }
}

pub fn Tale.day(self) -> Day { week.turns[@turn].day }

// All that the oracle has said, including what waits for an answer to a challenge.
pub fn Tale.spoken(self) -> List<Reading> {
  claim every sign: Sign {
    every meaning: Meaning {
      @has_said(sign, meaning)
        == any said in result { said.sign() == sign and said.meaning == meaning }
    }
  }

  if @scene is :challenge(challenge) { return @lore.readings + [challenge.spoken] }
  @lore.readings
}

// Every sign that a villager names in this scene, and what they make of it.
pub fn Tale.beliefs(self) -> List<Belief> {
  claim every belief in result { @lore.supports(belief) }

  // Nobody names a sign that the player could search the mushroom for in vain.
  claim every belief in result {
    @scene.shows(belief.source.sign())
      and if belief.source.stance is :exception(:shares_with(other)) { @scene.shows(other) }
  }

  match @scene {
    :visit(current) => current.remarks(@lore)
    :challenge(challenge) => [challenge.objection]
    :home(home) => if home.dissent is some(other) { [home.belief, other] } else { [home.belief] }
    :hearing(current) => [current.reader, current.dissenter]
    :farewell(belief) => [belief]
    else => []
  }
}

// Returns false, and changes nothing, if the move doesn't fit the scene.
pub fn Tale.play(edit self, move: Move) -> Bool {
  claim result == (old @scene).allows(move)
  claim if not result { identical(self, old self) }
  claim @lore.edition == old @lore.edition

  // No turn of the week is skipped or played twice, and a hearing takes none.
  claim @turn
    == old @turn + if result and move is :go_on and @scene is not :hearing(_) { 1 } else { 0 }

  // Nothing that's on record is ever changed or removed.
  claim every id, past in old @lore.readings {
    id < @lore.readings.size and identical(@lore.readings[id], past)
  }

  // What the oracle says goes on record, or else waits for an answer to a challenge.
  claim if old @scene is :visit(current)
      and move is :pronounce(said)
      and current.stain.marks.get(said.index) is some(mark) {
    result and (@has_on_record(mark.sign, said.meaning) or @is_disputing(mark.sign, said.meaning))
  }

  // It's challenged just when someone in the room knows better.
  claim if old @scene is :visit(current)
      and move is :pronounce(said)
      and 0 <= said.index < current.stain.marks.size {
    (@scene is :challenge(_)) == any villager in current.audience() {
      (old @lore).knows_better(
        villager,
        Sighting { stain: current.stain, index: said.index },
        said.meaning,
      )
    }
  }

  // It goes on record however the challenge is answered.
  claim if result and old @scene is :challenge(challenge) {
    @has_on_record(challenge.spoken.sign(), challenge.spoken.meaning)
  }

  // Nothing else goes on record.
  spec earlier = old @lore.readings.size
  claim earlier <= @lore.readings.size
  claim if result {
    (old @scene).puts_on_record(move, @lore.readings[earlier..], @scene, @lore.edition)
  }

  // A new reading is of the mushroom on the table, and its audience is who was in the room.
  claim every id in earlier..@lore.readings.size { (old @scene).is_occasion_of(@lore.readings[id]) }

  // No words are put in the oracle's mouth: a sign gains a meaning only by being circled and given
  // it.
  claim every sign: Sign {
    every meaning: Meaning {
      @has_said(sign, meaning)
        == ((old self).has_said(sign, meaning) or (old @scene).hears(move, sign, meaning))
    }
  }

  // A meaning that was given only under a condition is never taught without one, unless the oracle
  // pronounces it so.
  claim if @lore.edition != :first {
    every id in earlier..@lore.readings.size {
      if @lore.readings[id].stance is :plain | :overruling {
        (old self).gives_outright(move, @lore.readings[id].sign(), @lore.readings[id].meaning)
      }
    }
  }

  // Nobody comes or goes in the middle of a visit or a hearing, and the mushroom stays the same.
  claim if move is not :go_on {
    identical(@scene.ongoing_visit(), (old @scene).ongoing_visit())
      and identical(@scene.ongoing_hearing(), (old @scene).ongoing_hearing())
  }

  // Before Sunday, going on from a quarrel at home brings it to the hut. Nothing else does.
  claim if result {
    if (old self).quarrel_at_home() is some(current) and current.day != :sunday {
      identical(@scene, Scene.hearing(current))
    } else {
      @scene is not :hearing(_)
    }
  }

  // A quarrel is listed as it's answered, or as it's left behind on Sunday. Nothing else is listed.
  claim if result {
    if old @scene is :hearing(current) and move is :judge(verdict) {
      identical(@scene, Scene.judged(Judgment { quarrel: current, verdict }))
        and identical(@quarrels, old @quarrels + [PastQuarrel { quarrel: current, verdict }])
    } else if (old self).quarrel_at_home() is some(current) and current.day == :sunday {
      identical(@quarrels, old @quarrels + [PastQuarrel { quarrel: current, verdict: none }])
    } else {
      identical(@quarrels, old @quarrels)
    }
  }

  // What happened at home stands, and a hearing decides nothing more.
  claim if @scene is :hearing(_) | :judged(_) { identical(@decisions, old @decisions) }

  // Villagers are told things only as an evening begins, and then just what that evening shows.
  claim if result { @lore.tellings == old @lore.tellings + @gossip_on_show() }

  // Nobody learns of a reading behind the player's back, and nobody forgets one.
  claim if result {
    every villager: Villager {
      every id in 0..@lore.readings.size {
        @lore.knows(villager, id)
          == if id < earlier {
            (old @lore).knows(villager, id) or any telling in @gossip_on_show() {
              telling.hearer == villager and telling.id == id
            }
          } else {
            @scene.is_heard_by(villager)
          }
      }
    }
  }

  match (copy @scene, move) {
    (:visit(current), :pronounce(said)) => @pronounce(current, said)
    (:challenge(challenge), :answer(answer)) => @answer(challenge, answer)
    (:hearing(current), :judge(verdict)) => @judge(current, verdict)
    (:home(home), :go_on) => {
      @leave(home)
      true
    }
    (:prologue | :aftermath(_) | :judged(_) | :evening | :farewell(_), :go_on) => {
      @go_on()
      true
    }
    else => false
  }
}

// An exception has to be true of this stain, and false of the one that the objector remembers.
spec fn Scene.allows(self, move: Move) -> Bool {
  match move {
    :go_on => self is not (:visit(_) | :challenge(_) | :hearing(_) | :handbook)
    :pronounce(said) => self is :visit(current) and 0 <= said.index < current.stain.marks.size
    :answer(:excuse(condition)) => self is :challenge(challenge)
      and condition.holds_for(challenge.spoken.sighting)
      and not condition.holds_for(challenge.objection.source.sighting)
    :answer(_) => self is :challenge(_)
    :judge(:distinguish(side, condition)) =>
      self is :hearing(current) and current.is_distinction(side, condition)
    :judge(_) => self is :hearing(_)
  }
}

// Whether `added` is just what goes on record, when a move leads from this scene to the next.
spec fn Scene.puts_on_record(
  self,
  move: Move,
  added: [Reading],
  next: Scene,
  edition: Edition,
) -> Bool {
  match (self, move) {
    (:visit(_), :pronounce(said)) => if next is :challenge(challenge) {
      added.size == 0 and said.is_written_as(challenge.spoken)
    } else {
      added.size == 1 and said.is_written_as(added[0])
    }
    (:challenge(challenge), :answer(answer)) => challenge.is_settled_as(answer, added, edition)
    (:hearing(current), :judge(verdict)) => current.is_settled_as(verdict, added)
    else => added.size == 0
  }
}

spec fn Scene.is_occasion_of(self, reading: Reading) -> Bool {
  (@ongoing_visit() is some(current) and current.is_occasion_of(reading))
    or (self is :hearing(heard) and heard.is_occasion_of(reading))
}

spec fn Scene.is_heard_by(self, villager: Villager) -> Bool {
  (@ongoing_visit() is some(current) and current.audience().has(villager))
    or (@ongoing_hearing() is some(heard) and heard.is_between(villager))
}

// In the first two editions, a dissent is no quarrel.
spec fn Tale.quarrel_at_home(self) -> Quarrel? {
  if @lore.edition is :first | :second { return none }
  :home(home) = @scene else return none
  Quarrel { day: week.turns[@turn].day, reader: home.belief, dissenter: try home.dissent }
}

// The evening's view lists `tellings_on` its day, and no other scene has any gossip.
spec fn Tale.gossip_on_show(self) -> [Telling] {
  if @scene is :evening { @lore.tellings_on(@day()) } else { [] }
}

// Whether the move circles this sign on the scene's mushroom, and gives it this meaning.
spec fn Scene.hears(self, move: Move, sign: Sign, meaning: Meaning) -> Bool {
  match (self, move) {
    (:visit(current), :pronounce(said)) =>
      current.stain.marks.get(said.index)?.sign == sign and said.meaning == meaning
    (:hearing(current), :judge(:pronounce(own))) =>
      current.reader.sighting.sign() == sign and own == meaning
    else => false
  }
}

// Whether the oracle gives a sign this meaning with no condition, by this move or before it.
spec fn Tale.gives_outright(self, move: Move, sign: Sign, meaning: Meaning) -> Bool {
  @scene.hears(move, sign, meaning)
    or (move is :answer(:overrule) and @is_disputing(sign, meaning))
    or any past in @lore.readings {
      past.sign() == sign and past.meaning == meaning and past.stance is :plain | :overruling
    }
}

pub spec fn Tale.has_said(self, sign: Sign, meaning: Meaning) -> Bool {
  @has_on_record(sign, meaning) or @is_disputing(sign, meaning)
}

spec fn Tale.has_on_record(self, sign: Sign, meaning: Meaning) -> Bool {
  any past in @lore.readings { past.sign() == sign and past.meaning == meaning }
}

spec fn Tale.is_disputing(self, sign: Sign, meaning: Meaning) -> Bool {
  @scene is :challenge(challenge)
    and challenge.spoken.sign() == sign
    and challenge.spoken.meaning == meaning
}

fn Tale.pronounce(edit self, current: Visit, said: Pronouncement) -> Bool {
  proved require identical(@scene, Scene.visit(current))
  claim @lore.tellings == old @lore.tellings and @scene is not :evening

  spoken = current.hear(said) else return false

  // Without this step, the proof of who objects is a long search.
  prove identical(spoken.sighting, Sighting { stain: current.stain, index: said.index })
  if current.objection(@lore, spoken) is some(objection) {
    @scene = :challenge(Challenge { visit: current, spoken, objection })
  } else {
    @send_off(current, spoken, none)
  }

  true
}

fn Tale.answer(edit self, challenge: Challenge, answer: Answer) -> Bool {
  proved require identical(@scene, Scene.challenge(challenge))
  claim result == (old @scene).allows(:answer(answer))
  claim every reading in @lore.readings { (old self).has_said(reading.sign(), reading.meaning) }
  claim @lore.tellings == old @lore.tellings and @scene is not :evening

  var final = challenge.settle(answer) else return false
  if answer == :concede {
    // The slip stays on record, and is followed by the reading that the objector wanted.
    prove @has_on_record(challenge.spoken.sign(), challenge.objection.source.meaning)
    @lore.record(final)
    final = challenge.concession(@lore.edition)
  }

  @send_off(challenge.visit, final, answer)
  true
}

fn Tale.send_off(edit self, current: Visit, reading: Reading, answer: Answer?) {
  proved require identical(@scene.ongoing_visit(), some(current))

  outcome = current.trouble.outcome(reading.meaning.counsel)
  @lore.record(reading)
  @decisions.push(Decision { outcome, was_alone: false })
  @scene = :aftermath(Aftermath { visit: current, reading, answer, outcome })
}

// A hearing shares the turn of the reading at home, since each turn's number seeds what it draws.
fn Tale.leave(edit self, home: HomeReading) {
  proved require identical(@scene, Scene.home(home))

  if not @lore.edition.has(:hearings) { return @go_on() }
  dissenter = home.dissent else return @go_on()
  current = Quarrel { day: @day(), reader: home.belief, dissenter }
  if current.day == :sunday {
    @quarrels.push(PastQuarrel { quarrel: current, verdict: none })
    @go_on()
  } else {
    @scene = :hearing(current)
  }
}

fn Tale.judge(edit self, current: Quarrel, verdict: Verdict) -> Bool {
  proved require identical(@scene, Scene.hearing(current))

  if not current.admits(verdict) { return false }
  judgment = Judgment { quarrel: current, verdict }
  if judgment.ruling() is some(ruling) { @lore.record(ruling) }
  @quarrels.push(PastQuarrel { quarrel: current, verdict })
  @scene = :judged(judgment)
  true
}

fn Tale.go_on(edit self) {
  claim identical(@lore.readings, old @lore.readings)
  claim @lore.tellings == old @lore.tellings + @gossip_on_show()

  next = @turn + 1
  (day, happening) = (week.turns[next].day, week.turns[next].happening)
  var rng = random.stream(@seed, next)
  @scene = match happening {
    :prologue => :prologue
    :visit(number) => :visit(visit.arrange(day, @trouble(number), @lore, edit rng))
    :home(number) => :home(@decide_at_home(@trouble(number), edit rng))
    :evening => {
      gossip.spread(edit @lore, day, edit rng)
      :evening
    }
    :farewell => :farewell(gossip.read_alone(:pip, @lore, edit rng) else panic(untaught))
    :handbook => :handbook
  }

  @turn = next
}

const untaught = "every villager visits the oracle before reading alone"

fn Tale.decide_at_home(edit self, worry: Trouble, edit rng: Rng) -> HomeReading {
  belief = gossip.read_alone(worry.villager, @lore, edit rng) else panic(untaught)
  dissent = gossip.dissent(belief, @lore)
  outcome = worry.outcome(belief.source.meaning.counsel)
  @decisions.push(Decision { outcome, was_alone: true })
  HomeReading { plea: worry.plea, belief, dissent, outcome }
}

fn Tale.trouble(self, number: Int) -> Trouble {
  var rng = random.stream(@seed, 0)
  troubles.deal(edit rng)[number]
}
