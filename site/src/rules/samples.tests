// Stains, readings and a whole week, for the tests of several files.
import random
import ./circling
import ./edition { latest_edition }
import ./meaning { Counsel, Meaning }
import ./quarrel { Verdict }
import ./reading { Day, Reading, Stance }
import ./sign { Sign }
import ./stain { Part, Sighting }
import ./script { Script }
import ./tale { Move, Tale }
import ./villager { Villager }
import ./visit { Answer, Pronouncement, Visit }

// A stain with `sign` in the given part of the mushroom, and `others` anywhere.
pub fn sighting_of(sign: Sign, part: Part = :cap, others: [Sign] = []) -> Sighting {
  var rng = random.new(1)
  loop {
    grown = stain.grow([sign] + others, edit rng)
    if grown.marks.find_where(mark => mark.sign == sign and mark.spot.part == part) is some(index) {
      return Sighting { stain: grown, index }
    }
  }
}

pub fn reading_for(
  client: Villager,
  sighting: Sighting,
  words: Str,
  stance: Stance = :plain,
  companion: Villager? = none,
  counsel: Counsel = :bold,
) -> Reading {
  meaning = Meaning { words, counsel }
  Reading { day: :monday, client, companion, sighting, circle: [], meaning, stance }
}

// The start of a scene in a sample week.
pub type Cue = visit(Day, Villager) | home(Day, Villager) | evening(Day) | farewell | handbook

fn cue_of(played: Tale) -> Cue? {
  match played.scene {
    :visit(current) => :visit(played.day(), current.trouble.villager)
    :home(home) => :home(played.day(), home.belief.holder)
    :evening => :evening(played.day())
    :farewell(_) => :farewell
    :handbook => :handbook
    else => none
  }
}

// The sample week, in which the oracle makes the usual moves.
pub fn week_until(cue: Cue) -> Script { play_week(7, cue, _ => none) }

// A whole week whose oracle reads a new sign whenever there is one. Its seed was picked so that
// villagers name all seven signs, and cite both kinds of exception.
pub fn varied_week() -> Script { play_week(246, :handbook, read_new_sign) }

// A whole week whose oracle rules on every quarrel, in each way in rotation.
pub fn litigious_week() -> Script { play_week(7, :handbook, rule_on_quarrel) }

// Wherever `own_move` gives none, the oracle makes the usual one.
fn play_week(seed: Int, last: Cue, own_move: fn(Tale) -> Move?) -> Script {
  var played = Tale(seed, latest_edition), moves = List<Move>()
  while cue_of(played) != last {
    move = own_move(played) else usual_move(played, moves.count(made => made is :answer(_)))
    expect played.play(move)
    moves.push(move)
  }

  Script { seed, moves, edition: latest_edition }
}

// The oracle mostly reads the sign the audience points at, and works through the suggested meanings
// and the ways out of a challenge in rotation. Every quarrel is sent away.
fn usual_move(played: Tale, challenges: Int) -> Move {
  match played.scene {
    :visit(current) => {
      pointed_at = current.remarks(played.lore).last()?.sighting.index
      index = if played.turn % 4 == 3 { 1 } else { pointed_at else 0 }
      pronounce(played, current, index)
    }
    :challenge(challenge) => {
      excuse = challenge.excuses().first().map(each => Answer.excuse(each)) else Answer.overrule
      :answer([excuse, Answer.concede, Answer.overrule][challenges % 3])
    }
    :hearing(_) => :judge(:send_away)
    else => :go_on
  }
}

fn rule_on_quarrel(played: Tale) -> Move? {
  :hearing(heard) = played.scene else return none
  own = Verdict.pronounce(Meaning { words: "a goat", counsel: :bold })
  distinction =
    heard.distinctions(:reader).first().map(each => Verdict.distinguish(:reader, each)) else own
  :judge([own, distinction, Verdict.uphold(:dissenter)][played.quarrels.size % 3])
}

fn read_new_sign(played: Tale) -> Move? {
  :visit(current) = played.scene else return none
  familiar = played.lore.readings.map(past => past.sign())
  index = try current.stain.marks.find_where(mark => not familiar.has(mark.sign))
  pronounce(played, current, index)
}

fn pronounce(played: Tale, current: Visit, index: Int) -> Move {
  :pronounce(Pronouncement {
    index,
    circle: circling.neatly(current.stain, index).line,
    meaning: meaning.suggestions[played.turn * 3 % meaning.suggestions.size],
  })
}
