// What's proved of every move, under the headings of README.md's rules. The code is only the match
// at the end of `Tale.play`, which hands each move to a function in tale.stet. After it come the
// words that the claims use, in the same order.
part of tale

// Returns false, and changes nothing, if the move doesn't fit the scene.
pub fn Tale.play(edit self, move: Move) -> Bool {
  // The readings from this one on are new.
  spec earlier = old @lore.readings.size

  // ---- The week ----
  // A move is refused just if it doesn't fit the scene, and then changes nothing.
  claim result == (old @scene).allows(move)
  claim if not result { identical(self, old self) }

  // No turn of the week is skipped or played twice, and a hearing takes none.
  claim @turn
    == old @turn + if result and move is :go_on and @scene is not :hearing(_) { 1 } else { 0 }

  // Nobody comes or goes in the middle of a visit or a hearing, and the mushroom stays the same.
  claim if move is not :go_on {
    identical(@scene.ongoing_visit(), (old @scene).ongoing_visit())
      and identical(@scene.ongoing_hearing(), (old @scene).ongoing_hearing())
  }

  // ---- Who knows what ----
  // Villagers are told things only as an evening begins, and then just what that evening shows.
  claim if result { @lore.tellings == old @lore.tellings + @gossip_on_show() }

  // Nobody learns of a reading behind the player's back, and nobody forgets one.
  claim if result {
    every villager: Villager {
      every id in 0..@lore.readings.size {
        @lore.knows(villager, id)
          == if id < earlier {
            (old @lore).knows(villager, id) or any telling in @gossip_on_show() {
              telling.hearer == villager and telling.id == id
            }
          } else {
            @scene.is_heard_by(villager)
          }
      }
    }
  }

  // ---- Objections ----
  // A reading is challenged just when someone in the room knows better.
  claim if old @scene is :visit(current)
      and move is :pronounce(said)
      and 0 <= said.index < current.stain.marks.size {
    (@scene is :challenge(_)) == any villager in current.audience() {
      (old @lore).knows_better(
        villager,
        Sighting { stain: current.stain, index: said.index },
        said.meaning,
      )
    }
  }

  // ---- Hearings ----
  // Before Sunday, going on from a quarrel at home brings it to the hut. Nothing else does.
  claim if result {
    if (old self).quarrel_at_home() is some(current) and current.day != :sunday {
      identical(@scene, Scene.hearing(current))
    } else {
      @scene is not :hearing(_)
    }
  }

  // What happened at home stands, and a hearing decides nothing more.
  claim if @scene is :hearing(_) | :judged(_) { identical(@decisions, old @decisions) }

  // ---- Conditions ----
  // A meaning that was given only under a condition is never taught without one, unless the oracle
  // pronounces it so.
  claim if @lore.edition != :first {
    every id in earlier..@lore.readings.size {
      if @lore.readings[id].stance is :plain | :overruling {
        (old self).gives_outright(move, @lore.readings[id].sign(), @lore.readings[id].meaning)
      }
    }
  }

  // ---- The handbook ----
  // Nothing that's on record is ever changed or removed.
  claim every id, past in old @lore.readings {
    id < @lore.readings.size and identical(@lore.readings[id], past)
  }

  // What the oracle says goes on record, or else waits for an answer to a challenge.
  claim if old @scene is :visit(current)
      and move is :pronounce(said)
      and current.stain.marks.get(said.index) is some(mark) {
    result and (@has_on_record(mark.sign, said.meaning) or @is_disputing(mark.sign, said.meaning))
  }

  // It goes on record however the challenge is answered.
  claim if result and old @scene is :challenge(challenge) {
    @has_on_record(challenge.spoken.sign(), challenge.spoken.meaning)
  }

  // Nothing else goes on record.
  claim earlier <= @lore.readings.size
  claim if result {
    (old @scene).puts_on_record(move, @lore.readings[earlier..], @scene, @lore.edition)
  }

  // A new reading is of the mushroom on the table, and its audience is who was in the room.
  claim every id in earlier..@lore.readings.size { (old @scene).is_occasion_of(@lore.readings[id]) }

  // No words are put in the oracle's mouth: a sign gains a meaning only by being circled and given
  // it.
  claim every sign: Sign {
    every meaning: Meaning {
      @has_said(sign, meaning)
        == ((old self).has_said(sign, meaning) or (old @scene).hears(move, sign, meaning))
    }
  }

  // A quarrel is listed as it's answered, or as it's left behind on Sunday. Nothing else is listed.
  claim if result {
    if old @scene is :hearing(current) and move is :judge(verdict) {
      identical(@scene, Scene.judged(Judgment { quarrel: current, verdict }))
        and identical(@quarrels, old @quarrels + [PastQuarrel { quarrel: current, verdict }])
    } else if (old self).quarrel_at_home() is some(current) and current.day == :sunday {
      identical(@quarrels, old @quarrels + [PastQuarrel { quarrel: current, verdict: none }])
    } else {
      identical(@quarrels, old @quarrels)
    }
  }

  // ---- Editions ----
  // A tale keeps to the rules that it was begun under.
  claim @lore.edition == old @lore.edition

  // ---- The code ----
  match (copy @scene, move) {
    (:visit(current), :pronounce(said)) => @pronounce(current, said)
    (:challenge(challenge), :answer(answer)) => @answer(challenge, answer)
    (:hearing(current), :judge(verdict)) => @judge(current, verdict)
    (:home(home), :go_on) => {
      @leave(home)
      true
    }
    (:prologue | :aftermath(_) | :judged(_) | :evening | :farewell(_), :go_on) => {
      @go_on()
      true
    }
    else => false
  }
}

// An exception has to be true of this stain, and false of the one that the objector remembers.
spec fn Scene.allows(self, move: Move) -> Bool {
  match move {
    :go_on => self is not (:visit(_) | :challenge(_) | :hearing(_) | :handbook)
    :pronounce(said) => self is :visit(current) and 0 <= said.index < current.stain.marks.size
    :answer(:excuse(condition)) => self is :challenge(challenge)
      and condition.holds_for(challenge.spoken.sighting)
      and not condition.holds_for(challenge.objection.source.sighting)
    :answer(_) => self is :challenge(_)
    :judge(:distinguish(side, condition)) =>
      self is :hearing(current) and current.is_distinction(side, condition)
    :judge(_) => self is :hearing(_)
  }
}

// The evening's view lists `tellings_on` its day, and no other scene has any gossip.
spec fn Tale.gossip_on_show(self) -> [Telling] {
  if @scene is :evening { @lore.tellings_on(@day()) } else { [] }
}

spec fn Scene.is_heard_by(self, villager: Villager) -> Bool {
  (@ongoing_visit() is some(current) and current.audience().has(villager))
    or (@ongoing_hearing() is some(heard) and heard.is_between(villager))
}

// In the first two editions, a dissent is no quarrel.
spec fn Tale.quarrel_at_home(self) -> Quarrel? {
  if @lore.edition is :first | :second { return none }
  :home(home) = @scene else return none
  Quarrel { day: week.turns[@turn].day, reader: home.belief, dissenter: try home.dissent }
}

// Whether the oracle gives a sign this meaning with no condition, by this move or before it.
spec fn Tale.gives_outright(self, move: Move, sign: Sign, meaning: Meaning) -> Bool {
  @scene.hears(move, sign, meaning)
    or (move is :answer(:overrule) and @is_disputing(sign, meaning))
    or any past in @lore.readings {
      past.sign() == sign and past.meaning == meaning and past.stance is :plain | :overruling
    }
}

spec fn Tale.has_on_record(self, sign: Sign, meaning: Meaning) -> Bool {
  any past in @lore.readings { past.sign() == sign and past.meaning == meaning }
}

spec fn Tale.is_disputing(self, sign: Sign, meaning: Meaning) -> Bool {
  @scene is :challenge(challenge)
    and challenge.spoken.sign() == sign
    and challenge.spoken.meaning == meaning
}

// Whether `added` is just what goes on record, when a move leads from this scene to the next.
spec fn Scene.puts_on_record(
  self,
  move: Move,
  added: [Reading],
  next: Scene,
  edition: Edition,
) -> Bool {
  match (self, move) {
    (:visit(_), :pronounce(said)) => if next is :challenge(challenge) {
      added.size == 0 and said.is_written_as(challenge.spoken)
    } else {
      added.size == 1 and said.is_written_as(added[0])
    }
    (:challenge(challenge), :answer(answer)) => challenge.is_settled_as(answer, added, edition)
    (:hearing(current), :judge(verdict)) => current.is_settled_as(verdict, added)
    else => added.size == 0
  }
}

spec fn Scene.is_occasion_of(self, reading: Reading) -> Bool {
  (@ongoing_visit() is some(current) and current.is_occasion_of(reading))
    or (self is :hearing(heard) and heard.is_occasion_of(reading))
}

pub spec fn Tale.has_said(self, sign: Sign, meaning: Meaning) -> Bool {
  @has_on_record(sign, meaning) or @is_disputing(sign, meaning)
}

// Whether the move circles this sign on the scene's mushroom, and gives it this meaning.
spec fn Scene.hears(self, move: Move, sign: Sign, meaning: Meaning) -> Bool {
  match (self, move) {
    (:visit(current), :pronounce(said)) =>
      current.stain.marks.get(said.index)?.sign == sign and said.meaning == meaning
    (:hearing(current), :judge(:pronounce(own))) =>
      current.reader.sighting.sign() == sign and own == meaning
    else => false
  }
}
