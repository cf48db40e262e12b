// Tales that are played up to a particular quarrel, for the tests of several files.
import ./edition { latest_edition }
import ./meaning { Counsel, Meaning }
import ./script { Script }
import ./sign { Sign }
import ./tale { Move, Tale }
import ./villager { Villager }
import ./visit { Pronouncement }

pub data Rehearsal { script: Script, tale: Tale }

pub fn Rehearsal.new() -> Rehearsal {
  script = Script { seed: 11, edition: latest_edition }
  Rehearsal { script, tale: script.perform() }
}

pub fn Rehearsal.play(edit self, move: Move) {
  expect @tale.play(move)
  @script.moves.push(move)
}

// Goes on to the next visit, which has to be this client's.
pub fn Rehearsal.receive(edit self, client: Villager) {
  while @tale.scene is not :visit(_) { @play(:go_on) }

  expect @tale.scene.ongoing_visit()?.trouble.villager == client
}

pub fn Rehearsal.tell(edit self, client: Villager, sign: Sign, words: Str, counsel: Counsel) {
  @receive(client)
  current = @tale.scene.ongoing_visit() else panic("the client has come")
  index = current.stain.marks.find_where(mark => mark.sign == sign) else panic("no such sign")
  @play(:pronounce(Pronouncement { index, circle: [], meaning: Meaning { words, counsel } }))
}

// A week in which a fork means ‘rain’ with two counsels, up to Monday evening.
pub fn rainy_monday() -> Rehearsal {
  var played = Rehearsal()
  played.tell(:odo, :fork, "rain", :wary)
  played.tell(:marta, :moon, "plenty to share", :generous)
  played.tell(:wren, :fork, "rain", :bold)
  played.play(:go_on)
  played
}

// The same week, up to Pip's visit.
pub fn rainy_tuesday() -> Rehearsal {
  var played = rainy_monday()
  played.tell(:tobias, :island, "a slow ripening", :patient)
  played.tell(:hesper, :moon, "a slow ripening", :patient)
  played.play(:answer(:excuse(:shares_with(:island))))
  played.receive(:pip)
  played
}

const storm = "a coming storm"

// A week up to Hesper's visit. She has heard from Marta that a moon has this meaning, with the
// counsel to be generous. `fork` is what Odo was told, here and below.
pub fn before_hesper(moon: Str = "plenty to share", fork: Str = storm) -> Rehearsal {
  var played = Rehearsal()
  played.tell(:odo, :fork, fork, :wary)
  played.tell(:marta, :moon, moon, :generous)
  played.tell(:wren, :fork, "an open door", :bold)
  played.tell(:tobias, :island, "a slow ripening", :patient)
  played.receive(:hesper)
  played
}

pub fn hesper_objects(fork: Str = storm) -> Rehearsal {
  var played = before_hesper(fork: fork)
  played.tell(:hesper, :moon, "a slow ripening", :patient)
  played
}

// Hesper gets an exception, which Marta quotes at Aldous's visit.
pub fn marta_objects(fork: Str = storm) -> Rehearsal {
  var played = hesper_objects(fork: fork)
  played.play(:answer(:excuse(:shares_with(:island))))
  played.tell(:pip, :spiral, "a journey", :bold)
  played.tell(:aldous, :moon, "a false friend", :wary)
  played
}

// The oracle gives way to her. Then Odo reads a fork at home, and Wren dissents.
pub fn wren_dissents(fork: Str = storm) -> Rehearsal {
  var played = marta_objects(fork: fork)
  played.play(:answer(:concede))
  played.play(:go_on)
  played
}

pub fn odo_against_wren(fork: Str = storm) -> Rehearsal {
  var played = wren_dissents(fork: fork)
  played.play(:go_on)
  played
}

// From there, the oracle sends every quarrel away and takes back whatever meets an objection. The
// first sign is always ‘still water’, except that on Friday Tobias hears that a ring is ‘a
// journey’.
pub fn unheeding_until(is_done: fn(Tale) -> Bool, fork: Str = storm) -> Rehearsal {
  var played = odo_against_wren(fork: fork)
  while not is_done(played.tale) {
    match copy played.tale.scene {
      :visit(current) if current.day == :friday and current.trouble.villager == :tobias =>
        played.tell(:tobias, :ring, "a journey", :bold)
      :visit(current) =>
        played.tell(current.trouble.villager, current.stain.marks[0].sign, "still water", :patient)
      :challenge(_) => played.play(:answer(:concede))
      :hearing(_) => played.play(:judge(:send_away))
      else => played.play(:go_on)
    }
  }

  played
}

pub fn wren_against_marta() -> Rehearsal {
  unheeding_until(tale => tale.day() == :friday and tale.scene is :hearing(_))
}
