import json
import ./handbook
import ./meaning { Counsel }
import ./quarrel { Verdict }
import ./rehearsal { Rehearsal }

// This is spelled out, so that it stays as it was saved whatever becomes of the code.
const saved_on_wednesday = [
  `{"seed":11,"moves":["go_on"`,
  `{"pronounce":{"index":0,"circle":[],"meaning":{"words":"rain","counsel":"wary"}}},"go_on"`,
  `{"pronounce":{"index":0,"circle":[],"meaning":{"words":"buns","counsel":"generous"}}},"go_on"`,
  `{"pronounce":{"index":3,"circle":[],"meaning":{"words":"Rain","counsel":"bold"}}},"go_on"`,
  `"go_on"`,
  `{"pronounce":{"index":0,"circle":[],"meaning":{"words":"pears","counsel":"patient"}}},"go_on"`,
  `{"pronounce":{"index":0,"circle":[],"meaning":{"words":"pears","counsel":"patient"}}}`,
  `{"answer":{"excuse":{"shares_with":"island"}}},"go_on"`,
  `{"pronounce":{"index":0,"circle":[],"meaning":{"words":"a trip","counsel":"bold"}}},"go_on"`,
  `"go_on"`,
  `{"pronounce":{"index":1,"circle":[],"meaning":{"words":"pears","counsel":"patient"}}},"go_on"]}`,
].join(",")

test "a tale that was saved by the first version comes back as the same tale" {
  played = json.decode<Script>(saved_on_wednesday).perform()
  expect played.scene is :home(home)
    and home.belief.holder == :odo
    and home.dissent?.holder == :wren
  expect played.lore.tellings.map(told => (told.teller, told.hearer, told.id)) == [
    (:odo, :aldous, 0), (:marta, :hesper, 1), (:wren, :odo, 2), (:aldous, :pip, 0),
    (:wren, :hesper, 3), (:hesper, :odo, 3), (:marta, :pip, 1), (:aldous, :marta, 0),
  ]
  expect played.decisions.map(made => made.outcome.luck)
    == [:badly, :oddly, :badly, :badly, :oddly, :well, :badly, :badly]

  entries = handbook.compile(played.lore.readings).flat_map(chapter => {
    chapter.entries.map(
      each => "{chapter.sign.name}: {each.meaning.words}, {each.meaning.counsel.name}"
    )
  })

  expect entries == [
    "fork: rain, wary",
    "fork: Rain, bold",
    "island: pears, patient",
    "moon: buns, generous",
    "moon: pears, patient",
    "spiral: a trip, bold",
  ]
}

test "each answer at a hearing is saved in these words" {
  (saved, verdict) = each(
    (`{"judge":{"uphold":"dissenter"}}`, Verdict.uphold(:dissenter)),
    (
      `{"judge":{"distinguish":["reader",{"lies_in":"stem"}]}}`,
      Verdict.distinguish(:reader, :lies_in(:stem)),
    ),
    (
      `{"judge":{"pronounce":{"words":"a goat","counsel":"bold"}}}`,
      Verdict.pronounce(Meaning { words: "a goat", counsel: :bold }),
    ),
    (`{"judge":"send_away"}`, Verdict.send_away),
  )
  expect json.decode<Move>(saved) == :judge(verdict) and json.encode(Move.judge(verdict)) == saved
}

fn Script.continues(self, earlier: Script) -> Bool {
  @is_same_tale_as(earlier, @perform().spoken(), earlier.perform().spoken())
}

test "a script continues only its own beginnings" {
  played = Script { seed: 1, moves: [:go_on, :answer(:concede)], edition: :first }
  expect played.continues(played) and played.continues(Script { ..played, moves: [:go_on] })
  expect not played.continues(Script { ..played, seed: 2 })
  expect not played.continues(Script { ..played, edition: :second })
  expect not played.continues(Script { ..played, moves: [:go_on, :answer(:overrule)] })
  expect not Script { ..played, moves: [] }.continues(played)
}

// Odo is told that a fork means ‘rain’, and then Marta is told this.
fn after_rain(sign: Sign, words: Str, counsel: Counsel = :wary) -> Script {
  var played = Rehearsal()
  played.tell(:odo, :fork, "rain", :wary)
  played.tell(:marta, sign, words, counsel)
  played.script
}

test "other words leave it the same tale, unless they make or mend a contradiction" {
  expect after_rain(:fork, "snow").continues(after_rain(:fork, "snwo"))
  expect after_rain(:moon, "rain").continues(after_rain(:moon, "snow"))
  expect not after_rain(:fork, "rain").continues(after_rain(:fork, "snow"))
  expect not after_rain(:fork, "snow").continues(after_rain(:fork, "rain"))
  expect not after_rain(:fork, "snow", counsel: :bold).continues(after_rain(:fork, "snow"))
}
