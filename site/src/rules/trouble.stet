// A decision that a villager faces, and what comes of following each kind of counsel.
import ./meaning { Counsel }
import ./villager { Villager }

pub type Luck = well | oddly | badly

pub data Outcome { luck: Luck, story: Text }

pub data Trouble {
  villager: Villager,
  plea: Text,
  bold: Outcome,
  wary: Outcome,
  generous: Outcome,
  patient: Outcome,
}

pub fn Trouble.outcome(self, counsel: Counsel) -> Outcome {
  match counsel {
    :bold => @bold
    :wary => @wary
    :generous => @generous
    :patient => @patient
  }
}
