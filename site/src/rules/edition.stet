// A save is only a list of moves, so a tale has to keep to the rules that it was begun under.
// README.md says how the editions differ.
import json { Json }

pub type Edition = first | second | third
pub Edition is Json

pub const latest_edition = Edition.third

pub fn Edition.has_hearings(self) -> Bool { self is not (:first | :second) }
