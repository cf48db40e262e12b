pub table Villager | called: Str | trade: Str {
  marta            | "Marta"     | "baker"
  odo              | "Odo"       | "miller"
  wren             | "Wren"      | "beekeeper"
  tobias           | "Tobias"    | "ferryman"
  hesper           | "Hesper"    | "weaver"
  aldous           | "Aldous"    | "mayor"
  pip              | "Pip"       | "goose girl"
}

pub fn Villager.in_full(self) -> Text { "{@called} the {@trade}" }
