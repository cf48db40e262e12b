// What each villager looks like, in a square that's 100 units across.
import ../rules/villager { Villager }

// A path and the color that fills it.
pub type Patch = (Text, Text)

// Hair, hats and beards go behind the head or in front of it.
pub data Look { backdrop: Text, skin: Text, coat: Text, behind: List<Patch>, in_front: List<Patch> }

pub fn of(villager: Villager) -> Look {
  match villager {
    :marta => marta
    :odo => odo
    :wren => wren
    :tobias => tobias
    :hesper => hesper
    :aldous => aldous
    :pip => pip
  }
}

const marta = Look {
  backdrop: "#e8b08a",
  skin: "#b5764c",
  coat: "#a8442e",
  behind: [("M28 36 C14 42 16 66 30 66 H70 C84 66 86 42 72 36 Z", "#33201a")],
  in_front: [
    ("M30 32 C12 22 28 4 39 12 C44 2 58 2 62 12 C74 4 88 22 70 32 Z", "#fffaf0"),
    ("M29 28 Q50 23 71 28 V38 Q50 33 29 38 Z", "#eadfcb"),
    ("M34 84 L40 92 H60 L66 84 L70 100 H30 Z", "#fffaf0"),
  ],
}

const odo = Look {
  backdrop: "#c9cf9a",
  skin: "#f0bf98",
  coat: "#5d6b33",
  behind: [("M27 36 H73 L76 54 H24 Z", "#b85a26")],
  in_front: [
    ("M28 54 C24 96 76 96 72 54 Q68 66 60 66 Q60 76 50 76 Q40 76 40 66 Q32 66 28 54 Z", "#b85a26"),
    ("M26 36 C28 8 66 8 84 34 L74 36 Z", "#8a7a5c"),
    ("M25 31 Q50 24 75 31 V39 Q50 32 25 39 Z", "#efe6d2"),
  ],
}

const wren = Look {
  backdrop: "#a9cdb8",
  skin: "#e2ab7c",
  coat: "#96690c",
  behind: [("M28 34 C18 56 20 76 26 88 H74 C80 76 82 56 72 34 Z", "#2c2228")],
  in_front: [
    ("M28 52 Q28 30 50 32 Q72 30 72 52 Q66 38 50 36 Q34 38 28 52 Z", "#2c2228"),
    ("M8 36 Q18 26 32 25 C32 6 68 6 68 25 Q82 26 92 36 Q50 38 8 36 Z", "#e6c362"),
    ("M32 22 Q50 25 68 22 V28 Q50 31 32 28 Z", "#54381c"),
  ],
}

const tobias = Look {
  backdrop: "#a4c6d4",
  skin: "#96603e",
  coat: "#1f6470",
  behind: [("M26 36 H74 L77 56 H23 Z", "#dcdcd6")],
  in_front: [
    ("M50 62 Q40 59 33 68 Q44 69 50 65 Q56 69 67 68 Q60 59 50 62 Z", "#ecece6"),
    ("M28 32 L22 20 Q50 8 78 20 L72 32 Z", "#24485c"),
    ("M24 38 Q27 29 50 29 Q73 29 76 38 Q50 36 24 38 Z", "#15252f"),
    ("M50 18 L54 23 L50 28 L46 23 Z", "#e9c46f"),
  ],
}

const hesper = Look {
  backdrop: "#cdb7d6",
  skin: "#f2cfb2",
  coat: "#68407e",
  behind: [("M38 28 C30 6 70 6 62 28 Z", "#b9b6bd"), ("M26 56 C14 16 86 16 74 56 Z", "#e4e2e6")],
  in_front: [
    ("M27 52 Q26 26 50 27 Q74 26 73 52 Q66 38 50 33 Q34 38 27 52 Z", "#e4e2e6"),
    ("M33 52 a8 8 0 1 0 0 -.1 Z M34.4 52 a6.6 6.6 0 1 1 0 .1 Z", "#7c5a22"),
    ("M51 52 a8 8 0 1 0 0 -.1 Z M52.4 52 a6.6 6.6 0 1 1 0 .1 Z", "#7c5a22"),
    ("M38 80 L50 90 L62 80 L72 85 L50 100 L28 85 Z", "#eadfcb"),
  ],
}

const aldous = Look {
  backdrop: "#e6cf8e",
  skin: "#f3b7a0",
  coat: "#8c2444",
  behind: [("M28 34 C16 48 18 70 32 72 H68 C82 70 84 48 72 34 Z", "#8d8178")],
  in_front: [
    ("M18 36 Q24 30 32 30 L29 6 Q50 2 71 6 L68 30 Q76 30 82 36 Q50 40 18 36 Z", "#27222b"),
    ("M31 23 H69 L68 30 H32 Z", "#8c2444"),
    ("M30 84 Q50 102 70 84 L73 86 Q50 108 27 86 Z", "#e9c46f"),
  ],
}

const pip = Look {
  backdrop: "#f0c4bd",
  skin: "#f5cba4",
  coat: "#2f7046",
  behind: [
    ("M30 44 C10 38 6 62 10 70 C20 68 22 56 30 54 Z", "#d98f2e"),
    ("M70 44 C90 38 94 62 90 70 C80 68 78 56 70 54 Z", "#d98f2e"),
    ("M60 30 C58 16 68 6 78 6 C80 18 72 28 60 30 Z", "#fffaf0"),
  ],
  in_front: [("M27 52 C18 16 82 16 73 52 L66 38 L58 41 L52 35 L43 41 L35 38 Z", "#d98f2e")],
}
