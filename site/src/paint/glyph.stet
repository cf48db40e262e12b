// The tidy form of each sign, as the villagers chalk it on their doors.
import ../rules/sign { Sign }

// A path to stroke, in a square that runs from -12 to 12 each way.
pub table path(sign: Sign) -> Str {
  :fork    => "M0 9 V0 L-7 -8 M0 0 L7 -8"
  :ring    => "M-8 0 a8 8 0 1 0 0 -.1"
  :island  => "M-4 -2 L1 -4 L5 0 L2 4 L-4 2 Z M-3 0 L1 -2 L2 1 L-2 1"
  :cross   => "M-7 -7 L7 7 M7 -7 L-7 7"
  :moon    => "M5 -8 C-11 -10 -11 10 5 8 C-8 7 -8 -7 5 -8"
  :serpent => "M-10 4 Q-7 -11 -3 0 T3 0 T10 4"
  :spiral  => "M0 0 a2.5 2.5 0 0 1 5 0 a5 5 0 0 1 -10 0 a7.5 7.5 0 0 1 15 0 a10 10 0 0 1 -15 8.7"
}
