// How the tests write keys. An arrow stands for its key, and a double arrow adds Shift.
import ./pose { Move }

const signs: List<(Text, Text)> = [
  ("↑", "\x1b[A"),
  ("↓", "\x1b[B"),
  ("→", "\x1b[C"),
  ("←", "\x1b[D"),
  ("⇑", "\x1b[1;2A"),
  ("⇓", "\x1b[1;2B"),
  ("⇒", "\x1b[1;2C"),
  ("⇐", "\x1b[1;2D"),
  ("⇤", "\x1b[Z"),  // Shift-Tab
]

// Returns what a terminal sends for these keys.
pub fn codes_for(keys: Str) -> Text {
  var codes = Text(keys)
  for (sign, code) in signs { codes = codes.replace(sign, code) }
  codes
}

pub table key_for(move: Move) -> Str {
  :left         => "←"
  :right        => "→"
  :raise        => "↑"
  :lower        => "↓"
  :nearer       => "+"
  :farther      => "-"
  :turn_left    => "z"
  :turn_right   => "x"
  :swivel_left  => "c"
  :swivel_right => "v"
}
