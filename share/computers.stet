// The computer players that a host can seat. src/strategy.stet says how each one plays.

pub table Computer | label: Str | level: Str | style: Str {
  fermat           | "Fermat"   | "Easy"     | "Follows a hunch, and leaves the proof for later."
  germain          | "Germain"  | "Medium"   | "Takes whatever looks best right now."
  gauss            | "Gauss"    | "Hard"     | "Plays the game out before choosing."
}
