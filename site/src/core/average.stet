// Averages per game, as whole numbers of tiny parts, so that comparing them rounds nothing.
import ./rules { max_teams }

// An average of 1. Any number of games that a league has room for divides this.
pub const one = 5_354_228_880

pub fn of(total: Int, games: Int) -> Int {
  claim if games == 0 { result == 0 }
  claim if 1 <= games <= max_teams { result * games == total * one }

  if games == 0 { 0 } else { total * (one / games) }
}

// An average to three decimals, with a half rounded away from zero.
pub fn text(parts: Int) -> Text {
  thousandths = (parts.abs() * 1000 + one / 2) / one
  "{if parts < 0 { "-" } else { "" }}{thousandths / 1000}.{(thousandths % 1000).zero_pad(3)}"
}

expect [of(1, 16), of(-1, 16), of(2, 3), of(-1, 3), of(0, 0), of(-22977, 23)].map(text)
  == ["0.063", "-0.063", "0.667", "-0.333", "0.000", "-999.000"]

expect of(2, 6) == of(7, 21) and of(-3, 3) == -one and of(0, 0) == 0
expect one % each(1..=max_teams) == 0
