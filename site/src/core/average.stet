// Averages per game, as whole numbers of tiny parts, so that comparing them rounds nothing.
import ./rules { max_teams }

// An average of 1. Any number of games that a league has room for divides this.
pub const one = 5_354_228_880

pub fn of(total: Int, games: Int) -> Int {
  claim if games == 0 { result == 0 }
  claim if 1 <= games <= max_teams { result * games == total * one }

  if games == 0 { 0 } else { total * (one / games) }
}

expect of(2, 6) == of(7, 21) and of(-3, 3) == -one and of(0, 0) == 0
expect one % each(1..=max_teams) == 0
