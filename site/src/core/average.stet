// Averages per game, as whole numbers of tiny parts, so that comparing them rounds nothing.
import ./outcome { max_score }
import ./rules { max_teams }

// An average of 1. Any number of games that a league has room for divides this.
pub const one = 5_354_228_880

// No game adds more than the highest score to any figure.
pub spec fn is_possible(total: Int, games: Int) -> Bool {
  0 <= games and -max_score * games <= total <= max_score * games
}

pub fn of(total: Int, games: Int) -> Int {
  proved require is_possible(total, games)
  claim never panics
  claim -max_score * one <= result <= max_score * one
  claim if games == 0 { result == 0 }
  claim if 1 <= games <= max_teams { result * games == total * one }

  if games == 0 { 0 } else { total * (one / games) }
}

pub proof fn compares_as_a_fraction(total: Int, games: Int, other_total: Int, other_games: Int) {
  require is_possible(total, games) and games <= max_teams
  require is_possible(other_total, other_games) and other_games <= max_teams
  claim (of(total, games) > of(other_total, other_games))
    == (total * max(other_games, 1) > other_total * max(games, 1))
}

// As games that are each worth at most `stake` are added, the average moves only one way. So it's
// highest with none of those that are left, or with all of them. The same goes for the lowest.
internal proof fn is_between_its_ends(
  total: Int,
  games: Int,
  left: Int,
  stake: Int,
  ended: Int,
  played: Int,
) {
  require is_possible(total, games) and 0 <= played <= left and games + left <= max_teams
  require -max_score <= stake <= max_score and is_possible(ended, games + played)

  spec last = of(total + left * stake, games + left)
  claim if ended <= total + played * stake {
    of(ended, games + played) <= max(of(total, games), last)
  }

  claim if ended >= total + played * stake {
    of(ended, games + played) >= min(of(total, games), last)
  }

  if games + played > 0 {
    (high, low) = (max(of(total, games), last), min(of(total, games), last))

    // How far the points are past each bound is a straight line in the games that are added.
    stays_below(total * one - high * games, stake * one - high, played, left)
    stays_below(low * games - total * one, low - stake * one, played, left)
  }
}

proof fn stays_below(start: Int, slope: Int, step: Int, last: Int) {
  require 0 <= step <= last and start <= 0 and start + last * slope <= 0
  claim start + step * slope <= 0
}

// An average to three decimals, with a half rounded away from zero.
pub fn text(parts: Int) -> Text {
  thousandths = (parts.abs() * 1000 + one / 2) / one
  "{if parts < 0 { "-" } else { "" }}{thousandths / 1000}.{(thousandths % 1000).zero_pad(3)}"
}

expect [of(1, 16), of(-1, 16), of(2, 3), of(-1, 3), of(0, 0), of(-22977, 23)].map(text)
  == ["0.063", "-0.063", "0.667", "-0.333", "0.000", "-999.000"]

expect of(2, 6) == of(7, 21) and of(-3, 3) == -one and of(0, 0) == 0
expect one % each(1..=max_teams) == 0
