// Seasons for tests, whose teams are known by the letters A, B, C and so on.
import ./notation
import ./outcome { Outcome }
import ./rules { Rules }
import ./season { Season }
import ./sheet { TeamId }

pub fn id(letter: u8) -> TeamId { Int(letter - 'A') }

pub fn letter(team: TeamId) -> Text { "{Char(u8(team + 65))}" }

// Each game is written as "AB 3-1", for A beating B.
pub fn season_of(team_count: Size, games: Str, rules: Rules = Rules {}) -> Season {
  var season = Season { teams: List.filled_by(team_count, at => at), rules }
  for game in games.split_text(", ") {
    if game.is_empty() { continue }
    outcome = notation.parse(game[3..]) catch _ { panic("the test has a bad result") }
    season.results.set(id(game[0]), id(game[1]), outcome)
  }

  season
}
