// Which teams may take a playoff spot. The ranking doesn't use any of this.
import ./season { Season }
import ./sheet { TeamId }

pub fn is_eligible(season: Season, team: TeamId) -> Bool {
  not has_too_many_forfeits(season, team) and not is_short_of_games(season, team)
}

pub fn has_too_many_forfeits(season: Season, team: TeamId) -> Bool {
  allowed = season.rules.forfeits_allowed else return false
  season.overall(team, :forfeits) > allowed
}

pub fn is_short_of_games(season: Season, team: TeamId) -> Bool {
  needed = season.rules.games_needed
  needed > 0 and most_games(season, team) < needed
}

// The team's GP, if none of its games that are left is canceled.
pub fn most_games(season: Season, team: TeamId) -> Int {
  season.overall(team, :games) + season.games_left(team)
}

// Whether the team stays eligible even if its games that are left are all canceled, or all
// forfeited.
pub fn is_safe(season: Season, team: TeamId) -> Bool {
  needed = season.rules.games_needed
  if needed > 0 and season.overall(team, :games) < needed { return false }
  allowed = season.rules.forfeits_allowed else return true
  season.overall(team, :forfeits) + season.games_left(team) <= allowed
}
