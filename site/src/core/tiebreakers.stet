// Proofs that each tiebreaker measures what its label says.
part of ranking

pub proof fn each_measure_is_what_it_says(
  season: Season,
  group: [TeamId],
  measure: Measure,
  team: TeamId,
) {
  claim merit(season, group, measure, team) == match measure {
    :points => compared(season, team, season.teams, :points)
    :head_to_head_points => compared(season, team, group, :points)
    :head_to_head_difference => compared(season, team, group, :difference)
    :head_to_head_scored => compared(season, team, group, :scored)
    :fewest_forfeits => -added_up(season, team, season.teams, :forfeits)
    :most_wins => compared(season, team, season.teams, :wins)
    :difference => compared(season, team, season.teams, :difference)
    :fewest_allowed => -compared(season, team, season.teams, :allowed)
    :most_scored => compared(season, team, season.teams, :scored)
  }
}

// `average.of` claims that its answer is the exact fraction.
pub spec fn compared(season: Season, team: TeamId, opponents: [TeamId], figure: Figure) -> Int {
  match season.rules.rank_by {
    :total_points => added_up(season, team, opponents, figure)
    :points_per_game =>
      average.of(season.total(team, opponents, figure), season.total(team, opponents, :games))
  }
}

pub spec fn added_up(season: Season, team: TeamId, opponents: [TeamId], figure: Figure) -> Int {
  opponents.sum(opponent => season.worth(team, opponent, figure))
}

// Whatever happens in a game against an outsider, it changes nothing in a head-to-head table.
pub proof fn head_to_head_counts_only_the_groups_games(
  season: Season,
  other: Season,
  group: [TeamId],
  measure: Measure,
  team: TeamId,
) {
  require measure is :head_to_head_points | :head_to_head_difference | :head_to_head_scored
  require group.has(team) and identical(season.rules, other.rules)
  require every a in group {
    every b in group { season.counted(a, b) == other.counted(a, b) }
  }

  claim merit(season, group, measure, team) == merit(other, group, measure, team)
}

pub proof fn only_head_to_head_waits_for_a_game(season: Season, group: [TeamId], measure: Measure) {
  spec is_a_game_missing = any a in group {
    any b in group { a != b and season.counted(a, b) is none | some(:canceled) }
  }

  claim is_skipped(season, group, measure)
    == (measure is :head_to_head_points | :head_to_head_difference | :head_to_head_scored
      and season.rules.waits_for_all_to_meet
      and is_a_game_missing)
}
