// Proofs that the ranking is fair. The public lemmas are the promises, and come first.
part of ranking

pub spec fn is_reordered(season: Season, moved: Season) -> Bool {
  is_permutation(season.teams, moved.teams)
    and identical(moved, Season { ..season, teams: moved.teams })
}

// The seasons differ at most in the order of their rows, and in the order that results were typed.
pub spec fn has_the_same_games(season: Season, moved: Season) -> Bool {
  is_permutation(season.teams, moved.teams)
    and identical(moved, Season { ..season, teams: moved.teams, results: moved.results })
    and every a: TeamId {
      every b: TeamId { moved.results.get(a, b) == season.results.get(a, b) }
    }
}

// Two teams share a rank only if they end up in a group that no measure can split.
pub proof fn only_a_true_tie_shares_a_rank(season: Season, a: TeamId, b: TeamId) {
  require season.contenders().has(a) and season.contenders().has(b)
  claim (place(season, a).rank == place(season, b).rank) == place(season, a).level.has(b)
  claim decider(season, place(season, a).level) is none

  level_teams_have_as_many_ahead(season, season.contenders(), a, b)
  nothing_splits_the_last_group(season, season.contenders(), a)
}

// No tiebreaker can lift a team over, or even up to, one that has more points.
pub proof fn more_points_always_rank_higher(season: Season, a: TeamId, b: TeamId) {
  require season.contenders().has(a) and season.contenders().has(b)
  require season.rules.rank_by is :total_points
  require season.overall(a, :points) > season.overall(b, :points)
  claim place(season, a).rank < place(season, b).rank

  a_higher_standing_ranks_higher(season, a, b)
}

// The fractions are compared by cross-multiplying, which owes nothing to how averages are kept. A
// team with no games has no points, so its average is 0 over 1.
pub proof fn a_higher_average_always_ranks_higher(season: Season, a: TeamId, b: TeamId) {
  require season.contenders().has(a) and season.contenders().has(b)
  require season.rules.rank_by is :points_per_game
  require season.overall(a, :points) * max(season.overall(b, :games), 1)
    > season.overall(b, :points) * max(season.overall(a, :games), 1)
  claim place(season, a).rank < place(season, b).rank

  a_record_adds_up(season, a, season.teams, :points)
  a_record_adds_up(season, b, season.teams, :points)
  average.compares_as_a_fraction(
    season.overall(a, :points),
    season.overall(a, :games),
    season.overall(b, :points),
    season.overall(b, :games),
  )
  a_higher_standing_ranks_higher(season, a, b)
}

pub proof fn row_order_changes_no_rank(season: Season, moved: Season, team: TeamId) {
  require has_the_same_games(season, moved)
  claim place(season, team).rank == place(moved, team).rank
  claim is_permutation(place(season, team).level, place(moved, team).level)
  claim is_permutation(place(season, team).above, place(moved, team).above)

  places_are_alike(season, moved, season.contenders(), moved.contenders(), team)
}

pub proof fn eligibility_changes_no_rank(season: Season, limited: Season, team: TeamId) {
  require identical(limited, Season {
    ..season,
    rules: Rules {
      ..season.rules,
      games_needed: limited.rules.games_needed,
      forfeits_allowed: limited.rules.forfeits_allowed,
    },
  })

  claim place(season, team).rank == place(limited, team).rank
  claim is_permutation(place(season, team).level, place(limited, team).level)

  // The ranking reads neither limit, so the two seasons rank alike.
  places_are_alike(season, limited, season.contenders(), limited.contenders(), team)
}

// This holds whichever figure ranks the league.
pub proof fn canceling_games_changes_no_rank(season: Season, rained: Season, team: TeamId) {
  require identical(rained, Season { ..season, results: rained.results })
  require every a: TeamId {
    every b: TeamId {
      rained.results.get(a, b) == season.results.get(a, b)
        or (season.is_open(a, b) and rained.results.get(a, b) is some(:canceled))
    }
  }

  claim place(season, team).rank == place(rained, team).rank
  claim is_permutation(place(season, team).level, place(rained, team).level)

  places_are_alike(season, rained, season.contenders(), rained.contenders(), team)
}

// The rest are steps toward those promises.

// The part of a group that stays with `team` when a measure splits it.
spec fn same_as(season: Season, group: [TeamId], measure: Measure, team: TeamId) -> [TeamId] {
  group.filter(other => merit(season, group, measure, other) == merit(season, group, measure, team))
}

// How many of a group finish ahead of `team`.
spec fn count_ahead(season: Season, group: [TeamId], team: TeamId) -> Int {
  decreases group.size

  measure = decider(season, group) else return 0
  group.count(other => merit(season, group, measure, other) > merit(season, group, measure, team))
    + count_ahead(season, same_as(season, group, measure, team), team)
}

// Which teams those are.
spec fn left_ahead(season: Season, group: [TeamId], team: TeamId) -> [TeamId] {
  decreases group.size

  measure = decider(season, group) else return []
  group.filter(other => merit(season, group, measure, other) > merit(season, group, measure, team))
    + left_ahead(season, same_as(season, group, measure, team), team)
}

// The part of a group that is never split from `team`.
spec fn left_level(season: Season, group: [TeamId], team: TeamId) -> [TeamId] {
  decreases group.size
  claim result.size <= group.size
  claim every other: TeamId {
    if result.has(other) { group.has(other) }
  }

  measure = decider(season, group) else return group
  left_level(season, same_as(season, group, measure, team), team)
}

internal proof fn a_higher_standing_ranks_higher(season: Season, a: TeamId, b: TeamId) {
  require season.contenders().has(a) and season.contenders().has(b)
  require season.standing(a) > season.standing(b)
  claim place(season, a).rank < place(season, b).rank

  the_better_team_stays_ahead(season, season.contenders(), :points, a, b)
}

proof fn a_split_leaves_the_better_teams_ahead(
  season: Season,
  group: [TeamId],
  measure: Measure,
  team: TeamId,
) {
  require decider(season, group) == measure

  spec own = merit(season, group, measure, team)
  spec same = group.filter(other => merit(season, group, measure, other) == own)
  claim left_ahead(season, group, team)
    == group.filter(other => merit(season, group, measure, other) > own)
      + left_ahead(season, same, team)
  claim left_level(season, group, team) == left_level(season, same, team)
}

proof fn nothing_splits_the_last_group(season: Season, group: [TeamId], team: TeamId) {
  decreases group.size
  claim decider(season, left_level(season, group, team)) is none

  if decider(season, group) is some(measure) {
    nothing_splits_the_last_group(season, same_as(season, group, measure, team), team)
  }
}

proof fn a_team_stays_inside_its_group(season: Season, group: [TeamId], team: TeamId) {
  require group.has(team)
  decreases group.size
  claim 0 <= count_ahead(season, group, team) < group.size

  if decider(season, group) is some(measure) {
    own = merit(season, group, measure, team)
    counting.separate_counts_fit(
      group,
      it => merit(season, group, measure, it) > own,
      it => merit(season, group, measure, it) == own,
      _ => true,
    )
    a_team_stays_inside_its_group(season, same_as(season, group, measure, team), team)
  }
}

proof fn the_better_team_stays_ahead(
  season: Season,
  group: [TeamId],
  measure: Measure,
  a: TeamId,
  b: TeamId,
) {
  require group.has(a) and group.has(b) and decider(season, group) == measure
  require merit(season, group, measure, a) > merit(season, group, measure, b)
  claim count_ahead(season, group, a) < count_ahead(season, group, b)

  (high, low) = (merit(season, group, measure, a), merit(season, group, measure, b))
  counting.separate_counts_fit(
    group,
    it => merit(season, group, measure, it) > high,
    it => merit(season, group, measure, it) == high,
    it => merit(season, group, measure, it) > low,
  )
  a_team_stays_inside_its_group(season, same_as(season, group, measure, a), a)
  a_team_stays_inside_its_group(season, same_as(season, group, measure, b), b)
}

proof fn level_teams_have_as_many_ahead(season: Season, group: [TeamId], a: TeamId, b: TeamId) {
  require group.has(a) and group.has(b)
  decreases group.size
  claim (count_ahead(season, group, a) == count_ahead(season, group, b))
    == left_level(season, group, a).has(b)

  if decider(season, group) is some(measure) {
    lead = merit(season, group, measure, a) - merit(season, group, measure, b)
    if lead > 0 { the_better_team_stays_ahead(season, group, measure, a, b) }
    if lead < 0 { the_better_team_stays_ahead(season, group, measure, b, a) }
    if lead == 0 {
      own = merit(season, group, measure, a)
      filter_same(
        group,
        it => merit(season, group, measure, it) == own,
        it => merit(season, group, measure, it) == merit(season, group, measure, b),
      )
      prove same_as(season, group, measure, a) == same_as(season, group, measure, b)
      level_teams_have_as_many_ahead(season, same_as(season, group, measure, a), a, b)
    }
  }
}
