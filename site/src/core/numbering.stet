// Proofs that a rank is a count of the teams above, and that the standings' rows agree with it. The
// public lemmas are the promises, and come first.
part of ranking

// The same as `place(season, team).rank`.
pub spec fn rank_of(season: Season, team: TeamId) -> Int {
  1 + count_ahead(season, season.contenders(), team)
}

// So ranks run 1, 2, 2, 4, and a team is tied exactly when another has its rank.
pub proof fn a_rank_counts_the_teams_above(season: Season, team: TeamId) {
  require season.contenders().has(team)

  spec own = place(season, team)
  claim own.rank == 1 + season.contenders().count(it => rank_of(season, it) < own.rank)
  claim own.level.size == season.contenders().count(it => rank_of(season, it) == own.rank)
  claim own.rank + own.level.size - 1
    == season.contenders().count(it => rank_of(season, it) <= own.rank)

  all = season.contenders()
  counts_match(season, all, team)
  count_same(
    all,
    it => rank_of(season, it) < own.rank,
    it => count_ahead(season, all, it) < count_ahead(season, all, team),
  )
  count_same(
    all,
    it => rank_of(season, it) == own.rank,
    it => count_ahead(season, all, it) == count_ahead(season, all, team),
  )
}

// Three teams that are tied for 2nd take up 2nd, 3rd and 4th, and nobody else has one of those.
pub proof fn ties_do_not_overlap(season: Season, a: TeamId, b: TeamId) {
  require season.contenders().has(a) and season.contenders().has(b)

  spec one = place(season, a)
  spec other = place(season, b)
  claim if one.rank < other.rank { one.rank + one.level.size <= other.rank }
  claim if one.rank == other.rank { one.level.size == other.level.size }
  claim 1 <= one.rank <= one.rank + one.level.size - 1 <= season.contenders().size

  a_rank_counts_the_teams_above(season, a)
  a_rank_counts_the_teams_above(season, b)
  all = season.contenders()
  counting.separate_counts_fit(
    all,
    it => rank_of(season, it) < one.rank,
    it => rank_of(season, it) == one.rank,
    _ => true,
  )
  if one.rank < other.rank {
    counting.separate_counts_fit(
      all,
      it => rank_of(season, it) < one.rank,
      it => rank_of(season, it) == one.rank,
      it => rank_of(season, it) < other.rank,
    )
  }

  if one.rank == other.rank {
    count_same(all, it => rank_of(season, it) == one.rank, it => rank_of(season, it) == other.rank)
  }
}

// Each row of the standings has one of the teams that take up that position.
pub proof fn each_row_is_inside_its_tie(season: Season, at: Int) {
  require 0 <= at < standings(season).size

  spec row = standings(season)[at]
  claim row.rank <= at + 1 < row.rank + row.level.size
  claim season.contenders().has(row.team)

  rows = standings(season)
  teams = rows.map(it => it.team)
  all = season.contenders()
  a_rank_counts_the_teams_above(season, row.team)
  counting.a_sorted_item_follows_the_lower_ones(teams, it => rank_of(season, it), at, row.rank)
  own = place(season, row.team)
  count_same(all, it => rank_of(season, it) == row.rank, it => rank_of(season, it) == own.rank)
  count_same(all, it => rank_of(season, it) < row.rank, it => rank_of(season, it) < own.rank)
}

// The rest are steps toward those promises.

internal proof fn a_place_lists_who_is_above_and_level(
  season: Season,
  team: TeamId,
  other: TeamId,
) {
  require season.contenders().has(team) and season.contenders().has(other)
  claim place(season, team).above.has(other) == (rank_of(season, other) < rank_of(season, team))
  claim place(season, team).level.has(other) == (rank_of(season, other) == rank_of(season, team))

  just_the_better_teams_are_left_ahead(season, season.contenders(), team, other)
  level_teams_have_as_many_ahead(season, season.contenders(), team, other)
}

proof fn just_the_better_teams_are_left_ahead(
  season: Season,
  group: [TeamId],
  team: TeamId,
  other: TeamId,
) {
  require group.has(team)
  decreases group.size
  claim left_ahead(season, group, team).has(other)
    == (group.has(other) and count_ahead(season, group, other) < count_ahead(season, group, team))

  if decider(season, group) is some(measure) {
    just_the_better_teams_are_left_ahead(season, same_as(season, group, measure, team), team, other)
    if group.has(other) { one_split(season, group, measure, team, other) }
  }
}

proof fn counts_match(season: Season, group: [TeamId], team: TeamId) {
  require group.has(team)
  decreases group.size

  spec ahead = count_ahead(season, group, team)
  claim ahead == group.count(it => count_ahead(season, group, it) < ahead)
  claim left_level(season, group, team).size
    == group.count(it => count_ahead(season, group, it) == ahead)

  if decider(season, group) is some(measure) {
    own = merit(season, group, measure, team)
    same = same_as(season, group, measure, team)
    inner = count_ahead(season, same, team)
    counts_match(season, same, team)
    prove every it in group {
      if merit(season, group, measure, it) == own {
        count_ahead(season, group, it) - ahead == count_ahead(season, same, it) - inner
      } else if merit(season, group, measure, it) > own {
        count_ahead(season, group, it) < ahead
      } else {
        count_ahead(season, group, it) > ahead
      }
    } by {
      one_split(season, group, measure, team, it)
    }

    counting.count_of_a_part(
      group,
      it => merit(season, group, measure, it) == own,
      it => count_ahead(season, same, it) < inner,
      it => merit(season, group, measure, it) > own,
      it => count_ahead(season, group, it) < ahead,
    )
    counting.count_of_a_part(
      group,
      it => merit(season, group, measure, it) == own,
      it => count_ahead(season, same, it) == inner,
      _ => false,
      it => count_ahead(season, group, it) == ahead,
    )
  }
}

// How one split places `other`, as seen from `team`.
proof fn one_split(season: Season, group: [TeamId], measure: Measure, team: TeamId, other: TeamId) {
  require group.has(team) and group.has(other) and decider(season, group) == measure

  spec lead = merit(season, group, measure, other) - merit(season, group, measure, team)
  spec gap = count_ahead(season, group, other) - count_ahead(season, group, team)
  spec same = same_as(season, group, measure, team)
  claim if lead > 0 { gap < 0 }
  claim if lead < 0 { gap > 0 }
  claim if lead == 0 {
    gap == count_ahead(season, same, other) - count_ahead(season, same, team)
  }

  if lead > 0 {
    the_better_team_stays_ahead(season, group, measure, other, team)
  }

  if lead < 0 {
    the_better_team_stays_ahead(season, group, measure, team, other)
  }

  if lead == 0 {
    (own, theirs) = (merit(season, group, measure, team), merit(season, group, measure, other))
    filter_same(
      group,
      it => merit(season, group, measure, it) == own,
      it => merit(season, group, measure, it) == theirs,
    )
  }
}
