// Proofs that a team can rely on its playoff label. The public lemmas say how, and the rest are
// steps toward those.
part of playoffs

// `later` is the same season, after any of the games that were left have got any result.
pub spec fn plays_on(season: Season, later: Season) -> Bool {
  identical(later, Season { ..season, results: later.results }) and every a: TeamId {
    every b: TeamId {
      later.results.get(a, b) == season.results.get(a, b)
        or (season.teams.has(a) and season.teams.has(b) and season.is_open(a, b))
    }
  }
}

pub proof fn entering_a_game_plays_on(
  league: League,
  row: TeamId,
  column: TeamId,
  outcome: Outcome,
) {
  require league.official.is_open(row, column)
  claim plays_on(league.official, league.after(:record(row, column, outcome)).official)
}

pub proof fn clinched_and_eliminated_are_final(season: Season, later: Season, team: TeamId) {
  require plays_on(season, later) and season.contenders().has(team)

  spec promised = outlook(season, ranking.place(season, team))
  claim if promised is :clinched | :eliminated {
    outlook(later, ranking.place(later, team)) == promised
  }

  if season.is_over() {
    // No game was left, so `later` has the same ones.
    row_order_changes_no_outlook(season, later, team)
  } else {
    // The label came from the points that each team can still end with, and those only narrow.
    points_settle_the_label(season, team)
    the_race_only_narrows(season, later, team)
    points_settle_the_label(later, team)
  }
}

// The harm would be to tell more teams that they're in than the playoffs have room for.
pub proof fn a_team_that_is_in_has_a_spot(season: Season, team: TeamId) {
  require season.contenders().has(team)

  spec own = ranking.place(season, team)
  spec as_good = season.contenders().count(it => ranking.rank_of(season, it) <= own.rank)
  claim outlook(season, own).is_in() == (as_good <= season.rules.playoff_spots)

  ranking.a_rank_counts_the_teams_above(season, team)
}

pub proof fn row_order_changes_no_outlook(season: Season, moved: Season, team: TeamId) {
  require ranking.has_the_same_games(season, moved)
  claim outlook(season, ranking.place(season, team)) == outlook(moved, ranking.place(moved, team))

  ranking.row_order_changes_no_rank(season, moved, team)
  prove season.is_over() == moved.is_over()
  prove every it: TeamId { finishes(season, it) == finishes(moved, it) } by {
    order_changes_no_finishes(season, moved, it)
  }

  (worst, best) = finishes(season, team)
  prove is_permutation(rivals(season, team), rivals(moved, team))
  same_counts(
    rivals(season, team),
    rivals(moved, team),
    it => finishes(season, it).0 > best,
    it => finishes(moved, it).0 > finishes(moved, team).1,
  )
  same_counts(
    rivals(season, team),
    rivals(moved, team),
    it => finishes(season, it).1 >= worst,
    it => finishes(moved, it).1 >= finishes(moved, team).0,
  )
}

proof fn points_settle_the_label(season: Season, team: TeamId) {
  require season.contenders().has(team)

  spec label = outlook(season, ranking.place(season, team))
  spec spots = season.rules.playoff_spots
  claim if threats(season, team) < spots {
    label is :clinched
  } else {
    season.is_over() or label is not :clinched
  }

  claim if out_of_reach(season, team) >= spots {
    label is :eliminated
  } else {
    season.is_over() or label is not :eliminated
  }

  the_ranges_bound_the_rank(season, team)
  ranking.ties_do_not_overlap(season, team, team)
}

proof fn the_ranges_bound_the_rank(season: Season, team: TeamId) {
  require season.contenders().has(team)

  spec own = ranking.place(season, team)
  claim own.rank > out_of_reach(season, team)
  claim own.rank + own.level.size - 1 <= 1 + threats(season, team)

  (worst, best) = finishes(season, team)
  all = season.contenders()
  ranking.a_rank_counts_the_teams_above(season, team)
  prove every it in all {
    (if finishes(season, it).0 > best { ranking.rank_of(season, it) < own.rank })
      and (if finishes(season, it).1 < worst { ranking.rank_of(season, it) > own.rank })
  } by {
    a_team_out_of_reach_is_ahead(season, it, team)
    a_team_out_of_reach_is_ahead(season, team, it)
  }

  counts_no_more(
    all,
    it => finishes(season, it).0 > best,
    it => ranking.rank_of(season, it) < own.rank,
  )
  counts_no_more(
    all,
    it => ranking.rank_of(season, it) <= own.rank,
    it => finishes(season, it).1 >= worst,
  )
  prove season.teams.count(it => it == team) == 1
  filtering_adds_none(season.teams, it => not season.withdrawn.has(it), it => it == team)
  prove all.count(it => it == team) <= 1
  leaving_out_a_team(all, team, it => finishes(season, it).0 > best)
  leaving_out_a_team(all, team, it => finishes(season, it).1 >= worst)
}

proof fn a_team_out_of_reach_is_ahead(season: Season, a: TeamId, b: TeamId) {
  require season.contenders().has(a) and season.contenders().has(b)
  claim if finishes(season, a).0 > finishes(season, b).1 {
    ranking.rank_of(season, a) < ranking.rank_of(season, b)
  }

  a_game_is_within_the_stakes(season, a, a)
  if season.overall(a, :points) > season.overall(b, :points) {
    ranking.more_points_always_rank_higher(season, a, b)
  }
}

proof fn the_race_only_narrows(season: Season, later: Season, team: TeamId) {
  require plays_on(season, later)
  claim threats(later, team) <= threats(season, team)
  claim out_of_reach(later, team) >= out_of_reach(season, team)

  prove every it: TeamId {
    finishes(season, it).0 <= finishes(later, it).0
      and finishes(later, it).1 <= finishes(season, it).1
  } by {
    the_range_only_narrows(season, later, it)
  }
}

proof fn the_range_only_narrows(season: Season, later: Season, team: TeamId) {
  require plays_on(season, later)
  claim finishes(season, team).0 <= finishes(later, team).0
  claim finishes(later, team).1 <= finishes(season, team).1

  (least, most) = stakes(season.rules)
  prove every it in season.teams {
    supposing(season, team, it, least) <= supposing(later, team, it, least)
      and supposing(later, team, it, most) <= supposing(season, team, it, most)
  } by {
    a_game_is_within_the_stakes(later, team, it)
  }

  sum_le(
    season.teams,
    it => supposing(season, team, it, least),
    it => supposing(later, team, it, least),
  )
  sum_le(
    season.teams,
    it => supposing(later, team, it, most),
    it => supposing(season, team, it, most),
  )
  supposed_games_add_up(season, team, least)
  supposed_games_add_up(season, team, most)
  supposed_games_add_up(later, team, least)
  supposed_games_add_up(later, team, most)
}

// A team's points from one game, supposing that each game that's left gives it `stake`.
spec fn supposing(season: Season, team: TeamId, opponent: TeamId, stake: Points) -> Int {
  if season.is_open(team, opponent) { stake } else { season.worth(team, opponent, :points) }
}

proof fn supposed_games_add_up(season: Season, team: TeamId, stake: Points) {
  claim season.teams.sum(it => supposing(season, team, it, stake))
    == season.overall(team, :points) + season.teams.count(it => season.is_open(team, it)) * stake

  sum_with_extras(
    season.teams,
    it => supposing(season, team, it, stake),
    it => season.worth(team, it, :points),
    it => season.is_open(team, it),
    stake,
  )
}

proof fn a_game_is_within_the_stakes(season: Season, team: TeamId, opponent: TeamId) {
  claim stakes(season.rules).0 <= season.worth(team, opponent, :points) <= stakes(season.rules).1
}

proof fn order_changes_no_finishes(season: Season, moved: Season, team: TeamId) {
  require ranking.has_the_same_games(season, moved)
  claim finishes(season, team) == finishes(moved, team)

  same_counts(
    season.teams,
    moved.teams,
    it => season.is_open(team, it),
    it => moved.is_open(team, it),
  )
  prove season.overall(team, :points) == moved.overall(team, :points)
}

proof fn sum_with_extras(
  teams: [TeamId],
  whole: fn(TeamId) -> Int,
  base: fn(TeamId) -> Int,
  has_extra: fn(TeamId) -> Bool,
  extra: Int,
) {
  require every team in teams {
    whole(team) == base(team) + if has_extra(team) { extra } else { 0 }
  }

  decreases teams.size
  claim teams.sum(whole) == teams.sum(base) + teams.count(has_extra) * extra

  if teams.size > 0 {
    sum_with_extras(teams[..teams.size - 1], whole, base, has_extra, extra)
  }
}

proof fn counts_no_more(teams: [TeamId], one: fn(TeamId) -> Bool, other: fn(TeamId) -> Bool) {
  require every team in teams {
    if one(team) { other(team) }
  }

  claim teams.count(one) <= teams.count(other)
}

proof fn leaving_out_a_team(teams: [TeamId], team: TeamId, counts: fn(TeamId) -> Bool) {
  claim 0
    <= teams.count(counts) - teams.filter(it => it != team).count(counts)
    <= teams.count(it => it == team)
}

proof fn same_counts(
  teams: [TeamId],
  mixed: [TeamId],
  one: fn(TeamId) -> Bool,
  other: fn(TeamId) -> Bool,
) {
  require is_permutation(teams, mixed) and every team in teams { one(team) == other(team) }
  claim teams.count(one) == mixed.count(other)
}

proof fn filtering_adds_none(
  teams: [TeamId],
  keeps: fn(TeamId) -> Bool,
  counts: fn(TeamId) -> Bool,
) {
  claim teams.filter(keeps).count(counts) <= teams.count(counts)
}
