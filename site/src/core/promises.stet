// Proofs that a team can rely on its playoff label. The public lemmas are the promises, and come
// first.
part of playoffs

// `later` is the same season, after any of the games that were left have got any result.
pub spec fn plays_on(season: Season, later: Season) -> Bool {
  identical(later, Season { ..season, results: later.results }) and every a: TeamId {
    every b: TeamId {
      later.results.get(a, b) == season.results.get(a, b)
        or (season.teams.has(a) and season.teams.has(b) and season.is_open(a, b))
    }
  }
}

// How many eligible teams have this rank or a better one.
pub spec fn eligible_down_to(season: Season, rank: Int) -> Int {
  season.contenders().count(it => ranking.rank_of(season, it) <= rank and is_eligible(season, it))
}

// Entering a result that was still to come is playing on, so the next promise covers it.
pub proof fn entering_a_game_plays_on(
  league: League,
  row: TeamId,
  column: TeamId,
  outcome: Outcome,
) {
  require league.official.is_open(row, column)
  claim plays_on(league.official, league.after(:record(row, column, outcome)).official)
}

// However the games that are left end, a team that has clinched or is ineligible stays so. One that
// has been eliminated stays so too, unless it becomes ineligible.
pub proof fn clinched_and_eliminated_are_final(season: Season, later: Season, team: TeamId) {
  require plays_on(season, later) and season.contenders().has(team)

  spec promised = outlook(season, ranking.place(season, team))
  spec kept = outlook(later, ranking.place(later, team))
  claim if promised is :clinched | :ineligible { kept == promised }
  claim if promised is :eliminated {
    kept == if is_eligible(later, team) { promised } else { Outlook.ineligible }
  }

  if season.is_over() {
    // No game was left, so `later` has the same ones.
    row_order_changes_no_outlook(season, later, team)
  } else {
    // The label came from the finishes that each team can still have, and those only narrow.
    points_settle_the_label(season, team)
    the_race_only_narrows(season, later, team)
    eligibility_only_settles(season, later, team)
    points_settle_the_label(later, team)
  }
}

// The rule is spelled out here, so that it doesn't rest on `is_eligible`.
pub proof fn just_the_teams_past_a_limit_are_ineligible(season: Season, place: Place) {
  spec forfeits = season.overall(place.team, :forfeits)
  spec games = season.overall(place.team, :games)
  spec left = season.teams.count(it => season.is_open(place.team, it))
  claim (outlook(season, place) is :ineligible)
    == ((season.rules.forfeits_allowed is some(allowed) and forfeits > allowed)
      or games + left < season.rules.games_needed)

  a_record_adds_up(season, place.team, season.teams, :points)
}

// The harm would be to tell more teams that they're in than the playoffs have room for, or to give
// an ineligible team any part of a spot.
pub proof fn a_team_that_is_in_has_a_spot(season: Season, team: TeamId) {
  require season.contenders().has(team)

  spec own = ranking.place(season, team)
  spec spots = season.rules.playoff_spots
  claim outlook(season, own).is_in()
    == (is_eligible(season, team) and eligible_down_to(season, own.rank) <= spots)
  claim (outlook(season, own) is :tied_for_a_spot)
    == (is_eligible(season, team)
      and eligible_down_to(season, own.rank - 1) < spots < eligible_down_to(season, own.rank))

  a_share_goes_by_rank(season, team)
}

// No eligible team is passed over for one that ranks no higher.
pub proof fn spots_go_down_the_standings(season: Season, high: TeamId, low: TeamId) {
  require season.contenders().has(high) and season.contenders().has(low)
  claim if ranking.rank_of(season, high) <= ranking.rank_of(season, low)
      and share(season, ranking.place(season, low)) is :whole {
    share(season, ranking.place(season, high)) is :whole | :barred
  }

  a_share_goes_by_rank(season, high)
  a_share_goes_by_rank(season, low)
}

pub proof fn row_order_changes_no_outlook(season: Season, moved: Season, team: TeamId) {
  require ranking.has_the_same_games(season, moved)
  claim outlook(season, ranking.place(season, team)) == outlook(moved, ranking.place(moved, team))

  row_order_changes_no_share(season, moved, team)
  order_changes_no_prospects(season, moved, team)
  order_changes_no_race(season, moved, team)
  prove season.is_over() == moved.is_over()
}

// The rest are steps toward those promises.

proof fn a_share_goes_by_rank(season: Season, team: TeamId) {
  require season.contenders().has(team)

  spec own = ranking.place(season, team)
  claim share(season, own)
    == if not is_eligible(season, team) {
      Share.barred
    } else if eligible_down_to(season, own.rank) <= season.rules.playoff_spots {
      Share.whole
    } else if eligible_down_to(season, own.rank - 1) < season.rules.playoff_spots {
      Share.part
    } else {
      Share.nothing
    }

  all = season.contenders()
  prove every it in all {
    own.above.has(it) == (ranking.rank_of(season, it) < own.rank)
      and own.level.has(it) == (ranking.rank_of(season, it) == own.rank)
  } by {
    ranking.a_place_lists_who_is_above_and_level(season, team, it)
  }

  count_same(
    all,
    it => own.above.has(it) and is_eligible(season, it),
    it => ranking.rank_of(season, it) <= own.rank - 1 and is_eligible(season, it),
  )
  counting.counts_add_up(
    all,
    it => own.above.has(it) and is_eligible(season, it),
    it => own.level.has(it) and is_eligible(season, it),
    it => ranking.rank_of(season, it) <= own.rank and is_eligible(season, it),
  )
  if is_eligible(season, team) {
    count_range(all, it => own.level.has(it) and is_eligible(season, it))
  }
}

internal proof fn row_order_changes_no_share(season: Season, moved: Season, team: TeamId) {
  require ranking.has_the_same_games(season, moved)
  claim share(season, ranking.place(season, team)) == share(moved, ranking.place(moved, team))

  ranking.row_order_changes_no_rank(season, moved, team)
  order_changes_no_prospects(season, moved, team)
  (before, after) = (ranking.place(season, team), ranking.place(moved, team))
  order_changes_no_eligible_count(season, moved, before.above, after.above)

  // A share also depends on how many eligible teams are in the tie.
  order_changes_no_eligible_count(season, moved, before.level, after.level)
}

proof fn order_changes_no_eligible_count(
  season: Season,
  moved: Season,
  teams: [TeamId],
  mixed: [TeamId],
) {
  require ranking.has_the_same_games(season, moved) and is_permutation(teams, mixed)
  claim eligible_among(season, teams) == eligible_among(moved, mixed)

  prove every it: TeamId { has_the_same_prospects(season, moved, it) } by {
    order_changes_no_prospects(season, moved, it)
  }

  counting.same_counts(
    season.contenders(),
    moved.contenders(),
    it => teams.has(it) and is_eligible(season, it),
    it => mixed.has(it) and is_eligible(moved, it),
  )
}

proof fn order_changes_no_race(season: Season, moved: Season, team: TeamId) {
  require ranking.has_the_same_games(season, moved)
  claim out_of_reach(season, team) == out_of_reach(moved, team)
  claim threats(season, team) == threats(moved, team)

  prove every it: TeamId { has_the_same_prospects(season, moved, it) } by {
    order_changes_no_prospects(season, moved, it)
  }

  (worst, best) = finishes(season, team)
  (moved_worst, moved_best) = finishes(moved, team)
  prove is_permutation(rivals(season, team), rivals(moved, team))
  counting.same_counts(
    rivals(season, team),
    rivals(moved, team),
    it => is_sure_to_beat(season, it, best),
    it => is_sure_to_beat(moved, it, moved_best),
  )
  counting.same_counts(
    rivals(season, team),
    rivals(moved, team),
    it => could_reach(season, it, worst),
    it => could_reach(moved, it, moved_worst),
  )
}

proof fn points_settle_the_label(season: Season, team: TeamId) {
  require season.contenders().has(team)

  spec label = outlook(season, ranking.place(season, team))
  spec spots = season.rules.playoff_spots
  claim if is_safe(season, team) and threats(season, team) < spots {
    label is :clinched
  } else {
    season.is_over() or label is not :clinched
  }

  claim if is_eligible(season, team) and out_of_reach(season, team) >= spots {
    label is :eliminated
  } else {
    season.is_over() or label is not :eliminated
  }

  the_ranges_bound_the_rank(season, team)
  a_share_goes_by_rank(season, team)
}

proof fn the_ranges_bound_the_rank(season: Season, team: TeamId) {
  require season.contenders().has(team)

  spec own = ranking.place(season, team)
  claim eligible_down_to(season, own.rank - 1) >= out_of_reach(season, team)
  claim eligible_down_to(season, own.rank) <= 1 + threats(season, team)

  (worst, best) = finishes(season, team)
  all = season.contenders()
  prove every it in all {
    (if finishes(season, it).0 > best { ranking.rank_of(season, it) < own.rank })
      and (if finishes(season, it).1 < worst { ranking.rank_of(season, it) > own.rank })
  } by {
    a_team_out_of_reach_is_ahead(season, it, team)
    a_team_out_of_reach_is_ahead(season, team, it)
  }

  counting.counts_no_more(
    all,
    it => is_sure_to_beat(season, it, best),
    it => ranking.rank_of(season, it) <= own.rank - 1 and is_eligible(season, it),
  )
  counting.counts_no_more(
    all,
    it => ranking.rank_of(season, it) <= own.rank and is_eligible(season, it),
    it => could_reach(season, it, worst),
  )
  prove season.teams.count(it => it == team) == 1
  counting.filtering_adds_none(season.teams, it => not season.withdrawn.has(it), it => it == team)
  prove all.count(it => it == team) <= 1
  counting.leaving_out_an_item(all, team, it => is_sure_to_beat(season, it, best))
  counting.leaving_out_an_item(all, team, it => could_reach(season, it, worst))
}

proof fn a_team_out_of_reach_is_ahead(season: Season, a: TeamId, b: TeamId) {
  require season.contenders().has(a) and season.contenders().has(b)
  claim if finishes(season, a).0 > finishes(season, b).1 {
    ranking.rank_of(season, a) < ranking.rank_of(season, b)
  }

  if season.standing(a) > season.standing(b) {
    ranking.a_higher_standing_ranks_higher(season, a, b)
  }
}

proof fn the_race_only_narrows(season: Season, later: Season, team: TeamId) {
  require plays_on(season, later)
  claim threats(later, team) <= threats(season, team)
  claim out_of_reach(later, team) >= out_of_reach(season, team)

  prove every it: TeamId {
    finishes(season, it).0 <= finishes(later, it).0
      and finishes(later, it).1 <= finishes(season, it).1
      and (if is_safe(season, it) { is_safe(later, it) })
      and (if is_eligible(later, it) { is_eligible(season, it) })
  } by {
    the_range_only_narrows(season, later, it)
    eligibility_only_settles(season, later, it)
  }
}

proof fn eligibility_only_settles(season: Season, later: Season, team: TeamId) {
  require plays_on(season, later)
  claim if is_safe(season, team) { is_safe(later, team) }
  claim if is_eligible(later, team) { is_eligible(season, team) }

  the_new_games_add_up(season, later, team, season.teams)
}

proof fn the_range_only_narrows(season: Season, later: Season, team: TeamId) {
  require plays_on(season, later)
  claim finishes(season, team).0 <= finishes(later, team).0
  claim finishes(later, team).1 <= finishes(season, team).1

  the_new_games_add_up(season, later, team, season.teams)
  a_record_adds_up(season, team, season.teams, :points)
  (least, most) = stakes(season.rules)
  (points, games) = (season.overall(team, :points), season.overall(team, :games))
  (left, still_left) = (season.games_left(team), later.games_left(team))
  (now, played) = (later.overall(team, :points), later.overall(team, :games) - games)
  no_ending_is_outside(season.rules, points, games, left, now, played)
  no_ending_is_outside(
    season.rules,
    points,
    games,
    left,
    now + still_left * least,
    played + still_left,
  )
  no_ending_is_outside(
    season.rules,
    points,
    games,
    left,
    now + still_left * most,
    played + still_left,
  )
}

// A team has `points` from `games`, and ends with `total` after `played` of those that are `left`.
proof fn no_ending_is_outside(
  rules: Rules,
  points: Int,
  games: Int,
  left: Int,
  total: Int,
  played: Int,
) {
  require average.is_possible(points, games) and 0 <= played <= left and games + left <= max_teams
  require played * stakes(rules).0 <= total - points <= played * stakes(rules).1

  spec now = rules.standing(points, games)
  spec ended = rules.standing(total, games + played)
  claim ended >= min(now, rules.standing(points + left * stakes(rules).0, games + left))
  claim ended <= max(now, rules.standing(points + left * stakes(rules).1, games + left))

  (least, most) = stakes(rules)
  average.is_between_its_ends(points, games, left, least, total, played)
  average.is_between_its_ends(points, games, left, most, total, played)
}

// What the games that were left have added to a team's figures.
proof fn the_new_games_add_up(season: Season, later: Season, team: TeamId, opponents: [TeamId]) {
  require plays_on(season, later)
  decreases opponents.size

  spec games = later.total(team, opponents, :games) - season.total(team, opponents, :games)
  spec forfeits = later.total(team, opponents, :forfeits) - season.total(team, opponents, :forfeits)
  spec points = later.total(team, opponents, :points) - season.total(team, opponents, :points)
  spec entered =
    opponents.count(it => season.is_open(team, it)) - opponents.count(it => later.is_open(team, it))
  claim 0 <= forfeits <= games <= entered
  claim games * stakes(season.rules).0 <= points <= games * stakes(season.rules).1

  if opponents.size > 0 {
    (rest, last) = (opponents[..opponents.size - 1], opponents[opponents.size - 1])
    the_new_games_add_up(season, later, team, rest)
    (least, most) = stakes(season.rules)
    new_game = later.worth(team, last, :games) - season.worth(team, last, :games)
    new_points = later.worth(team, last, :points) - season.worth(team, last, :points)
    prove (new_game == 0 and new_points == 0) or (new_game == 1 and least <= new_points <= most)
    prove games == later.total(team, rest, :games) - season.total(team, rest, :games) + new_game
    prove points
      == later.total(team, rest, :points) - season.total(team, rest, :points) + new_points
  }
}

internal spec fn has_the_same_prospects(season: Season, moved: Season, team: TeamId) -> Bool {
  finishes(season, team) == finishes(moved, team)
    and is_eligible(season, team) == is_eligible(moved, team)
    and is_safe(season, team) == is_safe(moved, team)
}

internal proof fn order_changes_no_prospects(season: Season, moved: Season, team: TeamId) {
  require ranking.has_the_same_games(season, moved)
  claim has_the_same_prospects(season, moved, team)

  counting.same_counts(
    season.teams,
    moved.teams,
    it => season.is_open(team, it),
    it => moved.is_open(team, it),
  )
  ranking.totals_are_alike(season, moved, season.teams, moved.teams, team, :points)
  ranking.totals_are_alike(season, moved, season.teams, moved.teams, team, :games)
  ranking.totals_are_alike(season, moved, season.teams, moved.teams, team, :forfeits)
}
