// Proofs that the seeds agree with the standings. The public lemmas are the promises, and come
// first.
part of bracket

spec fn seeds_of(season: Season) -> List<Holders> { seeds(season, ranking.standings(season)) }

// The eligible teams of one rank hold the seeds that come after those of the eligible teams above.
spec fn is_due(season: Season, team: TeamId, seed: Int) -> Bool {
  rank = rank_of(season, team)
  season.contenders().has(team)
    and is_eligible(season, team)
    and eligible_down_to(season, rank - 1) < seed <= eligible_down_to(season, rank)
}

pub proof fn there_is_a_seed_for_each_spot_that_can_be_filled(season: Season) {
  spec eligible = season.contenders().count(it => is_eligible(season, it))
  claim seeds_of(season).size == min(season.rules.playoff_spots, eligible)

  counting.rows_count_as_their_items(
    ranking.standings(season),
    season.contenders(),
    place => place.team,
    place => is_eligible(season, place.team),
    it => is_eligible(season, it),
  )
}

pub proof fn seeds_go_down_the_standings(season: Season, at: Int, team: TeamId) {
  require 0 <= at < seeds_of(season).size
  claim not seeds_of(season)[at].is_empty()
  claim seeds_of(season)[at].has(team) == is_due(season, team, at + 1)

  places = ranking.standings(season)
  rank = rank_of(season, team)
  a_seed_has_the_rank_of_its_row(season, places, at, team)
  a_team_has_one_eligible_row(season, team, eligible_rows(season, places)[at].rank)
  eligible_rows_count_down(season, at, rank - 1)
  eligible_rows_count_down(season, at, rank)
}

// The harm would be to seed a team that can't play, or one that the standings say is out, or to
// leave out one that they say is in.
pub proof fn just_the_teams_with_a_share_of_a_spot_are_seeded(season: Season, team: TeamId) {
  spec is_seeded = any at in 0..seeds_of(season).size { seeds_of(season)[at].has(team) }
  spec label = playoffs.outlook(season, ranking.place(season, team))
  claim if is_seeded { is_eligible(season, team) and not season.withdrawn.has(team) }
  claim is_seeded
    == (season.contenders().has(team) and (label.is_in() or label is :tied_for_a_spot))

  prove every at in 0..seeds_of(season).size {
    seeds_of(season)[at].has(team) == is_due(season, team, at + 1)
  } by {
    seeds_go_down_the_standings(season, at, team)
  }

  there_is_a_seed_for_each_spot_that_can_be_filled(season)
  if season.contenders().has(team) and is_eligible(season, team) {
    playoffs.a_team_that_is_in_has_a_spot(season, team)
    an_eligible_team_counts(season, team)

    // Its best seed comes straight after those of the teams above.
    above = eligible_down_to(season, rank_of(season, team) - 1)
    if above < season.rules.playoff_spots { prove seeds_of(season)[above].has(team) }
  }
}

pub proof fn row_order_changes_no_seed(season: Season, moved: Season, at: Int, team: TeamId) {
  require ranking.is_reordered(season, moved) and 0 <= at < seeds_of(season).size
  claim seeds_of(moved).size == seeds_of(season).size
  claim seeds_of(moved)[at].has(team) == seeds_of(season)[at].has(team)

  row_order_changes_no_due(season, moved, team, at + 1)
  there_is_a_seed_for_each_spot_that_can_be_filled(season)

  // Both orders have as many eligible teams, and so as many seeds.
  there_is_a_seed_for_each_spot_that_can_be_filled(moved)
  seeds_go_down_the_standings(season, at, team)
  seeds_go_down_the_standings(moved, at, team)
}

// The rest are steps toward those promises.

proof fn row_order_changes_no_due(season: Season, moved: Season, team: TeamId, seed: Int) {
  require ranking.is_reordered(season, moved)
  claim is_due(season, team, seed) == is_due(moved, team, seed)
  claim season.contenders().count(it => is_eligible(season, it))
    == moved.contenders().count(it => is_eligible(moved, it))

  prove every it: TeamId {
    rank_of(season, it) == rank_of(moved, it) and is_eligible(season, it) == is_eligible(moved, it)
  } by {
    ranking.row_order_changes_no_rank(season, moved, it)
    playoffs.order_changes_no_prospects(season, moved, it)
  }

  (teams, mixed, rank) = (season.contenders(), moved.contenders(), rank_of(season, team))
  counting.same_counts(teams, mixed, it => is_eligible(season, it), it => is_eligible(moved, it))
  prove every last in rank - 1..=rank {
    eligible_down_to(season, last) == eligible_down_to(moved, last)
  } by {
    counting.same_counts(
      teams,
      mixed,
      it => rank_of(season, it) <= last and is_eligible(season, it),
      it => rank_of(moved, it) <= last and is_eligible(moved, it),
    )
  }
}

proof fn an_eligible_team_counts(season: Season, team: TeamId) {
  require season.contenders().has(team) and is_eligible(season, team)

  spec rank = rank_of(season, team)
  claim 0 <= eligible_down_to(season, rank - 1) < eligible_down_to(season, rank)
  claim eligible_down_to(season, rank) <= season.contenders().count(it => is_eligible(season, it))
}

spec fn eligible_rows(season: Season, places: [Place]) -> [Place] {
  places.filter(place => is_eligible(season, place.team))
}

proof fn a_seed_has_the_rank_of_its_row(season: Season, places: [Place], at: Int, team: TeamId) {
  require 0 <= at < seeds(season, places).size

  spec rows = eligible_rows(season, places)
  claim at < rows.size and not seeds(season, places)[at].is_empty()
  claim seeds(season, places)[at].has(team)
    == any row in rows { row.team == team and row.rank == rows[at].rank }
}

proof fn a_team_has_one_eligible_row(season: Season, team: TeamId, rank: Int) {
  spec rows = eligible_rows(season, ranking.standings(season))
  claim (any row in rows { row.team == team and row.rank == rank })
    == (season.contenders().has(team)
      and is_eligible(season, team)
      and rank_of(season, team) == rank)
}

proof fn eligible_rows_count_down(season: Season, at: Int, rank: Int) {
  spec rows = eligible_rows(season, ranking.standings(season))

  require 0 <= at < eligible_rows(season, ranking.standings(season)).size

  claim (rows[at].rank <= rank) == (at < eligible_down_to(season, rank))

  places = ranking.standings(season)
  counting.lower_keys_come_first(
    places,
    place => place.rank,
    place => is_eligible(season, place.team),
    at,
    rank,
  )
  counting.rows_count_as_their_items(
    places,
    season.contenders(),
    place => place.team,
    place => place.rank <= rank and is_eligible(season, place.team),
    it => rank_of(season, it) <= rank and is_eligible(season, it),
  )
}
