// Steps toward one fact: seasons that agree on all that the ranking reads give every team the same
// place. fairness.stet uses it for the order of the rows, canceled games and the limits on
// eligibility. Throughout, `mixed` has the teams of `group`, in any order.
part of ranking

// The seasons agree on all that the ranking reads, apart from the order of their rows.
internal spec fn ranks_alike(season: Season, alike: Season) -> Bool {
  is_permutation(season.teams, alike.teams)
    and season.rules.rank_by == alike.rules.rank_by
    and identical(season.rules.tiebreakers, alike.rules.tiebreakers)
    and season.rules.waits_for_all_to_meet == alike.rules.waits_for_all_to_meet
    and every a: TeamId {
      every b: TeamId {
        every figure: Figure { season.worth(a, b, figure) == alike.worth(a, b, figure) }
      }
    }
}

internal proof fn totals_are_alike(
  season: Season,
  alike: Season,
  group: [TeamId],
  mixed: [TeamId],
  team: TeamId,
  figure: Figure,
) {
  require ranks_alike(season, alike) and is_permutation(group, mixed)
  claim season.total(team, group, figure) == alike.total(team, mixed, figure)
}

proof fn merits_are_alike(
  season: Season,
  alike: Season,
  group: [TeamId],
  mixed: [TeamId],
  measure: Measure,
  team: TeamId,
) {
  require ranks_alike(season, alike) and is_permutation(group, mixed)
  claim merit(season, group, measure, team) == merit(alike, mixed, measure, team)

  totals_are_alike(season, alike, group, mixed, team, measure.figure)
  totals_are_alike(season, alike, group, mixed, team, :games)
  totals_are_alike(season, alike, season.teams, alike.teams, team, measure.figure)
  totals_are_alike(season, alike, season.teams, alike.teams, team, :games)
}

proof fn splits_are_alike(
  season: Season,
  alike: Season,
  group: [TeamId],
  mixed: [TeamId],
  measure: Measure,
) {
  require ranks_alike(season, alike) and is_permutation(group, mixed)
  claim separates(season, group, measure) == separates(alike, mixed, measure)

  prove every team in group {
    merit(season, group, measure, team) == merit(alike, mixed, measure, team)
  } by {
    merits_are_alike(season, alike, group, mixed, measure, team)
  }

  prove have_all_met(season, group) == have_all_met(alike, mixed)
}

proof fn deciders_are_alike(season: Season, alike: Season, group: [TeamId], mixed: [TeamId]) {
  require ranks_alike(season, alike) and is_permutation(group, mixed)
  claim decider(season, group) == decider(alike, mixed)

  splits_are_alike(season, alike, group, mixed, :points)
  prove every measure in season.rules.tiebreakers {
    separates(season, group, measure) == separates(alike, mixed, measure)
  }
}

proof fn places_are_alike(
  season: Season,
  alike: Season,
  group: [TeamId],
  mixed: [TeamId],
  team: TeamId,
) {
  require ranks_alike(season, alike) and is_permutation(group, mixed)
  decreases group.size
  claim count_ahead(season, group, team) == count_ahead(alike, mixed, team)
  claim is_permutation(left_level(season, group, team), left_level(alike, mixed, team))
  claim is_permutation(left_ahead(season, group, team), left_ahead(alike, mixed, team))

  deciders_are_alike(season, alike, group, mixed)
  if decider(season, group) is some(measure) {
    // The induction ends because a decider always splits somebody off.
    prove same_as(season, group, measure, team).size < group.size
    prove every other: TeamId {
      merit(season, group, measure, other) == merit(alike, mixed, measure, other)
    } by {
      merits_are_alike(season, alike, group, mixed, measure, other)
    }

    own = merit(season, group, measure, team)
    permutation_filter(group, mixed, other => merit(season, group, measure, other) == own)
    permutation_filter(group, mixed, other => merit(season, group, measure, other) > own)
    count_same(
      mixed,
      it => merit(season, group, measure, it) > own,
      it => merit(alike, mixed, measure, it) > own,
    )
    filter_same(
      mixed,
      it => merit(season, group, measure, it) == own,
      it => merit(alike, mixed, measure, it) == merit(alike, mixed, measure, team),
    )
    filter_same(
      mixed,
      it => merit(season, group, measure, it) > own,
      it => merit(alike, mixed, measure, it) > merit(alike, mixed, measure, team),
    )
    prove is_permutation(
      same_as(season, group, measure, team),
      same_as(alike, mixed, measure, team),
    )
    places_are_alike(
      season,
      alike,
      same_as(season, group, measure, team),
      same_as(alike, mixed, measure, team),
      team,
    )
  }
}
