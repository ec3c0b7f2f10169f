// Proofs that the "T"s, the playoff labels and the playoff line can be relied on. The public lemmas
// are the promises, and come first.
part of lines

spec fn share_of(season: Season, team: TeamId) -> Share {
  playoffs.share(season, ranking.place(season, team))
}

// Some team that's in has this one's rank, or a lower one.
pub spec fn is_over_the_line(season: Season, team: TeamId) -> Bool {
  any it in season.contenders() {
    share_of(season, it) is :whole and ranking.rank_of(season, team) <= ranking.rank_of(season, it)
  }
}

// A team has a "T" exactly when another team has its rank.
pub proof fn only_a_shared_rank_has_a_t(season: Season, names: Names, team: TeamId) {
  require season.contenders().has(team)

  spec own = ranking.place(season, team)
  spec sharing = season.contenders().count(it => ranking.rank_of(season, it) == own.rank)
  claim if line(season, names, own) returns shown {
    shown.rank == if sharing > 1 { "T{own.rank}" } else { "{own.rank}" }
  }

  ranking.a_rank_counts_the_teams_above(season, team)
}

pub proof fn names_and_row_order_change_no_label(
  season: Season,
  moved: Season,
  names: Names,
  renamed: Names,
  team: TeamId,
) {
  require ranking.is_reordered(season, moved)

  claim if line(season, names, ranking.place(season, team)) returns before {
    if line(moved, renamed, ranking.place(moved, team)) returns after {
      after.rank == before.rank and after.outlook == before.outlook
    }
  }

  ranking.row_order_changes_no_rank(season, moved, team)
  playoffs.row_order_changes_no_outlook(season, moved, team)
}

pub proof fn row_order_moves_no_playoff_line(season: Season, moved: Season) {
  require ranking.is_reordered(season, moved)
  claim cutoff(season, ranking.standings(season)) == cutoff(moved, ranking.standings(moved))

  (teams, mixed) = (season.contenders(), moved.contenders())
  prove every it in teams {
    share_of(season, it) == share_of(moved, it)
      and ranking.rank_of(season, it) == ranking.rank_of(moved, it)
  } by {
    playoffs.row_order_changes_no_share(season, moved, it)
    ranking.row_order_changes_no_rank(season, moved, it)
  }

  counting.same_counts(
    teams,
    mixed,
    it => share_of(season, it) is :whole,
    it => share_of(moved, it) is :whole,
  )
  counting.same_counts(
    teams,
    mixed,
    it => share_of(season, it) is :part,
    it => share_of(moved, it) is :part,
  )
  counting.same_counts(
    teams,
    mixed,
    it => is_over_the_line(season, it),
    it => is_over_the_line(moved, it),
  )
  the_line_counts_teams(season)
  the_line_counts_teams(moved)
}

// Tied teams are all on one side of the line, and an eligible team is above it just when it's in.
pub proof fn just_the_teams_that_are_in_are_above_the_line(season: Season, at: Int) {
  spec places = ranking.standings(season)
  spec is_above = at < (cutoff(season, places)?.above else places.size)

  require 0 <= at < ranking.standings(season).size

  claim is_above == is_over_the_line(season, places[at].team)
  claim playoffs.outlook(season, places[at]).is_in()
    == (is_above and eligibility.is_eligible(season, places[at].team))

  the_line_counts_teams(season)
  teams = places.map(it => it.team)
  counting.those_that_pass_come_first(teams, it => is_over_the_line(season, it), at)
  ranking.each_row_is_inside_its_tie(season, at)
  prove every it in season.contenders() {
    if share_of(season, it) is :whole and places[at].rank <= ranking.rank_of(season, it) {
      share_of(season, places[at].team) is :whole | :barred
    }
  } by {
    playoffs.spots_go_down_the_standings(season, places[at].team, it)
  }
}

// The rest are steps toward those promises.

// What `cutoff` counts in the standings' rows doesn't depend on their order.
proof fn the_line_counts_teams(season: Season) {
  spec teams = season.contenders()
  spec above = teams.count(it => is_over_the_line(season, it))
  spec tied = teams.count(it => share_of(season, it) is :part)
  spec left = season.rules.playoff_spots - teams.count(it => share_of(season, it) is :whole)
  claim cutoff(season, ranking.standings(season))
    == if above == teams.size { none } else { Cutoff { above, label: line_label(tied, left) } }

  places = ranking.standings(season)
  teams_in = places.filter(place => playoffs.share(season, place) is :whole)
  prove every place in places {
    playoffs.share(season, place) == share_of(season, place.team)
  }

  prove every place in places {
    teams_in.any(other => place.rank <= other.rank) == is_over_the_line(season, place.team)
  }

  counting.rows_count_as_their_items(
    places,
    teams,
    place => place.team,
    place => playoffs.share(season, place) is :whole,
    it => share_of(season, it) is :whole,
  )
  counting.rows_count_as_their_items(
    places,
    teams,
    place => place.team,
    place => playoffs.share(season, place) is :part,
    it => share_of(season, it) is :part,
  )
  counting.rows_count_as_their_items(
    places,
    teams,
    place => place.team,
    place => teams_in.any(other => place.rank <= other.rank),
    it => is_over_the_line(season, it),
  )
}
