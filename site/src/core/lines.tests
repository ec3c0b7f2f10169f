import ./fixtures { Seed, any_season, ranked_each_way, season_of, spots_by_hand, with_limits }
import ./rules { Rules, Spots }
import ./samples

fn line_with(take season: Season, spots: Spots) -> Cutoff? {
  season.rules.playoff_spots = spots
  cutoff(season, ranking.standings(season))
}

test "the playoff line goes above a tie that it would cut" {
  season = samples.volleyball().official
  expect ranking.standings(season).map(rank_text) == ["1", "T2", "T2", "T2", "5", "6"]
  expect line_with(season, 1) == Cutoff { above: 1, label: "Playoff line" }
  expect line_with(season, 3) == Cutoff { above: 1, label: "3 teams tied for 2 playoff spots" }
  expect line_with(season, 4) == Cutoff { above: 4, label: "Playoff line" }
  expect line_with(season, 6) is none
}

test "spots that are left over stay empty, with the line under the last team in" {
  games = "AB 1-0, AC FW, BC 1-0"
  expect line_with(season_of(3, games, rules: Rules { forfeits_allowed: 0 }), 3)
    == Cutoff { above: 2, label: "Playoff line" }
  expect line_with(season_of(3, games, rules: Rules { games_needed: 3 }), 3)
    == Cutoff { above: 0, label: "Playoff line" }
  expect line_with(season_of(0, ""), 1) is none
}

test "the line and its words follow the spots as they're handed out by hand" (seed: Seed) {
  season = with_limits(ranked_each_way(any_season(seed)), seed)
  (places, given) = (ranking.standings(season), spots_by_hand(season))
  last_rank = places.last_where(place => given[place.team] == "in")?.rank else 0
  drawn = cutoff(season, places)
  expect drawn?.above == places.find_where(place => place.rank > last_rank)

  if drawn is some(it) {
    tied = given.count((_, side) => side == "tied")
    left = season.rules.playoff_spots - given.count((_, side) => side == "in")
    spots = if left == 1 { "1 playoff spot" } else { "{left} playoff spots" }
    expect it.label == if tied == 0 { "Playoff line" } else { "{tied} teams tied for {spots}" }
  }
}
