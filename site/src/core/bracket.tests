import ./fixtures {
  Seed, any_season, letter, may_qualify, ranked_each_way, season_of, spots_by_hand,
  with_or_without_limits,
}
import ./rules { Rules, max_teams }

// Each seed's holders, as in "A BC BC" when B and C are tied behind A.
fn seeded(season: Season) -> Text {
  seeds(season, ranking.standings(season)).map(it => it.map(letter).sorted().join("")).join(" ")
}

fn paired(teams: Int) -> Text {
  pairings(teams).map(it => "{it.seed}-{it.opponent.map(seed => "{seed}") else "bye"}").join(" ")
}

expect paired(0) == "" and paired(1) == ""
expect paired(2) == "1-2"
expect paired(3) == "1-bye 2-3"
expect paired(6) == "1-bye 2-bye 3-6 4-5"
expect paired(8) == "1-8 2-7 3-6 4-5"
expect paired(17).ends_with("14-bye 15-bye 16-17")
expect paired(24).ends_with("8-bye 9-24 10-23 11-22 12-21 13-20 14-19 15-18 16-17")

test "every number of teams is paired as it would be by hand" {
  teams = each(2..=max_teams)
  var size = 2, waiting = List.filled_by(teams, at => at + 1), by_hand = List<Pairing>()
  while size < teams { size *= 2 }
  for _ in teams..size {
    by_hand.push(Pairing { seed: waiting.remove(0), opponent: none })
  }

  while not waiting.is_empty() {
    seed = waiting.remove(0)
    by_hand.push(Pairing { seed, opponent: waiting.remove(waiting.size - 1) })
  }

  expect pairings(teams) == by_hand
}

test "tied teams share their seeds, above the playoff line or across it" {
  games = "AB 2-0, CD 1-0, EF 1-0"
  expect seeded(season_of(6, games, rules: Rules { playoff_spots: 2 })) == "A CE"
  expect seeded(season_of(6, games, rules: Rules { playoff_spots: 4 })) == "A CE CE DF"
  expect seeded(season_of(6, games, rules: Rules { playoff_spots: 9 })) == "A CE CE DF DF B"
}

test "a team that's level only with an ineligible one has its seed to itself" {
  season = season_of(3, "BC C", rules: Rules { games_needed: 2 })
  expect ranking.standings(season).map(place => place.rank) == [1, 1, 1]
  expect seeded(season) == "A"
}

test "a league with no teams has no seeds" { expect seeded(season_of(0, "")) == "" }

test "seeds are handed out a rank at a time, to just the teams with a share of a spot" (
  seed: Seed,
) {
  season = with_or_without_limits(ranked_each_way(any_season(seed)), seed)
  places = ranking.standings(season)
  var by_hand = List<Text>()
  for rank in 1..=places.size {
    teams = season.teams.filter(team => {
      places.any(it => it.team == team and it.rank == rank) and may_qualify(season, team)
    })

    for _ in teams {
      if by_hand.size < season.rules.playoff_spots { by_hand.push(teams.map(letter).join("")) }
    }
  }

  expect seeded(season) == by_hand.join(" ")
  for team, side in spots_by_hand(season) {
    expect seeded(season).contains(letter(team)) == (side is "in" | "tied")
  }

  var flipped = copy season
  flipped.teams = season.teams.reversed()
  expect seeded(flipped) == seeded(season)
}
