import random
import ./fixtures { Seed, random_outcome, random_season, season_of }
import ./rules { Rules }

fn outlooks(season: Season) -> List<Outlook> {
  season.contenders().map(team => outlook(season, ranking.place(season, team)))
}

test "a tie across the line puts none of its teams in or out" {
  games = "AB 1-0, AC 1-0, AD 1-0, BC 0-0, BD 1-0, CD 1-0"
  expect outlooks(season_of(4, games, rules: Rules { playoff_spots: 2 }))
    == [:clinched, :tied_for_a_spot, :tied_for_a_spot, :eliminated]
  expect outlooks(season_of(4, games, rules: Rules { playoff_spots: 3 }))
    == [:clinched, :clinched, :clinched, :eliminated]
}

test "a leader hasn't clinched while a forfeit could cost it the lead" {
  // A has 6 points and B has finished on 5, but A would drop to 5 by forfeiting to D.
  games = "AB 1-0, AC 1-0, BC 0-0, CD 1-0, BD 1-0"
  rules = Rules { playoff_spots: 1, tie: 2 }
  expect outlooks(season_of(4, games, rules: rules))[0] == :in_for_now
  expect outlooks(season_of(4, games, rules: Rules { ..rules, forfeit: 0 }))[0] == :clinched
}

test "no more teams are in than there are spots" (seed: Seed) {
  season = random_season(seed)
  expect outlooks(season).count(it => it is :clinched | :in_for_now) <= season.rules.playoff_spots
}

test "a team that has clinched or is eliminated stays so, however the season ends" (seed: Seed) {
  season = random_season(seed)
  var ended = copy season, dice = random.new(seed)
  for (row, column) in season.open_games() {
    ended.results.set(row, column, random_outcome(edit dice))
  }

  after = outlooks(ended)
  for at, before in outlooks(season) {
    if before is :clinched | :eliminated { expect after[at] == before }
  }
}
