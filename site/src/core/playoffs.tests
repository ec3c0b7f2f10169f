import random
import ./fixtures {
  Seed, any_season, points_of, random_outcome, random_season, ranked_each_way, season_of,
}
import ./notation

fn outlooks(season: Season) -> List<Outlook> {
  season.contenders().map(team => outlook(season, ranking.place(season, team)))
}

test "a tie across the line puts none of its teams in or out" {
  games = "AB 1-0, AC 1-0, AD 1-0, BC 0-0, BD 1-0, CD 1-0"
  expect outlooks(season_of(4, games, rules: Rules { playoff_spots: 2 }))
    == [:clinched, :tied_for_a_spot, :tied_for_a_spot, :eliminated]
  expect outlooks(season_of(4, games, rules: Rules { playoff_spots: 3 }))
    == [:clinched, :clinched, :clinched, :eliminated]
}

test "a leader hasn't clinched while a forfeit could cost it the lead" {
  // A has 6 points and B has finished on 5, but A would drop to 5 by forfeiting to D.
  games = "AB 1-0, AC 1-0, BC 0-0, CD 1-0, BD 1-0"
  rules = Rules { playoff_spots: 1, tie: 2 }
  expect outlooks(season_of(4, games, rules: rules))[0] == :in_for_now
  expect outlooks(season_of(4, games, rules: Rules { ..rules, forfeit: 0 }))[0] == :clinched
}

test "an average isn't safe while a forfeit could pull it down" {
  // A has 6 points from 2 games, and would average 5 from 3 by forfeiting. B has finished on 2.
  games = "AB 1-0, AC 1-0, BC 1-0, BD 1-0, CD 1-0"
  rules = Rules { playoff_spots: 1, rank_by: :points_per_game }
  expect outlooks(season_of(4, games, rules: rules))[0] == :in_for_now
  expect outlooks(season_of(4, "{games}, AD C", rules: rules))[0] == :clinched
}

test "no more teams are in than there are spots" (seed: Seed) {
  season = random_season(seed)
  expect outlooks(season).count(it => it is :clinched | :in_for_now) <= season.rules.playoff_spots
}

test "a team that has clinched or is eliminated stays so, however the season ends" (seed: Seed) {
  season = ranked_each_way(random_season(seed))
  var ended = copy season, dice = random.new(seed)
  for (row, column) in season.open_games() {
    ended.results.set(row, column, random_outcome(edit dice))
  }

  after = outlooks(ended)
  for at, before in outlooks(season) {
    if before is :clinched | :eliminated { expect after[at] == before }
  }
}

const verdicts: List<Outcome> =
  notation.codes + [Outcome.played(1, 0), :played(0, 0), :played(0, 1)]

// Each way that the games that are left could be won, tied, lost, forfeited or canceled.
fn endings(season: Season) -> List<Season> {
  (row, column) = season.open_games().first() else return [season]
  verdicts.flat_map(verdict => {
    var later = copy season
    later.results.set(row, column, verdict)
    endings(later)
  })
}

fn with_two_games_left(take season: Season) -> Season {
  for at, (row, column) in season.open_games() {
    if at >= 2 {
      season.results.set(row, column, verdicts[at % verdicts.size])
    }
  }

  season
}

// The proof would pass if nobody ever clinched early, so this checks the other direction too.
test "a label is final as soon as points settle it, and holds in every ending" (seed: Seed) {
  set_time_limit(120s)
  season = with_two_games_left(ranked_each_way(any_season(seed)))
  if season.open_games().is_empty() { return }

  (teams, spots, all) = (season.contenders(), season.rules.playoff_spots, endings(season))
  totals = teams.map(team => all.map(ended => points_of(ended, team)).sorted())
  (fewest, most) = (totals.map(it => it[0]), totals.map(it => it[it.size - 1]))
  last_labels = all.map(outlooks)
  for at, label in outlooks(season) {
    // The team itself is one of those that can reach its lowest total.
    expect (label is :clinched) == (most.count(points => points >= fewest[at]) <= spots)
    expect (label is :eliminated) == (fewest.count(points => points > most[at]) >= spots)
    if label is :clinched | :eliminated { expect last_labels.all(last => last[at] == label) }
  }
}
