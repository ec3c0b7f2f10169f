import random
import ./fixtures {
  Seed, any_season, as_ranked, id, letter, rain, random_season, ranked_by, ranked_each_way,
  season_of,
}
import ./outcome { Outcome }
import ./rules { Rules }
import ./sheet { Sheet }

fn order(season: Season) -> Text {
  standings(season).map(it => "{it.rank}{letter(it.team)}").join(" ")
}

test "before any game, every team is tied" {
  expect order(season_of(3, "")) == "1A 1B 1C"
  expect order(season_of(0, "")) == ""
}

test "the order of the tiebreakers decides" {
  games = "BA 1-0, AC 9-0, DB 1-0, AD 1-0, BC 1-0, CD 0-0"
  expect order(season_of(4, games)) == "1B 2A 3D 4C"

  rules = Rules { tiebreakers: [:difference, :head_to_head_points] }
  expect order(season_of(4, games, rules: rules)) == "1A 2B 3D 4C"
}

test "when one of three separates, the other two start again" {
  // Among the three, A is +2, and B and C are both -1. Going on down the list would put C ahead for
  // its big win over D, but B beat C.
  season = season_of(4, "AB 3-0, BC 2-0, CA 1-0, AD 1-0, BD 1-0, CD 9-0")
  expect order(season) == "1A 2B 3C 4D"
  expect place(season, id('C')).rounds == [
    Round { group: [0, 1, 2, 3], measure: :points },
    Round { group: [0, 1, 2], measure: :head_to_head_difference },
    Round { group: [1, 2], measure: :head_to_head_points },
  ]
}

test "a perfect circle stays tied, and the next rank skips" {
  expect order(season_of(4, "BC 1-0, CD 1-0, DB 1-0, BA 1-0, CA 1-0, DA 1-0")) == "1B 1C 1D 4A"
}

test "head-to-head can wait until all the tied teams have met" {
  games = "AB 1-0, BD 5-0, CD 3-0, AC C"
  expect order(season_of(4, games)) == "1B 2C 3A 4D"
  expect order(season_of(4, games, rules: Rules { waits_for_all_to_meet: false })) == "1A 2B 3C 4D"
}

test "fewer is better for forfeits and for scores allowed" {
  by_forfeits = Rules { forfeit: 0, tiebreakers: [:fewest_forfeits] }
  expect order(season_of(3, "AC FL, BC 0-9", rules: by_forfeits)) == "1C 2B 3A"

  by_allowed = Rules { tiebreakers: [:fewest_allowed] }
  expect order(season_of(3, "AC 4-5, BC 0-2", rules: by_allowed)) == "1C 2B 3A"
}

const per_game = Rules { rank_by: :points_per_game }

test "by points per game, a rainout costs an unbeaten team nothing" {
  expect order(rain()) == "1B 2A 3C 4E 5D"
  expect order(ranked_by(rain(), :points_per_game)) == "1A 2B 3C 4E 5D"
}

test "by points per game, a tiebreaker is an average too" {
  games = "AC 3-0, BC 2-0, BD 2-0, CD 1-0, AB C, AD C"
  expect order(season_of(4, games, rules: per_game)) == "1A 2B 3C 4D"
}

test "a forfeit is a game, and a team with no games averages 0" {
  // A averages 1, C has 0 from no games, and D has −1.
  expect order(season_of(5, "AB 1-0, AD FF, BE 1-0", rules: per_game)) == "1B 2A 3C 4E 5D"
}

test "fewest forfeits is never an average" {
  rules = Rules { ..per_game, forfeit: 0, tiebreakers: [:fewest_forfeits] }
  expect order(season_of(4, "AC FL, BC FL, BD 0-1", rules: rules)) == "1C 1D 3A 3B"
}

test "canceling a game that's left changes no rank" (seed: Seed) {
  season = ranked_each_way(any_season(seed))
  var rained = copy season
  for (row, column) in season.open_games() {
    rained.results.set(row, column, Outcome.canceled)
    expect order(rained) == order(season)
  }
}

// The rulebook done by hand: keep a ladder of tied groups, and split one until none will split.
fn ladder(season: Season) -> List<List<TeamId>> {
  var rungs: List<List<TeamId>> = [season.contenders()], at = 0
  while at < rungs.size {
    splits = ([Measure.points] + season.rules.tiebreakers).map(it => split(season, rungs[at], it))
    if splits.first_where(parts => parts.size > 1) is some(parts) {
      rungs = rungs[..at] + parts + rungs[at + 1..]
    } else {
      at += 1
    }
  }

  rungs
}

fn split(season: Season, group: [TeamId], measure: Measure) -> List<List<TeamId>> {
  meetings = group.sum(team => season.total(team, group, :games))
  is_fair = meetings == group.size * (group.size - 1) or not season.rules.waits_for_all_to_meet
  rivals = if is_fair { group } else { group[..0] }
  scores = Map.of(group, team => {
    (total, opponents) = match measure {
      :points => (season.overall(team, :points), season.teams[..])
      :head_to_head_points => (season.total(team, rivals, :points), rivals)
      :head_to_head_difference => (season.total(team, rivals, :difference), rivals)
      :head_to_head_scored => (season.total(team, rivals, :scored), rivals)
      :fewest_forfeits => return (team, F64(-season.overall(team, :forfeits)))
      :most_wins => (season.overall(team, :wins), season.teams[..])
      :difference =>
        (season.overall(team, :scored) - season.overall(team, :allowed), season.teams[..])
      :fewest_allowed => (-season.overall(team, :allowed), season.teams[..])
      :most_scored => (season.overall(team, :scored), season.teams[..])
    }

    (team, as_ranked(season, total, season.total(team, opponents, :games)))
  })

  var parts = List<List<TeamId>>(), rest: List<TeamId> = copy group
  while not rest.is_empty() {
    best = rest.filter(team => rest.all(other => scores[other] <= scores[team]))
    rest.retain(team => not best.has(team))
    parts.push(best)
  }

  parts
}

test "the standings match the rulebook done by hand" (seed: Seed) {
  season = ranked_each_way(random_season(seed))
  var expected = List<(Int, TeamId, List<TeamId>)>()
  for rung in ladder(season) {
    rank = expected.size + 1
    for team in rung { expected.push((rank, team, rung)) }
  }

  expect standings(season).map(it => (it.rank, it.team, it.level)) == expected
}

test "a team's rank doesn't depend on its row, or on when it was added" (seed: Seed) {
  season = ranked_each_way(random_season(seed))
  var dice = random.new(seed), new_ids: List<TeamId> = copy season.teams
  dice.shuffle(edit new_ids)

  var shuffled = Season { teams: season.teams, rules: season.rules }
  for team, how in season.withdrawn { shuffled.withdrawn[new_ids[team]] = how }
  for row in season.teams {
    for column in 0..row {
      shuffled.results.set(new_ids[row], new_ids[column], season.results.get(row, column))
    }
  }

  for team in season.contenders() {
    expect place(shuffled, new_ids[team]).rank == place(season, team).rank
  }
}
