// Seasons for tests, whose teams are known by the letters A, B, C and so on.
import random
import ./league { League }
import ./names { Names }
import ./notation
import ./outcome { Outcome }
import ./ranking
import ./rules { Measure, RankBy, Rules }
import ./season { Season, Withdrawal }
import ./sheet { TeamId }

pub fn id(letter: u8) -> TeamId { Int(letter - 'A') }

pub fn letter(team: TeamId) -> Text { "{Char(u8(team + 65))}" }

pub fn letters(season: Season) -> Names {
  var names = Names {}
  for team in season.teams { names.by_team[team] = letter(team) }
  names
}

// Reads back a figure as the page writes it, such as "+2" or "−1".
pub fn read_figure(text: Str) -> Int {
  text.replace("−", "-").to_int() else panic("that isn't a figure")
}

// A fraction to three decimals, by long division.
pub fn write_fraction(top: Int, bottom: Int) -> Text {
  if bottom == 0 { return "0.000" }
  cut = top.abs() * 1000 / bottom
  rounded = cut + Int(top.abs() * 1000 % bottom * 2 >= bottom)
  "{if top < 0 { "−" } else { "" }}{(F64(rounded) / 1000.0).to_fixed(3)}"
}

// A team's value as the page should write it, when it's compared with these teams.
pub fn written(season: Season, teams: [TeamId], measure: Measure, team: TeamId) -> Text {
  opponents = if measure.label.starts_with("Head-to-head") { teams } else { season.teams[..] }
  total = season.total(team, opponents, measure.figure)
  plus = if measure.label.ends_with("difference") and total > 0 { "+" } else { "" }
  if season.rules.rank_by is :total_points or measure is :fewest_forfeits {
    return "{plus}{total}".replace("-", "−")
  }

  "{plus}{write_fraction(total, season.total(team, opponents, :games))}"
}

// A team's points as the page should write them, such as "1 point" or "0.500 points per game".
pub fn written_points(season: Season, team: TeamId) -> Text {
  figure = written(season, [], :points, team)
  if season.rules.rank_by is :points_per_game { return "{figure} points per game" }
  if figure is "1" | "−1" { "{figure} point" } else { "{figure} points" }
}

// Each game is written as "AB 3-1", for A beating B.
pub fn season_of(team_count: Size, games: Str, rules: Rules = Rules {}) -> Season {
  var season = Season { teams: List.filled_by(team_count, at => at), rules }
  for game in games.split_text(", ") {
    if game.is_empty() { continue }
    outcome = notation.parse(game[3..]) catch _ { panic("the test has a bad result") }
    season.results.set(id(game[0]), id(game[1]), outcome)
  }

  season
}

pub type Seed = u32

// A season of up to seven teams, with scores so low that ties are common.
pub fn random_season(seed: Seed) -> Season {
  var dice = random.new(seed)
  var tiebreakers = Measure.all.filter(measure => measure != :points and dice.below(3) > 0)
  dice.shuffle(edit tiebreakers)
  var season = season_of(2 + dice.below(6), "", rules: Rules {
    tiebreakers,
    win: 1 + dice.below(3),
    forfeit: -dice.below(2),
    playoff_spots: 1 + dice.below(4),
    waits_for_all_to_meet: dice.below(2) == 0,
  })

  for (row, column) in season.open_games() {
    if dice.below(6) > 0 { season.results.set(row, column, random_outcome(edit dice)) }
  }

  if dice.below(4) == 0 {
    season.withdrawn[dice.below(2)] = Withdrawal.all[dice.below(2)]
  }

  season
}

pub fn random_outcome(edit dice: random.Rng) -> Outcome {
  if dice.below(6) == 0 { return notation.codes[dice.below(4)] }
  :played(dice.below(2), dice.below(2))
}

// The same, with points that no sensible league would choose, such as more for a loss than a win.
fn odd_season(seed: Seed) -> Season {
  var season = random_season(seed), dice = random.new(seed +% 1)
  season.rules.win = dice.below(7) - 3
  season.rules.tie = dice.below(7) - 3
  season.rules.loss = dice.below(7) - 3
  season.rules.forfeit = dice.below(7) - 3
  season
}

// After a few drawn games, ties are large, and often have teams that haven't met or can't be split.
fn early_season(seed: Seed) -> Season {
  var season = season_of(7, "", rules: random_season(seed).rules), dice = random.new(seed +% 1)
  for (row, column) in season.open_games() {
    goals = dice.below(3)
    if dice.below(4) == 0 {
      season.results.set(row, column, Outcome.played(goals, goals))
    }
  }

  season
}

pub fn any_season(seed: Seed) -> Season {
  match seed % 3 {
    0 => odd_season(seed)
    1 => early_season(seed)
    else => random_season(seed)
  }
}

// A test that calls this runs once for each way of ranking.
pub fn ranked_each_way(season: Season) -> Season {
  ranked_by(season, each(RankBy.total_points, RankBy.points_per_game))
}

pub fn ranked_by(take season: Season, rank_by: RankBy) -> Season {
  season.rules.rank_by = rank_by
  season
}

// The same season, with limits that often bar some of its teams but not all.
pub fn with_limits(take season: Season, seed: Seed) -> Season {
  var dice = random.new(seed +% 2)
  season.rules.games_needed = max(season.teams.size - 1 - dice.below(4), 0)
  season.rules.forfeits_allowed = if dice.below(3) == 0 { none } else { dice.below(3) }
  season
}

// A test that calls this runs once with everyone eligible, and once with limits.
pub fn with_or_without_limits(season: Season, seed: Seed) -> Season {
  if each(false, true) { with_limits(season, seed) } else { season }
}

// Whether a team is eligible for the playoffs, worked out by hand from the grid's cells.
pub fn may_qualify(season: Season, team: TeamId) -> Bool {
  others = season.teams.filter(other => other != team and not season.is_void(team, other))
  cells = others.map(other => season.counted(team, other))
  forfeits = cells.count(cell => cell is some(:forfeit_loss | :double_forfeit))
  forfeits <= (season.rules.forfeits_allowed else forfeits)
    and cells.count(cell => cell is not some(:canceled)) >= season.rules.games_needed
}

// Hands out the spots by hand, a rank at a time, and says "in", "tied", "out" or "ineligible".
pub fn spots_by_hand(season: Season) -> Map<TeamId, Text> {
  places = ranking.standings(season)
  var left: Int = season.rules.playoff_spots, given = Map<TeamId, Text>()
  for rank in 1..=places.size {
    teams = places.filter(place => place.rank == rank).map(place => place.team)
    wanted = teams.count(team => may_qualify(season, team))
    side = if wanted <= left { "in" } else if left > 0 { "tied" } else { "out" }
    for team in teams {
      given[team] = if may_qualify(season, team) { side } else { "ineligible" }
    }

    left -= wanted
  }

  given
}

// A total as the league compares it. Fractions this small are equal as floats just when they're
// equal, so this checks the program's own averages by other means.
pub fn as_ranked(season: Season, total: Int, games: Int) -> F64 {
  if season.rules.rank_by is :total_points { return F64(total) }
  if games == 0 { 0.0 } else { F64(total) / F64(games) }
}

pub fn points_of(season: Season, team: TeamId) -> F64 {
  as_ranked(season, season.overall(team, :points), season.overall(team, :games))
}

pub fn level_on_points(season: Season, team: TeamId) -> List<TeamId> {
  season.contenders().filter(it => points_of(season, it) == points_of(season, team))
}

// A's games with C and D were rained off, so it's unbeaten but has fewer points than B.
pub fn rain() -> Season {
  games = "AB 1-0, AE 2-0, BC 2-1, BD 3-0, BE 1-0, CD 1-0, CE 1-1, DE 2-2, AC C, AD C"
  season_of(5, games, rules: Rules { playoff_spots: 1 })
}

// A league whose official season is this one.
pub fn league_of(season: Season) -> League {
  var league = League("Test league", letters(season).by_team.values())
  league.apply(:set_rules(season.rules))
  for (row, column) in league.official.open_games() {
    league.apply(:record(row, column, season.results.get(row, column)))
  }

  for team, how in season.withdrawn { league.apply(:withdraw(team, how)) }
  league
}

// An earlier build saved this. In its one league, A has beaten B 9–0.
pub const earlier_save =
  `{"leagues":[[2,{"title":"Cup","names":{"by_team":[[0,"A"],[1,"B"],[2,"C"]]},`
    + `"official":{"teams":[0,1,2],"results":{"games":[[{"first":0,"second":1},{"played":[9,0]}]]}},`
    + `"penciled":{"games":[]}}]],"last_changed":2,"next_id":3}`
