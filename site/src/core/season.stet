// All that the standings are worked out from. It has no names and no pencil marks, so neither can
// affect them.
import json { Json }
import ./average
import ./outcome { Outcome }
import ./rules { Figure, Rules, max_teams }
import ./sheet { Sheet, TeamId, mirrored }

// What becomes of a team's games when it withdraws.
pub type Withdrawal = void_all | forfeit_the_rest

pub Withdrawal is Json

pub type Teams = List<TeamId> where it.size <= max_teams and has_no_repeats(it)

fn has_no_repeats(teams: [TeamId]) -> Bool {
  teams.all(team => teams.count(other => other == team) == 1)
}

pub data Season is Json {
  // These are in the order of the grid's rows.
  teams: Teams,
  results: Sheet = Sheet(),
  // A withdrawal leaves `results` alone, so that the team can be reinstated.
  withdrawn: Map<TeamId, Withdrawal> = Map(),
  rules: Rules = Rules {},
}

// The teams that haven't withdrawn.
pub fn Season.contenders(self) -> List<TeamId> {
  claim every team: TeamId {
    result.has(team) == (@teams.has(team) and not @withdrawn.has(team))
  }

  @teams.filter(team => not @withdrawn.has(team))
}

// Whether a withdrawal has taken this game out of the teams' hands.
pub fn Season.is_closed(self, row: TeamId, column: TeamId) -> Bool {
  @withdrawn.has(row) or @withdrawn.has(column)
}

pub fn Season.is_void(self, row: TeamId, column: TeamId) -> Bool {
  @withdrawn.get(row) is some(:void_all) or @withdrawn.get(column) is some(:void_all)
}

// Whether this game is still to be played.
pub fn Season.is_open(self, row: TeamId, column: TeamId) -> Bool {
  row != column and not @is_closed(row, column) and @results.get(row, column) is none
}

// The result that the standings use, once withdrawals are allowed for.
pub fn Season.counted(self, row: TeamId, column: TeamId) -> Outcome? {
  // A withdrawal never touches a game between two other teams.
  claim @is_closed(row, column) or result == @results.get(row, column)

  // A voided team's games count for nobody. Otherwise its results stand, and it forfeits the rest.
  claim if @withdrawn.get(column) is some(:void_all) { result is none }
  claim if @withdrawn.get(column) is some(:forfeit_the_rest) and not @withdrawn.has(row) {
    result == (@results.get(row, column) else Outcome.forfeit_win)
  }

  if row == column or @is_void(row, column) { return none }
  if @results.get(row, column) is some(outcome) { return outcome }
  match (@withdrawn.has(row), @withdrawn.has(column)) {
    (true, true) => Outcome.double_forfeit
    (true, false) => Outcome.forfeit_loss
    (false, true) => Outcome.forfeit_win
    (false, false) => none
  }
}

pub fn Season.worth(self, team: TeamId, opponent: TeamId, figure: Figure) -> Int {
  outcome = @counted(team, opponent) else return 0
  @rules.worth(outcome, figure)
}

// Adds up a figure over a team's games against these opponents, which may include itself.
pub fn Season.total(self, team: TeamId, opponents: [TeamId], figure: Figure) -> Int {
  opponents.sum(opponent => @worth(team, opponent, figure))
}

pub fn Season.overall(self, team: TeamId, figure: Figure) -> Int { @total(team, @teams, figure) }

// The same as `total`, but per game, and in parts of `average.one`.
pub fn Season.per_game(self, team: TeamId, opponents: [TeamId], figure: Figure) -> Int {
  claim never panics
  claim terminates

  proof a_record_adds_up(self, team, opponents, figure)
  average.of(@total(team, opponents, figure), @total(team, opponents, :games))
}

// The figure that ranks a team, which is its points or their average.
pub fn Season.standing(self, team: TeamId) -> Int {
  if @rules.ranks_per_game() { @per_game(team, @teams, :points) } else { @overall(team, :points) }
}

pub fn Season.games_left(self, team: TeamId) -> Int { @teams.count(other => @is_open(team, other)) }

// Each game that's still to be played, once.
pub fn Season.open_games(self) -> List<(TeamId, TeamId)> {
  claim result.is_empty() == @is_over()

  var games = List<(TeamId, TeamId)>()
  for at, row in @teams {
    spec found = games.size
    for done, column in @teams[at + 1..] {
      invariant (games.size == found)
        == every j in at + 1..at + 1 + done { not @is_open(row, @teams[j]) }

      if @is_open(row, column) { games.push((row, column)) }
    }
  }

  games
}

pub spec fn Season.is_over(self) -> Bool {
  every row in @teams {
    every column in @teams { not @is_open(row, column) }
  }
}

pub proof fn counted_results_agree(season: Season, row: TeamId, column: TeamId) {
  claim season.counted(column, row) == mirrored(season.counted(row, column))
}

// Entering a game adds it to each figure of its two teams exactly once, and to nobody else's, even
// if it's typed into both of its cells.
pub fn a_game_counts_once(
  season: Season,
  row: TeamId,
  column: TeamId,
  outcome: Outcome,
  team: TeamId,
  figure: Figure,
) -> Bool {
  claim result

  if not (season.teams.has(row) and season.teams.has(column) and season.is_open(row, column)) {
    return true
  }

  var after = copy season
  after.results.set(row, column, outcome)
  after.results.set(column, row, outcome.mirrored())
  gain = after.overall(team, figure) - season.overall(team, figure)
  if team == row { return gain == season.rules.worth(outcome, figure) }
  if team == column {
    return gain == season.rules.worth(outcome.mirrored(), figure)
  }

  gain == 0
}

internal proof fn a_record_adds_up(
  season: Season,
  team: TeamId,
  opponents: [TeamId],
  figure: Figure,
) {
  decreases opponents.size

  spec games = season.total(team, opponents, :games)
  claim games <= opponents.size - opponents.count(it => season.is_open(team, it))
  claim average.is_possible(season.total(team, opponents, figure), games)

  if opponents.size > 0 {
    a_record_adds_up(season, team, opponents[..opponents.size - 1], figure)
  }
}
