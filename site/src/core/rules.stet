// A league's rulebook: what each result is worth, and how ties are broken.
import json { Json }
import ./average
import ./outcome { Outcome, Score, Verdict, max_score }

// A grid any wider than this can't be read, and would be a season of over 276 games.
pub const max_teams = 24

pub const max_games = max_teams - 1

pub const max_points = 99

pub type Points = Int where -max_points <= it <= max_points
pub type Spots = Int where 1 <= it <= max_teams
pub type GameCount = Int where 0 <= it <= max_games

// Something that can be added up over a team's games.
pub type Figure = games | wins | ties | losses | forfeits | scored | allowed | difference | points

// A way to compare teams.
pub table Measure         | label: Str                | heading: Str      | figure: Figure {
  points                  | "Points"                  | "Pts"             | :points
  head_to_head_points     | "Head-to-head points"     | "Pts"             | :points
  head_to_head_difference | "Head-to-head difference" | "Diff"            | :difference
  head_to_head_scored     | "Head-to-head scoring"    | "Scored"          | :scored
  fewest_forfeits         | "Fewest forfeits"         | "Season forfeits" | :forfeits
  most_wins               | "Most wins"               | "Season wins"     | :wins
  difference              | "Overall difference"      | "Season diff"     | :difference
  fewest_allowed          | "Fewest allowed"          | "Season allowed"  | :allowed
  most_scored             | "Most scored"             | "Season scored"   | :scored
}

pub Measure is Json

// A head-to-head measure counts only the games among the teams that are tied.
pub fn Measure.is_head_to_head(self) -> Bool {
  self is :head_to_head_points | :head_to_head_difference | :head_to_head_scored
}

pub fn Measure.is_less_better(self) -> Bool { self is :fewest_forfeits | :fewest_allowed }

// Teams are always compared on points first, so that isn't in the list.
pub type Tiebreakers = List<Measure> where it.all(a => a != :points and it.count(b => a == b) == 1)

pub table RankBy  | label: Str {
  total_points    | "Total points"
  points_per_game | "Points per game"
}

pub RankBy is Json

pub data Rules is Json {
  win: Points = 3,
  tie: Points = 1,
  loss: Points = 0,
  forfeit: Points = -1,
  // A forfeit goes down as this many to nothing.
  forfeit_score: Score = 3,
  playoff_spots: Spots = 4,
  tiebreakers: Tiebreakers = [
    :head_to_head_points, :head_to_head_difference, :fewest_forfeits, :difference, :most_scored,
  ],
  // A table in which some teams have had more games than others favors them.
  waits_for_all_to_meet: Bool = true,
  rank_by: RankBy = :total_points,
  // These two say who is eligible for the playoffs. With none, there's no limit on forfeits.
  games_needed: GameCount = 0,
  forfeits_allowed: GameCount? = none,
}

pub fn Rules.ranks_per_game(self) -> Bool { @rank_by is :points_per_game }

pub fn Rules.is_averaged(self, measure: Measure) -> Bool {
  @ranks_per_game() and measure != :fewest_forfeits
}

// The figure that ranks a team which has these points from this many games.
pub fn Rules.standing(self, points: Int, games: Int) -> Int {
  proved require average.is_possible(points, games)
  claim never panics

  if @ranks_per_game() { average.of(points, games) } else { points }
}

// What one game adds to a figure, for the team that tells it this way.
pub fn Rules.worth(self, outcome: Outcome, figure: Figure) -> Int {
  claim -max_score <= result <= max_score
  claim if outcome is :canceled { result == 0 }

  verdict = outcome.verdict()
  (scored, allowed) = @score(outcome)
  match figure {
    :games => Int(verdict is not :no_game)
    :wins => Int(verdict is :win)
    :ties => Int(verdict is :tie)
    :losses => Int(verdict is :loss | :forfeit)
    :forfeits => Int(verdict is :forfeit)
    :scored => scored
    :allowed => allowed
    :difference => scored - allowed
    :points => @points(verdict)
  }
}

fn Rules.score(self, outcome: Outcome) -> (Score, Score) {
  match outcome {
    :played(ours, theirs) => (ours, theirs)
    :forfeit_win => (@forfeit_score, 0)
    :forfeit_loss | :double_forfeit => (0, @forfeit_score)
    :canceled => (0, 0)
  }
}

fn Rules.points(self, verdict: Verdict) -> Points {
  match verdict {
    :win => @win
    :tie => @tie
    :loss => @loss
    :forfeit => @forfeit
    :no_game => 0
  }
}

pub proof fn a_score_is_worth_what_the_rules_say(rules: Rules, ours: Score, theirs: Score) {
  spec game = Outcome.played(ours, theirs)
  claim rules.worth(game, :points)
    == if ours > theirs { rules.win } else if ours == theirs { rules.tie } else { rules.loss }
  claim rules.worth(game, :scored) == ours and rules.worth(game, :allowed) == theirs
  claim rules.worth(game, :difference) == ours - theirs
  claim rules.worth(game, :wins) == Int(ours > theirs) and rules.worth(game, :forfeits) == 0
  claim rules.worth(game, :games) == 1
}

pub proof fn a_forfeit_is_worth_what_the_rules_say(rules: Rules, game: Outcome) {
  require game is :forfeit_win | :forfeit_loss | :double_forfeit

  spec is_won = game is :forfeit_win
  claim rules.worth(game, :points) == if is_won { rules.win } else { rules.forfeit }
  claim rules.worth(game, :scored) == if is_won { rules.forfeit_score } else { 0 }
  claim rules.worth(game, :allowed) == if is_won { 0 } else { rules.forfeit_score }
  claim rules.worth(game, :difference) == rules.worth(game, :scored) - rules.worth(game, :allowed)
  claim rules.worth(game, :wins) == Int(is_won) and rules.worth(game, :forfeits) == Int(not is_won)
  claim rules.worth(game, :games) == 1
}
