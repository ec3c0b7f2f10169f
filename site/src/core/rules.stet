// A league's rulebook: what each result is worth, and how ties are broken.
import json { Json }
import ./outcome { Outcome, Score, Verdict, max_score }

// A grid any wider than this can't be read, and would be a season of over 276 games.
pub const max_teams = 24

pub type Points = Int where -99 <= it <= 99, "Enter a whole number from -99 to 99."
pub type Spots = Int where 1 <= it <= max_teams, "Enter a whole number from 1 to 24."

// Something that can be added up over a team's games.
pub type Figure = games | wins | ties | losses | forfeits | scored | allowed | difference | points

// A way to compare teams. A head-to-head one counts only the games among the teams that are tied.
pub table Measure is Json | label: Str | figure: Figure | is_head_to_head: Bool
    | is_less_better: Bool {
  points                  | "Points"                  | :points     | false | false
  head_to_head_points     | "Head-to-head points"     | :points     | true  | false
  head_to_head_difference | "Head-to-head difference" | :difference | true  | false
  head_to_head_scored     | "Head-to-head scoring"    | :scored     | true  | false
  fewest_forfeits         | "Fewest forfeits"         | :forfeits   | false | true
  most_wins               | "Most wins"               | :wins       | false | false
  difference              | "Overall difference"      | :difference | false | false
  fewest_allowed          | "Fewest allowed"          | :allowed    | false | true
  most_scored             | "Most scored"             | :scored     | false | false
}

pub type Tiebreakers = List<Measure> where it.all(a => a != :points and it.count(b => a == b) == 1)

pub data Rules is Json {
  win: Points = 3,
  tie: Points = 1,
  loss: Points = 0,
  forfeit: Points = -1,
  // A forfeit goes down as this many to nothing.
  forfeit_score: Score = 3,
  playoff_spots: Spots = 4,
  tiebreakers: Tiebreakers = [
    :head_to_head_points, :head_to_head_difference, :fewest_forfeits, :difference, :most_scored,
  ],
  // A table in which some teams have had more games than others favors them.
  waits_for_all_to_meet: Bool = true,
}

// Teams are always compared on points first.
pub fn Rules.measures(self) -> List<Measure> { [Measure.points] + @tiebreakers }

// What one game adds to a figure, for the team that tells it this way.
pub fn Rules.worth(self, outcome: Outcome, figure: Figure) -> Int {
  claim -max_score <= result <= max_score
  claim if outcome is :canceled { result == 0 }

  verdict = outcome.verdict()
  (scored, allowed) = @score(outcome)
  match figure {
    :games => Int(verdict is not :no_game)
    :wins => Int(verdict is :win)
    :ties => Int(verdict is :tie)
    :losses => Int(verdict is :loss | :forfeit)
    :forfeits => Int(verdict is :forfeit)
    :scored => scored
    :allowed => allowed
    :difference => scored - allowed
    :points => @points(verdict)
  }
}

fn Rules.score(self, outcome: Outcome) -> (Score, Score) {
  match outcome {
    :played(ours, theirs) => (ours, theirs)
    :forfeit_win => (@forfeit_score, 0)
    :forfeit_loss | :double_forfeit => (0, @forfeit_score)
    :canceled => (0, 0)
  }
}

fn Rules.points(self, verdict: Verdict) -> Points {
  match verdict {
    :win => @win
    :tie => @tie
    :loss => @loss
    :forfeit => @forfeit
    :no_game => 0
  }
}
