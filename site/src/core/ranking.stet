// Puts teams in order. A group of teams is split by the first measure that tells any of them apart,
// and each part then starts again from the top of the list, as a group of its own.
import ./average
import ./counting
import ./rules { Figure, Measure, Rules }
import ./season { Season, a_record_adds_up }
import ./sheet { TeamId }

part alike
part fairness
part numbering
part rounds
part tiebreakers

// A group that a team was in, and the measure that split it.
pub data Round { group: List<TeamId>, measure: Measure }

pub data Place {
  team: TeamId,
  // Teams that are tied share a rank, and the ranks below skip as many, as in 1, 2, 2, 4.
  rank: Int,
  // The teams that nothing could separate from this one, including itself.
  level: List<TeamId>,
  // The teams that rank higher.
  above: List<TeamId>,
  rounds: List<Round>,
}

pub fn Place.is_tied(self) -> Bool { @level.size > 1 }

pub fn Place.tiebreaks(self) -> List<Round> { @rounds.filter(round => round.measure != :points) }

// The teams that have as many points as this one, or points per game, including itself.
pub fn Place.level_on_points(self) -> List<TeamId> { @tiebreaks().first()?.group else @level }

pub fn Round.merit(self, season: Season, team: TeamId) -> Int {
  merit(season, @group, @measure, team)
}

// A team's figure by this measure, when it's being compared within `group`. If the rules average
// the measure, this is in parts of `average.one`.
pub fn value(season: Season, group: [TeamId], measure: Measure, team: TeamId) -> Int {
  opponents = if measure.is_head_to_head() { group } else { season.teams[..] }
  if season.rules.is_averaged(measure) {
    season.per_game(team, opponents, measure.figure)
  } else {
    season.total(team, opponents, measure.figure)
  }
}

// The same as `value`, but turned so that more is always better.
pub fn merit(season: Season, group: [TeamId], measure: Measure, team: TeamId) -> Int {
  claim never panics
  claim terminates

  amount = value(season, group, measure, team)
  if measure.is_less_better() { -amount } else { amount }
}

// A forfeit is a meeting, and a canceled game isn't.
pub fn have_all_met(season: Season, group: [TeamId]) -> Bool {
  group.all(a => group.all(b => a == b or season.worth(a, b, :games) == 1))
}

pub fn is_skipped(season: Season, group: [TeamId], measure: Measure) -> Bool {
  measure.is_head_to_head()
    and season.rules.waits_for_all_to_meet
    and not have_all_met(season, group)
}

pub fn separates(season: Season, group: [TeamId], measure: Measure) -> Bool {
  claim result
    == (not is_skipped(season, group, measure) and any a in group {
      any b in group {
        merit(season, group, measure, a) != merit(season, group, measure, b)
      }
    })

  if is_skipped(season, group, measure) { return false }
  first = merit(season, group, measure, group.first() else return false)
  group.any(team => merit(season, group, measure, team) != first)
}

// The first measure that tells any of these teams apart.
pub fn decider(season: Season, group: [TeamId]) -> Measure? {
  claim (result is none)
    == (not separates(season, group, :points)
      and every measure in season.rules.tiebreakers { not separates(season, group, measure) })
  claim if result is some(measure) { separates(season, group, measure) }

  // Points come first, and then no tiebreaker is passed over for one that's later in the list.
  spec list = season.rules.tiebreakers
  claim (result is some(:points)) == separates(season, group, :points)
  claim if result is some(measure) and measure != :points {
    any at in 0..list.size {
      list[at] == measure and every earlier in 0..at { not separates(season, group, list[earlier]) }
    }
  }

  if separates(season, group, :points) { return :points }
  season.rules.tiebreakers.first_where(measure => separates(season, group, measure))
}

// Follows one team down through smaller and smaller groups.
pub fn place(season: Season, team: TeamId) -> Place {
  claim terminates
  claim never panics
  claim result.team == team
  claim result.rank == 1 + count_ahead(season, season.contenders(), team)
  claim result.level == left_level(season, season.contenders(), team)
  claim result.above == left_ahead(season, season.contenders(), team)
  claim leads_to(season, team, result.rounds, result.level)

  var group = season.contenders(), above = List<TeamId>(), rounds = List<Round>()
  while decider(season, group) is some(measure) {
    decreases group.size
    invariant rounds.size + group.size <= season.teams.size
    invariant above.size + group.size <= season.teams.size
    invariant leads_to(season, team, rounds, group)
    invariant above.size + count_ahead(season, group, team)
      == count_ahead(season, season.contenders(), team)
    invariant above + left_ahead(season, group, team)
      == left_ahead(season, season.contenders(), team)
    invariant left_level(season, group, team) == left_level(season, season.contenders(), team)

    own = merit(season, group, measure, team)
    proof a_split_leaves_the_better_teams_ahead(season, group, measure, team)
    proof filter_is(group, other => merit(season, group, measure, other) > own)
    rounds.push(Round { group, measure })
    above += group.filter(other => merit(season, group, measure, other) > own)
    group = group.filter(other => merit(season, group, measure, other) == own)
  }

  Place { team, rank: 1 + above.size, level: group, above, rounds }
}

pub fn standings(season: Season) -> List<Place> {
  claim is_permutation(result.map(it => it.team), season.contenders())
  claim every it in result { it == place(season, it.team) }
  claim every at in 1..result.size { result[at - 1].rank <= result[at].rank }

  var places = season.contenders().map(team => place(season, team))
  spec by_row = places
  prove by_row.map(it => it.team) == season.contenders()
  places.sort_by(it => it.rank)
  places
}
