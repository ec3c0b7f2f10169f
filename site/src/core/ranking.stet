// Puts teams in order. A group of teams is split by the first measure that tells any of them apart,
// and each part then starts again from the top of the list, as a group of its own.
import ./rules { Measure }
import ./season { Season }
import ./sheet { TeamId }

// A group that a team was in, and the measure that split it.
pub data Round { group: List<TeamId>, measure: Measure }

pub data Place {
  team: TeamId,
  // Teams that are tied share a rank, and the ranks below skip as many, as in 1, 2, 2, 4.
  rank: Int,
  // The teams that nothing could separate from this one, including itself.
  level: List<TeamId>,
  rounds: List<Round>,
}

pub fn Place.is_tied(self) -> Bool { @level.size > 1 }

// A team's figure by this measure, when it's being compared within `group`.
pub fn value(season: Season, group: [TeamId], measure: Measure, team: TeamId) -> Int {
  if measure.is_head_to_head {
    season.total(team, group, measure.figure)
  } else {
    season.overall(team, measure.figure)
  }
}

// The same as `value`, but turned so that more is always better.
pub fn merit(season: Season, group: [TeamId], measure: Measure, team: TeamId) -> Int {
  amount = value(season, group, measure, team)
  if measure.is_less_better { -amount } else { amount }
}

// A forfeit is a meeting, and a canceled game isn't.
pub fn have_all_met(season: Season, group: [TeamId]) -> Bool {
  group.all(a => group.all(b => a == b or season.worth(a, b, :games) == 1))
}

pub fn is_skipped(season: Season, group: [TeamId], measure: Measure) -> Bool {
  measure.is_head_to_head and season.rules.waits_for_all_to_meet and not have_all_met(season, group)
}

pub fn separates(season: Season, group: [TeamId], measure: Measure) -> Bool {
  if is_skipped(season, group, measure) { return false }
  first = merit(season, group, measure, group.first() else return false)
  group.any(team => merit(season, group, measure, team) != first)
}

pub fn decider(season: Season, group: [TeamId]) -> Measure? {
  season.rules.measures().first_where(measure => separates(season, group, measure))
}

// Follows one team down through smaller and smaller groups.
pub fn place(season: Season, team: TeamId) -> Place {
  var group = season.contenders(), rank = 1, rounds = List<Round>()
  while decider(season, group) is some(measure) {
    own = merit(season, group, measure, team)
    rounds.push(Round { group, measure })
    rank += group.count(other => merit(season, group, measure, other) > own)
    group = group.filter(other => merit(season, group, measure, other) == own)
  }

  Place { team, rank, level: group, rounds }
}

pub fn standings(season: Season) -> List<Place> {
  season.contenders().map(team => place(season, team)).sorted_by(it => it.rank)
}
