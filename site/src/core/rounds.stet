// Proofs that a place's rounds, which its reason and its smaller tables are read from, are true of
// the ranking.
part of ranking

// The first round has every contender. Each is split by its own decider, and the next starts again
// with just the teams that are still level with this one, until `last` is left.
pub spec fn leads_to(season: Season, team: TeamId, rounds: [Round], last: [TeamId]) -> Bool {
  identical(group_at(rounds, last, 0), season.contenders()[..]) and every at, round in rounds {
    decider(season, round.group) == round.measure
      and identical(
        group_at(rounds, last, at + 1),
        same_as(season, round.group, round.measure, team),
      )
  }
}

spec fn group_at(rounds: [Round], last: [TeamId], at: Int) -> [TeamId] {
  if 0 <= at < rounds.size { rounds[at].group } else { last }
}

// A team that a round puts ahead of this one does rank higher, and one that it puts behind ranks
// lower.
pub proof fn no_round_is_overturned(season: Season, team: TeamId, at: Int, other: TeamId) {
  require season.contenders().has(team) and 0 <= at < place(season, team).rounds.size
  require place(season, team).rounds[at].group.has(other)

  spec round = place(season, team).rounds[at]
  spec lead = round.merit(season, other) - round.merit(season, team)
  claim if lead > 0 { place(season, other).rank < place(season, team).rank }
  claim if lead < 0 { place(season, other).rank > place(season, team).rank }

  own = place(season, team)
  a_round_keeps_the_gap(season, team, own.rounds, own.level, at, other)
  one_split(season, round.group, round.measure, team, other)
}

proof fn a_round_keeps_the_gap(
  season: Season,
  team: TeamId,
  rounds: [Round],
  last: [TeamId],
  at: Int,
  other: TeamId,
) {
  require season.contenders().has(team) and leads_to(season, team, rounds, last)
  require 0 <= at < rounds.size and rounds[at].group.has(other)
  decreases at

  spec group = rounds[at].group
  claim group.has(team)
  claim count_ahead(season, group, other) - count_ahead(season, group, team)
    == rank_of(season, other) - rank_of(season, team)

  if at > 0 {
    before = rounds[at - 1]
    prove identical(group[..], same_as(season, before.group, before.measure, team))
    a_round_keeps_the_gap(season, team, rounds, last, at - 1, other)
    one_split(season, before.group, before.measure, team, other)
  }
}
