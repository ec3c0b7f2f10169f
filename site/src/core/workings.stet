// The working behind one team's place, for a captain who wants to check it.
import ./names { Names }
import ./ranking { Place }
import ./rules { Measure }
import ./season { Season }
import ./sheet { TeamId }
import ./wording

// One pass down the list of tiebreakers. If it has no decider, its teams stay tied.
pub data Pass { teams: List<TeamId>, decider: Measure? }

// Each pass that this team was in, with its teams in the order that it left them.
pub fn passes(season: Season, place: Place) -> List<Pass> {
  var found = place.tiebreaks().map(round => Pass {
    teams: round.group.sorted_by(team => -round.merit(season, team)),
    decider: round.measure,
  })

  if place.is_tied() { found.push(Pass { teams: place.level, decider: none }) }
  found
}

// The tiebreakers that a pass got to.
pub fn Pass.tried(self, season: Season) -> List<Measure> {
  all = season.rules.tiebreakers
  last = all.find_where(measure => @decider == measure) else return all
  all[..last + 1]
}

// A team's figure within a group, as reasons, smaller tables and the tie diagram all write it.
pub fn value_text(season: Season, group: [TeamId], measure: Measure, team: TeamId) -> Text {
  wording.figure(season.rules, measure, ranking.value(season, group, measure, team))
}

// What came of trying one tiebreaker.
pub fn Pass.finding(self, season: Season, names: Names, measure: Measure) -> Text {
  if @decider == measure { return "separates them" }
  if ranking.is_skipped(season, @teams, measure) and strangers(season, @teams) is some((a, b)) {
    return "skipped, as {names.of(a)} and {names.of(b)} haven't played"
  }

  shared = value_text(season, @teams, measure, @teams[0])
  "level on {shared}{wording.per_game(season.rules, measure)}"
}

// Two of these teams that haven't met.
pub fn strangers(season: Season, teams: [TeamId]) -> (TeamId, TeamId)? {
  for a in teams {
    if teams.first_where(b => not ranking.have_all_met(season, [a, b])) is some(b) { return (a, b) }
  }

  none
}

// How a team's points add up, as in "2 wins × 3 + 1 tie × 1 = 7 points".
pub fn points_sum(season: Season, team: TeamId) -> Text {
  forfeits = season.overall(team, :forfeits)
  terms = [
    term(season.overall(team, :wins), "win", "wins", season.rules.win),
    term(season.overall(team, :ties), "tie", "ties", season.rules.tie),
    term(season.overall(team, :losses) - forfeits, "loss", "losses", season.rules.loss),
    term(forfeits, "forfeit", "forfeits", season.rules.forfeit),
  ].filter_map(it => it)
  standing = wording.standing(season.rules, season.standing(team))
  if terms.is_empty() { return "No games have counted, so it has {standing}" }

  sum = "{terms.join(" + ")} = {wording.points(season.overall(team, :points))}"
  if not season.rules.ranks_per_game() { return sum }
  "{sum}, which over {season.overall(team, :games).with_noun("game", "games")} is {standing}"
}

fn term(count: Int, one: Str, many: Str, worth: Int) -> Text? {
  if count == 0 { return none }
  "{count.with_noun(one, many)} × {wording.number(worth)}"
}
