// Says in words why a team is where it is. Everything here is read from the rounds that ranked it.
import ./eligibility
import ./names { Names }
import ./ranking { Place, Round }
import ./season { Season }
import ./sheet { TeamId }
import ./wording
import ./workings { value_text }

// More teams than this are counted, and not named.
const most_named = 3

pub fn reason(season: Season, names: Names, place: Place) -> Text {
  var sentences: List<Text> = [reason_for_rank(season, names, place)]
  if eligibility.has_too_many_forfeits(season, place.team)
      and season.rules.forfeits_allowed is some(allowed) {
    forfeits = season.overall(place.team, :forfeits).with_noun("forfeit", "forfeits")
    sentences.push("It has {forfeits}, more than the {allowed} allowed.")
  }

  if eligibility.is_short_of_games(season, place.team) {
    most = eligibility.most_games(season, place.team)
    needed = season.rules.games_needed.with_noun("game", "games")
    sentences.push("It can have only {most} of the {needed} needed.")
  }

  sentences.join(" ")
}

fn reason_for_rank(season: Season, names: Names, place: Place) -> Text {
  points = wording.standing(season.rules, season.standing(place.team))
  if not place.is_tied() and place.tiebreaks().is_empty() {
    return "Alone on {points}{gap(season, place.team)}."
  }

  var sentences: List<Text> = ["One of {place.level_on_points().size} teams on {points}."]
  if not place.tiebreaks().is_empty() {
    steps = place.tiebreaks().map(round => step(season, names, round, place.team)).join(", then ")
    sentences.push("{steps[..1].upper_ascii()}{steps[1..]}.")
  }

  if place.is_tied() {
    others = place.level.filter(team => team != place.team)
    sentences.push("Still level with {some_teams(names, others)} after every tiebreaker.")
  }

  if skipping(season, names, place) is some(sentence) { sentences.push(sentence) }
  sentences.join(" ")
}

// Why head-to-head was skipped, if any of the team's passes got to it and did skip it.
fn skipping(season: Season, names: Names, place: Place) -> Text? {
  measure = try season.rules.tiebreakers.first_where(it => it.is_head_to_head())
  reached = workings.passes(season, place).filter(pass => pass.tried(season).has(measure))
  skipped = reached.filter(pass => ranking.is_skipped(season, pass.teams, measure))

  // Each pass is part of the one before, so two strangers in the last were in them all.
  (a, b) = try workings.strangers(season, (try skipped.last()).teams)
  when = if skipped.size < reached.size { " at first" } else { "" }
  "Head-to-head was skipped{when} because {names.of(a)} and {names.of(b)} haven't met."
}

// How far a team leads the next one down or, if it's last, trails the next one up.
fn gap(season: Season, team: TeamId) -> Text {
  own = season.standing(team)
  leads = season.contenders().map(other => own - season.standing(other))
  if leads.filter(lead => lead > 0).min() is some(lead) {
    return ", {wording.figure(season.rules, :points, lead)} clear of the next team"
  }

  if leads.filter(lead => lead < 0).max() is some(lead) {
    return ", {wording.figure(season.rules, :points, -lead)} behind the team above"
  }

  ""
}

fn step(season: Season, names: Names, round: Round, team: TeamId) -> Text {
  own = round.merit(season, team)
  above = round.group.filter(other => round.merit(season, other) > own)
  below = round.group.filter(other => round.merit(season, other) < own)

  var sides = List<Text>()
  if not above.is_empty() { sides.push("behind {some_teams(names, above)}") }
  if not below.is_empty() { sides.push("ahead of {some_teams(names, below)}") }
  told = "{sides.join(" but ")} on {round.measure.label.lower_ascii()}"
  if not season.rules.is_averaged(round.measure) { return told }

  ours = value_text(season, round.group, round.measure, team)
  theirs = averages(season, round, team, above) + averages(season, round, team, below)
  "{told} ({ours} to {wording.listed(theirs)} per game)"
}

// The averages of the teams on one side of `team`. If they aren't named, it's just the nearest.
fn averages(season: Season, round: Round, team: TeamId, side: [TeamId]) -> List<Text> {
  own = round.merit(season, team)
  nearest = side.min_by(other => (round.merit(season, other) - own).abs()) else return []
  all = side.map(other => value_text(season, round.group, round.measure, other))
  if Set.of(all).size == 1 { return [all[0]] }
  if side.size <= most_named { return all }

  beyond = if round.merit(season, nearest) > own { "better" } else { "worse" }
  ["{value_text(season, round.group, round.measure, nearest)} or {beyond}"]
}

pub fn some_teams(names: Names, teams: [TeamId]) -> Text {
  if teams.size > most_named { return "{teams.size} teams" }
  wording.listed(teams.map(team => names.of(team)))
}
