// The standings as they're shown, a line for each team.
import fields
import ./counting
import ./eligibility
import ./names { Names }
import ./playoffs { Outlook, Share }
import ./ranking { Place }
import ./reasons
import ./season { Season }
import ./sheet { TeamId }
import ./wording

part labels

pub data Line {
  team: TeamId,
  rank: Text,
  name: Text,
  games: Int,
  record: Text,
  difference: Text,
  points: Text,
  per_game: Text,
  outlook: Outlook,
  reason: Text,
}

pub Line is fields.Fields

pub fn rank_text(place: Place) -> Text {
  if place.is_tied() { "T{place.rank}" } else { "{place.rank}" }
}

pub fn line(season: Season, names: Names, place: Place) -> Line {
  claim result.team == place.team and result.rank == rank_text(place)
  claim result.outlook == playoffs.outlook(season, place)

  team = place.team
  (wins, losses) = (season.overall(team, :wins), season.overall(team, :losses))
  Line {
    team,
    rank: rank_text(place),
    name: names.of(team),
    games: season.overall(team, :games),
    record: "{wins}–{losses}–{season.overall(team, :ties)}",
    difference: wording.signed(season.overall(team, :difference)),
    points: wording.number(season.overall(team, :points)),
    per_game: wording.decimal(season.per_game(team, season.teams, :points)),
    outlook: playoffs.outlook(season, place),
    reason: reasons.reason(season, names, place),
  }
}

// The playoff line, which has `above` teams over it.
pub data Cutoff { above: Int, label: Text }

// The line is never drawn through a tie, where it would seem to choose by the order of the rows. So
// it goes under the last rank that has a team in.
pub fn cutoff(season: Season, places: [Place]) -> Cutoff? {
  teams_in = places.filter(place => playoffs.share(season, place) is :whole)
  above = places.count(place => teams_in.any(other => place.rank <= other.rank))
  if above == places.size { return none }

  tied = places.count(place => playoffs.share(season, place) is :part)
  Cutoff { above, label: line_label(tied, season.rules.playoff_spots - teams_in.size) }
}

fn line_label(tied: Int, spots_left: Int) -> Text {
  if tied == 0 { return "Playoff line" }
  "{tied} teams tied for {spots_left.with_noun("playoff spot", "playoff spots")}"
}

// How many places a team has gained from one set of standings to another.
pub fn climb(before: [Place], after: [Place], team: TeamId) -> Int? {
  from = try before.first_where(place => place.team == team)
  to = try after.first_where(place => place.team == team)
  from.rank - to.rank
}
