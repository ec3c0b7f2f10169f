// The standings as they're shown, a line for each team.
import fields
import ./names { Names }
import ./playoffs { Outlook }
import ./ranking { Place }
import ./reasons
import ./season { Season }
import ./sheet { TeamId }
import ./wording

pub data Line {
  team: TeamId,
  rank: Text,
  name: Text,
  games: Int,
  record: Text,
  difference: Text,
  points: Text,
  outlook: Outlook,
  reason: Text,
}

pub Line is fields.Fields

pub fn rank_text(place: Place) -> Text {
  if place.is_tied() { "T{place.rank}" } else { "{place.rank}" }
}

pub fn line(season: Season, names: Names, place: Place) -> Line {
  team = place.team
  (wins, losses) = (season.overall(team, :wins), season.overall(team, :losses))
  Line {
    team,
    rank: rank_text(place),
    name: names.of(team),
    games: season.overall(team, :games),
    record: "{wins}–{losses}–{season.overall(team, :ties)}",
    difference: wording.signed(season.overall(team, :difference)),
    points: wording.number(season.overall(team, :points)),
    outlook: playoffs.outlook(season, place),
    reason: reasons.reason(season, names, place),
  }
}

// The playoff line, which has `above` teams over it.
pub data Cutoff { above: Int, label: Text }

// The line is never drawn through a tie, where it would seem to choose by the order of the rows.
pub fn cutoff(places: [Place], spots: Int) -> Cutoff? {
  first_out = try places.get(spots)
  above = first_out.rank - 1
  if above == spots { return Cutoff { above, label: "Playoff line" } }

  left = (spots - above).with_noun("playoff spot", "playoff spots")
  Cutoff { above, label: "{first_out.level.size} teams tied for {left}" }
}

// How many places a team has gained from one set of standings to another.
pub fn climb(before: [Place], after: [Place], team: TeamId) -> Int? {
  from = try before.first_where(place => place.team == team)
  to = try after.first_where(place => place.team == team)
  from.rank - to.rank
}
