// The standings as they're shown, a line for each team.
import fields
import ./average
import ./names { Names }
import ./playoffs { Outlook }
import ./ranking { Place }
import ./reasons
import ./season { Season }
import ./sheet { TeamId }
import ./wording

pub data Line {
  team: TeamId,
  rank: Text,
  name: Text,
  games: Int,
  record: Text,
  difference: Text,
  points: Text,
  per_game: Text,
  outlook: Outlook,
  reason: Text,
}

pub Line is fields.Fields

pub fn rank_text(place: Place) -> Text {
  if place.is_tied() { "T{place.rank}" } else { "{place.rank}" }
}

pub fn line(season: Season, names: Names, place: Place) -> Line {
  claim result.team == place.team and result.rank == rank_text(place)
  claim result.outlook == playoffs.outlook(season, place)

  team = place.team
  (wins, losses) = (season.overall(team, :wins), season.overall(team, :losses))
  (points, games) = (season.overall(team, :points), season.overall(team, :games))
  Line {
    team,
    rank: rank_text(place),
    name: names.of(team),
    games,
    record: "{wins}–{losses}–{season.overall(team, :ties)}",
    difference: wording.signed(season.overall(team, :difference)),
    points: wording.number(points),
    per_game: wording.decimal(average.of(points, games)),
    outlook: playoffs.outlook(season, place),
    reason: reasons.reason(season, names, place),
  }
}

// The playoff line, which has `above` teams over it.
pub data Cutoff { above: Int, label: Text }

// The line is never drawn through a tie, where it would seem to choose by the order of the rows. So
// it goes under the last rank that has a team in.
pub fn cutoff(season: Season, places: [Place]) -> Cutoff? {
  teams_in = places.filter(place => playoffs.share(season, place) is :whole)
  above = places.count(place => teams_in.any(other => place.rank <= other.rank))
  if above == places.size { return none }

  tied = places.count(place => playoffs.share(season, place) is :part)
  if tied == 0 { return Cutoff { above, label: "Playoff line" } }

  left = (season.rules.playoff_spots - teams_in.size).with_noun("playoff spot", "playoff spots")
  Cutoff { above, label: "{tied} teams tied for {left}" }
}

// How many places a team has gained from one set of standings to another.
pub fn climb(before: [Place], after: [Place], team: TeamId) -> Int? {
  from = try before.first_where(place => place.team == team)
  to = try after.first_where(place => place.team == team)
  from.rank - to.rank
}

// A team has a "T" exactly when another team has its rank.
pub proof fn only_a_shared_rank_has_a_t(season: Season, names: Names, team: TeamId) {
  require season.contenders().has(team)

  spec own = ranking.place(season, team)
  spec sharing = season.contenders().count(it => ranking.rank_of(season, it) == own.rank)
  claim line(season, names, own).rank == if sharing > 1 { "T{own.rank}" } else { "{own.rank}" }

  ranking.a_rank_counts_the_teams_above(season, team)
}

pub proof fn names_and_row_order_change_no_label(
  season: Season,
  moved: Season,
  names: Names,
  renamed: Names,
  team: TeamId,
) {
  require ranking.is_reordered(season, moved)

  spec before = line(season, names, ranking.place(season, team))
  spec after = line(moved, renamed, ranking.place(moved, team))
  claim after.rank == before.rank and after.outlook == before.outlook

  ranking.row_order_changes_no_rank(season, moved, team)
  playoffs.row_order_changes_no_outlook(season, moved, team)
}

pub proof fn row_order_moves_no_playoff_line(season: Season, moved: Season) {
  require ranking.is_reordered(season, moved)

  spec spots = season.rules.playoff_spots
  claim cutoff(season, ranking.standings(season)) == cutoff(moved, ranking.standings(moved))

  prove ranking.standings(season).size == ranking.standings(moved).size
  if spots < ranking.standings(season).size {
    // The first team out may be another one, but it's from the same tie.
    (one, other) = (ranking.standings(season)[spots].team, ranking.standings(moved)[spots].team)
    ranking.each_row_is_inside_its_tie(season, spots)
    ranking.each_row_is_inside_its_tie(moved, spots)
    ranking.row_order_changes_no_rank(season, moved, other)
    ranking.ties_do_not_overlap(season, one, other)
    ranking.ties_do_not_overlap(season, other, one)
  }
}

// Tied teams are all in or none of them is, so the line never runs between them.
pub proof fn just_the_teams_that_are_in_are_above_the_line(season: Season, at: Int) {
  spec places = ranking.standings(season)
  spec spots = season.rules.playoff_spots

  require 0 <= at < ranking.standings(season).size

  claim playoffs.outlook(season, places[at]).is_in()
    == (at < (cutoff(season, places)?.above else places.size))

  ranking.each_row_is_inside_its_tie(season, at)
  ranking.ties_do_not_overlap(season, places[at].team, places[at].team)
  if spots < places.size {
    ranking.each_row_is_inside_its_tie(season, spots)
    ranking.ties_do_not_overlap(season, places[at].team, places[spots].team)
  }
}
