// Who reaches the playoffs, and how sure that is.
import ./ranking { Place }
import ./season { Season }
import ./sheet { TeamId }

pub table Outlook | label: Str        | what_if_label: Str {
  clinched        | "Clinched"        | "Would be in"
  in_for_now      | "In for now"      | "In for now"
  tied_for_a_spot | "Tied for a spot" | "Tied for a spot"
  out_for_now     | "Out for now"     | "Out for now"
  eliminated      | "Eliminated"      | "Would be out"
}

pub spec fn Outlook.is_in(self) -> Bool { self is :clinched | :in_for_now }

// A tie that straddles the playoff line is left for the office to settle.
pub fn outlook(season: Season, place: Place) -> Outlook {
  // A team is in if there's room for its whole tie, and out if there's room for none of it.
  claim result.is_in()
    == (place.rank <= season.rules.playoff_spots
      and place.rank + place.level.size - 1 <= season.rules.playoff_spots)
  claim (result is :out_for_now | :eliminated) == (place.rank > season.rules.playoff_spots)
  claim if season.is_over() { result is not :in_for_now | :out_for_now }

  spots = season.rules.playoff_spots
  is_over = season.open_games().is_empty()
  (worst, best) = final_points(season, place.team)
  rivals = season.contenders().filter(team => team != place.team)

  if place.rank > spots {
    out_of_reach = rivals.count(rival => final_points(season, rival).0 > best)
    if is_over or out_of_reach >= spots { :eliminated } else { :out_for_now }
  } else if place.rank + place.level.size - 1 <= spots {
    threats = rivals.count(rival => final_points(season, rival).1 >= worst)
    if is_over or threats < spots { :clinched } else { :in_for_now }
  } else {
    :tied_for_a_spot
  }
}

// The fewest and the most points that a team can end with. A game may still be canceled, for 0.
fn final_points(season: Season, team: TeamId) -> (Int, Int) {
  rules = season.rules
  stakes = [rules.win, rules.tie, rules.loss, rules.forfeit, 0].sorted()
  games_left = season.teams.count(other => season.is_open(team, other))
  points = season.overall(team, :points)
  (points + games_left * stakes[0], points + games_left * stakes[stakes.size - 1])
}

pub proof fn row_order_changes_no_outlook(season: Season, moved: Season, team: TeamId) {
  require ranking.is_reordered(season, moved)
  claim outlook(season, ranking.place(season, team)) == outlook(moved, ranking.place(moved, team))

  ranking.row_order_changes_no_rank(season, moved, team)
  prove season.is_over() == moved.is_over()
  prove every it: TeamId { final_points(season, it) == final_points(moved, it) } by {
    order_changes_no_final_points(season, moved, it)
  }

  (worst, best) = final_points(season, team)
  rivals = season.contenders().filter(it => it != team)
  mixed = moved.contenders().filter(it => it != team)
  prove is_permutation(rivals, mixed)
  same_counts(
    rivals,
    mixed,
    it => final_points(season, it).0 > best,
    it => final_points(moved, it).0 > final_points(moved, team).1,
  )
  same_counts(
    rivals,
    mixed,
    it => final_points(season, it).1 >= worst,
    it => final_points(moved, it).1 >= final_points(moved, team).0,
  )
}

proof fn order_changes_no_final_points(season: Season, moved: Season, team: TeamId) {
  require ranking.is_reordered(season, moved)
  claim final_points(season, team) == final_points(moved, team)

  same_counts(
    season.teams,
    moved.teams,
    it => season.is_open(team, it),
    it => moved.is_open(team, it),
  )
  prove season.overall(team, :points) == moved.overall(team, :points)
}

proof fn same_counts(
  teams: [TeamId],
  mixed: [TeamId],
  one: fn(TeamId) -> Bool,
  other: fn(TeamId) -> Bool,
) {
  require is_permutation(teams, mixed) and every team in teams { one(team) == other(team) }
  claim teams.count(one) == mixed.count(other)
}
