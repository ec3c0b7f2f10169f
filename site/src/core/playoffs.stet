// Who reaches the playoffs, and how sure that is.
import ./ranking { Place }
import ./season { Season }
import ./sheet { TeamId }

pub table Outlook | label: Str        | what_if_label: Str {
  clinched        | "Clinched"        | "Would be in"
  in_for_now      | "In for now"      | "In for now"
  tied_for_a_spot | "Tied for a spot" | "Tied for a spot"
  out_for_now     | "Out for now"     | "Out for now"
  eliminated      | "Eliminated"      | "Would be out"
}

// A tie that straddles the playoff line is left for the office to settle.
pub fn outlook(season: Season, place: Place) -> Outlook {
  spots = season.rules.playoff_spots
  is_over = season.open_games().is_empty()
  (worst, best) = final_points(season, place.team)
  rivals = season.contenders().filter(team => team != place.team)

  if place.rank > spots {
    out_of_reach = rivals.count(rival => final_points(season, rival).0 > best)
    if is_over or out_of_reach >= spots { :eliminated } else { :out_for_now }
  } else if place.rank + place.level.size - 1 <= spots {
    threats = rivals.count(rival => final_points(season, rival).1 >= worst)
    if is_over or threats < spots { :clinched } else { :in_for_now }
  } else {
    :tied_for_a_spot
  }
}

// The fewest and the most points that a team can end with. A game may still be canceled, for 0.
fn final_points(season: Season, team: TeamId) -> (Int, Int) {
  rules = season.rules
  stakes = [rules.win, rules.tie, rules.loss, rules.forfeit, 0].sorted()
  games_left = season.teams.count(other => season.is_open(team, other))
  points = season.overall(team, :points)
  (points + games_left * stakes[0], points + games_left * stakes[stakes.size - 1])
}
