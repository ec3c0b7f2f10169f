// Who reaches the playoffs, and how sure that is.
import ./league { League }
import ./outcome { Outcome }
import ./ranking { Place }
import ./rules { Points, Rules }
import ./season { Season }
import ./sheet { TeamId }

part promises

pub table Outlook | label: Str        | what_if_label: Str {
  clinched        | "Clinched"        | "Would be in"
  in_for_now      | "In for now"      | "In for now"
  tied_for_a_spot | "Tied for a spot" | "Tied for a spot"
  out_for_now     | "Out for now"     | "Out for now"
  eliminated      | "Eliminated"      | "Would be out"
}

pub spec fn Outlook.is_in(self) -> Bool { self is :clinched | :in_for_now }

// A tie that straddles the playoff line is left for the office to settle.
pub fn outlook(season: Season, place: Place) -> Outlook {
  // A team is in if there's room for its whole tie, and out if there's room for none of it.
  claim result.is_in()
    == (place.rank <= season.rules.playoff_spots
      and place.rank + place.level.size - 1 <= season.rules.playoff_spots)
  claim (result is :out_for_now | :eliminated) == (place.rank > season.rules.playoff_spots)
  claim if season.is_over() { result is not :in_for_now | :out_for_now }

  spots = season.rules.playoff_spots
  is_over = season.open_games().is_empty()

  if place.rank > spots {
    if is_over or out_of_reach(season, place.team) >= spots { :eliminated } else { :out_for_now }
  } else if place.rank + place.level.size - 1 <= spots {
    if is_over or threats(season, place.team) < spots { :clinched } else { :in_for_now }
  } else {
    :tied_for_a_spot
  }
}

fn rivals(season: Season, team: TeamId) -> List<TeamId> {
  season.contenders().filter(other => other != team)
}

// How many rivals are sure to beat this team's best finish.
fn out_of_reach(season: Season, team: TeamId) -> Int {
  best = finishes(season, team).1
  rivals(season, team).count(rival => finishes(season, rival).0 > best)
}

// How many rivals could reach its worst.
fn threats(season: Season, team: TeamId) -> Int {
  worst = finishes(season, team).0
  rivals(season, team).count(rival => finishes(season, rival).1 >= worst)
}

// The lowest and the highest standing that a team can end with. Each comes from having all of its
// games that are left canceled, or else all of them end the same way.
fn finishes(season: Season, team: TeamId) -> (Int, Int) {
  (least, most) = stakes(season.rules)
  (points, games) = (season.overall(team, :points), season.overall(team, :games))
  left = season.games_left(team)
  now = season.rules.standing(points, games)
  (
    min(now, season.rules.standing(points + left * least, games + left)),
    max(now, season.rules.standing(points + left * most, games + left)),
  )
}

// The fewest and the most points that a game can give, if it isn't canceled.
fn stakes(rules: Rules) -> (Points, Points) {
  (
    min(min(rules.win, rules.tie), min(rules.loss, rules.forfeit)),
    max(max(rules.win, rules.tie), max(rules.loss, rules.forfeit)),
  )
}
