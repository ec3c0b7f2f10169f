// Who reaches the playoffs, and how sure that is.
import ./average
import ./counting
import ./eligibility { is_eligible, is_safe }
import ./league { League }
import ./outcome { Outcome }
import ./ranking { Place }
import ./rules { Points, Rules, max_teams }
import ./season { Season, a_record_adds_up }
import ./sheet { TeamId }

part promises

pub table Outlook | label: Str        | what_if_label: Str {
  clinched        | "Clinched"        | "Would be in"
  in_for_now      | "In for now"      | "In for now"
  tied_for_a_spot | "Tied for a spot" | "Tied for a spot"
  out_for_now     | "Out for now"     | "Out for now"
  eliminated      | "Eliminated"      | "Would be out"
  ineligible      | "Ineligible"      | "Would be ineligible"
}

pub spec fn Outlook.is_in(self) -> Bool { self is :clinched | :in_for_now }

// What a team has of a playoff spot, as things stand.
pub type Share = whole | part | nothing | barred

// Spots go down the standings to eligible teams. A tie for the last of them is left for the office
// to settle.
pub fn share(season: Season, place: Place) -> Share {
  if not is_eligible(season, place.team) { return :barred }
  spots_left = season.rules.playoff_spots - eligible_among(season, place.above)
  if spots_left <= 0 { return :nothing }
  if eligible_among(season, place.level) <= spots_left { :whole } else { :part }
}

fn eligible_among(season: Season, teams: [TeamId]) -> Int {
  season.contenders().count(team => teams.has(team) and is_eligible(season, team))
}

pub fn outlook(season: Season, place: Place) -> Outlook {
  claim result.is_in() == (share(season, place) is :whole)
  claim (result is :out_for_now | :eliminated) == (share(season, place) is :nothing)
  claim (result is :ineligible) == not is_eligible(season, place.team)
  claim if season.is_over() { result is not :in_for_now | :out_for_now }

  (team, spots) = (place.team, season.rules.playoff_spots)
  is_over = season.open_games().is_empty()
  match share(season, place) {
    :whole if is_over or (is_safe(season, team) and threats(season, team) < spots) => :clinched
    :whole => :in_for_now
    :part => :tied_for_a_spot
    :nothing if is_over or out_of_reach(season, team) >= spots => :eliminated
    :nothing => :out_for_now
    :barred => :ineligible
  }
}

fn rivals(season: Season, team: TeamId) -> List<TeamId> {
  season.contenders().filter(other => other != team)
}

fn out_of_reach(season: Season, team: TeamId) -> Int {
  best = finishes(season, team).1
  rivals(season, team).count(rival => is_sure_to_beat(season, rival, best))
}

fn threats(season: Season, team: TeamId) -> Int {
  worst = finishes(season, team).0
  rivals(season, team).count(rival => could_reach(season, rival, worst))
}

// A rival that may yet become ineligible isn't sure of anything.
fn is_sure_to_beat(season: Season, rival: TeamId, finish: Int) -> Bool {
  finishes(season, rival).0 > finish and is_safe(season, rival)
}

fn could_reach(season: Season, rival: TeamId, finish: Int) -> Bool {
  finishes(season, rival).1 >= finish and is_eligible(season, rival)
}

// The lowest and the highest standing that a team can end with. Each comes from having all of its
// games that are left canceled, or else all of them end the same way.
fn finishes(season: Season, team: TeamId) -> (Int, Int) {
  claim never panics
  claim terminates

  proof a_record_adds_up(season, team, season.teams, :points)
  (least, most) = stakes(season.rules)
  (points, games) = (season.overall(team, :points), season.overall(team, :games))
  left = season.games_left(team)
  now = season.rules.standing(points, games)
  (
    min(now, season.rules.standing(points + left * least, games + left)),
    max(now, season.rules.standing(points + left * most, games + left)),
  )
}

// The fewest and the most points that a game can give, if it isn't canceled.
fn stakes(rules: Rules) -> (Points, Points) {
  (
    min(min(rules.win, rules.tie), min(rules.loss, rules.forfeit)),
    max(max(rules.win, rules.tie), max(rules.loss, rules.forfeit)),
  )
}
