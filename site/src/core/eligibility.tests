import ./fixtures { id, letter, season_of }
import ./rules { Rules }

fn eligible(season: Season) -> Text {
  season.contenders().filter(team => is_eligible(season, team)).map(letter).join("")
}

test "by default, no forfeit or rainout makes a team ineligible or unsafe" {
  season = season_of(4, "AB FL, AC FF, AD FL, BC C")
  expect eligible(season) == "ABCD" and season.teams.all(team => is_safe(season, team))
}

test "a double forfeit counts against both teams, and a voided one against neither" {
  var season = season_of(4, "AB FF, CA FW", rules: Rules { forfeits_allowed: 0 })
  expect eligible(season) == "CD"
  season.rules.forfeits_allowed = 1
  expect eligible(season) == "BCD"
  season.withdrawn[id('B')] = :void_all
  expect eligible(season) == "ACD"
}

test "games that are left or forfeited count as possible, and canceled or voided ones don't" {
  var season = season_of(4, "AB C, CD FL", rules: Rules { games_needed: 3 })
  expect eligible(season) == "CD"
  season.withdrawn[id('A')] = :forfeit_the_rest
  expect eligible(season) == "CD"
  season.withdrawn[id('A')] = :void_all
  expect eligible(season) == ""
}

test "a team is safe once it has its games, and can afford to forfeit the rest" {
  games = "AB 1-0, AC FL"
  expect is_safe(season_of(4, games, rules: Rules { games_needed: 2, forfeits_allowed: 2 }), 0)
  expect not is_safe(season_of(4, games, rules: Rules { games_needed: 3 }), 0)
  expect not is_safe(season_of(4, games, rules: Rules { forfeits_allowed: 1 }), 0)
}
