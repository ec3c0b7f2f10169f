import ./fixtures { id, season_of }

// The figures are games, wins, ties, losses, forfeits, scored, allowed, difference and points.
fn record(season: Season, team: u8) -> List<Int> {
  Figure.all.map(figure => season.overall(id(team), figure))
}

test "every kind of result adds up" {
  season = season_of(8, "AB 4-1, CA 2-2, DA 1-0, AE FW, FA FW, AG FF, AH C")
  expect record(season, 'A') == [6, 2, 1, 3, 2, 9, 10, -1, 5]
  expect record(season, 'B') == [1, 0, 0, 1, 0, 1, 4, -3, 0]
  expect record(season, 'G') == [1, 0, 0, 1, 1, 0, 3, -3, -1]
  expect record(season, 'H') == [0, 0, 0, 0, 0, 0, 0, 0, 0]
}

test "voiding a team takes back what others won from it" {
  var season = season_of(4, "AB 1-0, AD 5-0, DB 2-0")
  season.withdrawn[id('D')] = :void_all
  expect record(season, 'A') == [1, 1, 0, 0, 0, 1, 0, 1, 3]
  expect record(season, 'C') == [0, 0, 0, 0, 0, 0, 0, 0, 0]
  expect season.contenders() == [0, 1, 2]
  expect season.open_games() == [(0, 2), (1, 2)]
}

test "forfeiting the rest keeps what was played or canceled" {
  var season = season_of(4, "DA 2-0, DB C")
  season.withdrawn[id('D')] = :forfeit_the_rest
  expect record(season, 'A') == [1, 0, 0, 1, 0, 0, 2, -2, 0]
  expect record(season, 'B') == [0, 0, 0, 0, 0, 0, 0, 0, 0]
  expect record(season, 'C') == [1, 1, 0, 0, 0, 3, 0, 3, 3]
}
