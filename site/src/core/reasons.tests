import ./league { League }
import ./outcome { Outcome }
import ./samples

fn reasons(league: League) -> List<Text> {
  ranking.standings(league.official).map(place => reason(league.official, league.names, place))
}

test "each place in a four-way tie names who it passed, and on what" {
  expect reasons(samples.soccer()) == [
    "Alone on 16 points, 5 clear of the next team.",
    "Alone on 11 points, 3 clear of the next team.",
    "One of 4 teams on 8 points. Ahead of Dorm Storm on head-to-head points, "
      + "then ahead of Bio Hazards and Net Profits on head-to-head difference.",
    "One of 4 teams on 8 points. Ahead of Dorm Storm on head-to-head points, "
      + "then behind Thesis Defense on head-to-head difference, "
      + "then ahead of Net Profits on head-to-head points.",
    "One of 4 teams on 8 points. Ahead of Dorm Storm on head-to-head points, "
      + "then behind Thesis Defense on head-to-head difference, "
      + "then behind Bio Hazards on head-to-head points.",
    "One of 4 teams on 8 points. "
      + "Behind Bio Hazards, Net Profits and Thesis Defense on head-to-head points.",
    "Alone on 1 point, 1 clear of the next team.",
    "Alone on 0 points, 1 behind the team above.",
  ]
}

test "a tie that can't be broken says so" {
  expect reasons(samples.volleyball())[1]
    == "One of 3 teams on 6 points. "
      + "Still level with Net Gains and Setting Ducks after every tiebreaker."
}

test "a team in the middle of a split is told of both sides" {
  var league = League("Trio", ["Ants", "Bees", "Cats"])
  league.apply(:record(0, 1, Outcome.played(5, 0)))
  league.apply(:record(1, 2, Outcome.played(1, 0)))
  league.apply(:record(2, 0, Outcome.played(1, 0)))
  expect reasons(league)[1]
    == "One of 3 teams on 3 points. Behind Ants but ahead of Bees on head-to-head difference."
}
