test "a new league overwrites none, even in a save that has lost its next id" {
  var cabinet = Cabinet { leagues: with_samples().leagues }
  cabinet.add(League("Dodgeball", ["Ants", "Bees"]))
  expect cabinet.leagues.values().map(league => league.title)
    == ["Open Volleyball (sample)", "Co-Rec Soccer (sample)", "Dodgeball"]
  expect cabinet.first_to_open() == 2
}
