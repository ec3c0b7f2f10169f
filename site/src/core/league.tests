fn trio() -> League { League("Trio", ["Ants", "Bees", "Cats"]) }

test "a penciled score counts only in the what-if season" {
  var league = trio()
  league.apply(:pencil(1, 0, Outcome.played(2, 0)))
  expect league.official == trio().official
  expect league.what_if().overall(1, :points) == 3
  expect league.pencil_count() == 1
}

test "an official result rubs out the pencil mark, which doesn't come back" {
  var league = trio()
  league.apply(:pencil(1, 0, Outcome.played(2, 0)))
  league.apply(:record(0, 1, Outcome.played(1, 1)))
  league.apply(:pencil(1, 0, Outcome.played(9, 0)))
  expect league.what_if() == league.official
  league.apply(:record(0, 1, none))
  expect league == trio()
}

test "pencil marks wait while a team is withdrawn, and reinstating it restores everything" {
  var league = trio()
  league.apply(:record(2, 1, Outcome.played(1, 0)))
  league.apply(:pencil(2, 0, Outcome.played(2, 0)))
  before = copy league
  league.apply(:withdraw(2, each(Withdrawal.void_all, Withdrawal.forfeit_the_rest)))
  expect league.what_if() == league.official and league.pencil_count() == 0
  league.apply(:reinstate(2))
  expect league == before
}

test "a new team inherits nothing from one that was removed" {
  var league = trio()
  league.apply(:record(2, 1, Outcome.played(1, 0)))
  league.apply(:pencil(2, 0, Outcome.played(2, 0)))
  league.apply(:withdraw(2, :void_all))
  league.apply(:remove_team(2))
  league.apply(:add_team("Cats"))
  expect league.official == Season { teams: [0, 1, 3] } and league.penciled == Sheet()
  expect league.names.by_team.values() == ["Ants", "Bees", "Cats"]
}

test "a league reads back as it was saved" (changes: List<Change>) {
  var league = trio()
  for change in changes { league.apply(change) }
  expect json.try_decode<League>(json.encode(league)) == league
}

test "reordering follows the list, even one from a tab that missed a change to the teams" {
  expect trio().after(:reorder([2, 0, 1])).official.teams == [2, 0, 1]
  expect trio().after(:reorder([7, 1, 1, 0])).official.teams == [1, 0, 2]
  expect trio().after(:reorder([])) == trio()
}

test "a new team doesn't get the games of one that was cut from a backup by hand" {
  backup = json.encode(trio().after(:record(2, 1, Outcome.played(1, 0))))
  league = json.decode<League>(backup.replace(`"teams":[0,1,2]`, `"teams":[0,1]`))
  expect league.after(:add_team("Dogs")).official.overall(1, :losses) == 0
}
