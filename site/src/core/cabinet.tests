import random
import extra/undo
import ./fixtures { Seed }
import ./names { Name }
import ./sheet { TeamId }

test "a new league overwrites none, even in a save that has lost its next id" {
  var cabinet = Cabinet { leagues: with_samples().leagues }
  cabinet.add(League("Dodgeball", ["Ants", "Bees"]))
  expect cabinet.leagues.values().map(league => league.title)
    == ["Open Volleyball (sample)", "Co-Rec Soccer (sample)", "Dodgeball"]
  expect cabinet.first_to_open() == 2
}

test "an id means one team for good, whatever is added, removed, undone or redone" (seed: Seed) {
  var cabinet = Cabinet {}, history = undo.History<Cabinet>.new(), dice = random.new(seed)
  var known = Map<(LeagueId, TeamId), Name>()
  cabinet.add(League("Dodgeball", ["Ants", "Bees"]))
  for at in 0..40 {
    (open, leaver) = (cabinet.first_to_open(), dice.below(4))
    match dice.below(12) {
      0 => history.change(edit cabinet, it => it.add(League("League {at}", ["Team {at}"])))
      1 => history.change(edit cabinet, it => it.delete(open))
      2..=4 => history.change(edit cabinet, it => it.apply(open, :add_team("Team {at}")))
      5..=6 => history.change(edit cabinet, it => it.apply(open, :remove_team(leaver)))
      else => {
        var step = copy cabinet
        if dice.below(3) == 0 { history.redo(edit step) } else { history.undo(edit step) }
        cabinet.restore(step)
      }
    }

    for id, league in cabinet.leagues {
      for team in league.official.teams {
        name = league.names.of(team)
        first_name = known.get_or_insert((id, team), name)
        expect name == first_name
      }
    }
  }
}
