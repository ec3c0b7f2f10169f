test "typing in the other cell replaces the game, and doesn't add a second" {
  var sheet = Sheet()
  sheet.set(2, 1, Outcome.played(3, 1))
  expect sheet.get(1, 2) == Outcome.played(1, 3)

  sheet.set(1, 2, Outcome.forfeit_win)
  expect sheet.get(2, 1) == Outcome.forfeit_loss
  expect sheet.games.size == 1
}

test "erasing either cell erases the game" {
  var sheet = Sheet()
  sheet.set(1, 2, Outcome.canceled)
  sheet.set(2, 1, none)
  expect sheet == Sheet()
}

test "a saved sheet can't hold a game from both sides" {
  one_side = `[{"first":1,"second":2},{"played":[3,1]}]`
  other_side = `[{"first":2,"second":1},{"played":[5,0]}]`
  expect json.try_decode<Sheet>("\{\"games\":[{one_side}]}") is not none
  expect json.try_decode<Sheet>("\{\"games\":[{one_side},{other_side}]}") is none
}
