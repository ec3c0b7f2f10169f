import random
import ./damage { spoil, three_leagues }
import ./fixtures { Seed, any_season, league_of }

test "just the damaged leagues are left out, and the rest keep their ids" (seed: Seed) {
  var dice = random.new(seed), saved = three_leagues()
  saved.add(league_of(any_season(seed)))
  saved.delete(dice.below(3))
  spoiled = saved.leagues.keys().filter(id => id < 3 and dice.below(2) == 0)
  expect read(spoil(saved, spoiled, edit dice)) == Salvage {
    cabinet: Cabinet { ..saved, leagues: saved.leagues.filter((id, _) => not spoiled.has(id)) },
    unread_leagues: spoiled.size,
  }
}

test "a league's damaged id hides neither it nor the league whose id it took" {
  (id, damaged) = (each(0..3), each("0", "1", "2", "3", "null", `"one"`))
  text = json.encode(three_leagues()).replace("[{id},\{", "[{damaged},\{")
  expect read(text)?.cabinet.leagues.values() == three_leagues().leagues.values()
}

test "nothing is had from a list that's cut off, or has no league that reads" {
  text = json.encode(three_leagues())
  for size in 0..text.size { expect read(text.first_bytes(size)) is none }
  expect read(each("\{}", `{"leagues":7}`, `{"leagues":[]}`, `{"leagues":[[0,{}]]}`)) is none
}
