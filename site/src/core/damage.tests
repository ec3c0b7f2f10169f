// Saves with damage inside some of their leagues, for tests.
import json
import random
import ./cabinet { Cabinet, LeagueId }
import ./league { League }
import ./names { Name }
import ./outcome { Outcome }

pub fn three_leagues() -> Cabinet {
  var cabinet = Cabinet {}
  titles: List<Name> = ["Dodgeball", "Futsal", "Kickball"]
  for at, title in titles {
    var league = League(title, ["Ants", "Bees", "Cats"])
    league.apply(:record(0, 1, Outcome.played(4, at)))
    league.apply(:pencil(1, 2, Outcome.forfeit_win))
    cabinet.add(league)
  }

  cabinet
}

// Each leaves the text as JSON, but not as a league.
const slips: List<(Text, Text)> = [
  (`"teams":[0,1`, `"teams":[1,1`),
  (`"teams":[0,1`, `"teams":[0.5,1`),
  (`"played":[4`, `"played":[-4`),
  (`"played":`, `"postponed":`),
  (`"first":0`, `"first":9`),
  (`"win":3`, `"win":1e999`),
  (`"Ants"`, `""`),
  (`"title":`, `"title":"Twice","title":`),
  (`"penciled":`, `"pen":`),
  (`"withdrawn":[]`, "\"withdrawn\":{"[".repeat(500)}{"]".repeat(500)}"),
]

fn spoil_entry(id: LeagueId, league: League, edit dice: random.Rng) -> Text {
  entry = json.encode((id, league))
  match slips.get(dice.below(slips.size + 3)) {
    some((was, now)) => entry.replace(was, now)
    none => ["null", "[{id}]", "[{id},\{}]"][dice.below(3)]
  }
}

// The cabinet as it's saved, with some slip in each of these leagues.
pub fn spoil(cabinet: Cabinet, ids: [LeagueId], edit dice: random.Rng) -> Text {
  var text = json.encode(cabinet)
  for id in ids {
    league = cabinet.leagues[id]
    text = text.replace(json.encode((id, league)), spoil_entry(id, league, edit dice))
  }

  text
}
