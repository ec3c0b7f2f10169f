import random
import ./fixtures { Seed }
import ./league { League }
import ./names { Name }

fn crests_of(teams: [Name]) -> List<Text> {
  league = League("Test league", teams)
  crests = for_teams(league.official.teams, league.names)
  league.official.teams.map(team => crests[team])
}

test crests_of {
  ["Ants", "Aces", "Art Nouveau"]                => ["AT", "AC", "AN"]
  ["Dorm Storm", "Dark Storm"]                   => ["1", "DSA"]
  ["Blue Jays", "Black Jays"]                    => ["BJU", "BJC"]
  ["Sigma Chi Gold", "Sigma Chi Green"]          => ["SCO", "SCR"]
  ["Sigma Chi 101", "Sigma Chi 124"]             => ["101", "124"]
  ["Team 1", "Squad 1", "Team 2"]                => ["1T", "S1", "2"]
  ["Alpha Beta", "Αλφα Βήτα"]                    => ["ABE", "ΑΒΉ"]
  ["Red Sox!", "Red Sox", "Team 1", "🦉", "🦉!"] => ["3", "2", "1", "4", "5"]
}

test "a mark stays in a first choice, and a long number is left out of it" {
  teams: List<Name> = ["#1 Fans", "Team 07", "Room 101", "Class of 2027"]
  expect crests_of(teams) == ["#F", "07", "R1", "CO"]
  expect crests_of(teams + ["#2 Fans", "Room 102"]) == ["1FA", "07", "101", "CO", "2FA", "102"]
}

// The first choice takes a name as it's typed, and the others take just its letters and digits.
test choices {
  "Team 12"      => ["12", "12T", "TE", "TA", "TM"]
  "Law Med 12"   => ["12", "L12", "LME", "LMD", "LMA", "LMW"]
  "Hall #7"      => ["H#", "H7", "HA", "HL", "HL"]
  "Up -1"        => ["-1", "U1", "UP"]
  "12"           => ["1", "12"]
  "Up\t1"        => ["U1", "U1", "UP"]
  "Up\u{a0}Go"   => ["U", "UGO", "UGP"]
  "ßa E\u{301}l" => ["SSE", "ßÉL", "ßÉA"]
  "A B 2027"     => ["AB", "AB2", "AB0", "AB2", "AB7"]
  "🦉"           => ["🦉"]
}

// These are few and alike, so that names often share their initials and much else.
const words: List<Name> = [
  "Sigma", "sigma", "Chi", "Club", "Team", "Gold", "Green", "A", "B", "SC", "1", "2", "12", "101",
  "2027", "Élan", "E\u{301}lan", "ßa", "ﬃx", "\u{200b}", "\u{200b}A", "Αλφα", "Ａ", "🦉", "&",
]

fn random_names(edit dice: random.Rng) -> List<Name> {
  few = 2 + dice.below(words.size - 1)
  var pool = copy words, teams = List<Name>()
  dice.shuffle(edit pool)
  for _ in 0..1 + dice.below(24) {
    var name = copy pool[dice.below(few)]
    for _ in 0..dice.below(4) { name = "{name} {pool[dice.below(few)]}" }
    teams.push(name)
  }

  teams
}

// How a crest made from those words looks on the page.
fn looks(crest: Str) -> Text {
  unicode.nfc(crest).replace("\u{200b}", "").replace("Α", "A").replace("Ａ", "A")
}

test "every team has a short crest that looks like no other" (seed: Seed) {
  var dice = random.new(seed)
  crests = crests_of(random_names(edit dice))
  expect crests.all(crest => crest.char_count() <= 3 and not looks(crest).is_empty())
  expect Set.of(crests.map(looks)).size == crests.size
}

test "initials that nobody shares are kept" (seed: Seed) {
  var dice = random.new(seed)
  teams = random_names(edit dice)
  for at, crest in crests_of(teams) {
    own = take_apart(teams[at]).plain_crest()
    is_alone = teams.count(other => looks(take_apart(other).plain_crest()) == looks(own)) == 1
    if is_alone and own.char_count() <= 3 and not looks(own).is_empty() { expect crest == own }
  }
}

test "crests depend on neither the rows' order nor the order of joining" (seed: Seed) {
  var dice = random.new(seed)
  teams = random_names(edit dice)
  league = League("Test league", teams)
  var rows: List<TeamId> = copy league.official.teams
  dice.shuffle(edit rows)
  expect for_teams(rows, league.names) == for_teams(league.official.teams, league.names)

  // Only a backup that was edited by hand can have a name twice.
  var distinct = Set.of(teams).keys()
  given = crests_of(distinct)
  distinct.reverse()
  expect crests_of(distinct) == given.reversed()
}
