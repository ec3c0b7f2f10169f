// The few characters that stand for each team, where there's no room for its name.
import unicode
import ./names { Names }
import ./sheet { TeamId }

const max_length = 3

// Greek and Cyrillic capitals, each with the letter that it's drawn like.
const look_alikes = "ΑA ΒB ΕE ΖZ ΗH ΙI ΚK ΜM ΝN ΟO ΡP ΤT ΥY ΧX "
  + "АA ВB ЕE ЅS ІI ЈJ КK МM НH ОO РP СC ТT УY ХX ГΓ ПΠ ФΦ"

pub fn for_teams(teams: [TeamId], called: Names) -> Map<TeamId, Text> {
  claim every team in teams { result.has(team) }
  claim all_differ(result)

  var draw = Draw {}
  wishes = teams.map(team => (team, choices(called.of(team))))
  for round in 0..(wishes.map(wish => wish.1.size).max() else 0) {
    draw.settle(wishes.filter_map(((team, wish)) => {
      if draw.crests.has(team) { return none }
      Bid { team, crest: try wish.get(round) }
    }))
  }

  by_name = teams.sorted_by(team => (names.key(called.of(team)), called.of(team), team))
  for at, team in by_name {
    invariant every earlier in by_name[..at] { draw.crests.has(earlier) }

    draw.number(team)
  }

  draw.crests
}

data Bid { team: TeamId, crest: Text }

// `spent` has the reading of each crest that any team has asked for.
type Draw { crests: Map<TeamId, Text> = Map(), spent: Set<Text> = Set() }
  claim all_differ(@crests)
  claim every _, crest in @crests { @spent.has(reading(crest)) }

// A crest that two teams ask for goes to nobody, since it could be taken for either's.
fn Draw.settle(edit self, bids: [Bid]) {
  readings = bids.map(bid => reading(bid.crest))
  for at, bid in bids {
    is_alone = readings.count(other => other == readings[at]) == 1
    is_legible = not readings[at].is_empty() and bid.crest.char_count() <= max_length
    if @spent.add(readings[at]) and is_alone and is_legible { @crests[bid.team] = bid.crest }
  }
}

// Gives the lowest number that's free to a team that has no crest yet.
fn Draw.number(edit self, team: TeamId) {
  claim @crests.has(team) and every other, _ in old @crests { @crests.has(other) }

  if @crests.has(team) { return }
  var number = 1
  while @spent.has(reading("{number}")) { number += 1 }
  _ = @spent.add(reading("{number}"))
  @crests[team] = "{number}"
}

spec fn all_differ(crests: Map<TeamId, Text>) -> Bool {
  every team, crest in crests {
    every other, theirs in crests { team == other or reading(crest) != reading(theirs) }
  }
}

// Crests that read the same have the same reading.
fn reading(crest: Str) -> Text {
  var plain = unicode.nfkd(crest)
  for pair in look_alikes.words() {
    letters = pair.chars.list()
    plain = plain.replace("{letters[0]}", "{letters[1]}")
  }

  names.key(plain)
}

// The crests that a name could have, best first.
fn choices(name: Str) -> List<Text> {
  var words = unicode.words(unicode.nfc(name)).map(capitals).filter(word => not word.is_empty())
  var found: List<Text> = [initials(name)]
  number = if words.last() is some(last) and is_short_number(last) { words.pop() } else { none }
  stem = words[..min(words.size, 2)].map(word => copy word[0])
  if number is some(digits) {
    crest = (stem[..min(stem.size, max_length - digits.size)] + digits).join("")

    // "T1" would read as a tie for first.
    found.push(if crest == "T{digits.join("")}" { "{digits.join("")}T" } else { crest })
  }

  for at, word in reverse words {
    for letter in word[if at < stem.size { 1 } else { 0 }..] { found.push(stem.join("") + letter) }
  }

  found
}

// A word's letters and digits.
fn capitals(word: Str) -> List<Text> {
  kept = word.chars.list().filter(it => unicode.is_letter(it) or unicode.is_digit(it))
  kept.map(letter => "{unicode.upper_char(letter)}")
}

fn is_short_number(word: [Text]) -> Bool {
  word.size <= max_length and word.all(letter => letter.to_int() is not none)
}

fn initials(name: Str) -> Text {
  // Numbered teams go by their numbers, since "T1" would read as a tie for first.
  if name.cut_last(' ').1 is some(last) and last.size <= 2 and last.to_int() is not none {
    return last
  }

  var letters = ""
  for word in name.words() {
    for first in word.chars {
      if letters.char_count() < 2 { letters.push_char(first) }
      break
    }
  }

  unicode.upper(letters)
}

expect initials("the élan vital") == "TÉ" and initials("Owls") == "O"
expect initials("Team 12") == "12"
