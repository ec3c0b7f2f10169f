// The few characters that stand for each team, where there's no room for its name.
import unicode
import ./names { Names }
import ./sheet { TeamId }

const max_length = 3

// Greek and Cyrillic capitals, each with the letter that it's drawn like.
const look_alikes = "ΑA ΒB ΕE ΖZ ΗH ΙI ΚK ΜM ΝN ΟO ΡP ΤT ΥY ΧX "
  + "АA ВB ЕE ЅS ІI ЈJ КK МM НH ОO РP СC ТT УY ХX ГΓ ПΠ ФΦ"

pub fn for_teams(teams: [TeamId], called: Names) -> Map<TeamId, Text> {
  claim every team in teams { result.has(team) }
  claim all_differ(result)

  var draw = Draw {}
  wishes = teams.map(team => (team, choices(called.of(team))))
  for round in 0..(wishes.map(wish => wish.1.size).max() else 0) {
    draw.settle(wishes.filter_map(((team, wish)) => {
      if draw.crests.has(team) { return none }
      Bid { team, crest: try wish.get(round) }
    }))
  }

  by_name = teams.sorted_by(team => (names.key(called.of(team)), called.of(team), team))
  for at, team in by_name {
    invariant every earlier in by_name[..at] { draw.crests.has(earlier) }

    draw.number(team)
  }

  draw.crests
}

data Bid { team: TeamId, crest: Text }

// `spent` has the reading of each crest that any team has asked for.
type Draw { crests: Map<TeamId, Text> = Map(), spent: Set<Text> = Set() }
  claim all_differ(@crests)
  claim every _, crest in @crests { @spent.has(reading(crest)) }

// A crest that two teams ask for goes to nobody, since it could be taken for either's.
fn Draw.settle(edit self, bids: [Bid]) {
  readings = bids.map(bid => reading(bid.crest))
  for at, bid in bids {
    is_alone = readings.count(other => other == readings[at]) == 1
    is_legible = not readings[at].is_empty() and bid.crest.char_count() <= max_length
    if @spent.add(readings[at]) and is_alone and is_legible { @crests[bid.team] = bid.crest }
  }
}

// Gives the lowest number that's free to a team that has no crest yet.
fn Draw.number(edit self, team: TeamId) {
  claim @crests.has(team) and every other, _ in old @crests { @crests.has(other) }

  if @crests.has(team) { return }
  var number = 1
  while @spent.has(reading("{number}")) { number += 1 }
  _ = @spent.add(reading("{number}"))
  @crests[team] = "{number}"
}

spec fn all_differ(crests: Map<TeamId, Text>) -> Bool {
  every team, crest in crests {
    every other, theirs in crests { team == other or reading(crest) != reading(theirs) }
  }
}

// Crests that read the same have the same reading.
fn reading(crest: Str) -> Text {
  var plain = unicode.nfkd(crest)
  for pair in look_alikes.words() {
    letters = pair.chars.list()
    plain = plain.replace("{letters[0]}", "{letters[1]}")
  }

  names.key(plain)
}

// The crests that a name could have, best first.
fn choices(name: Str) -> List<Text> {
  parts = take_apart(name)
  var found: List<Text> = [parts.plain_crest()]
  if parts.numbered_crest() is some(crest) { found.push(crest) }
  found + parts.lettered_crests()
}

// A word's letters and digits, as capitals.
type Word = List<Text>

// All that crests take from a name. The plain crest is what someone would jot down, so it takes the
// name as it's typed. The others have to tell like names apart, so they skip its marks, and have
// room for a longer number.
data Parts {
  // The first characters of its first two words, whatever they are, as in #F for "#1 Fans".
  typed_initials: Text,
  // A number of up to two characters that it ends in, after a space.
  typed_number: Text?,
  // Its words, apart from `number`.
  words: List<Word>,
  // Its last word, if that's a number of up to three digits without its marks, as in "Hall #101".
  number: Text?,
}

// The typed parts also differ in ways that serve no purpose, and stay only so that no crest
// changes. They keep a number's sign, don't end a word at a no-break space, lose an accent that's a
// character of its own, and make ß into SS.
fn take_apart(name: Str) -> Parts {
  typed_initials = unicode.upper(initials(name.words().list().map(characters)).join(""))
  typed_number = as_number(name.cut_last(' ').1, 2)

  var words = unicode.words(unicode.nfc(name)).map(capitals).filter(word => not word.is_empty())
  number = as_number(words.last()?.join(""), max_length)
  if number is not none { _ = words.pop() }
  Parts { typed_initials, typed_number, words, number }
}

fn characters(word: Str) -> List<Text> { word.chars.map(it => "{it}") }

fn capitals(word: Str) -> Word {
  kept = word.chars.list().filter(it => unicode.is_letter(it) or unicode.is_digit(it))
  kept.map(letter => "{unicode.upper_char(letter)}")
}

fn as_number(last_word: Str?, max_size: Int) -> Text? {
  word = try last_word
  if word.size <= max_size and word.to_int() is not none { word } else { none }
}

fn initials(words: [List<Text>]) -> List<Text> {
  words[..min(words.size, 2)].map(word => copy word[0])
}

// DS for "Dorm Storm", and 12 for "Team 12".
fn Parts.plain_crest(self) -> Text { @typed_number else @typed_initials }

// As many initials as fit, and then the whole number: LS1 for "Law School 1".
fn Parts.numbered_crest(self) -> Text? {
  number = try @number
  stem = initials(@words)
  letters = stem[..min(stem.size, max_length - number.size)].join("")

  // "T1" would read as a tie for first, which is also why a plain crest is the number alone.
  if letters == "T" { "{number}T" } else { "{letters}{number}" }
}

// The initials and each other character in turn, from the last word back: SCA for "Sigma Chi A".
fn Parts.lettered_crests(self) -> List<Text> {
  stem = initials(@words)
  var crests = List<Text>()
  for at, word in reverse @words {
    unused = if at < stem.size { word[1..] } else { word[..] }
    for letter in unused { crests.push(stem.join("") + letter) }
  }

  crests
}

expect choices("the élan vital")[0] == "TÉ" and choices("Owls")[0] == "O"
expect choices("Team 12")[0] == "12"
