// The few characters that stand for each team, where there's no room for its name.
import unicode
import ./names { Names }
import ./sheet { TeamId }

// Greek and Cyrillic capitals, each with the letter that it's drawn like.
const look_alikes = "ΑA ΒB ΕE ΖZ ΗH ΙI ΚK ΜM ΝN ΟO ΡP ΤT ΥY ΧX "
  + "АA ВB ЕE ЅS ІI ЈJ КK МM НH ОO РP СC ТT УY ХX ГΓ ПΠ ФΦ"

pub fn for_teams(teams: [TeamId], called: Names) -> Map<TeamId, Text> {
  claim every team in teams { result.has(team) }
  claim all_differ(result)

  Map.of(teams, team => (team, initials(called.of(team))))
}

spec fn all_differ(crests: Map<TeamId, Text>) -> Bool {
  every team, crest in crests {
    every other, theirs in crests { team == other or reading(crest) != reading(theirs) }
  }
}

// Crests that read the same have the same reading.
fn reading(crest: Str) -> Text {
  var plain = unicode.nfkd(crest)
  for pair in look_alikes.words() {
    letters = pair.chars.list()
    plain = plain.replace("{letters[0]}", "{letters[1]}")
  }

  names.key(plain)
}

fn initials(name: Str) -> Text {
  // Numbered teams go by their numbers, since "T1" would read as a tie for first.
  if name.cut_last(' ').1 is some(last) and last.size <= 2 and last.to_int() is not none {
    return last
  }

  var letters = ""
  for word in name.words() {
    for first in word.chars {
      if letters.char_count() < 2 { letters.push_char(first) }
      break
    }
  }

  unicode.upper(letters)
}

expect initials("the élan vital") == "TÉ" and initials("Owls") == "O"
expect initials("Team 12") == "12"
