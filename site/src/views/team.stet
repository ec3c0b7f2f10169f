// How a team is shown, wherever it appears.
import unicode
import ../core/sheet { TeamId }
import ../office

// Stepping round the color wheel by the golden angle keeps any number of teams apart.
pub fn hue(team: TeamId) -> Int { (team.floor_mod(360) * 137 + 145) % 360 }

fn initials(name: Str) -> Text {
  // Numbered teams go by their numbers, since "T1" would read as a tie for first.
  if name.cut_last(' ').1 is some(last) and last.size <= 2 and last.to_int() is not none {
    return last
  }

  var letters = ""
  for word in name.words() {
    for first in word.chars {
      if letters.char_count() < 2 { letters.push_char(first) }
      break
    }
  }

  unicode.upper(letters)
}

expect initials("the élan vital") == "TÉ" and initials("Owls") == "O"
expect initials("Team 12") == "12"

pub view Crest(team: TeamId) {
  <span
    class="crest"
    aria-hidden="true"
    style.--hue="{hue(team)}"
    data-initials={initials(office.name_of(team))}
  ></span>
}

pub view TeamName(team: TeamId) {
  <span class="team">
    <Crest team={team}/><span class="team-name">{office.name_of(team)}</span>
  </span>
}
