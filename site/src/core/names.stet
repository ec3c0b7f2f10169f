// What the teams are called.
import json { Json }
import unicode
import ./rules { max_teams }
import ./sheet { TeamId }

const max_name_length = 40

pub type Name = Text where not it.is_empty()

pub data Names is Json { by_team: Map<TeamId, Name> = Map() }

// Only a file that was edited by hand can have a team with no name.
pub fn Names.of(self, team: TeamId) -> Name { @by_team.get(team) else "Unnamed team" }

pub data BadName { advice: Text }

// Names have the same key if they differ only in case, extra spaces or invisible marks.
pub fn key(name: Str) -> Text {
  visible = unicode.split_where(name, unicode.is_default_ignorable).join("")
  unicode.name_key(unicode.words(visible).join(" "))
}

// Tidies a name that someone typed, and checks that it can't be confused with one that's `taken`.
pub fn read(typed: Str, taken: [Name]) -> Name fails BadName {
  if key(typed).is_empty() { fail BadName { advice: "A name can't be blank." } }
  name: Name = unicode.trim(typed)
  if name.char_count() > max_name_length {
    fail BadName { advice: "A name can have at most {max_name_length} characters." }
  }

  if taken.first_where(other => key(other) == key(name)) is some(other) {
    fail BadName { advice: "The name {other} is already in use." }
  }

  name
}

// Reads a league's teams, one from each line that isn't blank.
pub fn read_list(typed: Str) -> List<Name> fails BadName {
  lines = typed.lines().filter(line => not key(line).is_empty())
  if not (2 <= lines.size <= max_teams) {
    fail BadName { advice: "A league needs from 2 to {max_teams}, and this has {lines.size}." }
  }

  var teams = List<Name>()
  for line in lines { teams.push(read(line, teams)) }
  teams
}

// This name, with a number after it if it's taken.
pub fn unlike(name: Name, taken: [Name]) -> Name {
  var free = copy name, number = 1
  while taken.any(other => key(other) == key(free)) {
    number += 1
    free = "{name} ({number})"
  }

  free
}

expect unlike("Cup", []) == "Cup" and unlike("Cup", ["Cup (2)", "Cup"]) == "Cup (3)"
expect read_list("Owls\r\n\r\nHawks") == ["Owls", "Hawks"]
expect read_list(each("Owls", List.filled_by(25, n => "Team {n}").join("\n"))) fails BadName { .. }
expect read("  Owls ", ["Hawks"]) == "Owls"
expect read(" ", []) fails BadName { advice: "A name can't be blank." }
expect read("ÉLANS", ["Élans"]) fails BadName { advice: "The name Élans is already in use." }
expect read("é".repeat(40), []).char_count() == 40
expect read("é".repeat(41), []) fails BadName { .. }
