// What the teams are called.
import json { Json }
import unicode
import ./sheet { TeamId }

const max_name_length = 40

pub type Name = Text where not it.is_empty()

pub data Names is Json { by_team: Map<TeamId, Name> = Map() }

// Only a file that was edited by hand can have a team with no name.
pub fn Names.of(self, team: TeamId) -> Name { @by_team.get(team) else "Unnamed team" }

pub data BadName { advice: Text }

// Tidies a name that someone typed, and checks that it can't be confused with one that's `taken`.
pub fn read(typed: Str, taken: [Name]) -> Name fails BadName {
  name = Name.of(unicode.trim(typed)) else fail BadName { advice: "A name can't be blank." }
  if name.char_count() > max_name_length {
    fail BadName { advice: "A name can have at most {max_name_length} characters." }
  }

  if taken.first_where(other => unicode.name_key(other) == unicode.name_key(name)) is some(other) {
    fail BadName { advice: "The name {other} is already in use." }
  }

  name
}

expect read("  Owls ", ["Hawks"]) == "Owls"
expect read(" ", []) fails BadName { advice: "A name can't be blank." }
expect read("ÉLANS", ["Élans"]) fails BadName { advice: "The name Élans is already in use." }
expect read("é".repeat(40), []).char_count() == 40
expect read("é".repeat(41), []) fails BadName { .. }
