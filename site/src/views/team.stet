// How a team is shown, wherever it appears.
import ../core/sheet { TeamId }
import ../state/office

// Stepping round the color wheel by the golden angle keeps any number of teams apart.
pub fn hue(team: TeamId) -> Int { (team.floor_mod(360) * 137 + 145) % 360 }

pub view Crest(team: TeamId) {
  <span
    class="crest"
    aria-hidden="true"
    style.--hue="{hue(team)}"
    data-initials={office.crest_of.get(team)}
  ></span>
}

pub view TeamName(team: TeamId) {
  <span class="team">
    <Crest team={team}/><span class="team-name">{office.name_of(team)}</span>
  </span>
}
