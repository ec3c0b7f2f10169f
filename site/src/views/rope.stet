// A picture of a whole tie coming apart, with one team's strand picked out.
import ../core/lines
import ../core/ranking { Place }
import ../core/strands
import ../office
import ./team { TeamName, hue }

pub view Rope(place: Place) {
  live tied = office.places.filter(other => place.level_on_points().has(other.team))
  live rope = strands.rope(office.shown, @tied)

  <div class="rope">
    <svg
      viewBox="0 0 {@rope.width} {@rope.height}"
      width={@rope.width}
      height={@rope.height}
      role="img"
      aria-label="How the tie comes apart"
    >
      for strand in @rope.strands key strand.place.team {
        <path
          d={strand.path()}
          style.--hue="{hue(strand.place.team)}"
          class.followed={strand.place.team == place.team}
        />
      }
      for at, label in @rope.labels key at {
        <text x={label.x} y={label.y} class.followed={label.teams.has(place.team)}>
          {label.text}
        </text>
      }
    </svg>
    <div class="ends">
      for other in @tied key other.team {
        <button
          class="plain"
          style.height="{strands.row_height}px"
          aria-label="Follow {office.name_of(other.team)}"
          aria-current={other.team == place.team}
          on.click={office.explain(other.team)}
        >
          <b>{lines.rank_text(other)}</b>
          <TeamName team={other.team}/>
        </button>
      }
    </div>
  </div>
}
