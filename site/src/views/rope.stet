// A picture of a whole tie coming apart, with one team's strand picked out.
import ../core/lines
import ../core/ranking { Place }
import ../core/strands
import ../state/commands
import ../state/office
import ./team { TeamName, hue }

pub view Rope(place: Place) {
  live tied = office.places.filter(other => place.level_on_points().has(other.team))
  live rope = strands.rope(office.shown, @tied)

  <div class="rope">
    <svg
      viewBox="0 0 {@rope.width} {@rope.height}"
      width={@rope.width}
      height={@rope.height}
      preserveAspectRatio="none"
      style.--full-width="{@rope.width}px"
      role="img"
      aria-label="How the tie comes apart"
    >
      for strand in @rope.strands key strand.place.team {
        <path
          d={strand.path()}
          style.--hue="{hue(strand.place.team)}"
          class.followed={strand.place.team == place.team}
        />
      }
      for at, label in @rope.labels key at {
        <text x={label.x} y={label.y} class.followed={label.teams.has(place.team)}>
          {label.text}
        </text>
      }
    </svg>
    <div class="ends">
      for other in @tied key other.team {
        <button
          class="plain"
          style.--row-height="{strands.row_height}px"
          aria-label="Follow {office.name_of(other.team)}"
          aria-current={other.team == place.team}
          on.click={commands.run(:explain(other.team))}
        >
          <b>{lines.rank_text(other)}</b>
          <TeamName team={other.team}/>
        </button>
      }
    </div>
    // A narrow screen has no room for labels on the strands, so it lists the followed one's.
    <ol class="splits" aria-label="Splits for {office.name_of(place.team)}">
      for at, label in @rope.labels key at {
        if label.teams.has(place.team) { <li>{label.text}</li> }
      }
    </ol>
  </div>
}
