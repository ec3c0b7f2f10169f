// The first round of the playoffs, from the standings that are showing.
import ../core/bracket { Holders }
import ../state/office

pub view FirstRound() {
  live seeds = bracket.seeds(office.shown, office.places)
  live pairings = bracket.pairings(@seeds.size)

  <section class="first-round" aria-labelledby="first-round">
    <h3 id="first-round">
      match office.basis {
        :what_if => "What-if first round"
        :official if office.shown.open_games().is_empty() => "First round"
        :official => "First round, as things stand"
      }
    </h3>
    if @pairings.is_empty() {
      <p>"No first round"</p>
    } else {
      <ul>
        for pairing in @pairings key pairing.seed {
          <li>
            <Seed number={pairing.seed} holders={@seeds[pairing.seed - 1]}/>
            if pairing.opponent is some(opponent) {
              " "
              <span class="opponent">
                "v " <Seed number={opponent} holders={@seeds[opponent - 1]}/>
              </span>
            } else {
              ": bye"
            }
          </li>
        }
      </ul>
      for at, tie in bracket.ties(@seeds, office.current.names) key at { <p class="tie">{tie}</p> }
    }
  </section>
}

view Seed(number: Int, holders: Holders) {
  <span class="seed">"{number}"</span>
  " "
  if holders is [team] { <bdi>{office.name_of(team)}</bdi> } else { <i>"(tied)"</i> }
}
