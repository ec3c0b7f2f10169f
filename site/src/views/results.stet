// The panel where results go in, in ink or in pencil.
import icons { Icon }
import widgets/tabs
import ../core/squares { Basis }
import ../state/commands
import ../state/office
import ./grid { CrossTable }
import ./picks { Picks }

pub view Results() {
  live games_left = office.current.official.open_games().size

  <section class="panel" aria-labelledby="results">
    <header>
      <h2 id="results">
        "Results " <small>"{@games_left.with_noun("game", "games")} left to play"</small>
      </h2>
      <tabs.Tabs
        id="basis"
        class="basis"
        aria-label="Kind of result"
        items={Basis.all}
        selected={office.basis}
        on.select={commands.run(:show(value))}
      >
        view label(basis) { <BasisLabel basis={basis}/> }
      </tabs.Tabs>
    </header>
    <tabs.Panel id="basis">
      // The key keeps the cursor from going into ink or another league.
      <CrossTable key={(office.league_id, office.basis)}/>
      if office.basis is :what_if { <Picks/> }
    </tabs.Panel>
  </section>
}

view BasisLabel(basis: Basis) {
  live marks = office.current.pencil_count()

  if basis is :official {
    <Icon name={icons.stamp}/>
    "Official"
  } else {
    <Icon name={icons.pencil}/>
    if @marks == 0 { "Pencil" } else { "Pencil ({@marks})" }
  }
}
