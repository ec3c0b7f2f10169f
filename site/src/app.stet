import widgets/toasts
import ./office
import ./views/grid { CrossTable }
import ./views/standings { Standings }
import ./views/why { Why }

view Page() {
  <div class="page">
    <header class="masthead"><h1>{office.current.title}</h1></header>
    <main class="desk">
      <section class="panel" aria-labelledby="results">
        <header><h2 id="results">"Results"</h2></header>
        <CrossTable/>
      </section>
      <section class="panel" aria-labelledby="standings">
        <header>
          <h2 id="standings">"Official standings"</h2>
          <small class="muted">"Choose a team to see the working"</small>
        </header>
        <Standings/>
      </section>
      if office.explained is some(place) { <Why place={place}/> }
    </main>
    <toasts.ToastList/>
  </div>
}
