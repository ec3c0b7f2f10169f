import widgets/toasts
import ./office
import ./views/results { Results }
import ./views/standings { Standings }
import ./views/why { Why }

view Page() {
  <div class="page">
    <header class="masthead"><h1>{office.current.title}</h1></header>
    <main class="desk" class.in-pencil={office.basis is :what_if}>
      <Results/>
      <Standings/>
      if office.explained is some(place) { <Why place={place}/> }
    </main>
    <toasts.ToastList/>
  </div>
}
