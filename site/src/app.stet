import widgets/toasts
import ./office
import ./views/grid { CrossTable }

view Page() {
  <div class="page">
    <header class="masthead"><h1>{office.current.title}</h1></header>
    <main>
      <section class="panel" aria-labelledby="results">
        <header><h2 id="results">"Results"</h2></header>
        <CrossTable/>
      </section>
    </main>
    <toasts.ToastList/>
  </div>
}
