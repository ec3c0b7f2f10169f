import widgets/dialog
import widgets/toasts
import widgets/tooltips
import ./office
import ./views/keys
import ./views/masthead { Masthead }
import ./views/results { Results }
import ./views/standings { Standings }
import ./views/why { Why }

view Page() {
  <div on.keydown={keys.press(event)}>
    <Masthead/>
    <main class="desk" class.in-pencil={office.basis is :what_if}>
      <Results/>
      <Standings/>
      if office.explained is some(place) { <Why place={place}/> }
    </main>
    <dialog.ConfirmDialog/>
    <toasts.ToastList/>
    <tooltips.Tooltips/>
  </div>
}
