import widgets/dialog
import widgets/toasts
import widgets/tooltips
import ./office
import ./views/dialogs { Dialogs }
import ./views/files
import ./views/keys
import ./views/masthead { Masthead }
import ./views/results { Results }
import ./views/standings { Standings }
import ./views/unsaved { AskBeforeLeaving }
import ./views/why { Why }

// These two erase many results at once, so no handler may do them without asking.
claim before office.delete_league() { dialog.confirm returned true }

claim before office.apply(change) {
  if change is :remove_team(_) { dialog.confirm returned true }
}

view Page() {
  <div class="page" on.keydown={keys.press(event)}>
    <Masthead/>
    if office.has_save_failed { <NotSaved/> }
    if office.is_save_unreadable { <NotRead/> }
    if office.has_league { <Desk/> } else { <NoLeague/> }
    <Dialogs/>
    <dialog.ConfirmDialog/>
    <toasts.ToastList/>
    <tooltips.Tooltips/>
  </div>
}

// This can't be dismissed, since the grid goes on showing scores that a reload would lose.
view NotSaved() {
  <AskBeforeLeaving/>
  <p class="alert danger not-saved" role="alert">
    "Your latest changes couldn't be saved in this browser, whose storage may be full. "
    "They'll be lost if you close or reload this tab."
    for id, league in office.unsaved_leagues key id {
      <button class="small" on.click={files.download_backup(league)}>
        "Back up {league.title}"
      </button>
    }
  </p>
}

view NotRead() {
  <p class="alert warning" role="alert">
    "The leagues that were saved in this browser couldn't be read, so "
    if office.has_own_leagues {
      "this is an older copy. Download a backup of each league before you close or reload this tab."
      <AskBeforeLeaving/>
    } else {
      "these are the samples."
    }
  </p>
}

view Desk() {
  <main
    class="desk"
    class.many-teams={office.current.official.teams.size > 9}
    class.in-pencil={office.basis is :what_if}
  >
    <Results/>
    <Standings/>
    if office.explained is some(place) { <Why place={place}/> }
  </main>
}

view NoLeague() {
  <main>
    <section class="panel empty">
      <h2>"Start with a list of teams"</h2>
      <p>"You'll get a grid for their scores, and standings that explain themselves."</p>
      <button class="primary" on.click={dialogs.open(:new_league)}>"New league"</button>
    </section>
  </main>
}
