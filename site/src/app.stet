import widgets/dialog
import widgets/toasts
import widgets/tooltips
import ./state/commands
import ./state/focus
import ./state/office
import ./state/recovery { Unread }
import ./state/saves
import ./views/dialogs { Dialogs }
import ./views/files
import ./views/keys
import ./views/masthead { Masthead }
import ./views/results { Results }
import ./views/standings { Standings }
import ./views/unsaved { AskBeforeLeaving }
import ./views/why { Why }

// These two erase many results at once, so no handler may do them without asking.
claim before commands.run(command) {
  if command is :delete_league | :change(:remove_team(_)) { dialog.confirm returned true }
}

view Page() {
  <div
    class="page"
    on.keydown={keys.press(event)}
    on.mousedown={if event.button == 0 { focus.follow_press() }}
  >
    <Masthead/>
    if saves.has_failed { <NotSaved/> }
    if recovery.unread is some(unread) { <NotRead unread={unread}/> }
    if office.has_league { <Desk/> } else { <NoLeague/> }
    <Dialogs/>
    <dialog.ConfirmDialog/>
    <toasts.ToastList class.at-the-top={dialogs.is_two_sided}/>
    <tooltips.Tooltips/>
  </div>
}

// This can't be dismissed, since the grid goes on showing scores that a reload would lose.
view NotSaved() {
  <AskBeforeLeaving/>
  <p class="alert danger not-saved" role="alert">
    "Your latest changes couldn't be saved in this browser, whose storage may be full. "
    "They'll be lost if you close or reload this tab."
    for id, league in saves.unsaved_leagues key id {
      <button class="small" on.click={files.download_backup(league)}>
        "Back up {league.title}"
      </button>
    }
  </p>
}

view NotRead(unread: Unread) {
  <p class="alert warning" role="alert">
    if unread.salvage is some(salvage) {
      {what_is_missing(salvage.unread_leagues)}
    } else {
      "The leagues that were saved in this browser couldn't be read, so "
      if saves.has_own_leagues {
        "this is an older copy. "
        "Download a backup of each league before you close or reload this tab."
        <AskBeforeLeaving/>
      } else {
        "these are the samples."
      }
    }
    <button class="small" on.click={files.download_unread(unread.text)}>
      "Download the saved text"
    </button>
  </p>
}

fn what_is_missing(leagues: Int) -> Text {
  if leagues == 0 {
    return "Part of this browser's save couldn't be read, but every league is here."
  }

  how_many = if leagues == 1 { "One league" } else { "{leagues} leagues" }
  "{how_many} couldn't be read from this browser's save. The others are as you left them."
}

view Desk() {
  <main
    class="desk"
    class.many-teams={office.current.official.teams.size > 9}
    class.in-pencil={office.basis is :what_if}
  >
    <Results/>
    <Standings/>
    if office.explained is some(place) { <Why place={place}/> }
  </main>
}

view NoLeague() {
  <main>
    <section class="panel empty">
      <h2>"Start with a list of teams"</h2>
      <p>"You'll get a grid for their scores, and standings that explain themselves."</p>
      <button class="primary" on.click={dialogs.open(:new_league)}>"New league"</button>
    </section>
  </main>
}
