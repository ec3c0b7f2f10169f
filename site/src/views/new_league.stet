// Starting a league from a list of its teams.
import uploads
import widgets/dialog
import ../core/league { League }
import ../core/names
import ../state/commands
import ../state/office
import ./files
import ./unsaved { AskBeforeLeaving }

pub view NewLeagueDialog(on.close) {
  var title = ""
  var teams = ""
  var copies_rules = false
  var advice = ""

  fn create() {
    name = names.read(@title, office.titles_except(none)) catch bad {
      @advice = "Check the league's name. {bad.advice}"
      return
    }

    entrants = names.read_list(@teams) catch bad {
      @advice = "Check the teams. {bad.advice}"
      return
    }

    var created = League(name, entrants)
    if @copies_rules { created.apply(:set_rules(office.current.official.rules)) }
    commands.run(:add_league(created))
    on.close()
  }

  action restore(file: File) {
    skip if running

    if await files.open_backup(file) {
      await on.close()
    } else {
      @advice = "That file isn't a backup from this page."
    }
  }

  <dialog.AlertDialog aria-labelledby="new-title" on.close={on.close()}>
    <h2 id="new-title">"Start a league"</h2>
    <form on.submit={create()}>
      <label>"League name" <input placeholder="Tuesday Dodgeball" value={edit @title}/></label>
      <label>
        "Teams, one on each line"
        <textarea
          style.min-height="11rem"
          style.max-height="40vh"
          placeholder="You can paste a column from a spreadsheet."
          value={edit @teams}
        ></textarea>
      </label>
      if office.has_league {
        <label>
          <input type="checkbox" checked={edit @copies_rules}/>
          "Use the rules of {office.current.title}"
        </label>
      }
      if not @advice.is_empty() { <p class="danger" role="alert">{@advice}</p> }
      <footer>
        <uploads.FileButton
          class="ghost"
          style.margin-inline-end="auto"
          accept=".json"
          multiple={false}
          on.files={for file in value { restore(file) }}
        >
          "Open a backup"
        </uploads.FileButton>
        <button type="button" on.click={on.close()}>"Cancel"</button>
        <button class="primary">"Create league"</button>
      </footer>
    </form>
    if not (@title.is_blank() and @teams.is_blank()) { <AskBeforeLeaving/> }
  </dialog.AlertDialog>
}
