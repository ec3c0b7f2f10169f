// Withdrawing a team, with a look at what that would do first.
import widgets/dialog
import ../core/season { Withdrawal }
import ../core/sheet { TeamId }
import ../state/commands
import ../state/office
import ./effect { Effect }

pub view WithdrawDialog(on.close) {
  var chosen: TeamId? = none
  var how = Withdrawal.void_all
  live contenders = office.current.official.contenders()

  // Another tab may withdraw or remove the team while this is open.
  live team = @contenders.first_where(team => @chosen == team).map(team => copy team)

  fn withdraw() {
    commands.run(:change(:withdraw(@team else return, @how)))
    on.close()
  }

  <dialog.Dialog class="withdraw two-sided" aria-labelledby="withdraw-title" on.close={on.close()}>
    <h2 id="withdraw-title">"Withdraw a team"</h2>
    <div class="sides">
      <div class="stack">
        <label>
          "Team"
          <select value={edit @chosen}>
            <option value="">"Choose a team"</option>
            for team in @contenders { <option value="{team}">{office.name_of(team)}</option> }
          </select>
        </label>
        <fieldset>
          <legend>"Its games"</legend>
          for choice in Withdrawal.all {
            <label class="choice">
              <input
                type="radio"
                name="how"
                aria-label={title(choice)}
                checked={@how == choice}
                on.change={@how = choice}
              />
              <span><b>{title(choice)}</b><small>{detail(choice)}</small></span>
            </label>
          }
        </fieldset>
      </div>
      if @team is some(team) {
        <Effect change={:withdraw(team, @how)}/>
      } else {
        <p class="placeholder">"Choose a team to preview the official standings without it."</p>
      }
    </div>
    <footer>
      <small>"Nothing changes until you confirm, and you can reinstate it later."</small>
      <button on.click={on.close()}>"Cancel"</button>
      <button class="primary" disabled={@team is none} on.click={withdraw()}>
        "Confirm withdrawal"
      </button>
    </footer>
  </dialog.Dialog>
}

table title(how: Withdrawal) -> Str {
  :void_all         => "Void them all"
  :forfeit_the_rest => "Forfeit the rest"
}

table detail(how: Withdrawal) -> Str {
  :void_all         => "None of its games count, as if it had never joined."
  :forfeit_the_rest => "Its results stand, and it loses each game that's left by forfeit."
}
