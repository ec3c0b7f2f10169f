// Which of the page's dialogs is open.
import widgets/toasts
import ../state/office
import ../state/recovery
import ./new_league { NewLeagueDialog }
import ./roster { TeamsDialog }
import ./rulebook { RulesDialog }
import ./withdraw { WithdrawDialog }

pub type Kind = new_league | teams | rules | withdraw

var showing: Kind? = none

pub fn open(kind: Kind) { @showing = kind }

// These two have a preview beside their form, and reach the bottom of the window.
pub live is_two_sided = @showing is some(:rules | :withdraw)

live is_about_the_league = @showing is some(kind) and kind != :new_league

task close_with_the_league {
  run while @is_about_the_league and not office.has_league

  // A league that can't be read any more has its own warning.
  if recovery.unread is none {
    toasts.show("The league was deleted in another tab.", kind: :warning, duration: 10s)
  }

  // This takes away a question that Teams was asking.
  roster.ask_to_remove.stop()
  @showing = none
}

pub view Dialogs() {
  kind = @showing else return

  match kind {
    :new_league => <NewLeagueDialog on.close={@showing = none}/>
    :teams => <TeamsDialog on.close={@showing = none}/>
    :rules => <RulesDialog on.close={@showing = none}/>
    :withdraw => <WithdrawDialog on.close={@showing = none}/>
  }
}
