// Which of the page's dialogs is open.
import ./new_league { NewLeagueDialog }
import ./roster { TeamsDialog }
import ./rulebook { RulesDialog }
import ./withdraw { WithdrawDialog }

pub type Kind = new_league | teams | rules | withdraw

var showing: Kind? = none

pub fn open(kind: Kind) { @showing = kind }

pub view Dialogs() {
  kind = @showing else return

  match kind {
    :new_league => <NewLeagueDialog on.close={@showing = none}/>
    :teams => <TeamsDialog on.close={@showing = none}/>
    :rules => <RulesDialog on.close={@showing = none}/>
    :withdraw => <WithdrawDialog on.close={@showing = none}/>
  }
}
