// The bar along the top, with the list of leagues and the tools for the open one.
import icons { Icon }
import widgets/menus
import ../office
import ./roster { TeamsDialog }
import ./rulebook { RulesDialog }
import ./withdraw { WithdrawDialog }

type Tool = teams | rules | withdraw

pub view Masthead() {
  var tool: Tool? = none

  <header class="masthead">
    <img src="/favicon.svg" alt="" width="40" height="40"/>
    <div class="titles">
      <p>"Intramural cross table"</p>
      <LeagueMenu/>
    </div>
    <div class="tools">
      <button
        class="tool icon"
        aria-label="Undo"
        data-tip="Undo"
        disabled={not office.history.can_undo()}
        on.click={office.step_back()}
      >
        <Icon name={icons.undo_2}/>
      </button>
      <button
        class="tool icon"
        aria-label="Redo"
        data-tip="Redo"
        disabled={not office.history.can_redo()}
        on.click={office.step_forward()}
      >
        <Icon name={icons.redo_2}/>
      </button>
      <button class="tool" on.click={@tool = :teams}><Icon name={icons.users}/>"Teams"</button>
      <button class="tool" on.click={@tool = :rules}>
        <Icon name={icons.list_ordered}/>"Rules"
      </button>
      <button class="tool" on.click={@tool = :withdraw}>
        <Icon name={icons.user_minus}/>"Withdraw"
      </button>
    </div>
  </header>
  if @tool is some(tool) {
    match tool {
      :teams => <TeamsDialog on.close={@tool = none}/>
      :rules => <RulesDialog on.close={@tool = none}/>
      :withdraw => <WithdrawDialog on.close={@tool = none}/>
    }
  }
}

view LeagueMenu() {
  <h1 class="sr-only">{office.current.title}</h1>
  <menus.Menu class="tool league" popup_label="Leagues">
    view label() {
      <span>{office.current.title}</span>
      <Icon name={icons.chevron_down}/>
    }
    for id, league in office.leagues {
      <menus.RadioItem checked={id == office.league_id} on.click={office.open(id)}>
        {league.title}
      </menus.RadioItem>
    }
  </menus.Menu>
}
