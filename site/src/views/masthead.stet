// The bar along the top, with the list of leagues and the tools for the open one.
import icons { Icon }
import widgets/dialog
import widgets/menus
import ../state/commands
import ../state/history
import ../state/office
import ../state/recovery
import ./dialogs
import ./files

pub view Masthead() {
  <header class="masthead">
    <img src="/favicon.svg" alt="" width="40" height="40"/>
    <div class="titles">
      <p>"Intramural cross table"</p>
      <LeagueMenu/>
    </div>
    <UndoButtons/>
    if office.has_league {
      <Tools/>
    } else if not recovery.set_aside.is_empty() {
      <div class="tools"><MoreMenu/></div>
    }
  </header>
}

view LeagueMenu() {
  <h1 class="sr-only">{office.current.title}</h1>
  <menus.Menu class="tool league" popup_label="Leagues">
    view label() {
      <span>{office.current.title}</span>
      <Icon name={icons.chevron_down}/>
    }
    for id, league in office.leagues {
      <menus.RadioItem checked={id == office.league_id} on.click={commands.run(:open(id))}>
        {league.title}
      </menus.RadioItem>
    }
  </menus.Menu>
}

view UndoButtons() {
  <div class="tools">
    <button
      class="tool icon"
      aria-label="Undo"
      data-tip="Undo"
      disabled={not history.can_undo}
      on.click={commands.run(:undo)}
    >
      <Icon name={icons.undo_2}/>
    </button>
    <button
      class="tool icon"
      aria-label="Redo"
      data-tip="Redo"
      disabled={not history.can_redo}
      on.click={commands.run(:redo)}
    >
      <Icon name={icons.redo_2}/>
    </button>
  </div>
}

view Tools() {
  <div class="tools labeled">
    <button class="tool" on.click={dialogs.open(:teams)}><Icon name={icons.users}/>"Teams"</button>
    <button class="tool" on.click={dialogs.open(:rules)}>
      <Icon name={icons.list_ordered}/>"Rules"
    </button>
    <button class="tool" on.click={dialogs.open(:withdraw)}>
      <Icon name={icons.user_minus}/>"Withdraw"
    </button>
    <button class="tool gold" on.click={dialogs.open(:new_league)}>
      <Icon name={icons.plus}/>"New league"
    </button>
    <MoreMenu/>
  </div>
}

view MoreMenu() {
  <menus.Menu class="tool icon" aria-label="More">
    view label() { <Icon name={icons.ellipsis}/> }
    if office.has_league { <LeagueItems/> }
    for at, text in recovery.set_aside key at {
      <menus.MenuItem on.click={files.download_unread(text)}>
        <Icon name={icons.life_buoy}/>"Download unreadable save {at + 1}"
      </menus.MenuItem>
    }
  </menus.Menu>
}

view LeagueItems() {
  <menus.MenuItem on.click={Window.print()}><Icon name={icons.printer}/>"Print"</menus.MenuItem>
  <menus.MenuItem on.click={files.download_standings()}>
    <Icon name={icons.sheet}/>"Download official standings (CSV)"
  </menus.MenuItem>
  <menus.MenuItem on.click={files.download_backup(office.current)}>
    <Icon name={icons.download}/>"Download a backup"
  </menus.MenuItem>
  <menus.MenuItem on.click={delete_league()}>
    <Icon name={icons.trash_2}/>"Delete this league"
  </menus.MenuItem>
}

action delete_league() {
  skip if running

  if await dialog.confirm(
    "Delete {office.current.title}?",
    detail: "Its teams and results go with it.",
    accept: "Delete",
    is_destructive: true,
  ) {
    commands.run(:delete_league)
  }
}
