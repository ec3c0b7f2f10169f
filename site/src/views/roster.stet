// Naming a league, and adding, renaming, reordering and removing its teams.
import icons { Icon }
import extra/sortable { Sortable }
import widgets/dialog
import widgets/toasts
import ../core/names { Name }
import ../core/rules { max_teams }
import ../core/sheet { TeamId }
import ../state/commands
import ../state/focus
import ../state/office
import ./team { Crest }
import ./unsaved { AskBeforeLeaving }

pub view TeamsDialog(on.close) {
  var newcomer = ""
  var advice = ""
  live teams = office.current.official.teams
  live is_full = @teams.size == max_teams

  fn add() -> ignorable Bool {
    name = names.read(@newcomer, names_except(none)) catch bad {
      @advice = bad.advice
      return false
    }

    commands.run(:change(:add_team(name)))
    (@newcomer, @advice) = ("", "")
    true
  }

  <dialog.AlertDialog class="roster" aria-labelledby="teams-title" on.close={on.close()}>
    <h2 id="teams-title">"League and teams"</h2>
    <label>
      "League name"
      <NameField
        name={office.current.title}
        taken={office.titles_except(office.league_id)}
        on.rename={commands.run(:change(:retitle(value)))}
      />
    </label>
    <p class="muted">"Drag teams to order the grid's rows. That never changes anyone's place."</p>
    <Sortable
      items={@teams}
      id={team => team}
      name={team => office.name_of(team)}
      label="Row order"
      by_handle_only
      on.move={reorder(value)}
    >
      view row(team) { <TeamRow team={team}/> }
    </Sortable>
    <form on.submit={add()}>
      <input
        aria-label="New team"
        placeholder={if @is_full { "The league is full" } else { "New team" }}
        disabled={@is_full}
        value={edit @newcomer}
      />
      <button disabled={@is_full}><Icon name={icons.plus}/>"Add team"</button>
    </form>
    if not @newcomer.is_blank() { <AskBeforeLeaving/> }
    if not @advice.is_empty() { <p class="danger" role="alert">{@advice}</p> }
    <footer>
      // A name that has been typed but not added would otherwise be lost.
      <button class="primary" on.click={if @newcomer.is_blank() or add() { on.close() }}>
        "Done"
      </button>
    </footer>
  </dialog.AlertDialog>
}

view TeamRow(team: TeamId) {
  name = office.name_of(team)

  <Crest team={team}/>
  <NameField
    aria-label="Name of {name}"
    name={name}
    taken={names_except(team)}
    on.rename={commands.run(:change(:rename_team(team, value)))}
  />
  <button class="ghost icon" aria-label="Remove {name}" on.click={ask_to_remove(team)}>
    <Icon name={icons.trash_2}/>
  </button>
}

// A name that's saved when the field is left, or else put back with the reason why.
view NameField(name: Str, taken: List<Name>, on.rename: Name, ...input) {
  var draft: Text? = none

  fn finish() {
    typed = @draft.take() else return
    on.rename(names.read(typed, taken) catch bad {
      return warn_after_press("{name} wasn't renamed. {bad.advice}")
    })
  }

  <input
    value={@draft else name}
    on.input={@draft = value}
    on.keydown.enter={finish()}
    on.blur={if not focus.is_looking_away() { finish() }}
    ...
  />
  if @draft is some(draft) and draft != name { <AskBeforeLeaving/> }
}

action warn_after_press(warning: Text) {
  overlap if running

  await focus.wait_out_press()
  toasts.show(warning, kind: :warning)
}

fn names_except(team: TeamId?) -> List<Name> {
  office.current.official.teams.filter(other => team != other).map(other => office.name_of(other))
}

fn reorder(move: sortable.Move<TeamId>) {
  var order: List<TeamId> = office.current.official.teams
  move.apply(edit order, team => team)
  commands.run(:change(:reorder(order)))
}

pub action ask_to_remove(team: TeamId) {
  skip if running

  detail = "Its results are erased too. If it left during the season, use Withdraw instead."
  question = "Remove {office.name_of(team)}?"
  if await dialog.confirm(question, detail: detail, accept: "Remove", is_destructive: true) {
    commands.run(:change(:remove_team(team)))
  }
}
