// All that a button or a shortcut can ask of the office. Views have no other way to change a league
// or which results are showing, so none of them can overlook a half-typed score.
import ../core/cabinet { LeagueId }
import ../core/league { Change, League }
import ../core/sheet { TeamId }
import ../core/squares { Basis }
import ./history
import ./office
import ./saves
import ./typing

pub type Command =
  | change(Change)
  | add_league(League)
  | delete_league
  | undo
  | redo
  | open(LeagueId)
  | show(Basis)
  | explain(TeamId)

pub fn run(command: Command) {
  typing.make_way_for(command)

  open_league = office.league_id
  match command {
    :change(change) => history.add_step(it => it.apply(open_league, change))
    :add_league(added) => {
      history.add_step(it => it.add(added))
      office.open(saves.in_use.first_to_open(), :official)
    }
    :delete_league => {
      history.add_step(it => it.delete(open_league))
      office.open(saves.in_use.first_to_open(), :official)
    }
    :undo => follow(history.step_back() else return)
    :redo => follow(history.step_forward() else return)
    :open(id) => office.open(id, :official)
    :show(basis) => office.show(basis)
    :explain(team) => office.explain(team)
  }
}

// Shows what Undo or Redo did.
fn follow(move: history.Move) {
  office.leave_pencil_if_a_result_changed(move.replaced)
  office.open(move.league, office.basis)
}
