// A round robin's results. A game has two cells in the grid, but is stored once, so they have no
// way to disagree.
import json { Json }
import ./outcome { Outcome }

pub type TeamId = Int

// Each pair of teams can be written in only one way, so it can be in a Map only once.
data Pairing is Json { first: TeamId, second: TeamId } where first < second

// Each outcome is as its pairing's first team would tell it.
pub type Sheet { games: Map<Pairing, Outcome> }

pub Sheet is Json

pub fn Sheet.new() -> Sheet {
  claim every row: TeamId {
    every column: TeamId { result.get(row, column) is none }
  }

  Sheet { games: Map() }
}

fn pairing(a: TeamId, b: TeamId) -> Pairing {
  require a != b

  Pairing { first: min(a, b), second: max(a, b) }
}

pub fn mirrored(outcome: Outcome?) -> Outcome? { (try outcome).mirrored() }

// The game between two teams, as `row` would tell it.
pub fn Sheet.get(self, row: TeamId, column: TeamId) -> Outcome? {
  if row == column { return none }
  outcome = try @games.get(pairing(row, column))
  if row < column { outcome } else { outcome.mirrored() }
}

pub spec fn is_same_game(a: TeamId, b: TeamId, row: TeamId, column: TeamId) -> Bool {
  (a == row and b == column) or (a == column and b == row)
}

// Replaces whatever either cell held. With none, it erases the game.
pub fn Sheet.set(edit self, row: TeamId, column: TeamId, outcome: Outcome?) {
  require row != column
  claim @get(row, column) == outcome and @get(column, row) == mirrored(outcome)
  claim every a: TeamId {
    every b: TeamId {
      is_same_game(a, b, row, column) or @get(a, b) == (old self).get(a, b)
    }
  }

  if outcome is some(told) {
    @games[pairing(row, column)] = if row < column { told } else { told.mirrored() }
  } else {
    _ = @games.swap_remove(pairing(row, column))
  }
}

pub fn Sheet.mentions(self, team: TeamId) -> Bool {
  claim result or every other: TeamId { @get(team, other) is none }

  @games.any((pair, _) => pair.first == team or pair.second == team)
}

pub fn Sheet.erase_team(edit self, team: TeamId) {
  claim every a: TeamId {
    every b: TeamId {
      @get(a, b) == if a == team or b == team { none } else { (old self).get(a, b) }
    }
  }

  @games.retain((pair, _) => pair.first != team and pair.second != team)
}

// This sheet, with its blanks filled from another.
pub fn Sheet.laid_over(self, take under: Sheet) -> Sheet {
  claim every a: TeamId {
    every b: TeamId {
      result.get(a, b) == if @get(a, b) is none { (old under).get(a, b) } else { @get(a, b) }
    }
  }

  for pair, outcome in @games {
    invariant every it: Pairing {
      under.games.get(it)
        == if @games.has(it) and not _rest.has(it) {
          @games.get(it)
        } else {
          (old under).games.get(it)
        }
    }

    under.games[pair] = outcome
  }

  under
}

pub proof fn mirrored_cells_agree(sheet: Sheet, row: TeamId, column: TeamId) {
  claim sheet.get(column, row) == mirrored(sheet.get(row, column))
}
