// A league as the office keeps it: an official season, with names and pencil marks beside it.
import json { Json }
import ./names { Name, Names }
import ./outcome { Outcome }
import ./ranking
import ./rules { Rules, max_teams }
import ./season { Season, Withdrawal }
import ./sheet { Sheet, TeamId, is_same_game }

// Other modules can only change a league through `apply`, so its claims cover the whole page.
pub type League {
  pub readonly title: Name,
  pub readonly names: Names,
  pub readonly official: Season,
  pub readonly penciled: Sheet,
  // These ids aren't used again, since another tab may still be asking about one.
  former_teams: List<TeamId> = [],
}

pub League is Json

pub type Change =
  | record(row: TeamId, column: TeamId, outcome: Outcome?)
  | pencil(row: TeamId, column: TeamId, outcome: Outcome?)
  | erase_pencil
  | withdraw(TeamId, Withdrawal)
  | reinstate(TeamId)
  | add_team(Name)
  | rename_team(TeamId, Name)
  | remove_team(TeamId)
  | reorder(List<TeamId>)
  | set_rules(Rules)
  | retitle(Name)

pub fn League.new(title: Name, teams: [Name]) -> League {
  var league = League { title, names: Names {}, official: Season { teams: [] }, penciled: Sheet() }
  for name in teams { league.apply(:add_team(name)) }
  league
}

pub fn League.apply(edit self, change: Change) {
  // Penciling and renaming never touch the official season.
  claim if change is :pencil(_, _, _) | :erase_pencil | :rename_team(_, _) | :retitle(_) {
    identical(@official, old @official)
  }

  // A result that's typed in as official is kept, if both of its teams are playing.
  claim if change is :record(row, column, outcome) and (old self).can_play(row, column) {
    @official.results.get(row, column) == outcome
  }

  // One that's typed for a team that has withdrawn, or isn't in the league, changes nothing.
  claim if change is :record(row, column, _) and not (old self).can_play(row, column) {
    identical(self, old self)
  }

  // A pencil mark is kept too, if its game is still to be played.
  claim if change is :pencil(row, column, outcome)
      and (old self).can_play(row, column)
      and @official.results.get(row, column) is none {
    @penciled.get(row, column) == outcome
  }

  // The only way for a result to become official is to be typed in as one.
  claim every a: TeamId {
    every b: TeamId {
      if @official.results.get(a, b) is some(outcome) {
        (old @official).results.get(a, b) == outcome
          or change == :record(a, b, outcome)
          or change == :record(b, a, outcome.mirrored())
      }
    }
  }

  // Nor is an official result lost, unless it's typed over or one of its teams is removed.
  claim every a: TeamId {
    every b: TeamId {
      @official.results.get(a, b) == (old @official).results.get(a, b) or change.is_about(a, b)
    }
  }

  // No change reaches a part of the official season that it isn't about.
  claim change.does_just_its_job(old @official, @official)

  // Nor does it reach another game's pencil mark, another team's name, or the title.
  claim every a: TeamId {
    every b: TeamId {
      @penciled.get(a, b) == (old @penciled).get(a, b) or change.is_about_the_mark(a, b)
    }
  }

  claim every team: TeamId {
    if @has(team) and (old self).has(team) {
      @names.of(team) == match change {
        :rename_team(renamed, name) if renamed == team => name
        else => (old @names).of(team)
      }
    }
  }

  claim @title == if change is :retitle(title) { title } else { old @title }

  // No newcomer is ever taken for a team that has gone.
  claim every team: TeamId {
    if (old self).has_had(team) { @has_had(team) and ((old self).has(team) or not @has(team)) }
  }

  // A newcomer has all of its games still to play, and none of them is penciled in.
  claim every team: TeamId {
    if @has(team) and not (old self).has(team) { @has_nothing_on(team) }
  }

  match change {
    :record(row, column, outcome) => @record(row, column, outcome)
    :pencil(row, column, outcome) => @pencil(row, column, outcome)
    :erase_pencil => @penciled = Sheet()
    :withdraw(team, how) => if @has(team) { @official.withdrawn[team] = how }
    :reinstate(team) => _ = @official.withdrawn.swap_remove(team)
    :add_team(name) => @add_team(name)
    :rename_team(team, name) => if @has(team) { @names.by_team[team] = name }
    :remove_team(team) => @remove_team(team)
    :reorder(order) => @reorder(order)
    :set_rules(rules) => @official.rules = rules
    :retitle(title) => @title = title
  }
}

// A copy of the league, with a change made to it.
pub fn League.after(self, change: Change) -> League {
  var changed = copy self
  changed.apply(change)
  changed
}

pub spec fn Change.is_about(self, a: TeamId, b: TeamId) -> Bool {
  match self {
    :record(row, column, _) => is_same_game(a, b, row, column)
    :remove_team(team) => team == a or team == b
    else => false
  }
}

pub spec fn Change.is_about_the_mark(self, a: TeamId, b: TeamId) -> Bool {
  match self {
    :pencil(row, column, _) => is_same_game(a, b, row, column)
    :erase_pencil => true
    else => @is_about(a, b)
  }
}

// What a change does to the teams, the withdrawals and the rules, and all that it leaves alone.
pub spec fn Change.does_just_its_job(self, before: Season, after: Season) -> Bool {
  match self {
    :record(_, _, _) => identical(after, Season { ..before, results: after.results })
    :withdraw(team, how) if before.teams.has(team) => sets_withdrawal(before, after, team, how)
    :reinstate(team) => sets_withdrawal(before, after, team, none)
    :reorder(_) => ranking.is_reordered(before, after)
    :set_rules(rules) => identical(after, Season { ..before, rules })
    :add_team(_) => identical(after, Season { ..before, teams: after.teams })
      and after.teams.size == min(before.teams.size + 1, max_teams)
      and before.teams.is_prefix_of(after.teams)
    :remove_team(team) => after.teams == before.teams.filter(other => other != team)
      and sets_withdrawal(
        Season { ..before, teams: after.teams, results: after.results },
        after,
        team,
        none,
      )
    else => identical(after, before)
  }
}

// The seasons differ at most in this team's withdrawal, which is now `how`.
spec fn sets_withdrawal(before: Season, after: Season, team: TeamId, how: Withdrawal?) -> Bool {
  identical(after, Season { ..before, withdrawn: after.withdrawn }) and every it: TeamId {
    after.withdrawn.get(it) == if it == team { how } else { before.withdrawn.get(it) }
  }
}

spec fn League.has_nothing_on(self, team: TeamId) -> Bool {
  not @official.withdrawn.has(team) and every other: TeamId {
    @official.results.get(team, other) is none and @penciled.get(team, other) is none
  }
}

pub fn League.has(self, team: TeamId) -> Bool { @official.teams.has(team) }

pub fn League.has_had(self, team: TeamId) -> Bool { @has(team) or @former_teams.has(team) }

// Makes sure that no id is freed when this league takes the place of another version of itself.
pub fn League.remember_teams_of(edit self, replaced: League) {
  claim identical(self, League { ..old self, former_teams: @former_teams })
  claim every team: TeamId {
    if replaced.has_had(team) { @has_had(team) }
  }

  @former_teams = (replaced.former_teams + replaced.official.teams).filter(team => not @has(team))
}

pub fn League.can_play(self, row: TeamId, column: TeamId) -> Bool {
  claim result
    == (row != column and @official.contenders().has(row) and @official.contenders().has(column))

  row != column and @has(row) and @has(column) and not @official.is_closed(row, column)
}

fn League.record(edit self, row: TeamId, column: TeamId, outcome: Outcome?) {
  if not @can_play(row, column) { return }
  @official.results.set(row, column, outcome)
  if outcome is not none { @penciled.set(row, column, none) }
}

fn League.pencil(edit self, row: TeamId, column: TeamId, outcome: Outcome?) {
  if @can_play(row, column) and @official.is_open(row, column) {
    @penciled.set(row, column, outcome)
  }
}

fn League.add_team(edit self, name: Name) {
  if @official.teams.size == max_teams { return }
  var team = 0
  while @has_had(team) or @mentions(team) { team += 1 }
  @official.teams = @official.teams + [team]
  @names.by_team[team] = name
}

// A backup that was edited by hand may mention a team that it doesn't list.
fn League.mentions(self, team: TeamId) -> Bool {
  @official.results.mentions(team) or @penciled.mentions(team) or @official.withdrawn.has(team)
}

fn League.reorder(edit self, order: [TeamId]) {
  // allow(slow-guard): There are at most 24 teams.
  @official.teams = @official.teams.sorted_by(team => order.find(team) else order.size)
}

fn League.remove_team(edit self, team: TeamId) {
  if @has(team) { @former_teams.push(team) }

  // allow(slow-guard): There are at most 24 teams.
  @official.teams = @official.teams.filter(other => other != team)
  @official.results.erase_team(team)
  @penciled.erase_team(team)
  _ = @official.withdrawn.swap_remove(team)
  _ = @names.by_team.swap_remove(team)
}

// A copy of the season, in which the penciled games have been played.
pub fn League.what_if(self) -> Season {
  claim identical(result, Season { ..@official, results: result.results })

  // A pencil mark only ever fills a game that's still to be played.
  claim every a: TeamId {
    every b: TeamId {
      result.results.get(a, b)
        == if @official.is_open(a, b) { @penciled.get(a, b) } else { @official.results.get(a, b) }
    }
  }

  var marks = @penciled
  for team, _ in @official.withdrawn {
    invariant every a: TeamId {
      every b: TeamId {
        is_erased = (@official.withdrawn.has(a) and not _rest.has(a))
          or (@official.withdrawn.has(b) and not _rest.has(b))
        marks.get(a, b) == if is_erased { none } else { @penciled.get(a, b) }
      }
    }

    marks.erase_team(team)
  }

  Season { ..@official, results: @official.results.laid_over(marks) }
}

// The pencil marks that count in `what_if`.
pub fn League.pencil_count(self) -> Int {
  @official.open_games().count(((row, column)) => @penciled.get(row, column) is not none)
}
