// The form for a league's rules, beside the standings that they would give.
import icons { Icon }
import extra/sortable { Sortable }
import widgets/dialog
import ../core/outcome
import ../core/rules { GameCount, Measure, Points, RankBy, Rules, Tiebreakers }
import ../state/commands
import ../state/office
import ./effect { Effect }
import ./unsaved { AskBeforeLeaving }

// The rules as they're being typed, when a number may be blank or out of range.
data Form {
  win: Text,
  tie: Text,
  loss: Text,
  forfeit: Text,
  forfeit_score: Text,
  playoff_spots: Text,
  tiebreakers: List<Measure>,
  waits_for_all_to_meet: Bool,
  rank_by: RankBy,
  games_needed: Text,
  forfeits_allowed: Text,
}

data BadNumber { advice: Text }

fn Form.new(rules: Rules) -> Form {
  Form {
    win: "{rules.win}",
    tie: "{rules.tie}",
    loss: "{rules.loss}",
    forfeit: "{rules.forfeit}",
    forfeit_score: "{rules.forfeit_score}",
    playoff_spots: "{rules.playoff_spots}",
    tiebreakers: rules.tiebreakers,
    waits_for_all_to_meet: rules.waits_for_all_to_meet,
    rank_by: rules.rank_by,
    games_needed: "{rules.games_needed}",
    forfeits_allowed: rules.forfeits_allowed.map(it => "{it}") else "",
  }
}

// This form, after the saved rules have gone from `was` to `now`. What's been changed in it stays.
fn Form.following(self, was: Form, now: Form) -> Form {
  Form {
    win: newest(@win, was.win, now.win),
    tie: newest(@tie, was.tie, now.tie),
    loss: newest(@loss, was.loss, now.loss),
    forfeit: newest(@forfeit, was.forfeit, now.forfeit),
    forfeit_score: newest(@forfeit_score, was.forfeit_score, now.forfeit_score),
    playoff_spots: newest(@playoff_spots, was.playoff_spots, now.playoff_spots),
    tiebreakers: newest(@tiebreakers, was.tiebreakers, now.tiebreakers),
    waits_for_all_to_meet: newest(
      @waits_for_all_to_meet, was.waits_for_all_to_meet, now.waits_for_all_to_meet,
    ),
    rank_by: newest(@rank_by, was.rank_by, now.rank_by),
    games_needed: newest(@games_needed, was.games_needed, now.games_needed),
    forfeits_allowed: newest(@forfeits_allowed, was.forfeits_allowed, now.forfeits_allowed),
  }
}

fn newest<T: Equal + Copy>(typed: T, was: T, now: T) -> T {
  if typed == was { now } else { typed }
}

fn Form.read(self) -> Rules fails BadNumber {
  Rules {
    win: read_points(@win, "win"),
    tie: read_points(@tie, "tie"),
    loss: read_points(@loss, "loss"),
    forfeit: read_points(@forfeit, "forfeit"),
    forfeit_score: read_number(@forfeit_score, "A forfeit's score", 0, outcome.max_score),
    playoff_spots: read_number(@playoff_spots, "Playoff spots", 1, rules.max_teams),
    tiebreakers: Tiebreakers.of(@tiebreakers) else panic("only unused tiebreakers are offered"),
    waits_for_all_to_meet: @waits_for_all_to_meet,
    rank_by: @rank_by,
    games_needed: read_number(@games_needed, "Games needed", 0, rules.max_games),
    forfeits_allowed: read_forfeit_limit(@forfeits_allowed),
  }
}

fn read_points(typed: Str, verdict: Str) -> Points fails BadNumber {
  read_number(typed, "Points for a {verdict}", -rules.max_points, rules.max_points)
}

fn read_forfeit_limit(typed: Str) -> GameCount? fails BadNumber {
  if typed.is_blank() { return none }
  read_number(typed, "Forfeits allowed", 0, rules.max_games) catch bad {
    fail BadNumber { advice: "{bad.advice} Leave it blank for no limit." }
  }
}

fn read_number(typed: Str, what: Str, least: Int, most: Int) -> Int fails BadNumber {
  if typed.trim().replace("−", "-").to_int() is some(number) and least <= number <= most {
    return number
  }

  fail BadNumber { advice: "{what} must be a whole number from {least} to {most}." }
}

type Reading = valid(Rules) | invalid(advice: Text)

fn Form.reading(self) -> Reading {
  :valid(@read() catch bad { return :invalid(bad.advice) })
}

pub view RulesDialog(on.close) {
  live saved = Form(office.current.official.rules)
  var form = @saved
  var followed = @saved
  live reading = @form.reading()

  // Otherwise, saving would put back the rules that another tab has changed meanwhile.
  task follow_other_tabs {
    restart on @saved

    @form = @form.following(@followed, @saved)
    @followed = @saved
  }

  fn save() {
    :valid(chosen) = @reading else return
    commands.run(:change(:set_rules(chosen)))
    on.close()
  }

  <dialog.AlertDialog class="two-sided" aria-labelledby="rules-title" on.close={on.close()}>
    <h2 id="rules-title">"League rules"</h2>
    <div class="sides">
      <div class="stack">
        <fieldset>
          <legend>"Points for a"</legend>
          <div class="numbers">
            <label>"Win" <input value={edit @form.win}/></label>
            <label>"Tie" <input value={edit @form.tie}/></label>
            <label>"Loss" <input value={edit @form.loss}/></label>
            <label>"Forfeit" <input value={edit @form.forfeit}/></label>
          </div>
        </fieldset>
        <div class="numbers">
          <label>
            "A forfeit's winner scores"
            <input inputmode="numeric" value={edit @form.forfeit_score}/>
          </label>
          <label>
            "Playoff spots" <input inputmode="numeric" value={edit @form.playoff_spots}/>
          </label>
        </div>
        <div class="numbers">
          <label>
            "Games needed for the playoffs"
            <input inputmode="numeric" value={edit @form.games_needed}/>
          </label>
          <label>
            "Forfeits allowed"
            <input inputmode="numeric" placeholder="No limit" value={edit @form.forfeits_allowed}/>
          </label>
        </div>
        <label>
          "Rank by"
          <select value={edit @form.rank_by}>
            for choice in RankBy.all { <option value={choice.name}>{choice.label}</option> }
          </select>
        </label>
        <TiebreakerList chosen={edit @form.tiebreakers}/>
        <label>
          <input type="checkbox" checked={edit @form.waits_for_all_to_meet}/>
          "Skip head-to-head unless all the tied teams have met"
        </label>
      </div>
      match @reading {
        :valid(chosen) => <Effect change={:set_rules(chosen)}/>
        :invalid(advice) => <p class="alert danger" role="alert">{advice}</p>
      }
    </div>
    <footer>
      <button on.click={on.close()}>"Cancel"</button>
      <button class="primary" disabled={@reading is :invalid(_)} on.click={save()}>
        "Save rules"
      </button>
    </footer>
    if @form != @saved { <AskBeforeLeaving/> }
  </dialog.AlertDialog>
}

view TiebreakerList(edit chosen: List<Measure>) {
  live unused = Measure.all.filter(measure => measure != :points and not @chosen.has(measure))

  <fieldset class="tiebreakers">
    <legend>"Tiebreakers, in order"</legend>
    <small>
      if @chosen.is_empty() {
        "With none, teams that are level on points stay tied."
      } else {
        "Drag to reorder. Whenever some teams separate, the rest start again from the top."
      }
    </small>
    <Sortable
      items={@chosen}
      id={measure => measure}
      name={measure => "{measure.label}"}
      label="Tiebreakers"
      on.move={value.apply(edit @chosen, measure => measure)}
    >
      view row(measure) {
        if @chosen.find(measure) is some(at) { <span class="muted">"{at + 1}."</span> }
        <span class="tiebreaker">{measure.label}</span>
        <button
          class="ghost icon small"
          aria-label="Remove {measure.label}"
          on.click={@chosen.retain(other => other != measure)}
        >
          <Icon name={icons.x}/>
        </button>
      }
    </Sortable>
    <div class="row unused">
      for measure in @unused {
        <button class="small" aria-label="Add {measure.label}" on.click={@chosen.push(measure)}>
          <Icon name={icons.plus}/>
          {measure.label}
        </button>
      }
    </div>
  </fieldset>
}

test "a form that isn't touched gives back the same rules" (given: Rules) {
  expect Form(given).read() == given
}
