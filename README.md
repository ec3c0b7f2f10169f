# Intramural Cross Table

A round-robin score grid for an intramural office. It mirrors each result, untangles ties among any number of teams, and gives the reason for every place in the standings. It has no server, and keeps its leagues in the browser.

It's written in Stet, whose pages are experimental. This one has been tried only in Chromium.

    stet run --watch    # serves the page, and prints its address
    stet test           # needs Node 22.15 or later, and Chromium
    stet prove

## Using it

It opens with two sample leagues. **New league** starts your own, from a list of 2 to 24 teams. Names have to differ by more than case, extra spaces or invisible marks.

- **Type a result** where two teams meet, with the row's team first: `3-1`, or `FW` (won by forfeit), `FL` (lost by forfeit), `FF` (both forfeited) or `C` (canceled). Enter saves it, Escape drops it, Delete or Backspace erases the game, the arrows move, Tab visits every cell, and Ctrl+Z undoes.
- **Typing that isn't finished** is entered when you move elsewhere on the page. Going to another tab or window neither enters nor drops it, and that goes for a name in Teams too. If another tab removes one of the game's teams or deletes the league meanwhile, the typing goes with it. Printing leaves it too, and on paper both cells have the result that the standings count.
- **A click or a tap** in the middle of a score does what you aimed it at, since nothing moves until it's over. The score is entered first, so Undo takes it back. With Redo it's entered afterward, if its game can still take it. The five buttons under the grid replace it.
- **Choose a team** in the standings to see its tie come apart, with the smaller table for each pass. On a narrow screen the diagram is squeezed to fit beside the names, and the chosen team's splits are listed under it.
- **Pencil** lets you type or pick the games that are left, and shows who would reach the playoffs.
- **Undo** and **Redo** take one step for each press. If a step changes an official result while Pencil is showing, the page goes to Official and says so. That includes results that come or go with a withdrawal, a team or a league. Any other step stays in Pencil, even one that opens another league or changes the rules. A league that you choose from the menu opens in Official.
- **Withdraw** previews the standings with a team's games voided, or with the rest of them forfeited. The team can be reinstated. "Void them all" is offered all season, since a team can be thrown out for an ineligible player after its last game. The preview names who would gain and lose a playoff spot, even one that was "Clinched", and who would lose or regain eligibility.
- **Rules** has the points, what teams are ranked by, the playoff spots, who is eligible for them and the order of the tiebreakers, with the same preview. While Rules or Withdraw is open, messages come up at the top of the window, clear of its buttons.
- The **⋯** menu prints, and downloads the official standings or a backup of the open league, and any unreadable save that has been set aside. **New league** opens a backup. In the standings' file, a name such as 7-11 gets a `'`, so that a spreadsheet won't take it for a date.

## Crests

Each team in a league, withdrawn or not, has a crest of up to three characters that reads like no other team's. It gets the first of these that no other team has or is trying for:

1. Its first two initials, or the number under 100 that its name ends in: DS for Dorm Storm, and 12 for Team 12.
2. Those initials and one more character of its name, going through its words from the last: SCA for Sigma Chi A. A closing number of up to three digits is kept whole: LS1 for Law School 1, and 101 for Sigma Chi 101. If that gives a T and the closing number, they're swapped, as in 1T.
3. The lowest number that's free, with such teams taken in the order of their names.

So a crest depends only on the league's names, and can change when a team is added, renamed or removed. Case, invisible marks and a Greek or Cyrillic look-alike don't make two crests differ.

## How teams are ranked

Teams are ranked on total points or, if Rules says so, on points per game. A group that's level is split by the first tiebreaker that tells any of its teams apart. Each part then starts again from the top of the list, and its head-to-head figures count only its own games. A group that nothing splits shares a rank, as in 1, T2, T2, 4.

The brief left these open:

- A forfeit counts as 3–0 and costs a point, and Rules can change both. In a double forfeit, both teams lose that way. A canceled game counts for nobody.
- Head-to-head is skipped unless all the tied teams have met, which a forfeit counts as and a canceled game doesn't. Rules can turn that off. A team's reason says when it was skipped, and names two teams that haven't met. It says "at first" if a smaller group then used it. A tie that's settled before head-to-head comes up hasn't skipped it.
- A tie across the playoff line is shown as one, for the office to settle. The page flips no coin.
- A pencil mark can't be promoted. Typing the real result rubs it out.

With **points per game:**

- A team's points are divided by its GP, so forfeits count as games, and canceled or voided games don't. With no games, an average is 0.
- Every tiebreaker but Fewest forfeits is an average too, over the games that it counts. For head-to-head, those are the group's own.
- Averages are compared exactly, and shown to three decimals, with halves rounded away from zero. A gap is worked out before it's rounded.
- The standings and previews gain a PPG column, and the downloaded standings a "Points per game" one. A reason gives the team's own average for each split, and then those of the teams that it names. It gives a shared one once and, for more than three teams, the nearest. On a phone, the figures go under each name.

## Who reaches the playoffs

Rules can ask for up to 23 games, and allow from 0 to 23 forfeits. By default it needs none, and has no limit. A team is **ineligible** when it has more forfeits than allowed, or its GP plus its games left is less than the games needed. A double forfeit counts against both teams, and a voided one against neither. That always follows the current results.

- An ineligible team keeps its rank, its games count, and it takes part in tiebreakers. Its reason adds each cause, with the figures.
- Spots go down the standings to eligible teams only, and any left over stay empty. Only eligible teams count in a tie for a spot.
- The line is drawn just under the last rank that has a team in, or at the top if none has. With no row below it, there's no line. So an ineligible team can be above it, and a preview says only that such a team "would be ineligible".
- While games are left, each team's best and worst finish is taken on its own, in the figure that ranks the league, allowing for any game being forfeited or canceled. A team is *safe* if no ending can make it ineligible. One that's in has **clinched** when it's safe, and fewer eligible rivals than there are spots could reach its worst finish. An eligible one that's out is **eliminated** when at least as many safe rivals as there are spots are sure to beat its best.
- Those two labels leave tiebreakers out, so they can come late. They can be lost if a result is corrected, the rules change, or a team joins, leaves, withdraws or is reinstated. An eliminated team can also become ineligible.

## The first round

The first round is under the standings, and prints with them. It's worked out from the standings that are showing, so there's nothing to enter or save, and it isn't in previews or downloads.

- The playoffs have as many teams as there are spots, or all the eligible teams if there are fewer. Seeds run from 1 down the standings, passing over ineligible teams. A withdrawn team has none.
- The bracket is the smallest of 2, 4, 8, 16 or 32 that holds them. Each empty place gives a bye, to the best seeds first. Of the rest, the best seed meets the worst, the next best the next worst, and so on.
- Each bye and each game has a line, best seed first, as in "1 Ants: bye" and "2 Bees v 3 Cats". With fewer than two playoff teams, it says "No first round".
- The heading is "First round, as things stand" until no games are left, and then "First round". In Pencil it's "What-if first round".
- **Eligible teams that share a rank share its seeds,** since the page flips no coin. The ticket left this open. Such a seed names no team, as in "1 Ants v 4 (tied)", and a sentence below lists them by name, whatever their rows: "Cats, Dogs and Eels are tied for seeds 3 and 4. The office settles it." That goes for a tie above the playoff line as well as one across it. A team that's level only with ineligible teams has its seed to itself.

## Saving

Each change is saved at once, and outlasts a crash of the browser. The browser asks before a tab is closed or reloaded with anything unsaved, such as a score that hasn't been entered.

- **If a saved league can't be read,** the others open exactly as they were, and a warning says how many didn't. A tab that's already open shows the same, unless it has unsaved changes, and its Undo ends there. A league opens whole or not at all, and none is repaired. Damage that leaves a valid league, such as a changed score or a missing list of results, isn't noticed.
- **If no league can be read,** as when the text is cut off or isn't valid JSON, the warning says so, and the page shows an older copy if it has one, or else the samples.
- **Text that can't be read is kept.** Either warning downloads all of it, unchanged. The first change sets it aside, and then saves what's shown. If there's no room for the copy, nothing is replaced. The **⋯** menu offers each text that has been set aside, oldest first. They're in the browser's local storage, under keys that end in `leagues.unread`, `leagues.unread.2` and so on, and the page never removes them.
- **If storage is full,** a warning stays up until a save works, and offers a backup of each league with unsaved changes. The tab keeps those for the next save that works, but a reload loses them. If another tab saves meanwhile, its work is kept, and this tab can't save until it's reloaded. Undoing its changes works too, unless one added a team or a league. The two tabs' work isn't merged, and the backups open beside the other's leagues.
- **If two tabs have Rules open,** each takes the other's saved changes to the rules that it hasn't changed itself. The list of tiebreakers counts as one rule.
- **If another tab deletes the open league,** its Teams, Rules or Withdraw dialog closes, with a message, and so does a question about removing a team. New league stays open. So does the question about deleting that league, where a yes deletes nothing more.
- **Saves and backups from earlier builds** open ranked by total points, with everyone eligible.
- **Leagues under the plain key `leagues`,** where earlier builds kept them, are carried over at the first change. That copy is left as it was, and what an earlier build saves there afterward isn't read.

## The rules that it keeps

The middle column says how much of each rule is proved. The proofs cover the answers that the code in site/src/core gives, and not how the page shows, prints or saves them. Ranking a team is also proved always to give an answer.

A *change* below is one edit to a league, such as entering a score. What Undo and Redo put back is only tested, and so is what the cells show, on the screen and on paper, while a score is being typed.

| Rule | What's proved | Where |
|-|-|-|
| A game's two cells agree. | Each cell holds the mirror of the other's result, in ink, in pencil and after a withdrawal. The standings count just what the cells hold, apart from voided games. | sheet, squares |
| A game counts once. | Entering an unplayed game, even in both of its cells, adds it once to each figure of its two teams, and to nobody else's. | season |
| Penciled scores stay out of the official standings. | Penciling leaves the official season as it was. No change to a league makes a result official except entering it as one. A pencil mark only ever fills an unplayed game. | league, squares |
| Tiebreakers are taken in order. | A group is split by points, or points per game, and failing that by the first tiebreaker that separates it. Each tiebreaker adds up the figure that it names, with scores and forfeits worth what the rules say. By points per game, all but Fewest forfeits are exact averages. Head-to-head counts only the group's own games, and is skipped just when the rules say. | ranking, tiebreakers, rules, average |
| Teams that are still level are tied. | Two teams share a rank exactly when they end in the same group, and neither points nor any tiebreaker that applies splits that group. A rank is one more than the number of teams above, and has a "T" exactly when it's shared. | fairness, numbering, lines |
| Names and row order decide nothing. | Reordering changes only the order of the rows. That changes no rank, "T" or playoff label, and neither moves nor relabels the playoff line. None of those depends on a name. | league, fairness, lines |
| Nobody is left out or robbed. | Every team that hasn't withdrawn is ranked once. More points always rank higher or, by points per game, a higher average does. Canceling games that are left changes no rank. An official result is lost only by a change that types over it, erases it or removes one of its teams. A voided result is kept, but doesn't count. | ranking, fairness, league, season |
| A playoff label can be relied on. | However the games that are left end, "Clinched" and "Ineligible" stay so, and "Eliminated" stays so unless the team becomes ineligible. A withdrawal, a corrected result, or a change of teams or rules can still take a label away. A team is in exactly when it's eligible, and there are spots for all eligible teams of its rank or better. The playoff line is just under the last rank that has a team in. | promises, lines |
| An ineligible team gets no spot, and keeps its rank. | A team is labeled "Ineligible" exactly when it has too many forfeits or can't have enough games, and is then neither in nor tied for a spot. Changing those two limits changes no rank or tie. | promises, fairness |
| An ineligible or withdrawn team is never in the first round. | Such a team has no seed. Any other team holds or shares one exactly when it's in, or tied for a spot. | seeding |
| The first round agrees with the standings. | There's a seed for each spot, or for each eligible team if there are fewer. Seeds go down the standings to eligible teams, and those that share a rank share its seeds. Reordering the rows changes no seed's teams. | seeding |
| Seeds are paired from the outside in. | With two or more seeds, each has just one game or bye. The bracket is the smallest that holds them, its byes go to the best seeds, and the rest meet best against worst. With fewer, there are no pairings. | bracket |
| A place's working is true. | The splits behind a place begin with every team that's playing, and each starts again with just those still level. A team that a split puts ahead does rank higher. | ranking, rounds |
| A change does only its own job. | Entering a result leaves the teams, rules and withdrawals alone. Withdrawing or reinstating changes only that team's withdrawal, and saving rules only the rules. A pencil mark changes only with an entry for its own game, with "Erase all pencil", or if one of its teams is removed, and a name only if it's renamed. Changing, adding or deleting a league leaves the other leagues as they were. | league, cabinet |
| A new team starts afresh. | Nothing is entered or penciled for it, it isn't withdrawn, and it's never taken for a team that was removed. It does get a forfeit win over each team that has already withdrawn with "Forfeit the rest". | league, season |
| Damage to one league costs no other. | Every league that's read from a damaged save is kept unchanged, and no other is added. Reading them is only tested, and needs the save to still be valid JSON, so one missing quotation mark can hide every league. | salvage |
| Crests tell teams apart. | Every team has a crest, and no two in a league have the same reading. Which characters read alike, a crest's length and the rule that picks it are only tested. | crests |
| Undo notices an official result. | The check that Undo and Redo make finds any official result that differs, in any league, and nothing else. Looking up each result, as entered and as counted, is only tested. So is leaving Pencil just then, and never without a message. | cabinet |
| A preview shows what confirming gives. | Each team that's ranked both before and after has the row that it would have in the standings, in the new order. | preview, cabinet |

It's also proved, on Stet's experimental model of a page, that no handler calls for a league to be deleted or a team removed without a yes in a dialog (app.stet). That the dialog was about that league or team is only tested, and Undo and Redo don't ask.

The rest is only tested:

- The words and figures in reasons, smaller tables, the tie diagram's labels and a preview's playoff news, including the rounding of averages and a skipped head-to-head. They're checked against the ranking on generated seasons of up to seven teams, as the ranking is against a second, plainer one. An ineligible team's causes are checked on examples.
- That "Clinched" and "Eliminated" come as soon as the best and worst finishes settle them, which is checked against every ending of two games left.
- That the first round is worked out from the standings that are showing, and puts the right name beside each seed. Its heading and its sentences about ties are only tested too.
- The figures in the standings' columns and in the CSV, the playoff line's words, that rows go where they're dragged, and reading what's typed.
- All that the page draws and does, including which side a typed score goes to, that a dialog confirms the change that it previewed, saving and its failures, setting aside and downloading a damaged save, Undo and Redo, backups, two tabs at once, that a dialog closes with its league, and the fit on a phone.
- That looking away from the page never changes a result, that a press in the middle of a score isn't lost, that printed scores are whole, and that a long name wraps in sentences and messages.

These are checked at run time, and whenever a save or a backup is read: a league has at most 24 teams and lists none twice, and its scores, points and limits are in range.

A real crash, a real change of tab and a real PDF have only been tried by hand, since the tests imitate them. Dark mode and the rest of printing have only been looked at.

## Limits

- On paper, a wide grid or the table of a tie among a dozen teams can rely on the browser to shrink the page, and a tie among 24 can lose its last columns.
- If two tabs save within a few milliseconds of each other, one change can be lost.
- **In high contrast,** the team that's being explained has no visible name in the standings, and can hardly be read in the tie diagram.
- **After a right-to-left name,** such as an Arabic or Hebrew one, the sentence under the grid can show the score backward. The cells and the saved result are right.
- **Accented names aren't in alphabetical order** in the sentence about teams tied for a seed. Águilas comes after Zebras.
- **A crest can read as a tied rank.** Team1 and The 1st Years can each get T1.
- **Names that differ by whether they have a space are different teams,** so "Net Gains" and "NetGains" can be in one league.

REVIEWS.md has the reviews as they were written. Of their bugs, just those five in bold are still open, and their questions are settled.

## The code

site/src/core has the rules, with no vars or views. site/src/office.stet has the state, site/src/recovery.stet finds saved text that can't be read, and site/src/views draws it.

The standings, previews and tiebreak tables are extra/data_table. The page also uses extra/sortable, extra/undo, icons, uploads, and the dialog, menus, shortcuts, tabs, toasts and tooltips widgets. The cross table leaves out extra/data_table/grid, which edits a record's fixed fields, since here the columns are teams and one entry fills two cells. It does move its cursor with that package's `cells`. The first round is a plain list and not a data table, since each of its lines is read as a phrase.
