# Intramural Cross Table

This page is for an intramural office that runs round-robin leagues. You type each score where two teams meet in a grid, and the page works out the standings, untangles ties among any number of teams, and gives the reason for every place. You can also pencil in future results to see who would reach the playoffs, or preview a team's withdrawal. It has no server, and keeps your leagues in the browser.

## Running it

You need Stet, the language that it's written in, and Node 22.15 or later. Run this in the project's folder, and open the address that it prints:

    stet run --watch

Stet's pages are experimental, and this one has been tried only in Chromium.

## A first league

The page opens with two sample leagues to explore. These steps start one of your own.

1. Click **New league**, and name it `Hoops`. Type `Ants`, `Bees` and `Cats` as its teams, one on each line, and click **Create league**.
2. Click where the Ants' row meets the Bees' column, type `52-48`, and press Enter. The row's score comes first, so the Ants won. The Bees' row fills itself in with 48–52.
3. In the same way, enter `61-55` for the Bees against the Cats, and `47-44` for the Cats against the Ants.

Each team has now won once, so all three are tied on 3 points. The standings put them in order, and say why:

| # | Team | Diff | Pts | Reason |
|-|-|-|-|-|
| 1 | Bees | +2 | 3 | One of 3 teams on 3 points. Ahead of Ants and Cats on head-to-head difference. |
| 2 | Ants | +1 | 3 | One of 3 teams on 3 points. Behind Bees but ahead of Cats on head-to-head difference. |
| 3 | Cats | −3 | 3 | One of 3 teams on 3 points. Behind Ants and Bees on head-to-head difference. |

Click **Ants** in the standings to see the working. A diagram shows the tie coming apart, and a smaller table has the games among the tied teams. The first tiebreaker, head-to-head points, left them level on 3, and the second separated them.

## What's proved, and what's only tested

The ranking and the playoffs are proved, which means that these hold for every league:

- A game's two cells agree, and the game counts once.
- Penciled scores stay out of the official standings.
- Tiebreakers are taken in order. Teams that are still level after them are tied, whatever their names or rows.
- However the games that are left end, a team that has clinched stays in, and one that's eliminated stays out.
- An ineligible team gets no spot.
- The first round's seeds agree with the standings, and a preview has the rows that confirming would give.
- An edit, such as entering a score, changes only what it's about.

The proofs cover the answers that the rules give, and not how the page shows, prints or saves them. So reading what you type, the words and figures in reasons and tables, saving, backups, Undo and the use of two tabs are only tested. [What's checked, in full](#whats-checked-in-full) gives the exact reach of each proof.

## The rules

### Leagues and teams

A new league has 2 to 24 teams. A team's or a league's name can have up to 40 characters, and has to differ from the others by more than case, extra spaces or invisible marks.

- **Teams** adds, renames, reorders and removes teams.
- **Rules** has the points, what teams are ranked by, the playoff spots, who is eligible for them and the order of the tiebreakers. A win, a tie, a loss and a forfeit can each be worth from −99 to 99 points.
- **Withdraw** voids a team's games, or forfeits the rest of them, and the team can be reinstated. "Void them all" is offered all season, since a team can be thrown out for an ineligible player after its last game. With "Forfeit the rest", a team that joins later gets a forfeit win too, and two teams that withdraw that way both forfeit their unplayed game.
- **Rules and Withdraw preview the standings.** The preview names who would gain or lose a playoff spot, even one that was "Clinched", and who would lose or regain eligibility. While either is open, messages come up at the top of the window, clear of its buttons.
- The **⋯** menu prints or deletes the open league, and downloads its official standings or a backup. **New league** opens a backup, beside the other leagues. In the standings' file, a name such as 7-11 gets a `'`, so that a spreadsheet won't take it for a date.

### Typing results

A result is two scores from 0 to 999, such as `3-1`, or else `FW` (won by forfeit), `FL` (lost by forfeit), `FF` (both forfeited) or `C` (canceled). Enter saves it, and Escape drops it. Delete or Backspace erases the game, the arrows move, and Tab visits every cell.

- **Moving elsewhere on the page** enters what you've typed, or drops it with a warning if it isn't a result.
- **A click or a tap** does what you aimed it at, since nothing moves until it's over. The score is entered first, so Undo takes it back. With Redo it's entered afterward, if its game can still take it. The five buttons under the grid replace it.
- **Going to another tab or window** keeps the typing, and that goes for a name in Teams too. A score's typing is dropped if another tab removes one of its teams, or deletes the league.
- **Printing** keeps it too, and on paper both cells have the result that the standings count.

### Pencil and Undo

**Pencil** lets you type or pick the games that are left, and shows who would reach the playoffs. A pencil mark can't be made official, and typing the real result rubs it out. A league that you choose from the menu opens in Official.

**Undo** (Ctrl+Z) and **Redo** take one step for each press, and Undo goes back up to 200 steps. If a step changes an official result while Pencil is showing, the page goes to Official and says so. That includes results that come or go with a withdrawal, a team or a league. Any other step stays in Pencil, even one that opens another league or changes the rules.

### How teams are ranked

Teams are ranked on total points or, if Rules says so, on points per game. A group that's level is split by the first tiebreaker that tells any of its teams apart. Each part then starts again from the top of the list, and its head-to-head figures count only its own games. A group that nothing splits shares a rank, as in 1, T2, T2, 4. The page flips no coin, so a tie for a playoff spot or a seed is shown as one, for the office to settle.

- A forfeit counts as 3–0 and costs a point, and Rules can change both. In a double forfeit, both teams lose that way. A canceled or voided game counts for nobody. A team's games played (GP) include its forfeits, won or lost.
- Head-to-head is skipped unless all the tied teams have met, which a forfeit counts as and a canceled game doesn't. Rules can turn that off. A team's reason says when it was skipped, and names two teams that haven't met. It says "at first" if a smaller group then used it. A tie that's settled before head-to-head comes up hasn't skipped it.
- A team's working has a smaller table for each pass down the tiebreakers. On a narrow screen its diagram is squeezed to fit beside the names, and the team's splits are listed under it.

With **points per game:**

- A team's points are divided by its GP. Every tiebreaker but Fewest forfeits is an average too, over the games that it counts. With no games, an average is 0.
- Averages are compared exactly, and shown to three decimals, with halves rounded away from zero. A gap is worked out before it's rounded.
- The standings and previews gain a PPG column, and the downloaded standings a "Points per game" one. On a phone, the figures go under each name.
- A reason gives the team's own average for each split, and then those of the teams that it names. It gives a shared one once and, for more than three teams, the nearest.

### Who reaches the playoffs

Rules can ask for up to 23 games, and allow from 0 to 23 forfeits. By default it needs none, and has no limit. A team is **ineligible** while it has more forfeits than allowed, or its GP plus its games left is less than the games needed.

- An ineligible team keeps its rank, its games count, and it takes part in tiebreakers. Its reason adds each cause, with the figures.
- Spots go down the standings to eligible teams only, and any left over stay empty. Only eligible teams count in a tie for a spot or a seed.
- The line is drawn just under the last rank that has a team in, or at the top if none has. With no row below it, there's no line. So an ineligible team can be above it, and a preview says only that such a team "would be ineligible".
- While games are left, each team's best and worst finish is taken on its own, in the figure that ranks the league, allowing for any game being forfeited or canceled. A team is *safe* if no ending can make it ineligible. One that's in has **clinched** when it's safe, and fewer eligible rivals than there are spots could reach its worst finish. An eligible one that's out is **eliminated** when at least as many safe rivals as there are spots are sure to beat its best.
- Those two labels leave tiebreakers out, so they can come late. They can be lost if a result is corrected, the rules change, or a team joins, leaves, withdraws or is reinstated. An eliminated team can also become ineligible.

### The first round

The first round is under the standings, and prints with them. It's worked out from the standings that are showing, so there's nothing to enter or save, and it isn't in previews or downloads.

- Each spot that's filled has a seed, from 1 down the standings. A withdrawn team has none.
- The bracket is the smallest of 2, 4, 8, 16 or 32 that holds the seeds. Each empty place gives a bye, to the best seeds first. Of the rest, the best seed meets the worst, the next best the next worst, and so on.
- Each bye and each game has a line, best seed first, as in "1 Ants: bye" and "2 Bees v 3 Cats". With fewer than two seeds, it says "No first round".
- The heading is "First round, as things stand" until no games are left, and then "First round". In Pencil it's "What-if first round".
- Teams that share a rank share its seeds, above the playoff line as well as across it. Such a seed names no team, as in "1 Ants v 4 (tied)", and a sentence below lists them by name, whatever their rows: "Cats, Dogs and Eels are tied for seeds 3 and 4. The office settles it."

### Crests

Each team in a league, withdrawn or not, has a crest of up to three characters that reads like no other team's. Case, invisible marks and a Greek or Cyrillic look-alike don't make two crests differ. The teams all try their first choices, then those without a crest try their second, and so on. A team gets a crest if no other is trying for it, or has tried already. Its choices are:

1. The first characters of its first two words, even if they're marks: DS for Dorm Storm, #F for #1 Fans, and CO for Class of 2027. But if its name ends in a space and a number of one or two digits, it's that number: 07 for Team 07.
2. Crests made from just the letters and digits of its words.
   - If its last word is a number of up to three digits, the first of these is that whole number, after as many of the other words' initials as fit: LS1 for Law School 1, and 101 for Room 101. A lone T goes after the number, as in 1T.
   - The rest leave that number out. Each is the first two initials and one more character, taken from the last word from left to right, and then from each word before it: SCA for Sigma Chi A, and 1FA for #1 Fans.

A team that runs out of choices gets the lowest number that nobody has tried, with such teams taken in the order of their names. So a crest depends only on the league's names, and can change when a team is added, renamed or removed. Room 101 is R1 until Room 102 joins, and then they're 101 and 102.

### Saving

Each change is saved at once, and outlasts a crash of the browser. The browser asks before a tab is closed or reloaded with anything unsaved, such as a score that hasn't been entered.

- **If a saved league can't be read,** the others open exactly as they were, and a warning says how many didn't. A tab that's already open shows the same, unless it has unsaved changes, and its Undo ends there. A league opens whole or not at all, and none is repaired.
- **If no league can be read,** as when the text is cut off or isn't valid JSON, the warning says so, and the page shows an older copy if it has one, or else the samples.
- **Text that can't be read is kept.** Either warning downloads all of it, unchanged. The first change sets it aside, and then saves what's shown. If there's no room for the copy, nothing is replaced. The **⋯** menu offers each text that has been set aside, oldest first. They're in the browser's local storage, under keys that end in `leagues.unread`, `leagues.unread.2` and so on, and the page never removes them.
- **If storage is full,** a warning stays up until a save works, and offers a backup of each league with unsaved changes. The tab keeps those for the next save that works, but a reload loses them. If another tab saves meanwhile, its work is kept, and this tab can't save until it's reloaded. Undoing its changes works too, unless one added a team or a league. The two tabs' work isn't merged.
- **If two tabs have Rules open,** each takes the other's saved changes to the rules that it hasn't changed itself. The list of tiebreakers counts as one rule.
- **If another tab deletes the open league,** its Teams, Rules or Withdraw dialog closes, with a message, and so does a question about removing a team. New league stays open. So does the question about deleting that league, where a yes deletes nothing more.
- **Saves and backups from earlier builds** open ranked by total points, with everyone eligible. Leagues under the plain key `leagues`, where those builds kept them, are carried over at the first change. That copy is left as it was, and what an earlier build saves there afterward isn't read.

## Limits

- On paper, a wide grid or the table of a tie among a dozen teams can rely on the browser to shrink the page, and a tie among 24 can lose its last columns.
- If two tabs save within a few milliseconds of each other, one change can be lost.
- One missing quotation mark in a save can hide every league, since the text has to be valid JSON. Damage that leaves a valid league, such as a changed score or a missing list of results, isn't noticed.
- **In high contrast,** the team that's being explained has no visible name in the standings, and can hardly be read in the tie diagram.
- **After a right-to-left name,** such as an Arabic or Hebrew one, the sentence under the grid can show the score backward. The cells and the saved result are right.
- **Accented names aren't in alphabetical order** in the sentence about teams tied for a seed. Águilas comes after Zebras.
- **A crest can read as a tied rank.** Team1 and The 1st Years can each get T1.
- **Names that differ by whether they have a space are different teams,** so "Net Gains" and "NetGains" can be in one league.

The five in bold are known bugs.

## What's checked, in full

The names in parentheses are the files in site/src/core that have the claims.

| Topic | Proved | Only tested |
|-|-|-|
| Results (sheet, squares, season) | A game's cells mirror each other in ink, in pencil and after a withdrawal. The standings count just what the cells hold, apart from voided games. A game adds once to each figure of its two teams, and to nobody else's. | Reading what's typed, which side it goes to, and what the cells show meanwhile. |
| Edits (league, cabinet) | A result becomes official only by being entered as one, and is lost only if it's typed over or erased, or one of its teams is removed. A pencil mark fills only an unplayed game. No edit reaches a team, name, mark, rule or league that it isn't about. A new team has nothing entered, and is never taken for a removed one. | That rows go where they're dragged. |
| Ranks (ranking, tiebreakers, rules, average, fairness, numbering) | Every team that hasn't withdrawn gets one rank, which is one more than the number of teams above. A higher total or exact average always ranks higher. Each tiebreaker measures what it names, and they're tried and skipped as the rules say. Teams share a rank exactly when they end in a group that nothing splits. Names, row order, the limits on eligibility and canceling games that are left change no rank. | The figures in the standings' columns and the CSV, and the rounding of averages. |
| Reasons (rounds) | The splits behind a place begin with every team that's playing, and each starts again with just those still level. A team that a split puts ahead does rank higher. | The words and figures in reasons, smaller tables and the diagram. |
| Labels (promises, labels) | Which teams have a "T", are in, are tied for a spot or are ineligible follows the rules above, and so does the playoff line's position. None depends on names or row order. Playing on takes no "Clinched" or "Ineligible" away, and changes "Eliminated" only to "Ineligible". | That "Clinched" and "Eliminated" come as soon as the rules say, and the line's words. |
| The first round (seeding, bracket) | The seeds, byes and pairings follow the rules above, whatever the rows' order. A team holds or shares a seed exactly when it's in, or tied for a spot. | That it uses the standings that are showing, and its names, heading and sentences. |
| Previews (preview, cabinet) | Each team that's ranked both before and after has the row that confirming would give it, in the new order. | The playoff news, and that a dialog confirms the change that it previewed. |
| Crests (crests) | Every team has a crest, and no two in a league read alike. | Which characters read alike, a crest's length and the rule that picks it. |
| Undo (cabinet) | Its check finds any official result that differs, in any league, and nothing else. | Looking up each result for that check, leaving Pencil, and what Undo and Redo put back. |
| Damaged saves (salvage) | Every league that's read from one is kept unchanged, and no other is added. | Reading them, and setting the text aside. |

It's also proved, on Stet's experimental model of a page, that no button deletes a league or removes a team without a yes in a dialog (site/src/app.stet). That the dialog was about that league or team is only tested, and Undo and Redo don't ask.

A league has at most 24 teams and lists none twice, and its scores, points and limits are in range. Those are checked at run time, and whenever a save or a backup is read.

All else that the page draws and does is only tested, including the example above. Reasons are checked against the ranking on generated seasons of up to seven teams, as the ranking is against a second, plainer one. A real crash, a real change of tab and a real PDF have only been tried by hand, since the tests imitate them. Dark mode, and the look of a printed sheet, have only been checked by eye.

## The code

    stet test     # needs Chromium
    stet prove

- **site/src/core** has the rules, with no vars or views. Its public lemmas are promises, and the others are steps toward them. counting.stet has the facts about lists that several proofs use.
- **site/src/state** has the page's state. saves.stet keeps the leagues, recovery.stet finds saved text that can't be read, history.stet has Undo, and office.stet has what's showing. A table in typing.stet says when a half-typed score is entered, kept or dropped. A button that changes any of this calls `commands.run`, which deals with the typing for it.
- **site/src/views** draws it. The page tests share their steps in views/steps.tests.

The standings, previews and tiebreak tables are extra/data_table. The page also uses extra/sortable, extra/undo, icons, uploads, and the dialog, menus, shortcuts, tabs, toasts and tooltips widgets. The cross table leaves out extra/data_table/grid, which edits a record's fixed fields, since here the columns are teams and one entry fills two cells. It does move its cursor with that package's `cells`. The first round is a plain list and not a data table, since each of its lines is read as a phrase.
