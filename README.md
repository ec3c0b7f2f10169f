# Intramural Cross Table

A round-robin score grid for an intramural office. It mirrors each result, untangles ties among any number of teams, and gives the reason for every place in the standings. It has no server, and keeps its leagues in the browser.

It's written in Stet, whose pages are experimental. This one has been tried only in Chromium.

    stet run --watch    # serves the page, and prints its address
    stet test           # needs Node 22.15 or later, and Chromium
    stet prove

## Using it

It opens with two sample leagues. **New league** starts your own, from a list of 2 to 24 teams.

- **Type a result** where two teams meet, with the row's team first: `3-1`, or `FW` (won by forfeit), `FL` (lost by forfeit), `FF` (both forfeited) or `C` (canceled). Enter saves it, Escape drops it, Delete erases the game, the arrows move, and Ctrl+Z undoes.
- **Choose a team** in the standings to see its tie come apart, with the smaller table for each pass.
- **Pencil** lets you type or pick the games that are left, and shows who would reach the playoffs.
- **Withdraw** previews the standings with a team's games voided, or with the rest of them forfeited. The team can be reinstated.
- **Rules** has the points, the playoff spots and the order of the tiebreakers, with the same preview.
- The **⋯** menu prints, and downloads the official standings or a backup. **New league** opens a backup.

## How teams are ranked

Teams are ranked on points. A group that's level is split by the first tiebreaker that tells any of its teams apart. Each part then starts again from the top of the list, and its head-to-head figures count only its own games. A group that nothing splits shares a rank, as in 1, T2, T2, 4.

The brief left these open:

- A forfeit counts as 3–0 and costs a point, and Rules can change both. In a double forfeit, both teams lose that way. A canceled game counts for nobody.
- Head-to-head is skipped unless all the tied teams have met, which a forfeit counts as and a canceled game doesn't. Rules can turn that off.
- A tie across the playoff line is shown as one, for the office to settle. The page flips no coin.
- While games are left, "Clinched" and "Eliminated" go by points alone, so they can come late. They assume that the teams and the rules stay as they are.
- A pencil mark can't be promoted. Typing the real result rubs it out.

## The rules that it keeps

These are proved of the code in site/src/core, for calls that return.

| Rule | What's proved | Where |
|-|-|-|
| A game's two cells agree. | Each cell holds the mirror of the other's result, in ink, in pencil and after a withdrawal. The standings count just what the cells hold, apart from voided games. | sheet, squares |
| A game counts once. | Entering an unplayed game, even in both of its cells, adds it once to each figure of its two teams, and to nobody else's. | season |
| Penciled scores stay out of the official standings. | Penciling leaves the official season as it was. No change to a league makes a result official except entering it as one. A pencil mark only ever fills an unplayed game. | league, squares |
| Teams that are still level are tied. | Two teams share a rank exactly when they end in the same group, and neither points nor any tiebreaker that applies splits that group. Reordering the rows changes no rank. Names can't matter, since the ranking isn't given them. | ranking, fairness |
| Nobody is left out or robbed. | Every team that hasn't withdrawn is ranked once, and more points always rank higher. No change to a league loses an official result, except typing over it, erasing it or removing one of its teams. | ranking, fairness, league |

The rest is only tested:

- That the tiebreakers are taken in order and measure what they say. That's checked on hand-worked ties, and against a second, plainer ranking on generated seasons.
- What each result is worth, the playoff labels, the wording of reasons, and reading what's typed.
- All that the page draws and does, including the "T" on a tied rank, which side a typed score goes to, saving, Undo, backups and two tabs at once.

Printing and dark mode have only been looked at. If two tabs save within a few milliseconds of each other, one change can be lost.

## The code

site/src/core has the rules, with no vars or views. site/src/office.stet has the state, and site/src/views draws it.

The standings, previews and tiebreak tables are extra/data_table. The page also uses extra/sortable, extra/undo, icons, uploads, and the dialog, menus, shortcuts, tabs, toasts and tooltips widgets. The cross table leaves out extra/data_table/grid, which edits a record's fixed fields, since here the columns are teams and one entry fills two cells. It does move its cursor with that package's `cells`.
