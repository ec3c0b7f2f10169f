# Reviews

## 2027-01-08, at e20b673

No rank, playoff spot or seed was found wrong. The five bugs are all in how things are shown or printed.

### What was tried

All of it was on the running page, in headless Chromium.

- 400 generated seasons of 0 to 24 teams, in Official and in Pencil, against a separate model. They mixed forfeits, cancellations, both withdrawals, both rankings, both limits, and the orders of rows and tiebreakers. Ranks, GP, points, who's in, tied, out or ineligible, and the first round all agreed.
- Odd scores and names, the CSV, reopening a backup, removing every team, deleting a league, Undo and Redo, double clicks, touch and a phone's screen.
- Two tabs, full storage, damaged saves, and killing the browser, which lost nothing.
- Printing leagues of 3 to 24 teams to PDF. With 24 teams tied and all eight tiebreakers, a step took about a second.

### Bugs, worst first

1. **A game's two cells can disagree on paper.**
   - Input: a league has Ants 52-48 Bees, Bees 61-55 Cats and Cats 47-44 Ants. Type `9-9` in Ants against Bees, don't press Enter, and print from the browser. This was seen with Chromium's print to PDF. Ctrl+P in a window couldn't be tried.
   - Right: both cells print the same game, and the standings count it. SPEC.md says that mirrored cells always agree.
   - Seen: Ants against Bees is blank, and Bees against Ants is 9–9. The standings and the first round on that sheet still count 52–48, which the grid shows in neither cell.
2. **The sentence under the grid shows the score backward after an Arabic or Hebrew name.**
   - Input: enter `3-1` for Ants against `الصقور`.
   - Right: "Ants beat", the name, and then "3–1", as in the cell. Staff check which way round a score went by this sentence.
   - Seen: from left to right, "Ants beat 1–3 ," and then the name. The saved score is right, and so is the element's text, so it takes a picture to see this.
3. **Two-digit scores break out of their cells in a printed tiebreak table.**
   - Input: print the league of bug 1, with nothing being typed, on Letter paper.
   - Right: each score is on one line in its cell, as on the screen. This table has only three teams, so it isn't README.md's limit on wide ones.
   - Seen: in "3 teams are level on points", all six scores break after the dash, as "52–" over "48". The second number hangs out of its cell, and is partly cut off where there's a cell below.
4. **Teams that are tied for a seed aren't in alphabetical order if a name begins with an accented letter.**
   - Input: a new league of Zebras, Élans, Ants and Águilas.
   - Right: "Águilas, Ants, Élans and Zebras are tied for seeds 1 to 4", since README.md says that they're in alphabetical order.
   - Seen: "Ants, Zebras, Águilas and Élans are tied for seeds 1 to 4".
5. **A long name with no spaces can widen the page on a phone.**
   - Input: on a screen 360 pixels wide, name a team with 40 Ws, and choose one of its played games in the grid.
   - Right: the name wraps in the sentence under the grid, as it does elsewhere.
   - Seen: the page becomes 568 pixels wide.

### For the owner to decide

Each of these was seen, and may be deliberate.

- **Should the office be able to enter how it settled a tie?** It can't, so a finished season's first round never names the teams that share a seed, even when they're all safely in.
- **Should a late joiner get a free win?** Withdraw Cats with "Forfeit the rest", and then add Dogs. Dogs start with a forfeit win over Cats and 3 points, though the two were never in the league together.
- **Should Undo say so whenever it leaves Pencil?** Pencil a soccer game, open the volleyball sample, choose Pencil and press Undo. The page goes to soccer in Official, with no message, and the next score that's typed is official.
- **Should one stray character in a save hide every league?** With a quotation mark missing from one league's text, an intact league is hidden too, and the samples show. The text can be downloaded, but "Open a backup" refuses it.
- **Should a league that has lost its results get a warning?** With its list of results missing from the save, it opens as unplayed. The next score replaces that save, and nothing is set aside.

These are limits that the owner has already accepted. They still hold:

- When two tabs pressed Enter at the same instant, one score was lost in each of 15 tries, with no message.
- A tab that found storage full can't save once another tab has. It warns, and a reload loses its scores.
- A printed tie among 24 teams loses its last four opponents' columns, and the figure that decides it.
- "Clinched" was lost in a finished season when another team's games were voided. The preview said so.

## 2027-01-08, second review, at 9f43a39

No figure, reason or preview was found wrong. There are four more bugs, none of which changes a place. The code is as it was for the review above, so its five are still open.

### What was tried

All of it was on the built page, in headless Chromium. Touch and high contrast were emulated.

- About 4,900 random steps in 40 leagues of 3 to 9 teams, without reloading: scores, pencil, withdrawals, rules, adding and removing teams, Undo and Redo. The grid, the standings, the reasons, the smaller tables and 477 previews agreed with a separate model. No "Clinched" or "Eliminated" was lost in random endings of the season, and a newly opened tab showed the same as the one in use.
- Clicking or tapping elsewhere in the middle of a score, Escape and Ctrl+Z in dialogs, and whether a double click reaches the grid through a closing dialog, which it didn't.
- Coming back by the Back button or to a frozen tab after another had saved, blocked storage, and 120 leagues of 16 teams, where a score took about a quarter of a second.
- Backups that are empty, huge or deeply nested or begin with a byte order mark, and names that look like formulas in the CSV.
- High contrast, a phone on its side, the arrows in a grid of 20 long names, and printing Pencil in dark mode and a preview.

### Bugs, worst first

1. **A tap or a click can do nothing while a cell has typing in it.**
   - Input: on a phone, in the soccer sample, type `F` in Bio Hazards against Chem Kickers, and press Enter. The page asks "Who forfeited?". Tap "Forfeit win".
   - Right: the game becomes FW, as it does when nothing was typed first.
   - Seen: the game stays 2–2, and a message says that "F" wasn't saved. It takes a second tap. That was so at 360, 375, 390 and 412 pixels wide, and for all five buttons at 390.
   - Also, with a mouse at 1280 by 800: type `2-0` in Net Profits against Chem Kickers, and click Net Profits in the standings without pressing Enter. The score is saved, but the panel below says "Why Office Hours is 2nd", and doesn't explain Net Profits.
2. **In high contrast, one team in the standings has no name.**
   - Input: open the page for the first time with forced colors on, as in a Windows contrast theme, light or dark.
   - Right: row 4 reads "Bio Hazards", as it does in ordinary colors.
   - Seen: it has a crest and then a blank. This is the team that's being explained, and the page picks one by itself. Its name and rank in the tie diagram can hardly be read either. It takes a picture to see this.
3. **A crest can read as a tied rank.**
   - Input: a new league of Team1, Team2 and Team3, or of The 1st Years, Tigers 2B and Ants.
   - Right: no crest is a T and a number. README.md says "T1 would read as a rank, so it's written 1T".
   - Seen: the first league's crests are T1, T2 and T3, and The 1st Years and Tigers 2B get T1 and T2. They're next to the ranks, so a row of the standings begins "T1 T3 Team3".
4. **Two names that differ only by a space are both accepted.**
   - Input: a new league with both `Net Gains` and `NetGains`.
   - Right: it's refused, since README.md says that names have to differ by more than spacing. If that only means extra spaces, it's README.md that's wrong.
   - Seen: they become two teams, with a game against each other.

### For the owner to decide

Each of these was seen, and may be deliberate.

- **Should going to another tab enter a half-typed score?** Type `52-4` of 52–48, and look at another tab. 52–4 becomes official. Typing the `8` on coming back is refused as a new score, and 52–4 stays until it's typed over.
- **Should Undo in Pencil say when it changes the official rules?** Save 2 points for a win, pencil a game, and press Undo twice. Goal Diggers' official points go from 11 back to 16, while the page stays in Pencil with no message. README.md promises one only for results.
- **Should Escape ask before it drops a list of teams?** It closes New league at once, and the list is gone. Closing the tab at that point does ask.
- **Should the printed standings name their league?** The soccer sample printed in Pencil takes three Letter sheets, and only the grid's has the name.
- **Should a date in words be protected in the CSV too?** A team called `Jan 5` gets no `'`, though `007` and `TRUE` do. There was no spreadsheet here to open it in.
