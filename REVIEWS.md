# Reviews

## January 9, 2027, at dfef524

**No bug was found.** Seven things below could hurt a user, and are for the owner to decide.

### What was tried

All of it was on the released page, in Chromium.

- 450 random sheets, opened by link, and 450 random rounds, saved from a second tab, each under random
  clauses. They were compared with a separate model of the agreement that counts a day at a time. Every
  count, rank, chain, pay, sum's total, turn, "Across the depot" and list of who ends differently
  agreed. They had ties, breaks at the edge of each allowance, the first and last hire dates, and the
  layoff anywhere in a ranking.
- Dates typed a key at a time, half entered or out of range, and two far-apart time zones.
- Ranking by mouse and by keys, double clicks, each Undo after a later change, and a break that another
  tab removed while it was being corrected.
- Links that were cut short, doubled, percent-encoded or had overlapping breaks, and one with 300 breaks.
- Full storage, a saved round cut short, and a restart of the browser.
- A round printed in dark mode, and a sheet printed just after removing private leave.
- Eight screens at 320 to 900 pixels wide. They fit from 360. At 320 the row of steps sticks out by
  19 pixels, so the page scrolls sideways.

### For the owner to decide

These were all seen, and the worst comes first. None goes against SPEC.md or README.md. Each starts
from the answers on file and an empty round.

1. **A closed post can end up below a layoff that she left last.** Dana moves Tire fitter, days to
   number 1, and unticks Evenings. She drags the layoff up one row and back down, so her list is as
   before, with nothing marked. She ticks Evenings again. Her sheet now marks Parts clerk, evenings
   "Would rather be laid off", though she never saw it below the layoff. With that sheet in the round,
   her post cut and "Fill vacancies first" on, it's "Dana chooses the layoff." README.md allows this,
   since a closed post keeps its place. Should putting the layoff last put it below closed posts too?
2. **A forged sheet can lay off a colleague, with no warning.** Make a link in Priya's name with her
   answers on file and the layoff above every post. Add it, and cut Dana's post. Turn 2 is "Priya
   chooses the layoff." Her entry in Round has no warning or switch, and doesn't show her ranking. It's
   settled that a ranking needs no acceptance, so the only guard is the advice to confirm each sheet.
   Should a layoff by choice ask for that confirmation?
3. **Unticking a qualification gets round "Fill vacancies first", with no warning.** Cut Dana's post
   under that clause, and she fills Parts clerk, evenings at $25.60. She unticks Inventory training,
   which the file has, and her sheet is added. Now she bumps Cal at $27.90, and nothing in Round says
   that her qualifications differ from the file's. Should a dropped one be pointed out?
4. **Someone who put the layoff first can still bump.** Dana moves the layoff to number 1, her sheet is
   added and her post is cut. She chooses the layoff. With "Count more personal leave" on, she takes
   Welder, evenings, which she never ranked, and Ravi is laid off. That's article 6, but her turn
   doesn't say that the post was unranked. Should it?
5. **An older link replaces a newer sheet, with no Undo.** Cal's sheet with his resignation changed to
   a layoff is added and accepted, which gives him 6,190 days. Add a link that he made before the
   change, and he has 3,577. The page says beforehand that the answers differ, but can't say which are
   newer, and the replaced sheet is gone unless its link was kept. Should links be dated?
6. **Undo after "Order by pay again" discards a newer ranking.** Dana ranks, presses "Order by pay
   again", drags the layoff to number 1, and presses the Undo that's still showing. Her first ranking
   comes back, and the newer one is lost. The round's Undo keeps later work. Should this one?
7. **Anyone can read the private leave on file.** Choose Omar, and Service shows his military leave and
   its dates. That's settled for the made-up roster, and would have to change for a real one.
