# Reviews

The owner has settled all 14 questions below, and README.md gives the rules as they are now. The page
was changed for 1, 3, 4, 8, 9 and 14, and README.md gained a limit for 10 and a warning for 12. The rest
stay as the page works.

## January 9, 2027, at dfef524

**No bug was found.** Seven things below could hurt a user, and are for the owner to decide.

### What was tried

All of it was on the released page, in Chromium.

- 450 random sheets, opened by link, and 450 random rounds, saved from a second tab, each under random
  clauses. They were compared with a separate model of the agreement that counts a day at a time. Every
  count, rank, chain, pay, sum's total, turn, "Across the depot" and list of who ends differently
  agreed. They had ties, breaks at the edge of each allowance, the first and last hire dates, and the
  layoff anywhere in a ranking.
- Dates typed a key at a time, half entered or out of range, and two far-apart time zones.
- Ranking by mouse and by keys, double clicks, each Undo after a later change, and a break that another
  tab removed while it was being corrected.
- Links that were cut short, doubled, percent-encoded or had overlapping breaks, and one with 300 breaks.
- Full storage, a saved round cut short, and a restart of the browser.
- A round printed in dark mode, and a sheet printed just after removing private leave.
- Eight screens at 320 to 900 pixels wide. They fit from 360. At 320 the row of steps sticks out by
  19 pixels, so the page scrolls sideways.

### For the owner to decide

These were all seen, and the worst comes first. None goes against SPEC.md or README.md. Each starts
from the answers on file and an empty round.

1. **A closed post can end up below a layoff that she left last.** Dana moves Tire fitter, days to
   number 1, and unticks Evenings. She drags the layoff up one row and back down, so her list is as
   before, with nothing marked. She ticks Evenings again. Her sheet now marks Parts clerk, evenings
   "Would rather be laid off", though she never saw it below the layoff. With that sheet in the round,
   her post cut and "Fill vacancies first" on, it's "Dana chooses the layoff." README.md allows this,
   since a closed post keeps its place. Should putting the layoff last put it below closed posts too?
2. **A forged sheet can lay off a colleague, with no warning.** Make a link in Priya's name with her
   answers on file and the layoff above every post. Add it, and cut Dana's post. Turn 2 is "Priya
   chooses the layoff." Her entry in Round has no warning or switch, and doesn't show her ranking. It's
   settled that a ranking needs no acceptance, so the only guard is the advice to confirm each sheet.
   Should a layoff by choice ask for that confirmation?
3. **Unticking a qualification gets round "Fill vacancies first", with no warning.** Cut Dana's post
   under that clause, and she fills Parts clerk, evenings at $25.60. She unticks Inventory training,
   which the file has, and her sheet is added. Now she bumps Cal at $27.90, and nothing in Round says
   that her qualifications differ from the file's. Should a dropped one be pointed out?
4. **Someone who put the layoff first can still bump.** Dana moves the layoff to number 1, her sheet is
   added and her post is cut. She chooses the layoff. With "Count more personal leave" on, she takes
   Welder, evenings, which she never ranked, and Ravi is laid off. That's article 6, but her turn
   doesn't say that the post was unranked. Should it?
5. **An older link replaces a newer sheet, with no Undo.** Cal's sheet with his resignation changed to
   a layoff is added and accepted, which gives him 6,190 days. Add a link that he made before the
   change, and he has 3,577. The page says beforehand that the answers differ, but can't say which are
   newer, and the replaced sheet is gone unless its link was kept. Should links be dated?
6. **Undo after "Order by pay again" discards a newer ranking.** Dana ranks, presses "Order by pay
   again", drags the layoff to number 1, and presses the Undo that's still showing. Her first ranking
   comes back, and the newer one is lost. The round's Undo keeps later work. Should this one?
7. **Anyone can read the private leave on file.** Choose Omar, and Service shows his military leave and
   its dates. That's settled for the made-up roster, and would have to change for a real one.

## January 9, 2027, at c581ba0

**No bug was found.** This review looked where the one above didn't, and adds seven questions.

### What was tried

All of it was on the released page, in Chromium.

- About 3,500 random steps in three long-lived tabs: editing breaks, limits and rankings, trying
  clauses, entering rounds, and Undo. About 900 times, the screen's words, switches and board were
  compared with a newly opened tab's. None was stale, and nothing panicked.
- 300 random pairs of sums, line by line, against a separate day-by-day model. Every cost, mark and
  difference agreed, and no private leave showed.
- The reason given on Limits for all 27 posts, for each of the 24 members, against Roster.
- Ranking by touch, and a row held while another tab closed it or the row beside it.
- Back with a dialog open, Back between two links, a second link in the same tab, a frozen tab, and one
  restored from another site. Cuts and clauses were changed while the board played.
- Plain HTTP, where the link still copies, blocked storage, and odd or added query parameters.
- A double click on Remove, where the next sheet or break slides under the pointer. Only one goes.
- Roster's search and sorts, and a sheet, a round and Roster printed over several pages.

Two small things were seen. `/index.html` says "There's nothing at this address.", so the page needs a
host that serves it at `/`. And on a round's board, a mover's tag can hide the name of the member she
bumped until that member's turn, as Omar's does Priya's.

### For the owner to decide

These were all seen, and the worst comes first. None goes against SPEC.md or README.md. Each starts
from the answers on file and an empty round. The numbers go on from the review above.

8. **A post that she never ranked is shown as her last choice.** Dana swaps the two Tire fitter rows,
   and then removes her personal leave. That opens Welder, evenings at her own $34.10. Under "Dana's
   ranked choices" it's number 8, below Parts clerk at $25.60, with no mark. With her corrections
   accepted, the round gives her Storekeeper, days at $29.80. Its place is as the ticket asked, but only
   a post that a clause opens says "not ranked yet". Should today's list say so too?
9. **One small move makes two of the union's clauses look worthless.** Cut Dana's post. "Count more
   personal leave" says "9 members end differently", and "Allow bumping up" says 7. She swaps the two
   Parts clerk rows, and her sheet is added. Both now say "Nobody ends differently", since the
   better-paid posts that they open are unranked. She can't rank them, as Options has no clauses. Should
   Round say when a clause opened a post that she had no chance to rank?
10. **She can put the layoff first and still bump a colleague.** This is question 1 the other way round.
    Dana moves Tire fitter, evenings to number 1, unticks Evenings, and moves the layoff to number 1.
    She ticks Evenings again, and that post is back above the layoff. With her sheet added and her post
    cut, "Dana takes Tire fitter, evenings, and bumps Bea." Should first mean above closed posts too?
11. **The steps above a received sheet lead to other answers in the same name.** Open question 8's link
    in a new browser, and it has 4,921 days and eight posts. Press Options to watch her chains. It's
    headed "Dana Okafor", since she's the default member, but has the file's seven posts in order of
    pay. Committee then has 4,801 days and "Dana left these in order of pay." Neither says that it
    isn't the sheet just opened. Should they?
12. **The next person at a shared computer sees a member's private leave.** Priya adds a medical leave,
    and closes the tab. The page opens with "Start as Priya", which shows the leave and its dates.
    Unlike question 7, this is what she typed herself. "Go back to the record on file" erases it, but
    nothing suggests that. Should the page warn about shared computers?
13. **Accepting a true correction accepts a false one with it.** Theo changes his layoff's last day to
    Oct 10, 2020, and ticks Inventory training. His sheet has one switch for both. Accept it for the
    sake of his 92 days, and cut his post and Sam's: "Theo fills Parts clerk, evenings", on training
    that the file lacks. The warning does name both. Should each have a switch?
14. **A printed Roster passes off her own count as the seniority list.** Dana removes her personal
    leave, and prints Roster. "The seniority list" has her at number 8 with 4,921 days, above Marek.
    It marks her "(you)", but "Your own line follows your answers" doesn't print. Should it?
