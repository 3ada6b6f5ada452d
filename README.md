# If My Job Is Cut

This page is a union guide to *bumping*. A worker whose post is cut may take a junior colleague's,
and that colleague may then do the same. A member uses the page to count her seniority, see whom
each of her options would displace, and rank them. The bargaining committee uses it to read her
choices, try proposed clauses, and settle several cuts together. The depot, its 24 workers and its
agreement are made up, and the cut is always on March 1, 2027.

## Running it

The page is written in Stet and runs in the browser, with no server.

    stet run --watch    # serves it at http://127.0.0.1:8080 (needs Node 22.15 or later)
    stet release        # writes the site to site/dist

The site has to be served at `/`, since `/index.html` shows no page. It fits screens from 360 pixels
wide. Stet's pages are experimental, and this one has only been tried in Chromium.

**On a shared computer, erase your answers before you leave.** Any parental, medical or military
leave that you enter stays in that browser for the next person to read. "Go back to the record on
file", on the first screen, erases the answers of the member who is chosen there.

## One member's case

Dana Okafor is a welder on days, and her post is cut. Start in a browser that has nothing saved.

1. Press **Start as Dana**. Service is where she can correct her hire date and her breaks. A
   personal leave cost her 120 days, so she has "4,801 days", and is "Number 9 of 24 on the
   seniority list".
2. Press **Limits**, where she gives her qualifications, shifts and lowest pay. It says "7 posts are
   open to you". Choose Marek's post on the board to see why that one is closed: "Marek is 43 days
   ahead of you (article 3)."
3. Press **Options**. Her best-paid option is Storekeeper, days, at $29.80. The board plays its
   chain: "You bump Priya.", "Priya bumps Cal." and "Cal fills a vacancy."
4. Drag **Take the layoff** up to number 2 by its handle. The six posts below it are now marked
   "Would rather be laid off".
5. Press **Committee** to see her *sheet*, which she can print or send as a link. Switch on **Count
   more personal leave**, one of the seven proposed clauses. She would have "4,921 days, number 8 of
   24", and Welder, evenings joins her list as "New, and not ranked yet." Switch the clause off
   again.

You can check any chain by hand with **Roster**, **Agreement**, and the vacancies and rates on the
board in Limits.

## One round

Round is the one screen that shows several cuts together. Go on from Dana's sheet above.

1. Press **Add to the round**, and then **See the round**.
2. Tick **Dana** under Welder. The page says "1 post cut, 3 members move, 0 laid off.", and the
   turns are the chain that she saw.
3. Tick **Omar** under Storekeeper. He is senior, so he goes first: "Omar takes Storekeeper, days,
   and bumps Priya." The next turn is "Dana chooses the layoff.", and it explains that "Storekeeper,
   days was closed because Omar is senior."
4. Switch on **Count more personal leave**. Now "Dana takes Welder, evenings, and bumps Marek." The
   table under "Who ends differently" shows that this saves Dana, and that Ravi is laid off instead.

## The rules: what is proved, and what is only tested

The agreement is printed on the Agreement screen, and the rules below use four terms.

- A post is *open* to someone if the agreement lets her take it and she would accept its shift and
  pay.
- *Article 5's order* puts the best rate first, then her own shift, then a vacancy, and then the
  most junior member's post. Between vacancies that still tie, it goes days, evenings, nights.
- *The file* is the union's own record of each member.
- *Private leave* is parental, medical and military leave.

A proved rule holds for any answers and any clauses, and its claims are in the file of
site/src/rules/ that's named beside it. The proofs are about calls that return, and don't rule out a
panic. Two things are **checked at run time:** that the roster starts with nobody in two posts, on
every call, and that the dates in a link or a saved record fit together, when it's read. **All that
the page draws and says is only tested,** including people's names, and whether it shows what a
proved rule found.

### Seniority

These are **proved for any roster.**

- Seniority is counted in exact days. The count equals going through the calendar a day at a time
  under article 2, and is never negative. Private leave costs no days, but a resignation loses all
  earlier service, even that leave (seniority.stet).
- Ties go to the earlier hire date and then to the lower lot, so of two people with different lots
  exactly one is senior (depot.stet).
- A record is accepted exactly when its dates fit together. Breaks can't overlap and must end before
  the cut, so someone who's still away gives February 28, 2027 as the last day. Two that touch and
  have the same reason have to be entered as one, so that a leave can't earn its allowance twice.
  Correcting a break never adds another (service.stet).

Turning dates into day numbers, reading each member's file, and which qualifications a job needs are
**only tested.** The proofs take those as given.

### One cut and its chain

These are **proved for any roster.**

- Nobody displaces a person with greater seniority, or takes a post they aren't qualified for. That
  holds for every move, whether it's judged before the cut or after the earlier moves (chain.stet).
- Each colleague takes the open post that article 5 puts first, and every chain ends in a vacancy or
  a layoff. Only whoever is laid off is left without a post. A colleague is laid off only if, once
  everyone has moved, no vacancy or junior's post is left that they may have and would accept
  (chain.stet).
- Nobody holds two posts after any move. The cut post stays empty, and nobody off the chain moves
  (chain.stet).
- The reason found for a closed post is true, and her own shifts or lowest pay are blamed only if
  the agreement allows the move (rights.stet, one_cut.stet).

It's **proved for this roster** that every move is fair by the two people's own records. Each has
their own exact count under the same terms, hers from her answers and the others' from the file
(roster.stet, choices.stet). Which reason is given when a post is closed for several is **only
tested.**

### Her list and her ranking

These are **proved for any roster.**

- Her list has every open post once, and no other, so where she puts the layoff opens and closes
  nothing. The layoff has one row if any post is open, and otherwise none (choices.stet).
- The list follows her ranking. Posts that she hasn't ranked, such as one that her answers or a
  clause open later, come just above the layoff in article 5's order. So the list starts in order of
  pay, with the layoff last, which is also where a saved ranking that doesn't name the layoff has it
  (choices.stet).
- "Would rather be laid off" marks exactly the posts below the layoff, and never one that she hasn't
  ranked (choices.stet, ranking.stet).
- A move ranks all the posts that are showing, adds no other, and drops none. It never changes the
  order of two posts that she didn't drag, so a ranked post keeps its place among the posts while
  it's closed (reranking.stet).
- When a move puts a post above the layoff that was below it, whichever of the two she dragged, the
  layoff goes below any closed posts that would directly follow it. So a move that makes the layoff
  last in her list leaves no post below it, open or closed. Any other move shifts just the row that
  she dragged (reranking.stet).

A closed post can therefore come back above the layoff, even if she once put it below, or put the
layoff first. And one that's below an open post goes below the layoff unseen, when she moves the
layoff above that open post.

It's **proved for this roster** that no job and shift is offered twice (choices.stet). That proof
would fail if the roster had two vacancies in one job and shift.

These are **only tested.**

- A drag moves the row that she dragged, and leaves the rest as she saw them. Posts below the layoff
  keep their numbers and chains.
- Once she has ranked, "Not ranked yet" marks exactly the open posts that she hasn't, on Options and
  in both of the sheet's lists, also by link and on paper. A row that says "New, and not ranked
  yet." has no second mark. Her next move unmarks those on Options.
- Until she moves a row, and after "Order by pay again", no post is marked, and the sheet says that
  she left the posts in order of pay. Undo after "Order by pay again" replaces any newer ranking.

### Trying clauses

It's **proved for this roster** that the proposed list is her list under the new terms, and that
each of today's posts is either kept or closed, and never both. A post is new exactly when its job
and shift isn't open today, and any other comes with today's rank and chain. The layoff is never new
or closed (comparison.stet).

These are **only tested.**

- Each clause changes the terms as it says. Under "Fill vacancies first", what she would accept
  means her shifts and lowest pay, so a vacancy that she ranked below the layoff still closes every
  bump. In a round, she may then get the layoff as her choice.
- The right options are marked as having new pay or a new chain, a closed one is listed just once,
  and the figures in "Across the depot" are right. Neither those nor a clause's summary counts the
  layoff as an option.
- A tab tries the same clauses on its sheets and in Round. They aren't saved, so a reload clears
  them, and a link doesn't carry them.

### Links

These are **proved for this roster.**

- A link leaves out private leave. Its answers are, letter for letter, those that she'd send if she
  had never taken any. All the others read back unchanged, and the committee counts the same days
  (links.stet). Whatever the page copies ends in such answers (site/src/app.stet).
- A link ends in a checksum, and is refused if one character of its answers is changed, dropped or
  added. One that arrives whole is always accepted (links.stet).

These are **only tested.**

- The link that she copies holds her own answers, as they are then. The printed sheet and the link
  shown for copying by hand leave out private leave too.
- A link is refused if it's cut short, has no checksum, or has a stray "%", which is decoded before
  the check. A refused link shows no sheet, and an accepted one says to confirm it with the member.
- A link that repeats a shift or a qualification reads as it would without the repeats, on the sheet
  and in Round.

### Where a sheet differs from the file

A member can say anything, so her sheet warns of whatever the file doesn't back up. These are
**proved for this roster.**

- The warning names a hire date that isn't the file's, and each qualification that she claims and
  the file lacks, once. Where her count differs, today or under the clauses being tried, it has the
  file's. It's about her service exactly when her hire date or breaks aren't the file's, private
  leave aside. If there's no warning, her days are the file's under any clause (discrepancies.stet).
- A sheet has two sums, "On the sheet" and "On file", exactly when its warning is about the hire
  date, the breaks or the days (file_check.stet).
- Each sum has its own record's hire date and breaks, in order, and each line leaves the exact count
  with the breaks down to that line. A break is marked "Only on the sheet" or "Only on file" exactly
  when the other sum has none with its reason and dates, whatever it costs there (sums.stet).
- The sums are under today's agreement, so neither a clause nor "Accept the corrections" changes
  them. Under that agreement, the sheet's ends in the days that a round uses once her corrections
  are accepted, and the file's in those that it uses until then (sums.stet).
- Neither sum has private leave, even on her own sheet, since that's printed for the committee. No
  figure changes for that, and her link's sums are the same as her own (sums.stet).
- The qualifications found to be dropped are exactly those on file and not on her sheet, once each
  and in the order of Limits (file_check.stet).

These are **only tested.**

- Her own sheet, a received one, Round and paper all show the warning, then its sums, and then a
  line such as "On file, but not on this sheet: Inventory training." A dropped qualification brings
  no switch and no sums, and doesn't count, since it may have lapsed.
- Private leave stays out of the warning, so correcting a personal leave to a medical one looks the
  same as deleting it.
- Each sum goes as the one on Service does, and gives every break's reason, first and last days, and
  cost, even if that's 0. A line below says how many more or fewer days the sheet has, or that both
  come to the same. Where there's no room side by side, as on a phone or in Round, the sheet's sum
  goes above the file's.
- Roster shows the reader's own answers. Exactly when anything in her line differs from the file's,
  it says so above the list, on screen and on paper, and gives the file's days and number. A change
  that her line doesn't show, such as a ranking or private leave, brings no such sentence.

### The turns of a round

These are **proved for any roster,** with any cuts and rankings.

- Any posts can be cut, held or vacant, and they all go at once. Nobody can move into one, and it
  shields nobody in its job and shift, and isn't a vacancy under "Fill vacancies first"
  (rights.stet, settlement.stet).
- Of those who have lost a post and haven't had a turn, the most senior goes next, and chooses from
  the depot as the earlier turns left it. Nobody else has a turn, nobody moves twice, and the round
  ends (settlement.stet).
- Nobody bumps a senior member or takes a post they aren't qualified for, and everyone ends laid off
  or alone in one uncut post (settlement.stet).
- She takes her highest row that's open, which may be the layoff, with unranked posts just above it
  in article 5's order. A layoff is put down to nothing being open exactly when nothing was,
  wherever she ranked it, and any other is her choice (turn.stet).
- Nobody is laid off while a vacancy or a junior's post is left that she may have and would accept,
  unless she ranked the layoff above that job and shift, or above a vacancy that had to come first
  under "Fill vacancies first" (settlement.stet).
- A turn explains every job and shift that she ranked above what she got, and no other. Each reason
  is true of one of its posts, and is "it was cut" only if they all were (turn.stet).
- Once she has ranked, a turn finds each job and shift that was open to her and unranked, and no
  other, whether or not she took it. Each comes once, in article 5's order, for a line such as
  "Welder, evenings was open, and Dana hasn't ranked it." Someone who has no sheet, or left the
  posts in order of pay, has ranked nothing, and gets neither these lines nor the reasons
  (turn.stet, round.stet).
- "Who ends differently" finds exactly the members whose job, shift or pay the clauses change.
  Another post in the same job and shift is the same ending (endings.stet).

These are **only tested.**

- Where a job and shift has several posts, a turn's reason is about the one that she'd have had to
  take.
- The summary's counts, who is said to have bumped whom, and where the board puts everyone are
  right.
- The printout has the sheets, the cuts, the turns and any clauses, and leaves out the board.

### The sheets in a round

These are **proved for this roster** (round.stet).

- A member with a sheet goes by its shifts, lowest pay and ranking, and anyone else by the file and
  article 5. Those answers need no acceptance, so any sheet can change who is bumped or laid off.
- Until the committee accepts it, nothing on a sheet gains anyone a day or a qualification. Her hire
  date and days are the file's, even if the sheet would give her fewer, and she has just the
  qualifications that both have. Once it's accepted they're the sheet's, also when someone tries to
  bump her. One switch, "Accept the corrections", accepts all of a sheet's corrections.
- "Add to the round" adds what the sheet's link would hold. A member has one sheet in the round, and
  since links aren't dated, it's the one that was added last. Its switch is then off, unless those
  same answers were already accepted. Adding, removing or accepting a sheet changes no other sheet
  and no cut.
- Undo after "Clear the round" brings it back, and keeps any cut or sheet that was added since.

It's **only tested** that the switch is shown just for a sheet with a warning, and that the order in
which cuts and sheets were entered changes nothing. Removing one sheet has no Undo, since it can be
added again.

### What is saved

Saving, two tabs at once and the Undo buttons are **only tested.**

- Answers are saved in the browser, for each member apart. Each tab stays with its own member, and
  opens or reloads with the one who was chosen last.
- A round's cuts, sheets and switches are saved apart from the reader's own answers, and neither
  changes the other. The browser's tabs share the round, so its Undo keeps what any of them has
  entered.

## Limits

- A chain is a forecast past its first move, since real colleagues may not want the best-paid job
  that they would accept.
- Anyone who has a link can read it, and anyone can make one in any member's name. The proofs take a
  sheet's shifts, lowest pay and ranking as her own wishes, so the committee has to confirm them
  with her.
- The steps above a received sheet show the reader's own answers, and not the sender's. So does
  Roster, where the sender's line may differ from her sheet.
- She can't rank a post that only a clause opens, so a good clause can say "Nobody ends
  differently".
- Anyone can choose any member and see the private leave on file. That would have to change for a
  real roster.

## The code

The code is in site/src/, with each file's tests beside it. This runs the proofs and the tests.

    stet prove --thorough && stet test --thorough --scripts

- rules/ has the rules, with no vars or views.
- screens/ has a file for each screen, which draws on parts/, committee/ and round/.
- session.stet has the saved answers, and round/entered.stet has the saved round.
- words.stet names posts and figures, and each file that ends in _words.stet has one subject's
  sentences.
- walkthrough.tests plays the two examples above, so change it when you change them.

The page uses Stet's look, icons, dialogs, toasts, sortable list and data table. It leaves out five
parts.

- It has no **tabs,** since the steps are links, which Back and a bookmark can return to.
- It has no **tree_view,** since a chain never branches.
- It has no **diff_view,** which compares text, where the committee compares ranks, pay, chains and
  sums.
- It doesn't use **data_table** for the board, whose name tags slide between seats under arrows, or
  for the committee's lists and the sums, which have to stay in their order. A round's turns are the
  board's story, and its 27 cuts fit on one screen as checkboxes grouped by job.
- It has no **MultiSelect** for the cuts, since the committee needs to see the posts that it hasn't
  ticked too.
