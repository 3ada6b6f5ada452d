# If My Job Is Cut

A union guide to *bumping*. A worker whose post is cut may take a junior colleague's, and that
colleague may then do the same. The page counts a member's seniority, finds her real options, and
plays each one out down the chain of displaced people. The depot, its 24 workers and its agreement
are made up.

It's written in Stet and runs in the browser, with no server. Stet's pages are experimental, and this
one has only been tried in Chromium.

    stet run --watch    # serves it at http://127.0.0.1:8080 (needs Node 22.15 or later)
    stet release        # writes the site to site/dist, to serve at the top of a static site

The page fits screens from 360 pixels wide. It has to be served at `/`, since `/index.html` shows no page.

## Using it

Choose whose post is cut, and go through four steps.

1. **Service.** Correct the hire date and the breaks, and see the days added up.
2. **Limits.** Tick qualifications and shifts, and set the lowest pay. Choose any post on the board
   to see why it's open or closed.
3. **Options.** Watch each option's chain, and drag the options and the layoff into order.
4. **Committee.** Send the ranked choices as a link, or print them. Switch on any of seven proposed
   clauses to see how her list would change, and who else would gain or lose. If her service
   isn't the file's, the sheet shows both sums.

To check a chain by hand, use **Roster** and **Agreement**, with the board in step 2 for the
vacancies and rates.

**Round** is for the committee, and settles several cuts together. Tick the posts that go, add
members' sheets with "Add to the round", and read, play or print the turns.

**On a shared computer, erase your answers before you leave.** Parental, medical and military leave
that a member enters stays in that browser, for the next person to read, until she erases it. "Go back
to the record on file", on the first screen, erases the answers of the member who is chosen there.

## The rules it keeps

A post is *open* to someone if the agreement lets her take it and she would accept its shift and pay.
*Article 5's order* puts the best rate first, then her own shift, then a vacancy, and then the most
junior member's post. *The file* is the union's own record of each member, and *private leave* is
parental, medical and military leave.

The proofs take a sheet's shifts, lowest pay and ranking as the member's own wishes. Nothing shows that
she made the sheet, so the committee has to confirm it with her.

The claims are in site/src/rules/. These are **proved for any roster** and any setting of the clauses.

- **Nobody displaces a person with greater seniority, or takes a post they aren't qualified for.**
  This holds for every move of every chain, whether it's judged before the cut or after the earlier
  moves (chain.stet).
- **Seniority is counted in exact days.** The count equals going through the calendar a day at a time
  under article 2. It's never negative, and private leave costs no days, though a later resignation
  loses it with all earlier service (seniority.stet). A record is accepted exactly when its dates fit
  together, and correcting a break never adds another (service.stet).
- **Ties go to the earlier hire date, and then to the lower lot,** so of two people with different
  lots exactly one is senior (depot.stet).
- **Every chain ends, in a vacancy or a layoff.** Each colleague takes the open post that article 5
  puts first. Whoever is laid off is the only person left without a post, and a chain that ends in a
  vacancy leaves nobody without one. A colleague is laid off only if, once everyone has moved, no
  vacancy or junior's post is left that they may have and would accept (chain.stet).
- **Nobody holds two posts** after any move of a chain. The cut post stays empty, and nobody off the
  chain moves (chain.stet).
- **Her list has every post that's open to her, once, and no other,** wherever she puts the layoff.
  If any post is open, it has the layoff once too. It follows her ranking, and the posts that she
  hasn't ranked come just above the layoff, in article 5's order (choices.stet).
- **The reason found for a closed post is true.** Her own shifts or lowest pay are blamed only if the
  agreement allows the move (rights.stet).
- **"Would rather be laid off" marks exactly the posts below the layoff,** and never one that she
  hasn't ranked (choices.stet).
- **A move that makes the layoff last in her list leaves no post below it,** open or closed. After any
  move that puts a post above the layoff, no closed post directly follows the layoff. Any other move
  shifts just the row that she dragged (choices.stet).
- **No move changes the order of two posts that she didn't drag,** open or closed. It drops none, and
  ranks all the posts that are showing and no other new one (choices.stet).

These are **proved for any round,** on any roster and with any cuts, rankings and clauses.

- **Nobody bumps a senior member or takes a post they aren't qualified for, and everyone ends laid
  off or alone in one uncut post** (settlement.stet).
- **The turns go down the seniority list, so nobody moves twice, and the round ends.** Everyone who
  loses a post has a turn and nobody else does, and each chooses from the depot as the earlier turns
  left it (settlement.stet).
- **She takes her highest row that's open,** which may be the layoff, with unranked posts just above
  it in article 5's order. A layoff is put down to nothing being open exactly when nothing was
  (turn.stet).
- **Nobody is laid off while a post is left for her, unless her ranking chose the layoff.** That covers
  any vacancy or junior's post that she may have and would accept. She must have ranked the layoff
  above that job and shift or, under "Fill vacancies first", above a vacancy that had to come first
  (settlement.stet).
- **A turn explains every job and shift that she ranked above what she got, and no other.** Each reason
  is true of one of its posts, and is "it was cut" only if they all were (turn.stet).
- **Once she has ranked, a turn finds each job and shift that was open to her and unranked, and no
  other.** Each comes once, in article 5's order. With no ranking it finds none (turn.stet).
- **"Who ends differently" finds exactly the members whose job, shift or pay the clauses change**
  (endings.stet).

These are **proved for this roster,** with any member, any answers and any setting of the clauses.

- **Every move is fair by the two people's own records.** Each person's days are their own exact
  count, under the same terms as everyone else's. Hers come from her answers, and the others' from
  the file (roster.stet, choices.stet).
- **No job and shift is offered twice** (choices.stet). Two vacancies in one job and shift would break
  that, so the proof fails if the roster is given such a pair.
- **Each of today's posts is either kept or closed by the clauses, and never both.** The proposed
  list is her list under the new terms. A post in it is new exactly when its job and shift isn't open
  today, and any other comes with today's rank and chain. The layoff is never new or closed
  (comparison.stet).
- **A link leaves out parental, medical and military leave.** Its answers are, letter for letter,
  those she'd send if she had never taken any. All the others read back unchanged, and the committee
  counts the same days (sheet.stet). Whatever the page copies ends in such answers (app.stet).
- **A link is refused if one character of its answers is changed, dropped or added.** One that
  arrives whole is always accepted (sheet.stet).
- **If the sheet has no warning, her days are the file's under any clause.** Where her count differs,
  today or under the clauses being tried, the warning has the file's. It names a hire date that isn't
  the file's, and each qualification that she claims and the file lacks, once. If her hire date and
  breaks are the file's, private leave aside, it can only be about qualifications (discrepancies.stet).
- **The qualifications found to be dropped are exactly those on file and not on her sheet,** once each
  and in the order of Limits (discrepancies.stet).
- **A sheet has sums exactly when its warning is about the hire date, the breaks or the days, and
  each adds up, line by line.** A sum has its own record's hire date and breaks, in order, and each
  line leaves the exact count with the breaks down to that line, under today's agreement. A break is
  marked exactly when the other sum has none with its reason and dates (sums.stet).
- **Under today's agreement, the sheet's sum ends in the days that a round uses once her corrections
  are accepted, and the file's in those that it uses until then** (sums.stet).
- **Neither sum has parental, medical or military leave.** Her sums are those that she'd have if her
  answers had none, so her link's are the same as her own (sums.stet).
- **Until the committee accepts it, nothing on a sheet gains anyone a day or a qualification in a
  round.** Her hire date and days are the file's, and she has just the qualifications that both have.
  Once it's accepted they're the sheet's. Its shifts, lowest pay and ranking count either way, so a
  sheet that isn't accepted can still change who is bumped or laid off. Anyone without a sheet goes by
  the file (round.stet).
- **A sheet is added to the round as its link would hold it.** "Accept the corrections" is then off,
  unless those same answers were already accepted. Adding, removing or accepting a sheet changes no
  other sheet and no cut (round.stet).
- **Undo after "Clear the round" brings it back, and keeps any cut or sheet added since** (round.stet).

The proofs are about calls that return, and don't rule out a panic. These are **checked at run time:**

- That the roster starts with nobody in two posts, on every call.
- That the dates in a link or a saved record fit together, when it's read.

These are **only tested:**

- Turning dates into day numbers, reading each member's file, and which qualifications a job needs.
  The proofs take those as given.
- Which reason is given when a post is closed for several.
- What each clause does to the terms, which options are marked as having new pay or a new chain, that
  a closed one is listed just once, and the figures for the whole depot.
- That the link she copies is for her own answers, and that the printed sheet and the link shown for
  copying by hand leave out private leave too.
- That a link that's cut short or has no checksum is refused, that so is one with a stray "%", which
  is decoded before the check, and that a refused link shows no sheet.
- That "Not ranked yet" is on exactly the open posts that she hasn't ranked, and that her turn shows
  a line for each one that was found.
- That a link which repeats a shift or a qualification reads as it would without the repeats.
- That a drag moves the row she dragged, and leaves the rest as she saw them.
- That the sheet shows the warning, the dropped qualifications and the marks that were found, and when
  it says "in order of pay".
- That the sums are drawn as they were found, under the right headings, and the line below them that
  gives the difference.
- In a round: that the order of entry changes nothing, the summary's counts, who is said to have
  bumped whom, which of several posts a reason is about, where the board puts everyone, that a switch
  is shown just for a sheet with a warning, and that the round and the reader's answers stay apart.
- That Roster says so exactly when the reader's line isn't the file's.
- Saved answers and rounds, two tabs at once, the Undo buttons, and all that the page draws and says,
  including people's names.

## Other rules and limits

- The agreement is the page's own, and is printed on its Agreement screen. The cut is always on
  March 1, 2027. Every screen but Round shows one cut.
- Colleagues are taken to want the best-paid job that they would accept. Real people may choose
  otherwise, so a chain is a forecast past its first move. Between two vacancies that article 5
  doesn't otherwise tell apart, the earlier shift comes first: days, evenings, nights.
- Options start in order of pay, with the layoff last. Moving any row ranks all that are showing. A
  post that opens after that, by her answers or by a clause, goes just above the layoff. A ranked post
  keeps its place among the posts while it's closed.
- When a move puts a post above the layoff that was below it, whichever of the two she dragged, the
  layoff goes below any closed posts that would directly follow it. So a closed post can come back
  above the layoff, even if she once put it below, or put the layoff first. And one that's below an
  open post goes below the layoff unseen when she moves the layoff above that post.
- Once she has ranked, each open post that she hasn't is marked "Not ranked yet": on Options and in
  both of the sheet's lists, also by link and on paper. A row that says "New, and not ranked yet." has
  no second mark. Her next move ranks and unmarks those on Options.
- Until she moves a row, and after "Order by pay again", the sheet says that she left the posts in
  order of pay, and no post is marked.
- Undo after "Order by pay again" replaces any newer ranking.
- She can't rank a post that only a clause opens, so a good clause can say "Nobody ends differently".
- Posts below the layoff keep their numbers and chains, and are marked "Would rather be laid off".
- Where she puts the layoff opens and closes nothing. Under "Fill vacancies first", what she would
  accept means her shifts and lowest pay. The layoff isn't counted as an option in a clause's summary
  or in "Across the depot", and has no row when no post is open.
- A resignation loses all earlier service, even parental, medical and military leave (article 2).
- Breaks can't overlap, and must end before the cut, so someone who's still away gives February 28,
  2027 as the last day. Two that touch and have the same reason have to be entered as one, so that a
  leave can't earn its allowance twice.
- A member can say anything, so the committee's sheet points out a hire date, a break, a count of
  days or a qualification that the union's file doesn't back up.
- A qualification that she drops is named too, in the order of Limits: "On file, but not on this
  sheet: Inventory training." That's on her own sheet, a received one, Round and paper, after any
  warning and its sums. It brings no switch and no sums, and the qualification doesn't count, since it
  may have lapsed.
- Parental, medical and military leave is private, and stays out of the link and the warning. So
  correcting a personal leave to a medical one looks the same on the sheet as deleting it.
- The made-up file is open to all: anyone can choose any member and see the private leave on file.
  That would have to change for a real roster.
- The clauses being tried aren't saved. A reload clears them, and a link doesn't carry them.
- Roster shows the reader's own answers, so a sender's line there may differ from her sheet. Whenever
  anything in the reader's line differs from the file's, it says so above the list, on screen and on
  paper, and gives the file's days and number. A change that her line doesn't show, such as a ranking
  or private leave, brings no such sentence.
- Answers are saved in the browser, for each member apart. Each tab stays with its own member, and
  opens or reloads with the one who was chosen last. A saved ranking that doesn't name the layoff
  opens with it last.
- A link holds her answers as they were when it was made, and anyone who has it can read them. It
  ends in a checksum, and one that's damaged or has none is refused. Anyone can still make one in any
  member's name, so a sheet that came by link says to confirm it with her. A shift or a qualification
  that a link repeats is named once, on the sheet and in Round.
- The steps above a received sheet show the reader's own answers, and not the sender's.

### The sums under a warning

- A warning about the hire date, the breaks or the days has two sums under it, "On the sheet" and
  "On file": on her own sheet, on a received one, in Round and on paper. A warning about
  qualifications alone has none. Where there's no room side by side, as on a phone or in Round's
  narrow column, the sheet's goes above the file's.
- Each goes as the sum on Service does, and gives every break's reason, first and last days, and cost,
  even if that's 0. A line below says how many more or fewer days the sheet has, or that both come to
  the same.
- A break is marked "Only on the sheet" or "Only on file", unless the other sum has one with the same
  reason and the same two dates. So a break that's in both isn't marked, even if it costs more in one.
- The sums are under today's agreement, and neither a clause nor "Accept the corrections" changes
  them. The sheet's ends in the days that a round uses once her corrections are accepted, and the
  file's in those that it uses until then.
- Parental, medical and military leave is left out of both sums, on her own sheet too, since that's
  printed for the committee. It costs no days, so no figure changes.

### In a round

- Any posts can be cut, held or vacant. They all go at once, and nobody can move into one. A cut post
  shields nobody in its job and shift, and isn't a vacancy under "Fill vacancies first".
- The turns follow article 6. Of those who have lost a post and haven't had a turn, the most senior
  goes next, and chooses from the depot as it then stands. A member with a sheet goes by its shifts,
  lowest pay and ranking, and anyone else by the file and article 5.
- A layoff is her choice if a post was open and she had ranked the layoff above it. If no post was
  open it says so, wherever she had ranked the layoff. Under "Fill vacancies first", a vacancy that
  she ranked below the layoff still closes every bump, so she may then get the layoff as her choice.
- A turn says why each job and shift that she ranked higher was closed. Where that has several posts,
  the reason is about the one that she'd have had to take. Someone who left the posts in order of pay
  has ranked none.
- A turn also has a line for each job and shift that was open to her and unranked, in article 5's
  order, whether or not she took it: "Welder, evenings was open, and Dana hasn't ranked it." Someone
  who left the posts in order of pay, or has no sheet, gets none.
- "Add to the round" adds what the sheet's link would hold, so no private leave. A member has one
  sheet in the round. Links aren't dated, so her later sheet is the one that was added last.
- A sheet with a warning has a switch, "Accept the corrections". While it's off, her hire date and
  breaks are the file's, even if the sheet's would give her fewer days, and a qualification counts
  only if both have it. While it's on, the sheet's are used, also when someone tries to bump her.
  Shifts, lowest pay and ranking need no acceptance.
- The switch starts off. It goes off when different answers replace the sheet, and stays as it is
  when the same answers are added again.
- One switch accepts all of a sheet's corrections.
- Under a clause, a member ends differently if her job, shift or pay does. Another post in the same
  job and shift is the same ending. The clauses are those being tried on the sheets in that tab, and
  aren't saved here either.
- The cuts, the sheets and their switches are saved in the browser, apart from the reader's own
  answers, and its tabs share them. The order in which they were entered changes nothing.
- Undo after "Clear the round" keeps whatever has been entered since, in any tab. Removing one sheet
  has no Undo, since it can be added again.
- The printout has the sheets, the cuts, the turns and any clauses, and leaves out the board.

## The code

In site/src/, rules/ has the rules, with no vars or views, and session.stet has the saved answers,
and round/entered.stet has the saved round. screens/ has a file for each screen, which draws on
parts/, committee/ and round/. Tests are beside the code.

    stet prove --thorough && stet test --thorough --scripts

The page uses Stet's look, icons, dialogs, toasts, sortable list and data table. It leaves out:

- **tabs,** since the steps are links, which Back and a bookmark can return to;
- **tree_view,** since a chain never branches;
- **diff_view,** which compares text, where the committee compares ranks, pay, chains and sums;
- **data_table** for the board, the committee's lists, the sums, and a round's cuts and turns. On the
  board, name tags slide between seats under arrows. The lists have to stay in her order, and a sum's
  lines in theirs. The turns are the board's story, and the 27 cuts fit on one screen as checkboxes
  grouped by job;
- **MultiSelect** for the cuts, since the committee needs to see the posts that it hasn't ticked too.
