# If My Job Is Cut

A union guide to *bumping*. A worker whose post is cut may take a junior colleague's, and that
colleague may then do the same. The page counts a member's seniority, finds her real options, and
plays each one out down the chain of displaced people. The depot, its 24 workers and its agreement
are made up.

It's written in Stet and runs in the browser, with no server. Stet's pages are experimental, and this
one has only been tried in Chromium.

    stet run --watch    # serves it at http://127.0.0.1:8080 (needs Node 22.15 or later)
    stet release        # writes the site to site/dist, to serve at the top of a static site

## Using it

Choose whose post is cut, and go through four steps.

1. **Service.** Correct the hire date and the breaks, and see the days added up.
2. **Limits.** Tick qualifications and shifts, and set the lowest pay. Choose any post on the board
   to see why it's open or closed.
3. **Options.** Watch each option's chain, and drag the options into order.
4. **Committee.** Send the ranked choices as a link, or print them. Switch on any of seven proposed
   clauses to see how her list would change, and who else would gain or lose.

**Roster** and **Agreement** have what you need to check a chain by hand.

## The rules it keeps

These are proved, for any roster and any setting of the clauses. The claims are in site/src/rules/.

- **Nobody displaces a person with greater seniority, or takes a post they aren't qualified for.**
  This holds for every move of every chain (chain.stet).
- **Seniority is counted in exact days.** The count equals going through the calendar a day at a time
  under article 2. It's never negative, and nothing is taken off for parental, medical or military
  leave (seniority.stet). Turning dates into day numbers is only tested.
- **Ties go to the earlier hire date, and then to the lower lot,** so of two people with different
  lots exactly one is senior (depot.stet).
- **Every chain ends, in a vacancy or a layoff.** A colleague is laid off only if no post that they
  would accept is open to them (chain.stet).
- **Nobody holds two posts** after any move of a chain. The cut post stays empty, and nobody off the
  chain moves (chain.stet). That the roster starts with nobody in two posts is checked on every call.
- **Her list has every post that's open to her, and no other,** and follows her ranking
  (rights.stet, choices.stet).

These are only tested:

- Building the depot from the roster and her answers, which gives each person their count of days.
- Which of several open posts a colleague takes, and that no option is listed twice.
- That judging each move on the depot as it was before the cut gives the same chain as moving people
  one at a time.
- Which reason is given for a closed post, and that a sound record of service is accepted.
- What each clause does to the terms, the comparison with today, and the figures for the whole depot.
- Links, saved answers, and all that the page draws and says.

## What the brief left open

- The agreement is the page's own, and is printed on its Agreement screen. The cut is always on
  March 1, 2027, and one post is cut at a time.
- Colleagues are taken to want the best-paid job that they would accept. Real people may choose
  otherwise, so a chain is a forecast past its first move.
- Options start in order of pay. Once she has ranked them, one that opens later goes last. If she
  reorders while a ranked option is closed, it comes back after those she could see.
- Breaks can't overlap, and must end before the cut. Two that touch and have the same reason have to
  be entered as one, so that a leave can't earn its allowance twice.
- A member can say anything, so the committee's sheet points out a hire date, a count of days or a
  qualification that the union's file doesn't back up.
- Answers are saved in the browser, for each member apart. The clauses being tried aren't saved.
- A link holds her answers as they were when it was made, less parental, medical and military leave.
  Anyone who has it can read them, and nothing shows who made it.

## The code

In site/src/, rules/ has the rules, with no vars or views, and session.stet has the saved answers.
screens/ has a file for each screen, which draws on parts/ and committee/. Tests are beside the code.

    stet prove --thorough && stet test --thorough --scripts

The page uses Stet's look, icons, dialogs, toasts, sortable list and data table. It leaves out:

- **tabs,** since the steps are links, which Back and a bookmark can return to;
- **tree_view,** since a chain never branches;
- **diff_view,** which compares text, where the committee compares ranks, pay and chains;
- **data_table** for the board and the committee's lists. On the board, name tags slide between
  seats under arrows, and the lists have to stay in her order.
