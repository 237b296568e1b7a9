# Votes and Real Power

This page is for the founders of a community who are writing its voting rules. It shows how much say
each of them would really have, and names anyone who could block every proposal alone, or whose vote
could never change a result. It has no server, and keeps everything in your browser.

A share of the votes isn't a share of the say. If three people have 49, 49 and 2 votes, and it takes
over half, then any two of them can pass a proposal, so all three are equally powerful.

A voter is *decisive* when a proposal passes and would fail without them. The page goes through every
*coalition*, which is every set of voters who might be in favor, and counts how often each voter is
decisive. Their **real power** is their share of all those cases, which is known as the Banzhaf index.

## Try it

You need Stet, and Node 22.15 or later. Run this in the project's folder, and open
http://127.0.0.1:8080.

    stet run --watch

The page opens on an example with twelve founders. If you've changed it, press "Start over".

1. Under "The founders", press "Type or paste a list". Replace what's there with these lines, and press
   "Use this list". Each has a name, an employer (blank here), hours worked and dollars given.

       Ann,,100,4500
       Bob,,300,2500
       Cal,,200,2500
       Dot,,400,500

2. The *blend* says how much of the voting weight is shared equally, how much by work and how much by
   money. Slide "Money given" to 100%, and leave the majority at two thirds. The picture and the table
   of founders now give these figures.

   | Founder | Weight | Decisive in | Real power |
   |-|-|-|-|
   | Ann | 45.0% | 6 | 60.0% |
   | Bob | 25.0% | 2 | 20.0% |
   | Cal | 25.0% | 2 | 20.0% |
   | Dot | 5.0% | 0 | 0% |

   Ann is named under "Can block every proposal alone", since the others have only 55% between them.
   Dot is named under "Vote never matters", since 5% never lifts a coalition to two thirds.

3. Under "Find fair rules", the *verdict* is "Fails your requirements." Press "Find the nearest rules",
   and the search suggests "Weight is 100% money. Passing takes at least 55% of it."

4. Press "Use these rules". The verdict is now "Meets your requirements." Ann has 41.7% of the power, Bob
   and Cal have 25.0% each, and Dot has 8.3%.

From there, you can also do these things.

- You can add a *head count*, which is a number of people who have to be in favor as well.
- You can let an employer's people vote together as a *bloc*. A *voter* is one person or one bloc.
- You can tick "Use whole votes", to give each founder a number that can be counted by hand in a meeting.
- You can try a vote to see who is decisive in it, or see everyone's power at every majority in a chart.
- You can save your rules as a *charter*, which shows one employer's people voting separately and as a
  bloc, and says whether it meets your requirements.
- You can copy a link to your whole *plan*, which is the founders, rules, blocs, requirements and
  charters. The link itself holds the names and the amounts.

## What's proved

Stet proves these for every input. They're about what the page works out, and not about drawing it. The
claims are in the files that are named, nearly all of them in site/src/rules/.

- **The count is exact,** and has every coalition just once. The page finds exactly the voters who can
  block alone, pass proposals alone or never matter (banzhaf.stet, power.stet, findings.stet).
- **More weight never has less power,** exactly or after rounding, unless a head count lifts a bloc that
  brings more people. Every lifted bloc is found, in the chart too (assembly.stet, findings.stet,
  sweep.stet).
- **Every founder is counted once,** under their own name or in their employer's bloc, which has just its
  people's weight and number. People with no employer never form a bloc (blocs.stet, assembly.stet).
- **Weights follow the blend exactly,** or to the nearest vote if you use whole votes. Nobody gets less
  than someone who has done no more and given no more (weights.stet).
- **The majority is judged exactly,** even right on the line. It takes over half of the weight, and never
  more than all of it (charter.stet).
- **A rounded share is within 0.05 points,** and is only 0% or 100% if it really is. Rounding never makes
  a trial vote seem to reach a majority that it misses, or the reverse (share.stet, near_miss.stet).
- **The other figures are right.** That's the widest gap between weight and power, an employer's totals in
  a charter, and each voter's power at every majority. The chart advises exactly the majorities with no
  veto and no wasted vote, for the blocs that are switched on (findings.stet, what_if.stet, sweep.stet).
- **The rules' sentence keeps their head count,** and in whole votes it ends with the fewest votes that
  reach the majority, out of everyone's (wording.stet).
- **Rules pass a verdict exactly when they meet your requirements in every line-up,** which is a setting of
  the "votes together" switches. For each broken requirement, it finds the first line-up that breaks it,
  and exactly who is at fault (verdict.stet, line_ups.stet, requirements.stet).
- **The search finds the nearest rules that meet the requirements,** among those that it's to try, and
  finds none only if there are none. It leaves alone the parts that you keep (search.stet).
- **Opening a link loses no charter,** apart from an untouched example's, and makes none up. A name that
  was free means the same rules to both people, unless the link itself gives it two meanings. Each name
  that clashes with one of yours is picked out for the message (adoption.stet).
- **A list that's accepted has a founder for each line that isn't blank,** or one fewer if it's found to
  have headings (roster_text.stet).
- **Saving a charter replaces only one of the same name,** and editing a founder adds nobody and
  overwrites nobody else. Changing the founders leaves the charters and the rules alone (plan.stet,
  founders.stet).
- **The page starts over only after a yes,** going by Stet's experimental model of a page (app.stet).

The main picture's figures, a charter's comparison and the chart are also proved to be worked out without
a panic, unless memory or stack runs out. The other claims are about calls that return. The proofs trust
Stet's `unicode.name_key` to tell which names match, and say nothing about the JavaScript that's generated.

Some rules are checked as the page runs instead. There are one to fourteen founders, with different names
and with amounts within the limits. A blend adds up to 100%, and no two charters have the very same name.
A saved plan or a link that breaks one of these is refused.

## What's only tested

- What the page draws or puts into words is only tested, including the table and the map of coalitions.
  Tests read it back for the example above, and for four people whose coalitions were counted by hand.
- Tests use the controls and forms, and try Undo by runs of presses in two tabs. They try scrolling with
  an emulated finger, and high contrast by comparing pixels.
- Tests check that verdicts and searches come to an end, that each line-up is listed once and in order,
  and that a change drops a search's answer.
- Tests check what each line of a list is read as, and that invisible characters are dropped.
- Tests check that links and older saves open, and that a link asks first. They check how shared charters
  are numbered and reported, and that passing links back and forth stops adding charters.

Generated groups of one to fourteen people are also compared with a plain model that shares no arithmetic
with the code (rules/model.tests), and so are searches for up to five. The page itself is compared with it
for fourteen people, which checks the JavaScript, though in whole votes only its table is. The counts
match the known ones for the Common Market of 1958 and Nassau County.

Catching a page that's still gliding, and the message for a search that can't be loaded, were only tried
by hand. Stet's pages are experimental, and this one has only been tried in Chromium, with no real phone
or pen.

## The rules that must always hold

1. Coalitions are counted exactly, for up to fourteen voters.
2. Anyone who can block every proposal alone, or whose vote never matters, is named.
3. Among people who vote for themselves, more weight never shows less power.
4. The rules' sentence always gives the head count that they hold, whoever joins or leaves.
5. Wherever a lighter voter is shown with more power than a heavier one, the page says why.
6. A plan or a link that has ever opened still opens.
7. Rules that the page suggests, or says meet the requirements, meet them for today's founders however
   the switches are set.
8. The search misses nothing: no rules that it's to try are nearer and meet the requirements, and it
   reports none only when there are none.
9. Founders with the same hours and dollars get the same whole votes, and the total that's shown is the
   sum of the table's column.
10. Without whole votes, every answer goes by the blend's exact weights, which are only rounded to be
    shown, and the page gives no numbers of votes.
11. Scrolling never changes the plan.
12. Changing nothing never costs you your Undo.
13. After a link is opened, each of its charters' names that was free means the same rules to both
    people, and passing links back and forth stops adding charters.

## The other rules and limits

These fill in what SPEC.md leaves open.

### Founders and names

- A founder can have up to 20,000 hours and $1,000,000, so that exact weights stay fast to count.
- Names and employers have up to 24 characters, and are compared without regard to case. Any other
  difference counts, as between "O’Reilly" and "O'Reilly", or the Turkish "Işık" and "IŞIK". Nothing warns
  of two such employers, and no verdict tries them as one bloc.
- Any run of spaces in a typed or pasted name, employer or charter's name becomes one plain space, and the
  invisible characters U+00AD, U+200B, U+200E, U+200F, U+2060 and U+FEFF are dropped. Names that are
  already in a saved plan or a link stay as they are until they're edited, so two of those can look
  alike and still count as different.
- The employer "Independent", in any case, means no employer, wherever it comes from. Other words, such
  as "n/a", are employers.
- If Undo or another tab changes a founder whose form is open, that form can't be saved.

### Lists

- The columns are name, employer, hours and dollars, and a line may stop after any of them. A fourth
  column is always dollars, whatever its heading, and a "Total" row is a founder. An amount may end in
  ".00".
- Tabs part a line that has one, and otherwise commas do. So `Ann|Acme` is one name, `Acme,0,900` after a
  name and a tab is one employer, and between commas "1,200" is two entries.
- A line is refused for the first of these faults that it has.
  1. It has a tab, only its first entry is filled, and that has a comma or a semicolon. So "Lee, Ann"
     between tabs needs a second entry, such as 0 hours.
  2. It has a semicolon and no tab, and either fewer than four entries, or quotes that suit semicolons
     and not commas.
  3. Its quotes don't go round a whole entry. `Robert "Bob" Lee` has to be `"Robert ""Bob"" Lee"`.
  4. It has more than four entries, even if the last is empty.
- A list is also refused for headings in another order, a dollar sign in the hours, an amount with cents
  or a leading zero, or a number as the employer in a line of fewer than four entries.
- The first line is taken for headings if it has no number, and one of its entries is a column's name.
  The third heading only has to have the word "hours" in it, as "Hours worked" does. That alone marks the
  line as headings, unless its third or fourth entry has a digit, as "10 hours" does. Any other first line
  is a founder. After headings, the message ends "The first line was taken for headings.", and is shown
  even if the founders stay the same.
- Using a list edits every founder. An open list warns once before it replaces founders that have changed.

### Weights, majorities, blocs and charters

- If nobody has given any work, or any money, that part of the blend is shared equally.
- A majority is over half, two thirds, or at least a whole percentage from 51 to 100. Nobody abstains.
- A head count is a number of people, and keeps that number. If it's more than there are, it asks for
  everyone, and the rules' sentence and the slider say so. Moving the slider sets a number that's no
  more than there are.
- A bloc has all its members' weight and heads. Its members show no power of their own, since any split
  of the bloc's could break rule 3.
- A head count can lift a bloc above a heavier voter who brings fewer people. A note says so for each such
  bloc, beside the main picture and under every bar of power, and adds "Rounding hides the difference." if
  the two voters' weights or powers round to the same figure. The chart has a note for each bloc that's
  lifted anywhere in it, which gives those majorities.
- Without whole votes, a trial vote that rounds to the majority's line without being on it reads "Just
  under" or "Just over" that line.
- The widest gap between weight and power goes by the rounded figures, and is left out if it's under a
  point.
- A charter holds only rules, and is always tried on the current founders. An employer's totals in it are
  added up exactly, and then rounded.

### Whole votes

- "Use whole votes" is part of the rules, so a charter keeps it. It's off in the example, and in a plan or
  a link that doesn't mention it. Only the checkbox, using a charter, opening a link, Undo and "Start
  over" change it.
- A founder's votes are their exact percentage under the blend, rounded to the nearest whole number,
  with a half rounded up. That may be 0, and they needn't total 100. A bloc casts its members' votes.
- The votes are then the weights, for everything on the page, since they're what a meeting would count. A
  weight that's shown as a percentage is a share of all the votes, so 39 of 99 is 39.4%. The blend's own
  percentages could break rule 5.
- The table has a "Votes" column, with each founder's own votes, in a bloc or not. "Try a vote" gives
  votes in place of percentages, for each voter and in the tally.
- The rules' sentence is followed by another, such as "In whole votes, the majority is 67 of 100."
  That's for those rules and today's founders. A head count still applies as well.

### Requirements, verdicts and the search

- There are three requirements: nobody can block alone, every vote matters, and nobody has over N% of
  the power. The first two are ticked in the example, and in a plan or a link that doesn't mention them.
- N is a whole number from 1 to 99, and starts at 50. It's taken on Enter or on leaving its field, and
  after any other entry the last good one stands. Exactly N% is allowed, judged before rounding.
- Requirements belong to the plan, and not to a charter. With none ticked, there are no verdicts and no
  search.
- A verdict covers every line-up, whichever is set, and a bloc is one voter in it. It has a line for each
  broken requirement, about the first line-up that breaks it. Fewer blocs come first, and then the
  switches' order, so the first and fourth come before the second and third. The line names every voter
  at fault, in the main picture's order.
- The search tries the present blend and every blend in multiples of 5%, every majority, and the
  present head count and every one from none to everyone. A part that's kept stays as it is. Which
  parts are kept isn't saved. It tries them all in whole votes if the box is ticked, and none if not.
- Nearest means the least change in the blend, adding up its three differences, then the fewest steps
  of the majority's slider, and then the least change in the head count's number. Ties go to more
  equal, then more work, then the lower majority, and then the lower head count.
- An answer, or a search under way, is dropped when the founders, rules, requirements or kept parts
  change, in any tab. "Use these rules" changes only the rules.
- The page stays usable during a search. The slowest that are known take from 3 to 6 seconds on a
  four-core computer. They're for fourteen founders with near-equal amounts, two of them colleagues, and
  a limit of 8%, which no rules meet.

### Saving and links

- The whole plan is saved in the browser, travels in a link, and is replaced by "Start over". A browser
  that's killed may lose up to a minute of its last saves.
- Opening a link replaces the founders, rules, blocs and requirements, and keeps the charters of both
  plans. It asks first, unless your plan is exactly the link's or exactly the example. In the second case
  you get just the shared plan. A link also replaces a save that can't be read without asking.
- A shared charter keeps its name unless one of yours has that name with other rules. It then takes the
  lowest number, from 2, that makes a name which neither plan gives to other rules, and isn't added
  twice. If a link that was written by hand gives one name to two sets of rules, the earlier is numbered
  too.
- If the link changes the plan, the message has a sentence for each numbered charter, in the link's order,
  even one that you already had: "Its “Draft” is your “Draft (3)”."

### Undo

- Undo is offered after changing the founders, after saving, using or deleting a charter, and after "Use
  these rules", opening a link or starting over. The blend, the sliders, the switches, "Use whole votes"
  and the requirements offer none of their own.
- It has one step, which puts back the whole plan. It lasts for ten seconds, or until the plan changes in
  any tab, or its message or the page is closed. After that, a deletion is final.
- Whatever leaves the plan as it was leaves the offer as it was, and makes none of its own. For Undo, the
  order in which blocs were switched on is no part of the plan.

### Touch and high contrast

- A finger or a pen sets a slider when it lifts, or once it has gone sideways. It sets nothing if it
  scrolls the page, or catches a page that's still gliding.
- The blend's triangle is dragged in every direction, so a swipe that starts in it sets the blend and
  doesn't scroll. It isn't shown on a narrow screen.
- In high contrast, the chart's strips and the chosen employer take the system's colors. The bars of
  power, the meters, the map, the ribbons and the swatches keep the page's own.

## Working on the code

These commands test it, prove it and release it.

    stet test --scripts # the script and some of the tests need Chromium
    stet prove
    stet release        # writes the site to site/dist

In site/src/, rules/ has the arithmetic and its claims, with the longer proofs in rules/proofs/. drawing/
has the pictures' geometry, and views/ has the markup, each file with its own styles. state.stet keeps
the plan. Tests sit beside what they test, or in a file that's named for their subject, such as
undo.tests. The steps that they share are in helpers.tests.

The page uses Stet's look, data table, dialogs, toasts, tooltips, combobox, icons and worker. It leaves
out extra/undo, since one step in a toast is all that it offers, and the data table's grid, since a
founder's name has to be checked against the others before it's kept. It has no tabs, so that a
reader meets each part in turn.
