# Votes and Real Power

A page for the founders of a community who are writing its voting rules. It counts every possible
coalition, and shows how often each voter is decisive (the Banzhaf index), beside the weight that
they have on paper. It has no server, and keeps everything in the browser.

It's written in Stet, whose pages are experimental. It has only been tried in Chromium.

    stet run --watch    # serves it at http://127.0.0.1:8080 (needs Node 22.15 or later)
    stet test --scripts # the script and some of the tests need Chromium
    stet prove
    stet release        # writes the site to site/dist

## Using it

- **Set the rules.** Blend equal votes, work and money with the triangle or the sliders, and choose
  a majority and any head count. Ribbons show each weight turning into power.
- **Use whole votes,** to give each founder a number that can be counted by hand in a meeting.
- **Try a vote,** by hand or from a map of every coalition, to see who is decisive in it.
- **See every majority at once,** and which ones avoid both a veto and a wasted vote.
- **Find fair rules.** Tick what you require, see whether your rules meet it whoever teams up, and
  search for the nearest rules that do.
- **Save charters.** Each shows one employer's people voting separately, and as a bloc, and says
  whether it meets your requirements.
- **Put in your own group,** one at a time or pasted from a spreadsheet.
- **Copy a link** to share it all. The link itself holds the names and the amounts.

## The rules that it keeps

1. Coalitions are counted exactly, for up to fourteen voters.
2. Anyone who can block every proposal alone, or whose vote never matters, is named.
3. Among people who vote for themselves, more weight never shows less power.
4. The rules' sentence always gives the head count that they hold, whoever joins or leaves.
5. Wherever a lighter voter is shown with more power than a heavier one, the page says why.
6. Every plan and link that opened before still opens.
7. Rules that the page suggests, or says meet the requirements, meet them for today's founders however
   the switches are set.
8. The search misses nothing: no rules that it's to try are nearer and meet the requirements, and it
   reports none only when there are none.
9. Founders with the same hours and dollars get the same whole votes, and the total that's shown is the
   sum of the table's column.
10. Rules without whole votes give every answer that they gave before there were whole votes.
11. Scrolling never changes the plan.
12. Changing nothing never costs you your Undo.
13. After a link is opened, each of its charters' names that was free means the same rules to both
    people, and passing links back and forth stops adding charters.

These fill in what the brief leaves open.

- **A bloc is one voter,** with all its members' weight and heads. Its members show no power of
  their own, since any split of the bloc's could break rule 3. It keeps its true figures, so a head
  count can lift it above a heavier voter who brings fewer people. A note says so for each such bloc,
  beside the main picture and under every bar of power. The chart of majorities has a note for each
  bloc that's lifted anywhere in it, which gives those majorities.
- A charter holds only rules, and is always tried on the current founders.
- A majority is over half, two thirds, or at least a whole percentage from 51 to 100. Nobody abstains.
- Without whole votes, a trial vote that rounds to the majority's line without being on it reads "Just
  under" or "Just over" that line. A bloc's note adds "Rounding hides the difference." if the two
  voters' weights or powers round to the same figure.
- A head count is a number of people, and keeps that number. If it's more than there are, it asks for
  everyone, and the rules' sentence and the slider say so. Moving the slider sets a number that's no
  more than there are.
- A finger or a pen sets a slider when it lifts, or once it has gone sideways. It sets nothing if it
  scrolls the page, or catches a page that's still gliding. The triangle is dragged in every direction,
  so a swipe that starts in it sets the blend and doesn't scroll. It isn't shown on a narrow screen.
- If nobody has given any work, or any money, that part of the blend is shared equally.
- A founder can have up to 20,000 hours and $1,000,000, so that exact weights stay fast to count.
- Names and employers have up to 24 characters, and are compared without regard to case. Any
  run of spaces in a typed or pasted name, employer or charter's name becomes one plain space, and the
  invisible characters U+00AD, U+200B, U+200E, U+200F, U+2060 and U+FEFF are dropped. Names that are
  already in a saved plan or a link stay as they are until they're edited, so two of those can look
  alike and still count as different. Using the list edits every founder.
- The employer "Independent", in any case, means no employer: in the form, a list, a saved plan or a
  link. Other words, such as "n/a", are employers.
- A pasted list has its columns in the order name, employer, hours, dollars, and may stop after any
  of them. An amount may end in ".00". Between commas, "1,200" is two entries.
- A list's first line is taken for headings if it has no number, and one of its entries is one of
  those four words. The third heading only has to have the word "hours" in it, as "Hours worked" does.
  That alone marks the line as headings, unless its third or fourth entry has a digit, as "10 hours"
  does. Any other first line is read as a founder. After headings, the message ends "The first
  line was taken for headings.", and is shown even if the founders stay the same.
- A list is refused for headings in another order, a dollar sign in the hours, or an amount with cents
  or a leading zero. A line of fewer than four entries is refused if its employer is a number, or if
  it has a semicolon and no tab. A line that has a tab is refused if only its first entry is filled, and
  that has a comma or a semicolon. So "Lee, Ann" between tabs needs a second entry, such as 0 hours.
- If Undo or another tab changes a founder whose form is open, that form can't be saved. An open list
  warns once before it replaces founders that have changed.
- Opening a link replaces the founders, the rules and the requirements, and keeps the charters of both
  plans. Someone who has changed nothing in the example gets just the shared plan.
- A shared charter keeps its name unless one of yours has that name with other rules. It then takes the
  lowest number, from 2, that makes a name which neither plan gives to other rules, and isn't added
  twice. If the link changes the plan, the message has a sentence for each such charter, in the link's
  order, even one that you already had: "Its “Draft” is your “Draft (3)”." If a link that was written by
  hand gives one name to two sets of rules, the earlier is numbered too.
- Undo lasts for ten seconds, or until the plan changes in any tab, or its message or the page is
  closed. After that, a deletion is final. Whatever leaves the plan as it was leaves the offer as it
  was, and makes none of its own. The order in which blocs were switched on is no part of the plan.
- In high contrast, the chart's strips and the chosen employer take the system's colors. The bars of
  power, the meters, the map, the ribbons and the swatches keep the page's own.
- A browser that's killed may lose its last saves: seconds' worth when tried, and up to a minute by
  Stet's guide.

### Limits

- Employers that are spelled differently are different, as "O’Reilly" and "O'Reilly" are, or "Işık" and
  "IŞIK". Nothing warns of it, and no verdict tries the two as one bloc.
- A "Total" row in a list is a founder, and a fourth column is always dollars, whatever its heading.
- Only commas and tabs part a list's entries, so `Ann|Acme` is one name. In a line that has a tab, only
  tabs do, so `Acme,0,900` after a name and a tab is one employer.
- Quotes go round a whole entry. `Robert "Bob" Lee` is refused, and has to be `"Robert ""Bob"" Lee"`.
- Undo has one step.
- A link replaces a save that can't be read, without asking.

### Whole votes

- "Use whole votes" is part of the rules, so it's saved, a charter keeps it, and it travels in links.
  It's off in the example, and in older plans and links. Only the checkbox, using a charter, opening a
  link, Undo and "Start over" change it. Like a slider, it offers no Undo of its own.
- A founder's votes are their exact percentage under the blend, rounded to the nearest whole number,
  with a half rounded up. That may be 0, and they needn't total 100. A bloc casts its members' votes.
- **The votes are then the weights,** since they're what a meeting would count. Power, the names, the
  map, the chart, charters, verdicts and the search all go by them. A weight that's shown as a
  percentage is a share of all the votes, so 39 of 99 is 39.4%. The blend's own percentages could show
  a bloc as heavier than a voter who has more votes and more power, which would break rule 5.
- The table has a "Votes" column, with each founder's own votes, in a bloc or not.
- The rules' sentence is followed by another, such as "In whole votes, the majority is 67 of 100."
  That's the fewest votes that reach the majority, out of everyone's, for those rules and today's
  founders. A head count still applies as well.
- "Try a vote" gives votes in place of percentages, for each voter and in the tally.

### Requirements, verdicts and the search

- There are three requirements: nobody can block alone, every vote matters, and nobody has over N% of
  the power. The first two start ticked, in older plans and links too. A bloc is one voter here as well.
- N is a whole number from 1 to 99, and starts at 50. It's taken on Enter or on leaving its field, and
  after any other entry the last good one stands. Exactly N% is allowed, judged before rounding.
- Requirements belong to the plan, and not to a charter. So they're saved, travel in links, and follow
  Undo and "Start over". Like a slider, changing one offers no Undo of its own. With none ticked, there
  are no verdicts and no search.
- A line-up is one setting of the "votes together" switches. A verdict covers them all, whichever is
  set, and has a line for each broken requirement, about the first line-up that breaks it. Fewer blocs
  come first, and then the switches' order, so the first and fourth come before the second and third.
  The line names every voter at fault, in the main picture's order.
- The search tries the present blend and every blend in multiples of 5%, every majority, and the
  present head count and every one from none to everyone. A part that's kept stays as it is. Which
  parts are kept isn't saved. It tries them all in whole votes if the box is ticked, and none if not.
- Nearest means the least change in the blend, adding up its three differences, then the fewest steps
  of the majority's slider, and then the least change in the head count's number. Ties go to more
  equal, then more work, then the lower majority, and then the lower head count.
- An answer, or a search under way, is dropped when the founders, rules, requirements or kept parts
  change, in any tab. "Use these rules" changes only the rules, and offers Undo.
- The search runs in a worker, so the page stays usable. The slowest that was measured took 5.6 seconds,
  in Chromium on a four-core machine, and from 4 to 7 in earlier builds. That was for fourteen founders
  with mostly near-equal amounts, two of them colleagues, and a limit of 8%, which no rules meet. The
  ticket's searches for fourteen founders take 0.2 seconds or less. Whole votes were no slower. No
  phone was timed.

## What's proved

These hold for every input. They're about the figures and lists that the page works out. Drawing those
and putting them into words is only tested, apart from two parts of the rules' sentence, given below.
A "voter" is one person or one bloc. "Weight" means votes if the rules use whole votes. Nearly all the
files that are named are in site/src/rules/.

Counting power, which is rules 1 to 3, and finding the notes for rule 5:

- **The count is exact.** Each voter's count equals the number of coalitions in which they're
  decisive, from a list that has every coalition just once (banzhaf.stet).
- **The extremes are found.** A voter is marked as blocking alone, passing alone or never mattering
  exactly when that's true over all coalitions (power.stet). The lists of who can block and who never
  matters leave nobody out, and add nobody. Anyone who can pass proposals alone is found, and is then
  the only voter who blocks or matters (findings.stet).
- **The right name is given.** A person who votes for themselves has their own name and employer,
  and a bloc is named after its members' employer (assembly.stet).
- **More weight never has less power,** between any two people who vote for themselves, both exactly
  and after rounding. The same goes for blocs, unless there's a head count and the lighter voter has
  more people (assembly.stet).
- **That exception is always found.** Every voter who has more power than a heavier one is picked out
  for a note, and is always a bloc that brings more people to a head count (findings.stet). The chart
  finds exactly the majorities at which this happens (sweep.stet).

What goes into the count:

- **Without whole votes, weights follow the blend with no rounding.** With them, each founder has
  their exact percentage to the nearest vote, with a half rounded up, and someone always has a vote
  (weights.stet).
- **Founders with the same hours and dollars get the same weight or votes,** and nobody gets less than
  someone who has done no more and given no more (weights.stet).
- **The majority is judged exactly,** even for a vote that's right on the line. It always takes over
  half of the weight, and never more than all of it (charter.stet).
- **Every founder is counted once,** alone or in a bloc. A bloc is all the people of an employer that
  votes together, with just their weight and their number. People whose employer is blank or
  "Independent" never form a bloc, and aren't offered as one (blocs.stet, assembly.stet, founders.stet).

What founders choose their rules from:

- **An employer's totals in a charter** are its people's weights and its voters' exact counts,
  added up and then rounded. Its weight is the same apart and as a bloc (what_if.stet).
- **The chart's figures** cover every majority, in order, and give each voter their own power at
  each. Its advice has exactly the majorities with no veto and no wasted vote, for the blocs that are
  switched on at the time (sweep.stet, charter.stet).
- **The rules' sentence keeps their head count,** whoever joins or leaves. In whole votes, its ending,
  such as "67 of 100", is the fewest votes that reach the majority, out of everyone's (wording.stet).
  The rest is only tested: its blend, its majority, how the head count's number is written, and that
  it mentions no head count when there's none.
- **The widest gap** between weight and power is the widest among the rounded figures. It's left out
  only if every gap is under a point (findings.stet).
- **A rounded share** is within 0.05 points of the truth, and is only 0% or 100% if it really is
  (share.stet).
- **Rounding never makes a trial vote seem to reach a majority that it misses,** or the reverse. If the
  weight in favor only rounds to the majority's figure, it's found to be just under or just over
  (near_miss.stet).

Requirements and the search, which are rules 7 and 8:

- **Rules pass a verdict exactly when they meet the requirements however the switches are set.** A
  verdict counts the line-ups that fail. For each broken requirement, it finds the first line-up that
  breaks it, and exactly the voters who are at fault there (verdict.stet).
- **No setting of the switches is missed,** and each is counted as the main picture would count it
  (line_ups.stet, assembly.stet).
- **Each requirement is judged over all coalitions,** and the limit on the exact counts
  (requirements.stet).
- **The search's answer meets the requirements however the switches are set.** It leaves "Use whole
  votes" and the kept parts as they are. Among the rules that it's to try, it's the nearest that meets
  them, with ties settled as above. It finds none only if none of those do (search.stet).

Saved work:

- **Opening a link loses no charter.** Your own are unchanged, each shared one is there with its
  rules and its name, perhaps numbered, and none is made up. If your whole plan is still the example,
  only the shared ones are left (plan.stet).
- **A link's name that was free means the same rules to both people,** unless the link itself gives it to
  two sets of rules. A shared charter whose name you give to other rules is picked out for the message,
  with a name that has its rules in your plan (plan.stet).
- **A list that's accepted has a founder for each line that isn't blank,** or one fewer if it's found to
  have headings (roster_text.stet). What each line is read as, and the message, are only tested.
- **Saving a charter** replaces one of the same name if there is one, and touches no other. Changing
  the founders leaves the charters and the rules alone (plan.stet).
- **Editing a founder** never adds a person or overwrites anyone else. It's refused if that founder
  was changed or removed while the form was open (founders.stet).
- **The page starts over only after a yes** (site/src/app.stet). This one relies on Stet's
  experimental model of a page.

### Where the proofs stop

- Working out an assembly, a charter's comparison or the chart's figures is proved to end without a
  panic, for any valid roster and rules. That leaves out running out of memory or stack, and the
  count recurses only once for each voter. The other claims are about calls that return.
- Blocs, verdicts and the search only know that two people are colleagues if their employers' names
  match, which is left to Stet's `unicode.name_key`. It ignores case, except that it doesn't pair
  Turkish ı with I, or i with İ. A curly apostrophe for a straight one, or an invisible character, makes
  two employers of one. Dropping the six invisible ones that are listed above is only tested.
- Nothing is proved about the JavaScript that Stet generates.

## What's checked as it runs

A roster has one to fourteen people, with different names and amounts within the limits. A blend adds
up to 100%, and no two charters have the very same name. A saved plan or a link that breaks one of
these is refused.

## What's only tested

- That the views pass the right values to the proved functions, and all that they draw or put into
  words. Page tests read it back for four people whose coalitions were counted by hand.
- That the slider gives the head count, and that a note says when rounding hides a difference.
- That plans and links from earlier versions still open.
- That each line-up is listed just once, and the order of the line-ups, a verdict's lines and its names.
- That a verdict and a search come to an end, and that an answer or a search is dropped after a change.
- The requirements' checkboxes, the limit's field, "Show me" and "Use these rules". The message for a
  worker that can't be loaded was only tried by hand.
- The weights and votes in the table of founders, that its column adds up to the total that's shown,
  and the map of coalitions.
- What ticks and unticks "Use whole votes", and the votes in "Try a vote".
- Rule 10, beyond the weights being the exact ones and the rules' sentence having nothing added.
- That the advice and the chart's notes join neighboring majorities into one range.
- That numbering a shared charter comes to an end, takes the lowest number and never gives two charters
  one name, and that opening a link twice, or passing links back and forth, stops adding charters.
- That a link asks before it replaces your founders and rules, and that its message names just the
  numbered charters, in the link's order.
- Rule 11, by swiping from every control with an emulated finger. Catching a gliding page was only tried
  by hand, also emulated. No real phone and no pen was tried.
- Rule 12, by runs of presses in two tabs.
- High contrast, by test/high_contrast.mjs, which compares the page's pixels in ordinary colors and in
  Chromium's two forced palettes.
- The forms, pasted lists, the blocs' switches, saving, deleting, Undo, and writing and reading links.

rules/model.tests is a plain model that shares no arithmetic with the code. Generated groups of one
to fourteen people are compared with it, with several blocs, head counts and amounts at the limits,
in whole votes and not. So are the page's main picture, names, table, map and verdict for fourteen
people, and its whole chart, which checks the JavaScript too. Of those, only the table's votes are
compared in whole votes. Searches are compared with it for up to five people. The counts also match
the known ones for the Common Market of 1958 and Nassau County.

## The code

In site/src/, rules/ has the arithmetic and its proofs, drawing/ has the pictures' geometry, and
views/ has the markup. state.stet keeps the plan.

It uses Stet's look, data table, dialogs, toasts, tooltips, combobox, icons and worker. It leaves out
extra/undo, since one step in a toast is all that it offers, and the data table's grid, since a
founder's name has to be checked against the others before it's kept. It has no tabs, so that a
reader meets each part in turn.
