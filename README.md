# Votes and Real Power

A page for the founders of a community who are writing its voting rules. It counts every possible
coalition, and shows how often each voter is decisive (the Banzhaf index), beside the weight that
they have on paper. It has no server, and keeps everything in the browser.

It's written in Stet, whose pages are experimental. It has only been tried in Chromium.

    stet run --watch    # serves it at http://127.0.0.1:8080 (needs Node 22.15 or later)
    stet test           # some of the tests need Chromium
    stet prove
    stet release        # writes the site to site/dist

## Using it

- **Set the rules.** Blend equal votes, work and money with the triangle or the sliders, and choose
  a majority and any head count. Ribbons show each weight turning into power.
- **Try a vote,** by hand or from a map of every coalition, to see who is decisive in it.
- **See every majority at once,** and which ones avoid both a veto and a wasted vote.
- **Save charters.** Each shows one employer's people voting separately, and as a bloc.
- **Put in your own group,** one at a time or pasted from a spreadsheet.
- **Copy a link** to share it all. The link itself holds the names and the amounts.

## The rules that it keeps

1. Coalitions are counted exactly, for up to fourteen voters.
2. Anyone who can block every proposal alone, or whose vote never matters, is named.
3. A member with more weight never shows less power than one with less.

The brief leaves these open, so they were decided here.

- **A bloc is one voter,** with all its members' weight and heads. Its members show no power of
  their own, since any split of the bloc's could break rule 3. With a head count, a bloc can truly
  have more power than a heavier voter who brings fewer people. A note beside the main
  picture says so when it does.
- A charter holds only rules, and is always tried on the current founders.
- A majority is over half, two thirds, or at least a whole percentage from 51 to 100. Nobody abstains.
- A head count is a number of people. If it's more than there are, it asks for everyone.
- If nobody has given any work, or any money, that part of the blend is shared equally.
- A founder can have up to 20,000 hours and $1,000,000, so that exact weights stay fast to count.
- Names and employers have up to 24 characters, and are compared without regard to case.
- Undo lasts for ten seconds, or until the next change in any tab.

## What's proved

These hold for every input, in calls that return. The claims are in site/src/rules/.

- **The count is exact.** Each voter's count equals the number of coalitions in which they're
  decisive, from a list that has every coalition just once (banzhaf.stet).
- **The extremes are found.** A voter is marked as blocking alone, passing alone or never mattering
  exactly when that's true over all coalitions (power.stet). The lists of those who block and those
  who never matter have just the voters so marked (findings.stet).
- **More weight never has less power,** between any two people who vote for themselves, both exactly
  and after rounding. The same goes for blocs, unless there's a head count and the lighter voter has
  more people (assembly.stet).
- **Weights follow the blend with no rounding,** and nobody gets less than someone who has done no
  more and given no more (weights.stet).
- **A threshold is met exactly when its fraction is reached.** It's always over half of the weight,
  and never more than all of it (charter.stet).
- **Every founder is in exactly one voter,** which has just its members' weight and heads
  (assembly.stet).
- **A rounded share** is within 0.05 points of the truth, and is only 0% or 100% if it really is
  (share.stet).

## What's only tested

- Which founders join which bloc, and that the count doesn't panic. Generated groups are compared
  with a plain model, and the counts with the known ones for the Common Market of 1958 and Nassau County.
- An employer's totals in a charter, the chart of majorities, the map of coalitions, and the weights
  in the table of founders. These use the proved functions, but how they feed and add them isn't proved.
- All that's drawn or put into words, and the forms, pasted lists, saving, Undo and links. Page tests
  read the figures and drawings back for four people whose coalitions were counted by hand.

## The code

In site/src/, rules/ has the arithmetic and its proofs, drawing/ has the pictures' geometry, and
views/ has the markup. state.stet keeps the plan.

It uses Stet's look, data table, dialogs, toasts, tooltips, combobox and icons. It leaves out
extra/undo, since one step in a toast is all that it offers, and the data table's grid, since a
founder's name has to be checked against the others before it's kept. It has no tabs, so that a
reader meets each part in turn.
