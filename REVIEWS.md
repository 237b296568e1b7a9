# Reviews

## 2027-01-09, at 3f1eb65

One bug was found, in Undo. No figure, name, verdict or search answer was found to be wrong.

### What was tried

All of it was on the built site, in Chromium.

- 1,327 generated plans of one to fourteen founders, in whole votes and not, with ties, zeros, blocs,
  head counts and amounts at the limits. The main picture, names, votes, map, trial vote, an employer's
  totals, the verdict and the chart (up to ten voters) all matched a new model in exact fractions. So
  did 882 searches, for up to seven founders.
- About 30 odd lists, odd amounts in the form, links with odd names or cut short, and 3,000 random steps.
- Double clicks and taps, two tabs, a tab left open on the last version, Back, an unreadable save, full
  storage, and widths from 320 to 1,400 pixels.
- Fourteen founders with 50 charters, which load in 0.4 seconds. The slowest search took 3 seconds.

### Bug: a press that changes nothing takes Undo away, so a double click on "Use" loses the draft

- **Input.** In the example, set the majority to 55%, and don't save it. Double-click "Use" on "Double
  majority". A double tap on a phone does the same, and so do two presses a second apart.
- **Right answer.** Undo is still offered, and brings back 10/45/45 at 55%. README.md says that it lasts
  "for ten seconds, or until the next change", and the second press changes nothing.
- **What it did.** The charter replaced the rules, and the offer of Undo vanished at the second press.
  The draft can't be got back.

Other work is lost in the same way:

- Delete "Double majority", and at once press "Use" on "First draft", which is already in use. Undo
  goes, and the charter is gone for good. So it does after saving a founder or the list unchanged, or
  pressing the chart's chosen column. The saved plan was the same before and after each of these.
- With founders of your own, open a link and press "Open it". Open that link again in the same tab,
  within the ten seconds. Undo goes, and your own founders with it.

### For the owner to decide

These follow limits that README.md names, so they aren't counted as bugs.

1. **Should two spellings of one employer get a warning?** Take `Ann,Işık,0,30 / Bob,IŞIK,0,30 /
   Cal,,0,40`, with 100% money and over half. No bloc is offered, and the page says "Meets your
   requirements." Spelled alike, they fail, since the bloc can block alone and Cal has no say. The two
   differ only in Turkish capitals, which Stet's comparison doesn't pair. `O’Reilly` beside `O'Reilly`
   gets the same verdict. An `Acme` between U+202A and U+202C is also split from a plain one, and those
   two can't be told apart on the page.
2. **Should a spreadsheet's other rows and columns be questioned?** A last row `Total,,15,500` becomes a
   founder with half of the hours and the money. Under the headings `Name,Employer,Hours,Commits`, or
   `Name,Employer,Hours 2025,Hours 2026`, the fourth column is taken for dollars. (You've already
   accepted that "Full name" becomes a founder, and that `Ann,Acme,1,200` is 1 hour and $200.)
3. **Is one step of Undo enough?** Delete two charters, and only the second comes back. Open a link over
   your own founders and then tick a requirement, and they're gone for good.
4. **Should a link say when it replaces a save that can't be read?** It opens with no question, and the
   warning about that save doesn't stay on the page. Nothing on the page brings such a save back.

## 2027-01-09, a second look, at 2f9c98f

The code is the same as in the review above, so its bug and its questions stand. Two smaller bugs were
found. No count, verdict or search answer was found to be wrong.

### What was tried

All of it was on the built site, in Chromium, with a phone's screen and touches emulated.

- 564 generated plans of eight to fourteen founders, whose searches the first review didn't compare. They
  had blocs, ties, zeros, amounts at the limits, kept parts, and whole votes or not. Every search's answer
  and every verdict's count of line-ups matched a new model that tries all the rules in exact integers.
- Links passed back and forth between two people, and the site served from a folder or opened as a file.
- A tab that was frozen, or left and brought back, while another changed the plan. Storage that's denied.
- Held keys, an input method, the employer's suggestions, the limit's field, sorting the table by a column
  that then goes, drags that leave the triangle, scrolling by touch, high contrast, and 35 more odd lists.
- Speed with fourteen founders. A slider's step took under 30 ms, or 130 ms at a quarter of the speed.
  After twelve abandoned searches, one that took 2.1 seconds took 2.6.

### Bug 1: a link gives one shared charter's name to another, and each exchange adds a copy

- **Input.** Ann and Bob each start from the example, and change only the majority. Ann saves "Draft" at
  55%. Bob saves "Draft" at 60% and "Draft (2)" at 75%. Ann opens Bob's link, and presses "Open it".
- **Right answer.** Ann's "Draft (2)" is Bob's, at 75%, and only his "Draft" is numbered. README.md says
  that a shared charter is only numbered when its name is taken, and Ann had no "Draft (2)".
- **What it did.** Ann's "Draft (2)" is at 60%, and Bob's has become "Draft (2) (2)". Nothing says so. If
  they agree on "Draft (2)", they've agreed to different rules.

Nobody has to type such a name. Let Ann have just "Draft" at 55% and Bob just "Draft" at 60%. Bob opens
Ann's link, Ann opens his, and so on in turn, with no other change. Each link adds one more copy of rules
that are already there. After six, Ann has seven charters for the two sets of rules, up to
"Draft (2) (2) (2) (2) (2) (2)", and each name means 55% to one of them and 60% to the other.

### Bug 2: a stray tab after a line with commas turns the whole line into a name

- **Input.** With 100% money and over half, paste `Ann,Acme,0,900 / Bob,,0,100 / Cal,,0,100 / Dot,,0,100`,
  with a tab at the end of Ann's line, where it can't be seen.
- **Right answer.** Either the line is refused, as `Ann;Acme;0;900` is, or it's read as it is without the
  tab. Then Ann has 75% of the weight and all the power.
- **What it did.** It took the list with no warning, and made a founder called "Ann,Acme,0,900", with no
  employer and $0, whose vote never matters. It says that nobody can block alone. The odd name is the only
  sign. Lines whose entries are parted by spaces, `|` or the full-width comma `，` become names too, if
  they fit in 24 characters.

### For the owner to decide

5. **Should scrolling on a phone be able to change the rules?** At 390 pixels wide, swipe up the page from
   the right part of the "Equal votes" slider. The page scrolls, and the example's blend goes from 10/45/45
   to 82/9/9. That's saved, has no Undo, and withdraws any Undo on offer, as for a founder who was just
   removed. The majority and the head count move in the same way. A bare slider in Chromium does this too,
   so it isn't counted as a bug, but these span the screen. No real phone was tried.
6. **Should a row from a spreadsheet be able to have quotes in a name?** `Robert "Bob" Lee`, followed by
   tabs and his other entries, is refused with "quotes have to go round a whole entry". README.md doesn't
   give that limit.
7. **Should the page support high contrast?** With forced colors, the chart's "A veto" and "No say" strips
   are blank at every majority, so they seem to report none. The bars of power and the trial vote's meter
   vanish too. The names, the figures and the advice can still be read.
