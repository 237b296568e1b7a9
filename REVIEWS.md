# Reviews

## 2027-01-09, at 3f1eb65

One bug was found, in Undo. No figure, name, verdict or search answer was found to be wrong.

### What was tried

All of it was on the built site, in Chromium.

- 1,327 generated plans of one to fourteen founders, in whole votes and not, with ties, zeros, blocs,
  head counts and amounts at the limits. The main picture, names, votes, map, trial vote, an employer's
  totals, the verdict and the chart (up to ten voters) all matched a new model in exact fractions. So
  did 882 searches, for up to seven founders.
- About 30 odd lists, odd amounts in the form, links with odd names or cut short, and 3,000 random steps.
- Double clicks and taps, two tabs, a tab left open on the last version, Back, an unreadable save, full
  storage, and widths from 320 to 1,400 pixels.
- Fourteen founders with 50 charters, which load in 0.4 seconds. The slowest search took 3 seconds.

### Bug: a press that changes nothing takes Undo away, so a double click on "Use" loses the draft

- **Input.** In the example, set the majority to 55%, and don't save it. Double-click "Use" on "Double
  majority". A double tap on a phone does the same, and so do two presses a second apart.
- **Right answer.** Undo is still offered, and brings back 10/45/45 at 55%. README.md says that it lasts
  "for ten seconds, or until the next change", and the second press changes nothing.
- **What it did.** The charter replaced the rules, and the offer of Undo vanished at the second press.
  The draft can't be got back.

Other work is lost in the same way:

- Delete "Double majority", and at once press "Use" on "First draft", which is already in use. Undo
  goes, and the charter is gone for good. So it does after saving a founder or the list unchanged, or
  pressing the chart's chosen column. The saved plan was the same before and after each of these.
- With founders of your own, open a link and press "Open it". Open that link again in the same tab,
  within the ten seconds. Undo goes, and your own founders with it.

### For the owner to decide

These follow limits that README.md names, so they aren't counted as bugs.

1. **Should two spellings of one employer get a warning?** Take `Ann,Işık,0,30 / Bob,IŞIK,0,30 /
   Cal,,0,40`, with 100% money and over half. No bloc is offered, and the page says "Meets your
   requirements." Spelled alike, they fail, since the bloc can block alone and Cal has no say. The two
   differ only in Turkish capitals, which Stet's comparison doesn't pair. `O’Reilly` beside `O'Reilly`
   gets the same verdict. An `Acme` between U+202A and U+202C is also split from a plain one, and those
   two can't be told apart on the page.
2. **Should a spreadsheet's other rows and columns be questioned?** A last row `Total,,15,500` becomes a
   founder with half of the hours and the money. Under the headings `Name,Employer,Hours,Commits`, or
   `Name,Employer,Hours 2025,Hours 2026`, the fourth column is taken for dollars. (You've already
   accepted that "Full name" becomes a founder, and that `Ann,Acme,1,200` is 1 hour and $200.)
3. **Is one step of Undo enough?** Delete two charters, and only the second comes back. Open a link over
   your own founders and then tick a requirement, and they're gone for good.
4. **Should a link say when it replaces a save that can't be read?** It opens with no question, and the
   warning about that save doesn't stay on the page. Nothing on the page brings such a save back.
