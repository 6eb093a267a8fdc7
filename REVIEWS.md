# Reviews

## 2027-01-09, of be12d63

One bug was found, in a question on the statement. No payment was found to break README's rules.

### What was tried

All of it was on the built page, in Chromium.

- 200 generated estates, with ticks, ties, zeros, shares and ended branches. The payments on
  Statement and Compare by both methods, and the classes and balance on Step through with the
  slider, all matched a separate model. The ticket's cases 1, 4, 5 and 6 came out right.
- Ticking twice, dragging a ticked line while typing in it, Undo, Redo, Put back, a reload, two
  tabs, full storage, and replacing an estate and getting it back by Undo and from its file.
- Files that were empty, cut short, doubled or deeply nested, or had bad amounts or a repeated id.
- A window 380 pixels wide, a five-page PDF, and a PDF made in dark mode.
- 498 debts, 249 classes, 476 people, and 20 shares in 5,000 steps. The slowest screen took
  5 seconds.

### Bug

**1. The statement counts debts that are already paid among those that "go unpaid".**

- **Input.** In the example, make the apartment $0.00 and the savings $13,250.37, so that the assets
  are $26,000.00. Tick the cloud hosting, and open Statement.
- **Right answer.** The only creditors who go without their money are the hospital and the credit
  card, who are owed $25,592.86 in all. The hosting has had its whole $1,676.62, and the statement
  asks separately about the $1,407.12 of that which isn't covered.
- **What it did.** It says "Debts of $26,999.98 go unpaid", which includes that $1,407.12. Tick the
  hospital and the credit card too, and it still says so, just below "Hospital, Credit card and Cloud
  hosting were already paid $27,269.48", though every other debt is shown as paid in full. Rule 27
  leaves the excess out of the payments, but the lawyer is told of a debt that nobody is owed.
- **Gifts do the same.** In the example, make the apartment $0.00 and tick the code club. It says
  "The gifts fall $65,999.98 short. Does the will say which to reduce first?", though the two that
  are still to be paid come to $60,000.00. That one could be read as the class's shortfall.

### For the owner to decide

These follow README, but could hurt a user.

1. **Should money that's already paid in a later class still be offered to an earlier one (rule
   27)?** In the example, make the apartment $0.00 and the savings $30,250.37, and tick the code
   club. Of the $43,000.00, only $36,000.00 is still in hand, but the debts are allotted all
   $43,000.00. "Other debts" gets $17,269.50, where only $10,269.50 could be paid unless the club
   pays its gift back. That's the overstatement that the ticket set out to remove, but across
   classes. The statement does ask about the $7,000.00, and the gifts' step mentions it. But the
   explanations of "Other debts" and of the last step don't, so an executor who pays from them
   would run out of money.
2. **Should the statement ask about a typed taker who has the name of someone who has died (rule
   18)?** In the example, add a share of 50%, and type "Cora" where you could have picked her. The
   statement pays Cora $60,000.01, says elsewhere that Cora has died, and asks nothing about it. Had
   she been picked, that money would go to her descendants. A gift with her name is questioned
   (rule 12).

## 2027-01-09, of 1cf5656

A second review of the same code, where the first didn't look. One bug was found, in which an entry
is lost. No arithmetic was found to be wrong. The first review's bug wasn't tried again.

### What was tried

All of it was on the built page, in Chromium.

- About 1,500 random actions on Enter, by mouse, keyboard and emulated touch: typing, adding,
  removing, ticking, Undo, and dragging lines, classes, shares and people. After each, the fields
  matched the kept estate. Seven drags in the tree, one into its own branch, came out right.
- 848 steps down generated families, with and without shares, by both methods. Each step's chart,
  table and "Paid so far" matched a separate model. So did whom Compare names, and the sum it moves.
- 37 odd amounts and parts, and names with markup, a NUL, half an emoji, Arabic or Hebrew.
- Leaving the tab or reloading in the middle of a field, blocked storage, an unreadable kept estate
  and going offline. Cancelling, undoing and redoing an opening with its method, and a file with a
  byte order mark.
- Windows from 320 to 1280 pixels wide, ten classes, the date in four time zones, and the print
  layout at A4's width with the longest names and figures. At 380 pixels a figure in the millions
  can wrap, as "$1,120,000.0" and then "2", but none of it is lost.

### Bug

**1. An amount that's refused on leaving the tab is lost, and the warning is gone before it's seen.**

- **Input.** In the example, click "Add a debt" under "Other debts", and name it Mortgage. Put
  `52,300.00 USD` in its amount, as if pasted from a bank's page. With the cursor still in that
  field, switch to another browser tab for 15 seconds, come back, and open Statement.
- **Right answer.** On coming back, the executor is told that the amount wasn't saved, or finds
  their text still in the field. Refusing it is fair, but README says that "a field is saved when
  you leave it or the tab", so with no warning they'll take it as saved.
- **What it did.** It emptied the field, and showed and removed its warning while the tab was
  hidden. Nothing marks the field. The statement has the mortgage as due $0.00, and gives the family
  $120,000.02, where that debt would leave $67,700.02.
- **An edit is harder to notice.** Change Savings to `52 300.00` in the same way, and it's back at
  41,250.37. A share's part of `33 1/3%` is emptied likewise. After only 5 seconds away, the warning
  was still there.

### For the owner to decide

README doesn't rule these out, but they could hurt a user.

1. **Should a share remember its typed taker when the choice of taker moves away and back?** In the
   example, add a share of 50% for Tomas, and tick "Has died". On the choice of taker, press Down
   and then Up, as one might to look through it. It says "Typed name" again, but the name and the
   tick are gone. The share no longer fails, so the statement pays "Unnamed person" $60,000.01,
   halves what the family gets, and asks nothing about it. Enter does show the empty name.
2. **Should a change in one tab end Undo in the other without a word?** With two tabs open, remove
   Cora's branch in one, and change an amount in the other. Neither tab can now bring the branch
   back. "Put back" says to "use Undo", which is disabled. The code means to protect the other tab's
   change, but README says only that "changes can be undone".
