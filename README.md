# Dividing an Estate Stepwise

This web page is for executors who want to understand an estate's arithmetic before they see their
lawyer. It pays each class of debts and gifts in turn, shrinks a class in proportion when the money
runs short, shares the remainder as the will says, and passes it down the family tree. It isn't
legal advice. It has no server, so what you enter stays in your browser, unless you save it to a
file for another executor to open.

## Running it

It's written in Stet, whose pages are experimental and have been tried mostly in Chromium.

    stet run --watch     # serves the page, and needs Node 22.15 or later
    stet test --scripts  # most of the page tests need Chromium
    stet prove

The page opens on a made-up estate, and has four screens.

- **Enter** takes the assets, debts, gifts, family and any shares of the remainder. You drag the
  classes into the order of payment.
- **Step through** pays it out. Use the buttons or the arrow keys, or click any step to go to it.
- **Compare** sets division by branch beside division by generation, heir by heir.
- **Statement** is a provisional one to print, with questions for the lawyer.

## A small estate, from start to statement

Sam Reyes leaves some savings, a funeral bill and a gift to a library. Sam's daughter Una is alive,
and Sam's son Vic has died, leaving Wen and Xia. Press Enter after each thing that you type.

1. Click "Enter", and then "Start a blank estate". Type `Sam Reyes` as the name.
2. Under "Assets", name the empty line `Savings`, and make it `10,000.01`.
3. In "Funeral and fees", click "Add a debt". Name it `Funeral home`, and make it `3,000`.
4. In "Gifts in the will", click "Add a gift". Name it `Library`, and make it `1,000`.
5. Under "Family", click "Add to the first generation", and type `Una`. Do the same for `Vic`, and
   tick "Has died".
6. Click "Add a child of Vic", and type `Wen`. Select Vic in the tree again, and add `Xia` likewise.
7. Click "Statement".

Its summary says "Paid $10,000.01 + remaining $0.00 = estate $10,000.01". The funeral home gets
$3,000.00 and the library gets $1,000.00, which leaves $6,000.01 for the family. Vic's half passes
to his children, and the leftover cent goes to Una, who is listed first.

| Heir | Part of remainder | Paid |
|-|-|-|
| Una | 1/2 | $3,000.01 |
| Wen *child of Vic* | 1/4 | $1,500.00 |
| Xia *child of Vic* | 1/4 | $1,500.00 |
| Total | all | $6,000.01 |

Now go back to Enter, and make the savings `3,600`. The statement still pays the funeral home in
full, but the library gets $600.00, which is $400.00 short, and the family gets nothing.

## The rules

The law differs from place to place. What the page assumes about it is in rules 2, 3, 7, 8 and 12
to 14.

### Debts and gifts

1. Money paid plus money remaining equals the estate, to the cent, at every step.
2. No class receives anything until the earlier ones are paid in full, and the remainder comes last.
   Any order of the classes is accepted.
3. Every gift in a class is a sum of money, and is paid even if it names someone who has died. No
   tax or interest is worked out.
4. When a sum is shared in proportion, each payment is rounded down. The leftover cents go one each
   to those who lost the most by that, and in a tie to whoever is listed first.
5. A class that falls short gets all that's left. Its lines that are ticked "Already paid" are paid
   in full at its step, and the others share what those leave in proportion. If even the ticked
   lines come to more than reaches the class, they share that in proportion, and the others get
   nothing. So ticks change no figure in a class that has enough, nor what any class gets in all.
6. The money in hand is the assets less every ticked amount, and is never below zero. It's counted
   off against the unticked lines' payments, class by class in order, and changes none of them. Each
   class that it doesn't cover says how much isn't in hand, because it was already paid in a later
   class. The last step gives the total, and so does the statement where it says that the money ran
   out.

### The family

7. An heir is someone who's alive and has no living ancestor in the tree. A branch with no living
   member takes no share. A spouse has no special share, so enter what the will gives them as a
   share of the remainder or as a gift.
8. The first split is among the first generation, even if all of them have died. **By branch**,
   which is strict *per stirpes*, the share of someone who has died is split among their own
   children. **By generation**, or *per capita at each generation*, the shares of all in a
   generation who have died are pooled, and split among all of their children.
9. Each split is equal and rounded down, and its leftover cents go one each from the top of the
   tree. So the methods can differ by leftover cents even where an heir's exact fraction is equal.

### Shares of the remainder

10. A share has a part and a taker. A part is a percentage or a fraction, and is exact and keeps its
    form, so 2/4 stays 2/4. A blank one is zero. The parts can't come to more than the whole, even
    counting those that fail. What they leave is "the rest", which is listed last and goes to the
    family. It's written as a fraction in lowest terms if any part above zero is a fraction, and
    otherwise as a percentage.
11. A taker is a typed name, or someone picked from the tree, whom the share follows. Neither a
    picked person nor their ancestor can be removed. Each typed taker is paid as a person apart,
    with their own total, even if another share or someone in the tree has the same name.
12. A share comes on top of any gift to its taker, and of their place in the family. A living taker
    is paid even if their parent is alive.
13. The share of a picked person who has died is divided by the chosen method, with their children
    as the first generation. It's never pooled with other money, even another share of theirs, so
    the method never moves a cent between shares, or to or from the rest.
14. A share fails if its typed taker has died, or its picked taker's branch has no living member.
    The rest fails if nobody in the tree is alive. The shares and the rest that stand divide the
    whole remainder in proportion to their parts. If those come to zero, the family takes it all as
    the rest. With nobody alive to take it, it stays in the estate, and is shown as remaining.

### Stepping through

15. If there are shares, one step after the classes splits the remainder. Then come the steps of
    each share that passes down, in order, and those of the rest. With no shares, the family divides
    the remainder with no extra step. A sum of no cents has no steps. Fractions are of the sum being
    divided. Changing the method rewinds to the first step that passes money down.
16. Money counts as paid, and fills the last basin, when it reaches someone living. With shares,
    that basin is "Remainder" even if nothing reaches it, and the last step shows the basins and
    each person's total in place of a chart.
17. The slider supposes that the assets fetch less or more, in whole percents, rounded down to a
    cent. "Show me" supposes that they fetch all that the classes are due, less a third (rounded up
    to a cent) of what's due to the last class that's due anything, and goes to that class's step.
    That sum follows later edits, but is never more than the assets, and the slider stands at the
    nearest whole percent, with a half going up. Both affect only this screen, where rules 5 and 6
    go by the supposed sum. Any percentage that the page has rounded says "about".
18. A class's explanation names its ticked lines, even if it has enough, and says how much of them
    isn't covered, if any. Its percentage is what the other lines get of their due. Its shortfall,
    like a table's "Short by", is of the whole class. In a tie for a cent it names those who missed
    the cent, and in a class with ticks the winner too.
19. A class's table notes "already paid" on each ticked line, and adds "but not covered" if that
    line is left short. In its basin, the ticked lines fill to their own level. The caption is of
    the whole class, so it can differ from the explanation's percentage.
20. In a window 1280 pixels wide, the basins of up to ten classes and the family are all in view. A
    word of up to 14 letters stays whole, in smaller type if need be. With more classes or a
    narrower window, the picture scrolls sideways to the current basin. The family chart widens its
    boxes to show a name of up to 24 characters whole, and cuts a longer one.

### The statement and Compare

21. The statement has today's local date, on the screen and in print, however long it's been open.
    If anything is ticked, its "How this was worked out" gives rule 5.
22. The statement has one total for each person who's paid any of the remainder, with the typed
    takers first, in order, and then the tree's order. Compare has those who are paid any by either
    method, and its charts are of the rest.
23. The statement asks the lawyer about a gift that's paid before a debt, and about any sum that was
    already paid beyond what reaches its class. It asks about debts that go unpaid, or if none do,
    about any gifts that fall short. Both of those count only unticked lines, and if anything is
    ticked, the question about debts says "before we pay anyone else".
24. If there's a remainder, it asks whether the will says who takes each share that fails. It asks
    the same of the rest, if that fails, is above zero and goes to the shares.
25. Whenever any gift is above zero, it asks whether anyone who is given one has died. It also names
    anyone in the tree who has died and whose whole name is a gift's. If a typed taker who's paid
    anything has such a name, it asks whether that's the same person, and says that they're counted
    as alive. Shares that are typed alike have one question. It doesn't guess at names, so "Dev
    Okafor" doesn't match "Dev".

### Entering and undoing

26. A field is saved when you leave it or the tab. An amount or a part that's refused stays as it
    was, and a warning quotes the text and names the line. The warning goes after 12 seconds, or
    when you click "OK". But if it's raised as you leave the tab, or is showing then, it stays until
    you dismiss it, even once the line is put right. It doesn't outlast a closed tab or a reload,
    even one that the browser makes of a tab that was left.
27. Each debt and gift has a tick box, "Already paid", which is off at first, and in the example. A
    tick is for the whole amount, and is kept through an edit, a move, Undo, "Put back", a reload
    and a saved file. Assets are entered as they stood before any payment.
28. Changes can be undone. A change in one tab ends Undo in the others, so that they can't erase it.
29. While the page stays open, a share that goes back to "Typed name" gets back the name and "Has
    died" that it last had, even after Undo, "Put back" or an edit in another tab. It never gets
    another share's, or those of an estate that any tab has replaced, unless that's undone. With
    none to get back, it's blank. A name that isn't showing is in no file, and a reload forgets it.

### Files and storage

30. What's entered is sent nowhere, not even to the page's own site. If the page fails to load, it
    tries again, which fetches only the page and its files.
31. The browser keeps the estate, and the method that was last chosen there. For rule 29 it also
    keeps a random number for the latest opening of a file, as "opening", which says nothing about
    the estate. If the kept estate can't be read, the page warns, and shows the example. The next
    change sets the old text aside as "estate.unread", which only the browser's tools reach.
32. A saved file has the method, and opening it chooses that method, so it gives the same figures in
    every browser. Undoing an opening brings back the earlier estate with its method. No other Undo
    changes the method, and nor does starting a blank estate or bringing back the example.
33. A file is refused if it breaks rule 10 or the limits below, or picks someone who isn't in its
    tree. A file or kept estate from before there were shares or ticks has none, and a file with no
    method opens by branch.

### Limits

34. An estate has up to 500 assets, classes, debts, gifts, shares and people in all, in up to 8
    generations. Up to 20 of those can be shares. A percentage has up to two decimals, and a
    fraction has a denominator up to 20.
35. An amount is from zero to 999,999,999,999.99, in dollars or euros. Nothing is converted, so one
    with the other currency's symbol is refused. In euros, digits with one comma and then one or two
    digits have a decimal comma, in a part too. So "12,50" is €12.50, while "1,250" is €1,250.00.
    Amounts are always shown with a point.

## What's proved

The claims are in site/src/rules, and hold for every calculation that finishes.

- **The balance.** After any step, paid plus remaining is the estate, paid is what the steps so far
  have paid, and neither is negative. If anyone in the family is alive, or a share above zero
  stands, the steps pay out all of it.
- **The order.** Each class is offered just what the earlier ones left. None gets a cent while an
  earlier one is owed anything, and nor does any share or the family.
- **Shortfalls.** A class is paid in full if the money allows, and otherwise as rule 5 says. A
  payment that shrinks is less than a cent from its exact proportion, with leftover cents as in
  rule 4. Nobody gets more than they're due, or less than nothing, and the unticked lines get no
  more than is left after their class's ticked amounts. The sums for the lawyer, of what goes unpaid
  or falls short, are just what the unticked debts or gifts are due and don't get.
- **The money in hand.** What each class lacks is just what rule 6 gives. The payments to unticked
  lines, less what's lacking, never come to more than the money in hand. If a class lacks anything,
  then at least that much, and all that the earlier ones lack, was already paid in later classes.
- **Shares of the remainder.** No part is rounded. The remainder is split as rule 14 says, to within
  a cent of each exact proportion, with leftover cents as in rule 4, and alike by either method.
  Each share is paid whole to its living taker, or is divided by itself among the taker's children,
  as the rest is among the family. The steps are in the order of rule 15.
- **The family.** The whole remainder, a share or the rest passes down by just the splits of rules 8
  and 9, in which a branch with no living member takes nothing. Each heir gets exactly one share of
  the sum, and nobody else gets any. If there are heirs, their shares add up to it. Each fraction is
  exact, and in lowest terms.
- **The heirs' tables.** Statement's table for each such sum has one line for each heir, in the
  order of the tree, with their parent, amount and fraction by the chosen method. If there are
  heirs, the lines add up to the sum. With no shares, the same holds of Compare's two columns of
  amounts.
- **The totals.** "Who gets the remainder" has one line for each person who's paid any, in the order
  of rule 22, with all that the shares and the rest pay them. The lines add up to the remainder
  whenever anyone can take it. With shares, each amount on Compare is that person's total by that
  method, and each column adds up likewise.
- **What's moved.** Each difference on Compare is the amount by generation less the amount by
  branch. The sum that the choice of method "moves" is what the gainers gain in all, which is also
  what the others lose.
- **Leftover cents.** In a class, a split or the shares, those who are marked as getting one are
  just those who get a cent more than their share rounded down.
- **"Show me".** When the assets cover every class, its sum leaves the last class that's due
  anything short by a third, rounded up to a cent, and every earlier class paid in full. Its
  percentage is the nearest whole one, with a half going up, and is marked as rounded just when it
  isn't exact.
- **What's refused.** The tables rely on no two people having the same id. An estate is checked
  whenever it's read or changed, and the check refuses one where they do. It also refuses over 20
  shares, parts above the whole, or a share for someone who isn't in the tree.

**The money shown isn't always still there to pay.** If more was already paid in a class than
reaches it, the balance and the order leave out the excess (rule 5). So an earlier class can be
shown as getting money that has been spent. That its explanation then says so is only tested.

## What's only tested

The proofs start from an estate and its total, and stop at figures. Everything else is only tested.

- Tests read back all that's drawn or said, including the example above, and compare it with figures
  worked by hand. That covers giving each screen the right figures, a class's percentage, saying
  "about", the step that "Show me" goes to, the date, and which questions the lawyer is asked.
- They check who is named as gaining by a method or as having tied for a cent, that a real
  difference is told from one of leftover cents, and that with shares Compare lists each person once
  and in order.
- A separate model checks the fractions on generated families, including wide and deep ones. It also
  checks that rounding leaves an heir less than a cent from their exact fraction by branch, and less
  than a cent for each generation by generation. Another checks the totals, with generated shares.
- Tests show that the limits keep the arithmetic from overflowing. They have the most assets, the
  most debts with and without ticks, 499 people in eight even generations, where the fractions are
  largest, and 20 shares that pass down in 5,000 steps. An overflow would stop with an error, and
  not give a wrong figure.
- The fit of the basins and of the chart's names is measured in Chromium with one font. The room for
  a word is estimated from its letters, so in a much wider font ten classes may have to scroll.
- Tests cover reading typed amounts and parts, the warnings, the slider's scaling, editing, Undo,
  "Put back", storage, files and two tabs at once. That includes accepting an estate within the
  limits and refusing one that's too large. Rule 29 is compared with a plain model.

That nothing is sent (rule 30) isn't proved, but the build checks most of it. The limits in
package.stet stop the page from building if its Stet code makes a request, loads a picture, has a
link, sets a cookie or talks to another window. They list the page's own site only because Stet
requires that. They don't cover style sheets, JavaScript, or what Stet's sortable lists and tree
view do with the document. So a page test also listens for any request while an estate is entered,
saved, opened and printed, and test/sends_nothing.sh looks for anything that could send in the built
scripts and the page's own style sheets. The browser still fetches the page itself.

## The code

In site/src, rules/ has the arithmetic and words/ turns it into sentences and tables. Neither knows
about the page. state/ has the vars, helpers/ has what the tests share, and the other folders have
the views. In rules/, methods.stet, heir_table.stet and total_table.stet define the terms that the
claims use, and aren't built into the page. The top of rules/will.stet says how a share gets from
what's entered to a person's total.

The page uses Stet's look, icons, data tables, sortable lists, tree view, zoomable frame, file
button, tabs, dialog, toasts, tooltips, shortcuts and undo history. It leaves out these parts.

- The tree view is used to enter the family, but can't draw money flowing along the branches or into
  a pool, so that picture is an SVG.
- The tables don't sort or filter, since the order of their lines decides the leftover cents.
- A share's taker is a plain select. In a combobox, a typed "Ada" and the Ada of the tree would look
  alike, though they're treated differently.
- There are no panes, since no screen has columns that are worth resizing, and no menus, since the
  four file commands fit in a row of buttons.
