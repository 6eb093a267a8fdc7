# Dividing an Estate Stepwise

A web page for executors who want to understand an estate's arithmetic before they see their lawyer.
It pays each class of debts and gifts in turn, shrinks a class in proportion when the money runs
short, shares the remainder as the will says, and passes it down the family tree. It's arithmetic,
and isn't legal advice.

It's written in Stet, whose pages are experimental and have been tried mostly in Chromium. It has no
server. What you enter stays in your browser, unless you save it to a file.

    stet run --watch    # serves the page, and needs Node 22.15 or later
    stet test --scripts # most of the page tests need Chromium
    stet prove

## Using it

It opens on a made-up estate, and has four screens.

- **Enter** the assets, debts, gifts, family and any shares of the remainder, and drag the classes
  into the order of payment. Tick any debt or gift that's already paid. Changes can be undone, and
  an estate can be saved to a file for another executor to open. A field is saved when you leave it
  or the tab, unless it's refused (rule 30).
- **Step through** it with the buttons or the arrow keys, or click any step to rewind to it. The
  slider shows what happens if the assets fetch less or more, and affects only this screen.
- **Compare** division by branch with division by generation, heir by heir.
- **Statement** is a provisional one to print, with questions that the figures raise for the lawyer.

## What it assumes about the law

Each of these differs from place to place. The owner has settled them, and the rules below, but for
the choices that are listed after rule 35.

- **By branch** is strict *per stirpes*. The first split is among the first generation, even if all
  of them have died. **By generation** is *per capita at each generation*. The shares of those in a
  generation who have died are pooled, and split equally among all of their children.
- **Every gift in a class is a sum of money,** and is paid even if it names someone who has died. No
  tax or interest is worked out.
- **A spouse has no special share.** Enter what the will gives them, as a share of the remainder or
  as a fixed sum in a class.
- **A share of the remainder comes on top** of any gift to its taker, and of their place in the
  family. A living taker is paid even if their parent is alive.
- **The share of someone in the tree who has died goes to their descendants,** by the chosen method.
  A taker whose name is typed has no descendants here, so their share fails if they've died.
- **A share that fails goes to the other shares and the rest,** in proportion, and not to the family
  alone. The statement asks whether the will says otherwise.
- **Any order of payment is accepted,** though the statement questions a gift that's before a debt.
- **With nobody alive in the tree,** the shares that stand take the whole remainder. If they come to
  zero, or there are none, it stays in the estate, and is shown as remaining.

## The rules

1. Money paid plus money remaining equals the estate, to the cent, at every step.
2. No class receives anything until the earlier ones are paid in full, and the remainder comes last.
3. A class that falls short shares all that's left in proportion. Each payment is rounded down, and
   the leftover cents go one each to those who lost the most by that. In a tie, whoever is listed
   first gets the cent. Rules 26 and 27 say who shares it if some of the class is already paid.
4. A branch with no living member takes no share. An heir is someone who's alive and has no living
   ancestor in the tree.
5. Each split in the family is equal, rounded down, and its leftover cents go one each from the top
   of the tree. Since that's done at every split, the two methods can differ by leftover cents even
   where an heir's exact fraction is the same.
6. By branch, the share of someone who has died is split among their own children. By generation,
   it goes into one pool with those of the others in their generation who have died.
7. What's entered is sent nowhere, not even to the page's own site.
8. A saved file has the method, and opening it chooses that method, so it gives the same figures in
   every browser. An older file, which has none, opens by branch. Undoing an opening brings back the
   earlier estate with its method. No other Undo changes the method, and nor does starting a blank
   estate or bringing back the example. A browser keeps the method that was last chosen there.
9. "Show me" supposes that the assets fetch all that the classes are due, less a third (rounded up
   to a cent) of what's due to the last class that's due anything, and goes to that class's step.
   The sum follows later edits, but is never more than the assets. The slider stands at the nearest
   whole percent, with a half going up. Moving it goes by whole percents, rounded down to a cent.
10. Any percentage that the page has rounded says "about", whether it's of the assets or of what a
    class is due.
11. The statement has today's local date, on the screen and in print, however long it's been open.
12. Whenever any gift is above zero, the statement asks whether anyone who is given one has died. It
    also names anyone in the tree who has died and whose whole name is a gift's. It doesn't guess at
    names, so "Dev Okafor" doesn't match "Dev".
13. In a window 1280 pixels wide, the basins of up to ten classes and the family are all in view. A
    word of up to 14 letters stays whole, in smaller type if need be. With more classes or a
    narrower window, the picture scrolls sideways to the current step's basin.
14. The family chart shows a name of up to 24 characters whole, and widens its boxes to do so. A
    longer one is cut.
15. If the estate that's kept in the browser can't be read, the page warns, and shows the example.
    The next change sets the old text aside as "estate.unread", which only the browser's tools
    reach.
16. If the page fails to load, it tries again. That fetches only the page and its files.

### Shares of the remainder

17. There are up to 20, each with a part and a taker. A part is a percentage with up to two
    decimals, or a fraction with a denominator up to 20. It's exact and keeps its form, so 2/4 stays
    2/4. In euros it can have a decimal comma. A blank one is zero. The parts can't come to more
    than the whole, even counting those that fail.
18. A taker is a typed name, or someone picked from the tree, whom the share follows. Neither a
    picked person nor their ancestor can be removed. Each typed taker is paid as a person apart,
    even if another share or someone in the tree has the same name (but see rule 34).
19. What the parts leave is "the rest". It's listed last, and goes to the family, picked people
    included. It's written as a fraction in lowest terms if any part above zero is a fraction, and
    otherwise as a percentage.
20. A share fails if its typed taker has died, or its picked taker's branch has no living member.
    The rest fails if nobody in the tree is alive. The remainder is split in proportion to the parts
    that stand, and rounded as in rule 3. If they come to zero, the family takes it all as the rest.
21. The share of a picked person who has died is divided by the chosen method, with their children
    as the first generation. It's never pooled with other money, even another share of theirs, so
    the method never moves a cent between shares, or to or from the rest.
22. One step after the classes splits the remainder. Then come the steps of each share that passes
    down, in order, and those of the rest. A sum of no cents has no steps. Fractions are of the sum
    being divided. Money counts as paid, and fills the last basin, when it reaches someone living.
    Changing the method rewinds to the first of those later steps.
23. The statement has one total for each person who's paid any of the remainder: the typed takers in
    order, and then the tree's order. Compare has those who are paid any by either method, and its
    charts are of the rest. If there's a remainder, the statement asks about each share that fails,
    and about the rest if that fails, is above zero and goes to the shares.
24. A file that breaks rule 17, or picks someone who isn't in its tree, is refused. An older file or
    kept estate has no shares. With no shares, the family divides the remainder with no extra step.

The request for shares left these choices open, and the owner has since settled them:

- Two typed shares with the same name have a total each (rule 18).
- The statement also asks about a rest that fails (rule 23), though the rest isn't a share.
- The rest is written as rule 19 says.
- The last basin is "Remainder" whenever there are shares, even if nothing reaches it.
- With shares, the last step shows the basins and each person's total, in place of one chart.

### What has already been paid

25. Each debt and gift has a tick box, "Already paid", which is off at first. The tick is for the
    whole amount, and stays when the line is edited or moved. Undo, "Put back", a reload and saved
    files keep it. An older file or kept estate has none, and nor does the example. Assets are
    entered as they stood before any payment.
26. A ticked debt or gift is paid in full, at its class's step, with the slider and "Show me" too.
    If the class falls short, the unticked ones share what's left as in rule 3. So ticks change no
    figure in a class that has enough, and never what a class gets in all.
27. If less reaches a class than its ticked lines come to, rules 1 and 2 outrank rule 26. The ticked
    lines share what does reach it as in rule 3, and the unticked ones get nothing. The explanation
    says how much more was already paid, and the statement asks the lawyer about that sum.
28. A class's explanation names its ticked lines, and its percentage is what the others get of their
    due. Its table notes "already paid" on each, and adds "but not covered" if rule 27 leaves that
    line short. If anything is ticked, "How this was worked out" gives rules 26 and 27, and the
    question about unpaid debts says "before we pay anyone else".
29. In a class's basin, the ticked lines fill to their own level. The caption is of the whole class.

The request for ticks left these choices open, and the owner has since settled them:

- Rule 27 stands, though the request had every ticked line paid in full. Rule 31 warns of its cost.
- In a class with ticks, a tie for a cent names its winner too. Elsewhere it names only those who
  missed the cent.
- The explanation names the ticked lines even when their class has enough (rule 28).
- A basin's caption can differ from the explanation's percentage (rule 29).

### Warnings and safeguards

30. An amount or a part that's refused stays as it was, and a warning quotes the text and names the
    line. The warning goes after 12 seconds. But if it's raised as you leave the tab, or is showing
    then, it stays until you dismiss it. It doesn't outlast a reload or a closed tab, so it's also
    lost if the browser reloads a tab that was left.
31. The money in hand is the assets less every ticked amount, and is never below zero. On Step
    through, the assets are as the slider or "Show me" supposes them. It's counted off against the
    unticked lines' payments, class by class in order, and changes none of them. Each class that it
    doesn't cover says how much isn't in hand, because it was already paid in a later class. The
    last step gives the total, and the statement repeats that where it says that the money ran out.
32. The questions about debts that go unpaid, and gifts that fall short, count only unticked lines.
    The gifts are asked about only if no unticked debt is short, and neither is if no unticked gift
    is short either. A table's "Short by" and an explanation's shortfall are of the whole class.
33. While the page stays open, a share that goes back to "Typed name" gets back the name and "Has
    died" that it last had, even after Undo, "Put back" or an edit in another tab. It never gets
    another share's, or those of an estate that any tab has replaced, unless that's undone. With
    none to get back, it's blank. A name that isn't showing is in no file, and a reload forgets it.
34. If a typed taker is paid anything, and has the whole name of someone in the tree who has died,
    the statement names them, asks whether it's the same person, and says that they're counted as
    alive. Names are compared as in rule 12. Shares that are typed alike have one question.
35. A change in one tab ends Undo in the others, so that it can't erase that change. The owner has
    settled this.

The owner hasn't yet seen these choices, where the request for these rules didn't say:

- A warning that was kept for your return stays until it's dismissed, even once the line is put
  right (rule 30). One that still has its time limit has an "OK" button.
- To tell a file's shares from those that they replace (rule 33), the browser keeps a random number
  for the latest opening of a file, as "opening". It says nothing about the estate.

### Limits

An amount is from zero to 999,999,999,999.99, in dollars or euros. Nothing is converted, so one with
the other currency's symbol is refused. In euros, digits with one comma and then one or two digits
are euros and cents, so "12,50" is €12.50, while "1,250" is €1,250.00. Amounts are always shown with
a point. An estate has up to 500 assets, classes, debts, gifts, shares and people in all, in up to 8
generations.

## What's proved

The claims are in site/src/rules, and hold for every calculation that finishes.

- **The balance.** After any step, paid plus remaining is the estate, paid is what the steps so far
  have paid, and neither is negative. If anyone in the family is alive, or a share above zero
  stands, the steps pay out all of it.
- **The order.** Each class is offered just what the earlier ones left. None gets a cent while an
  earlier one is owed anything, and nor does any share or the family.
- **Shortfalls.** A class is paid in full if the money allows. Otherwise it gets all that's left,
  whatever is ticked. With no ticks, each payment is then less than a cent from its exact
  proportion, and the leftover cents go as rule 3 says. Nobody gets more than they're due, or less
  than nothing.
- **What's already paid.** If the money that reaches a class covers its ticked lines, each is paid
  in full. Otherwise they share that money as in rule 3. The class's unticked lines get no more than
  is left of it after the ticked amounts. If that's too little, they all shrink by the same
  proportion, each to within a cent, as in rule 3.
- **What goes unpaid.** The sums for the lawyer, of debts that go unpaid and gifts that fall short,
  are just what the unticked lines of that kind are due and don't get. No ticked line counts.
- **The money in hand.** What each class lacks is just what rule 31 gives. The payments to unticked
  lines, less what's lacking, never come to more than the money in hand. If a class lacks anything,
  then at least that much, and all that the earlier ones lack, was already paid in later classes.
- **Shares of the remainder.** No part is rounded. A share or the rest that fails gets nothing, and
  each that stands is less than a cent from its exact proportion, with leftover cents as in rule 3.
  If the parts that stand come to zero, it's all the family's, or nobody's if none of them is alive.
  Each share and the rest get the same by either method. Each is paid whole to its living taker, or
  is divided by itself among the taker's children, or for the rest among the family. The steps are
  in the order of rule 22. With no shares, the family divides the whole remainder, with no new step.
- **The family.** A sum that passes down the tree may be the whole remainder, a share or the rest.
  At each split of it, the branches that have a living member take equal shares, but for the
  leftover cents of rule 5, and the others take none. By either method, each heir gets exactly one
  share of the sum, and nobody else gets any. If there are heirs, their shares add up to it.
- **The two methods.** Each such sum is first split among its first generation. By branch, the share
  of each person who has died is then split among their own children. By generation, those shares
  are pooled and split among all of their children. That repeats until only the living have shares,
  and there are no other splits. Each share's fraction is exact, and in lowest terms.
- **The heirs' tables.** Statement's table for each such sum has one line for each heir, in the
  order of the tree, with their parent, amount and fraction by the chosen method. If there are
  heirs, the lines add up to the sum. With no shares, the same holds of Compare's two columns of
  amounts.
- **The totals.** "Who gets the remainder" has one line for each person who's paid any, in the order
  of rule 23, with all that the shares and the rest pay them. The lines add up to the remainder
  whenever anyone can take it. With shares, each amount on Compare is that person's total by that
  method, and each column adds up likewise. That it then lists each person once, and in order, is
  only tested.
- **What's moved.** Each difference on Compare is the amount by generation less the amount by
  branch. The sum that the choice of method "moves" is what the gainers gain in all, which is also
  what the others lose. Telling a real difference from one of leftover cents is only tested.
- **Leftover cents.** In a class, a split or the shares, those who are marked as getting one are
  just those who get a cent more than their share rounded down.
- **"Show me".** When the assets cover every class, its sum leaves the last class that's due
  anything short by a third, rounded up to a cent, and every earlier class paid in full. Its
  percentage is the nearest whole one, with a half going up, and is marked as rounded just when it
  isn't exact. Going to that class's step, and saying "about", are only tested.

**The money shown isn't always still there to pay.** If more was already paid in a class than
reaches it, the balance and the order leave out the excess (rule 27). So an earlier class can be
shown as getting money that has been spent. That its explanation then says so is only tested.

The proofs start from an estate and its total, and stop at figures. Handing them what was entered,
giving each screen the right figures and turning those into text are only tested. So are a class's
percentage, and which questions the lawyer is asked.

The tables rely on no two people having the same id, which is checked whenever an estate is read or
changed. It's proved that the check refuses such an estate. It also refuses one with over 20 shares,
with parts above the whole, or with a share for someone who isn't in its tree.

## What the build checks

Rule 7 isn't a claim. The limits in package.stet stop the page from building if its Stet code makes
a request, loads a picture, has a link, sets a cookie or talks to another window. They have to list
the page's own site, which Stet requires of every page.

They don't cover style sheets, JavaScript, or what Stet's sortable lists and tree view do with the
document. So a page test also listens for any request while an estate is entered, saved, opened and
printed, and test/sends_nothing.sh looks for anything that could send in the built scripts and the
page's own style sheets. The browser still fetches the page itself.

## What's only tested

- That the limits above keep the arithmetic from overflowing. The tests have the most assets, the
  most debts, with and without ticks, 499 people in eight even generations, where the fractions are
  largest, and 20 shares that pass down in 5,000 steps. If it did overflow, it would stop with an
  error and not give a wrong figure.
- Who is named as gaining by a method, and who as having tied for a leftover cent.
- That rounding at each split leaves an heir less than a cent from their exact fraction by branch,
  and less than a cent for each generation by generation. That and the fractions are compared with
  an independent model, on generated families that include wide and deep ones.
- That the totals match a second, plain model, on generated families with generated shares.
- All that's drawn or said: the tables' text, pictures, sentences, questions and statement. Tests
  read them back, and compare them with figures worked by hand.
- That the basins and the chart's names fit, which is measured in Chromium with one font. The room
  for a word is estimated from its letters, so in a much wider font ten classes may have to scroll.
- That a warning of a refused amount or part is still there on returning to the tab.
- That a share gets back its own typed taker and no other, which is compared with a plain model.
- Reading typed amounts and parts, the slider's scaling, the statement's date, editing, Undo, Put
  back, storage, files with their method and ticks, and two tabs at once. That includes accepting an
  estate that's within the limits, and refusing one that's too large.

## The code

In site/src, rules/ has the arithmetic and words/ turns it into sentences and tables. Neither knows
about the page. state/ has the vars, and the other folders have the views. In rules/, methods.stet,
heir_table.stet and total_table.stet define the terms that the claims use, and aren't built into the
page. A share goes from will.stet, as it's entered, through apportionment.stet, which gives it its
cents, and portions.stet, which passes those down, to totals.stet. in_hand.stet reads a finished
settlement, and can't change a payment.

It uses Stet's look, icons, data tables, sortable lists, tree view, zoomable frame, file button,
tabs, dialog, toasts, tooltips, shortcuts and undo history. These parts were left out:

- The tree view is used to enter the family, but not to show its division, since it can't draw
  money flowing along the branches or into a pool. That picture is an SVG.
- The tables don't sort or filter, since the order of their lines decides the leftover cents.
- The combobox, for a share's taker. In one field, a typed "Ada" and the Ada of the tree would look
  alike, though they're treated differently. A plain select says which it is.
- Panes, since no screen has columns that are worth resizing, and menus, since the four file
  commands fit in a row of buttons.
