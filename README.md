# Container Return Cost Board

This is a board for a haulier whose containers go from Mombasa to Kampala and back. On the way, each
can run up port storage, shipping line fees and truck waiting. The board shows those charges,
projects the bills, says which container the next truck should take, and checks invoices day by day.

It's a web page with no server, and it keeps the board in your browser. It's written in Stet, whose
pages are experimental, and it has been tried only in Chromium.

## Running it

    stet run --watch    # serves it at http://127.0.0.1:8080, and needs Node 22.15 or later
    stet test           # runs the tests, some of them in Chromium
    stet prove          # proves the claims
    stet release        # writes the site to site/dist

### An example

A first visit shows a made-up board. These steps replace it, and give the same figures on any day
from 2027 to 2099.

1. **Enter two contracts.** Click "Start my own board", "Replace" and "New contract". Name it Flat,
   and remove Line fee and Truck waiting. Give Port storage 4 free days and then $50 a day, and save
   it. Then duplicate Flat, name the copy High, change its rate to $200, and save that.
2. **Add two containers.** Under Board, click "Add container". Add CSQU 305438 3 on Flat, landed on
   1 December 2026, and then PWNU 204817 6 on High, landed on 5 December 2026. Leave "Released by
   customs" ticked for both.
3. **Read the advice.** Open Next truck. One truck is free today, and the next comes in two days.
   That wait would cost $100 on Flat and $400 on High, so the page says:

       Take PWNU 204817 6
       That saves $300 over the next best.

4. **Record a move.** Say that CSQU 305438 3 has in fact left already. Under Board, click its number
   and "Edit dates", set "Left the port" to 10 December 2026, and save. It has run up $300, for the
   5th to the 10th. Close its sheet.
5. **Check an invoice.** Under Invoices, click "Check an invoice". Enter P1, for CSQU 305438 3 and
   Port storage, from 5 to 11 December 2026 at $50 a day, and click "Check it". The verdict is
   "Dispute $50", and "Copy a dispute note" gives you this:

       Invoice P1: Port storage for CSQU 305438 3

       Landed at Mombasa: 1 Dec 2026
       Left the port: 10 Dec 2026

       11 Dec 2026: After the charge stopped, $50 too much.

       We accept $300 and dispute $50.

### From day to day

Drag a container's card to the next stage on the day that it moves, or use Space and the arrow keys
on its handle. Its number opens its sheet, which shows its charges along the trip. There you can
also give it extra free days, mark it as ready for a truck, or say when you expect it to be.

Next truck is where you enter each depot's trucks, compare the choices and send today's containers.
Bills searches every trip and downloads the figures. The button at the top right makes a backup.

## The rules

### How a day is priced

- A contract has one or more charges. Each starts and stops only at the two events that it names.
  The day that it stops is always counted, and each charge says whether the day that it starts is.
- A charge's free days come first, and cost nothing. Every later day falls in exactly one rate band,
  and costs that band's rate. A band may cost the same as the one before it, but not less. The form
  offers up to 12 bands.
- Days are calendar days, with weekends, by the device's date. Money is in US dollars, with no tax.
- Changing a contract prices all its containers again, past days and finished trips included, so
  that a mistyped rate can be put right. That can change the verdict on an invoice that's been paid.
- A contract can't be deleted while a container is on it.

### Extra free days

- Each of a trip's charges can be given 1 to 90 extra free days, at any stage, even when the trip is
  over. Blank or 0 removes them.
- They come straight after the contract's own free days. They don't put off the higher rates, which
  go by the same count of days as before. Every bill, plan and invoice check counts them.
- A card always lists a charge that has some, even before it starts or if it cost nothing.
- They belong to the trip, and stay when its dates or its contract's terms are edited. They go if
  their charge is removed, or the container is put on another contract, even a duplicate of its own.

### Moves

- A trip's events stay in order. Dates run from 2000 to 2099, and a move can't be after today.
- The Border stage lasts until the container reaches Kampala, so it includes the road from Malaba.
- Dragging past a stage asks for the dates on the way, and dragging back clears the later dates.
- Dragging a card, or recording a move on its sheet, moves it whether it's ready or not. That uses
  no truck, since it may have gone on another.
- A container stays in the last column for a fortnight, and in Bills for good.

### Container numbers

- Only letters and digits count in a number, in the container form, the invoice form and the search
  in Bills. A to Z count in either case. A number with no letter or digit is refused.
- The form warns of a check digit that's wrong or missing, but still saves the number. Four letters
  and six digits is a different container from the same with its check digit.
- An older board's number is shown as it was saved, until its container is edited. One that's only
  signs, such as "???", is the same only as itself, and has to be replaced at that edit.

### Overlapping trips

- A trip takes up every day from its landing to its return, both included. An open trip has no last
  day.
- A change that would give two trips of one number a new shared day is refused, with the other
  trip's dates. So a return that was recorded late has to be corrected before the next trip is
  added, and a finished trip can't be moved back once there's a later one.
- A trip is added as open. So one that came before another has to be entered under a spare number,
  and renamed when it's over.
- An older board or backup can have trips that overlap, perhaps under two spellings of one number.
  It still opens, and they can be moved on, corrected and deleted.
- While a trip overlaps another, its sheet warns that it may be billed twice, and so does each of
  its invoices.

### Trucks and the plan

- Mombasa and Kampala are the two depots. Each has a regular truck, which waits for a load. The
  next one comes the depot's gap after it leaves, which has to be from 1 to 30 days.
- Any day can also have 1 to 50 booked trucks. A past day can't be booked, nor a day twice. A booked
  truck that isn't used on its day is gone.
- A container is ready when it's marked as released in Mombasa, or as emptied in Kampala, so it
  isn't ready when it first reaches Kampala. One that's moved back to the depot that it has just
  left has the mark that it left with.
- A container that isn't ready is left out of the plan, unless it has an expected day, which can't
  be entered for a past day. It joins from that day, but never before tomorrow, and is overdue once
  the day has passed. Marking it ready, or moving it to another stage, clears the day. Correcting
  its dates within a stage doesn't.
- Each day, booked trucks are loaded before the regular one, and no truck stands idle while a
  container could take it. Even if the device's clock is set back, no container is planned for a
  day before it arrived.
- The advice counts only costs that can still be avoided. A container's avoidable cost is its final
  bill on its truck, less that on the first truck that it could take. The advised plan has the least
  total.
- Among equal plans, each truck in turn goes to the container that has waited longest since it
  reached the depot, ready or not. Equal waits go by the board's order.
- Each container that the first truck could take is a choice, with its cheapest plan. The headline,
  there and on the board, names all that the advised plan sends on its first day, and gives that day
  unless it's today. Its saving is over the best choice outside those.

### Sending

- "Send" takes one container, and only one that's marked ready. It uses one of today's booked
  trucks, which lowers that booking, or else the regular one.
- "Send all" sends all that leave today in the plan on show, as one change, or none if any can't go.
- Both buttons are above the plan, and a double click counts as one.

### Projections

- A container in the advised plan is projected to leave on its truck's day, with the board's typical
  times from there on. Trying another choice changes no projection.
- Any other container is projected by the typical times alone, and a stage that has overrun is taken
  to end today.

### Checking an invoice

- An invoice is for one charge on one trip, and covers two years at most. Its lines are entered as
  they're printed. It's "Not checked" if its charge has left the contract.
- A day is payable once it has come, up to what the contract asks, less what earlier invoices for
  that charge have billed. An earlier invoice is one that was put on the trip first. So delete an
  invoice that has been replaced, or its days count as already billed.
- A day that's billed too little isn't set against one that's billed too much. Instead, the check
  says how much more may yet be invoiced for the days from its first to its last, unless that's $0.
  A later invoice lowers that figure, but not what's due, payable or disputed.
- A discount on the total comes off what's disputed, since it may be correcting that very mistake.
  Lines of $1,150, with $750 due and $150 off, leave $750 to pay.
- A billed extra free day is disputed as "An extra free day that was granted", even if it's still to
  come. If the charge had stopped by then, that's the reason given.
- Every date in an objection and in the dispute note has its year.
- The form, the list and the check's heading give the trip's landing date. In the form, the chosen
  trip is first in Container's list, so Enter keeps it. So does typing its number again.

### Warnings on an invoice

A check gives these warnings, in this order. None of them changes what's payable or disputed.

1. **It may be on the wrong trip.** None of the days that it bills is in its own trip. The check
   gives the dates of each other trip of that container that has one.
2. **Its trip overlaps another,** as described under Overlapping trips.
3. **A later invoice bills one of the days that it bills.** That one is named, since it may have
   been paid first, if its charge has left the contract. It's also named if it's for the same
   charge, whose invoices together bill more for that day than the contract asks.
4. **An earlier invoice whose charge has left the contract has a line for one of its days.** This is
   the only warning that a "Not checked" invoice doesn't get.

A line at $0 doesn't bill its days, so it counts for nothing in warnings 1 and 3. Warning 4 is the
exception, and counts such a line on either invoice. Say that P1 and then P2 are for the same days,
and one of them is at $0 and has lost its charge. If that's P1, then P2 warns of it. If it's P2,
then P1 has no warning.

Warning 1 changes no verdict, and isn't in the note. With any of the others, an invoice that would
be "Fine to pay" is "May be billed twice". If it's disputed and has something payable, its note
accepts nothing yet. The note then names the earlier invoices, the later ones and the dates of the
overlapping trips, in that order.

### Forms, Undo and other tabs

- A form isn't saved if another tab or Undo has changed the same thing since it was opened. It does
  bring back a contract or an invoice that was deleted meanwhile, and that invoice then counts as
  the latest on its trip.
- Escape, a click outside and a reload ask before they discard a form's typing. Cancel doesn't ask.
- Deleting a container asks first, with its number and how many invoices would go, and can be
  undone. It's refused if another tab changes that container before the answer.
- Ctrl+Z undoes a change, once any dialog is shut. Undo and Redo go back no further than another
  tab's last save. If the stored board is no longer the one that this tab last knew, they change
  nothing, say why, and show the stored board.
- A tab whose own save has failed keeps its unsaved board, which Undo changes without saving over
  the other tab's.
- While a dialog is open, toasts show at the top left, where they don't cover a form's Save and
  Cancel or the sheet's buttons.

### Saved boards and backups

- A saved board or a backup is checked as it's read. It's refused if its events are out of order,
  its rates fall or a container has no contract. So it is if a booking isn't for 1 to 50 trucks, a
  container that isn't held at a depot has an expected day, or extra free days aren't 1 to 90 on a
  charge of the container's contract.
- An older one opens with nothing booked, expected or granted.
- A saved board that's refused can be downloaded exactly as it was stored. It's offered in the
  notice, and under Backup for as long as the browser keeps it. If there have been several, Backup
  numbers them from the oldest.
- On a device whose date isn't from 2000 to 2099, the board can be read and backed up, but it takes
  no new changes.

### Limits

- **Invoices slows with thousands of trips.** With two invoices a trip, it opens in about 1 s with
  2,000 trips, 3 s with 4,000 and 9 s with 8,000.
- **What's payable can include days that another invoice has billed,** since it doesn't count a
  later invoice, one that can't be checked or one on another trip. The warnings are there for that.
- **An invoice follows its charge into a duplicate contract,** even if the charge is rewritten there.
  Once the container is put on the duplicate, the invoice is checked as the rewritten charge, with no
  warning, and its note names that one.
- **A card that's let go above the board still moves,** to the column below it. Moving back clears its
  later dates. A toast says so, and offers Undo.

## What is proved

A proof covers every call that returns. These are proved of the code in site/src/rules.

**Bills**

- Nothing is due outside a charge's two events, and its tariff applies on every day between them,
  whatever else happens. A free day is in no band, and any other costs the rate of exactly one.
- A bill has each charge of the container's own contract. Its figure for today, what's run up, its
  projection and its totals are those days added up one at a time.
- A projection keeps the recorded dates, goes by the planned truck or else the typical times, and is
  never less than what's been run up.
- A charge's steps, from which its working is written, have each day on its clock once, at that
  day's rate, and add up to its projected bill.
- A charge is called started or stopped only by its own events, and no day that's promised as free
  is charged.

**Extra free days**

- Bills, the plan and invoice checks price each charge with the days that were granted on it to that
  trip, and no others. Those days cost nothing, and every other costs what it did.
- More of them never raise what a charge has run up, or what's payable on an invoice for it. They
  can change the plan, though, and so other containers' projections.
- An invoice check names each one that was billed, calls no other day one, and finds nothing payable
  for it.
- They only ever belong to a charge of the container's contract. A move keeps them, removing a
  charge drops just its own, and a change of contract drops them all.

**The plan and sending**

- Each cost in the advice is the container's avoidable cost, from its own moves, contract and extra
  free days, and the board's typical times. So it's never negative, and has nothing that was run up
  by its first truck's day or that's from a charge that isn't running.
- The plan has each container that's ready or expected at that depot once, and no other. None is
  planned for a past day, or before it can go.
- No day has more loads than its booked trucks and the regular one, which never goes before it's
  free or twice within its gap. No truck stands idle while there's a load for it, and these rules
  leave no other choice of days.
- A tie for the first truck goes to the container that has waited longest.
- "Send" takes a container just when it's ready there and a truck is free today. It uses up the
  right truck, and changes no other container or depot.
- "Send all" sends each container that it's given, on a truck of its own, or else changes nothing.
- A move never marks a container as ready, and a mark or a move to another stage clears its
  expected day.

**Invoices**

- Every day of an invoice is checked against its own trip, unless its charge has left the contract.
  What's due for each, and what may yet be invoiced, are as the rules above say. No day counts as
  less than zero in either.
- What's payable is never more than the charge has run up, and the days to dispute add up to all
  that was billed too much on them.
- An invoice is never "Fine to pay" if it and another for the same trip and charge both bill a day
  that the charge's invoices together overbill, unless its own discount takes that off.
- Nor is it if its trip overlaps another, or if it bills a day that's also billed by an invoice on
  its trip whose charge has left the contract.
- The trips that are found for warning 1, and the invoices for warning 3, are just those that the
  rules above give.

**What's entered**

- A charge's terms, a container's dates, an invoice's lines, a depot's bookings and extra free days
  come out of their forms as they were typed. A past day is refused for a booking or an expected
  day, and extra free days are accepted just if they're blank or 0 to 90.
- A container's events stay in order, and it always has a contract.
- Adding, editing, moving or sending a container never gives two trips of one number a new shared
  day, and no other change is refused as an overlap.
- A new contract or container never replaces another, and deleting a contract, container or invoice
  leaves the rest of the board as it was.

It's also proved of the page itself that "Delete container" deletes nothing without a yes.

**One rule is checked on every call,** by a proved check. It's that no plan within the rules costs
less than the advised one, and that each choice's plan is its cheapest. A plan that failed the check
would be an error, and never advice.

## What is only tested

Everything else is only tested. That includes:

- all that the page draws, such as each warning, its totals over several containers, and the words
  and dates in a question, a mistake or a refusal;
- that the page gives the rules the saved board, today's date, the advised plans and the fields that
  were typed in;
- which numbers count as one, which is tried with every Unicode character;
- that the page's forms save and drop extra free days as they should, and that removing them brings
  back every figure;
- which events a depot's containers arrive and leave by, ties for the later trucks, and ties between
  equal waits;
- that no plan fails its check, on queues of up to 399;
- that "Send all" is given the containers on show, and goes ahead whenever they can all go;
- when an invoice is otherwise called "Fine to pay", the other reasons for disputing a day, that a
  line at $0 counts in warning 4, and that a note accepts nothing while its invoice may be billed
  twice;
- that an edited invoice stays on its trip unless another is chosen, and keeps its place there, and
  that saving one leaves the others alone;
- that the other forms accept what's valid, and that no form replaces newer work or loses its typing;
- saving and backups, and that Undo and Redo never erase another tab's save;
- that the rules return an answer at all. model.tests builds whole boards from generated steps, and
  compares their bills and advice with a slow model that walks the calendar and tries every plan.

## The code

site/src/rules has the rules and their claims, and no page. site/src/views has the screens and forms,
and desk.stet has the saved board and Undo. Tests sit beside what they test, and the helpers that
they share are in site/src/testing. readme.tests follows the example above.

The page uses Stet's look, extra/sortable, extra/data_table, extra/undo, icons, uploads, and the
dialog, toasts, tabs, menus, tooltips, shortcuts and combobox widgets. It leaves out extra/panes,
since its side panels gain nothing from resizing, and they stack on a phone. The short lists of
events, contracts and charges are plain selects. There's no part for charts, so those are drawn here.
