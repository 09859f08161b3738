# Container Return Cost Board

A haulier's board for containers between Mombasa and Kampala. It shows the port storage, shipping
line fees and truck waiting that run on each one, projects the bills, says which container the next
truck should take, and checks invoices day by day.

It's a web page with no server, written in Stet, whose pages are experimental. It has been tried
only in Chromium. The board is kept in the browser, and the button at the top right backs it up.

    stet run --watch    # serves it at http://127.0.0.1:8080, and needs Node 22.15 or later
    stet test           # runs the tests, some of them in Chromium
    stet prove          # proves the claims
    stet release        # writes the site to site/dist

## Using it

A first visit shows a made-up board. "Start my own board" clears it.

- **Contracts.** Enter each charge's starting and stopping events, its free days and its rising rates.
- **Board.** Add a container, and drag it to the next stage on the day that it moves. Space and the
  arrow keys work on its handle too. Click its number to see its charges along the trip, correct its
  dates, give it extra free days, mark it as released or emptied, or say when it's expected to be.
  Ctrl+Z undoes a change, once any dialog is shut.
- **Next truck.** Choose Mombasa or Kampala, enter its regular and booked trucks, compare the
  choices, and send today's containers.
- **Bills.** Search every trip, and download the figures.
- **Invoices.** Enter an invoice's lines as they're printed, and copy a note that disputes what's wrong.
  Every date in an objection and in the note has its year.

## Extra free days

- **Giving them.** On a container's sheet, each of its charges can be given 1 to 90 extra free days,
  at any stage, finished trips included. Blank or 0 removes them.
- **Their price.** They come straight after the contract's own free days, and don't put off the higher
  rates, which go by the same count of days as before. Every bill, plan and invoice check counts them.
- **On the card.** A charge that has some is always listed, even before it starts or if it cost nothing.
- **On an invoice.** A billed one is disputed as "An extra free day that was granted", even if it's
  still to come. A day after the charge stopped is disputed for that, as before.
- **How long they last.** They belong to the trip, and stay when its dates or its contract's terms are
  edited. They go if that charge is removed, or the container is put on another contract, even a
  duplicate of its own.

## Container numbers

- **Only letters and digits count,** in the container form, the invoice form and the search in Bills,
  and A to Z count in either case. A number with neither is refused.
- **Four letters and six digits** is another container. The form warns that its check digit is missing.
- **On an older board,** a number is shown as it was saved, until its container is edited. Two spellings
  of one number are one container, so their trips may overlap. A number that's only signs, such as
  "???", is the same only as itself, and has to be replaced when its container is edited.

## An invoice's trip

- **Which it is.** The form, the list and the check's heading give the trip's landing date. In the
  form, the chosen trip is first in Container's list, so Enter keeps it. So does typing its number again.
- **If it looks wrong.** When none of an invoice's billed days is in its own trip, its check gives the
  dates of each other trip of that container that has one. That changes no figure or badge.

## Invoices that may be billed twice

An invoice with any of these warnings is "May be billed twice" where it would have been "Fine to pay".
No warning changes what's payable or disputed. An earlier invoice is one that was put on the trip
first, and a line at $0 doesn't bill its days.

- **A later invoice bills one of its days,** and is for the same charge, whose invoices together bill
  more for that day than the contract asks. It's named, since it may have been paid first.
- **A later invoice bills one of its days, and that one's charge has left the contract.** It's named,
  even on an invoice that's "Not checked" itself.
- **An earlier invoice whose charge has left the contract** has a line for one of the same days.
- **Its trip overlaps another** of the same container, as it can on an older board.

While a disputed invoice has such a warning and something payable, its note names the other invoices,
gives the other trips' dates, and accepts nothing yet.

## How trucks are planned

- **Trucks.** A depot has a regular truck, and any days with 1 to 50 booked trucks on top of it. A
  past day can't be booked, nor a day twice. A booked truck that isn't used on its day is gone. The
  regular one waits for a load, and the next comes the depot's gap after it leaves.
- **Expected days.** A container at a depot that isn't released or emptied is left out of the plan,
  unless it has an expected day, which can't be entered for a past day. It joins from that day, but
  never before tomorrow, and is overdue once the day has passed. Marking it ready, or moving it to
  another stage, clears the day.
- **The plan.** Each day, booked trucks are loaded before the regular one, and no truck stands idle
  while a container could take it. A container's avoidable cost is its final bill on its truck, less
  that on the first truck that it could take. The advised plan has the least total. Among equal
  plans, each truck in turn goes to the container that has waited longest at the depot, and equal
  waits go by the board's order.
- **Choices.** Each container that the first truck could take is a choice, with its cheapest plan.
  The headline, there and on the board, names all that the advised plan sends on its first day, and
  gives that day unless it's today. Its saving is over the best choice outside those.
- **Sending.** Only a container that's marked ready is sent. "Send" uses one of today's booked
  trucks, or else the regular one. "Send all" sends all that leave today in the plan on show, as one
  change, or none if any can't go. Both are above the plan, and a double click counts as one. Dragging
  a card uses no truck, since it may have gone on another.
- **Projections.** A container in the advised plan is projected to leave on its truck's day, with
  the typical times from there on. Trying another choice changes no projection. Any other container
  is projected by the typical times alone, and a stage that has overrun is taken to end today.

## The rules, and what's proved

The rules are in site/src/rules, which has no page in it. A proof covers every call that returns.

**Each charge starts and stops only at the events named in its contract.** It's proved that nothing is
due before the starting event or after the stopping one, and that the tariff applies on every day
between them whatever else happens.

**A day falls in exactly one rate band, and free days cost nothing.** It's proved that a free day is
in no band and costs nothing, and that any other is in exactly one and costs that band's rate.

Both rules are proved of the bills too:

- A bill has each charge of the container's own contract, with the trip's extra free days. Its figure
  for today, what's run up and its projection are those rules added up a day at a time, and so are
  its totals.
- A projection keeps the recorded dates, and is never less than what's been run up. A planned
  container's is its final bill on its truck, and any other's goes by the board's typical times.
- A charge's steps, from which its working is written, have each day on its clock once, at that
  day's rate, and add up to its projected bill.
- A charge is called started or stopped only by its own events, and no day that's promised as free
  is charged.

**Extra free days change only their own charge on their own trip, and never raise what's run up or
payable.** They can change the plan, and so other containers' projections. It's proved that:

- bills, the plan and invoice checks price each charge with the days that were granted on it to that
  trip, and no others. A charge with none is the contract's own;
- those days, straight after the contract's free days, cost nothing, and every other costs what it did;
- more of them never raise what a charge has run up, or what's payable on an invoice for it;
- an invoice check names each extra free day that was billed, calls no other day one, and finds
  nothing payable for it;
- they only ever belong to a charge of the container's contract. Recording a move keeps them.
  Removing a charge drops just its own, and putting the container on another contract drops them all;
- their form accepts blank and 0 to 90 and nothing else, and they come out of it as they were typed.

That the page's forms save them and drop them that way is only tested, as is that removing them brings
back every figure.

**Dispatch advice counts only costs that can still be avoided.** It's proved that each cost in the
advice is the container's final bill on that truck, less its final bill on the first that it could
take. Those bills come from its own moves, contract and extra free days, and the board's typical
times. So a cost is never negative, has nothing in it that was run up by that first truck's day, and
has nothing from a charge that isn't running.

**No plan gives a truck two containers, uses a truck that the depot doesn't have, or takes a
container before it can go.** It's proved that:

- the plan has each container that's ready or expected at that depot once, and no other;
- none is planned for a past day, and one that isn't ready never before tomorrow or its expected day;
- no day has more loads than its booked trucks and the regular one, which never goes before it's
  free or twice within its gap;
- no truck stands idle while there's a load for it, and these rules leave no other choice of days;
- a tie for the first truck goes to the container that has waited longest at that depot. Ties for
  the later trucks, and between equal waits, are only tested.

**No plan within these rules costs less than the advised one.** That's **checked on every call**, by
a proved check, as is that each choice's plan is its cheapest. A plan that failed the check would be
an error, and never advice. That none fails it is only tested, on queues of up to 399.

**Only a container that's marked ready is ever sent.** That's a rule of "Send" and "Send all".
Dragging a card, or recording a move on its sheet, moves it whether it's ready or not. It's proved
that:

- "Send" takes a container when it's ready there and a truck is free today, and at no other time. It
  uses up a booked truck if there is one, or else puts the regular one off by its gap, and changes no
  other container or depot;
- "Send all" sends each container that it's given, on a truck of its own, or else changes nothing.
  That it's given the ones on show, and goes ahead whenever they can all go, is only tested;
- recording a move never marks a container as ready, and a mark or a move to another stage clears
  the expected day.

**Invoices.** Each is checked against its own trip. It's proved that:

- every day of an invoice is checked, unless its charge has left the contract;
- no day is payable before it has come, or for more than the contract asks less what earlier invoices
  for that charge billed;
- what's payable is never more than the charge has run up, and the days to dispute add up to all that
  was billed too much on them;
- what "may yet be invoiced" is what the contract asks for the checked days up to today, less what
  any of the trip's invoices for that charge have billed for them. No day counts as less than zero;
- an invoice is never "Fine to pay" if it and another for the same trip and charge both bill a day,
  and that charge's invoices together overbill it, unless its own discount takes that off;
- the later invoices that it warns of, and the other trips that it points to, are just those that
  the rules above give;
- an invoice is never "Fine to pay" if its trip overlaps another of the same container, or if it bills
  a day that's also billed by an invoice on its trip whose charge has left the contract.

**What's payable can include days that another invoice has billed,** since a later one, one that can't
be checked and one on another trip aren't counted in it. That the page shows each warning, and that the
dispute note accepts nothing while there is one, is only tested.

**What's entered.** It's proved that:

- a charge's terms, a container's dates, an invoice's lines and a depot's bookings come out of their
  forms as they were typed, and a past day is refused for a booking or an expected day;
- a container's events stay in order, and it always has a contract;
- a new contract or container never replaces another, and deleting a contract, container or invoice
  leaves the rest of the board as it was;
- "Delete container" deletes nothing without a yes. What its question says is only tested.

**One trip at a time.** It's proved that adding, editing, moving or sending a container never gives
two trips of one number a new shared day, and that no other change is refused as an overlap. Which
numbers count as one is only tested, with every Unicode character.

### Where the proofs stop

Everything else is only tested. That includes:

- all that the page draws, its totals over several containers, and that it gives the rules the saved
  board, today's date, the advised plans and the fields that were typed in;
- which events a depot's containers arrive and leave by;
- when an invoice is otherwise called "Fine to pay", and the other reasons for disputing a day;
- that an edited invoice stays on its trip unless another is chosen, and keeps its place there, and
  that saving one leaves the others alone;
- that the other forms accept what's valid, and what a form says about a mistake;
- saving and backups, that Undo and Redo never erase another tab's save, and that a form doesn't
  replace newer work or lose its typing;
- the dates that a refusal or a warning of an overlap gives;
- that the rules return an answer at all. model.tests builds whole boards from generated steps, and
  compares their bills and advice with a slow model that walks the calendar and tries every plan.

A saved board or a backup is checked as it's read. It's refused if its events are out of order, its
rates fall, a container has no contract, a booking isn't for 1 to 50 trucks, a container that isn't
held has an expected day, or extra free days aren't 1 to 90 on a charge of the container's contract.
An older one opens with nothing booked, expected or granted. A saved board that's refused can be
downloaded exactly as it was stored: from the notice, and under Backup for as long as the browser
keeps it. If there have been several, Backup numbers them from the oldest.

## Where the brief is silent

- Time is counted in calendar days, with weekends, by the device's date. Money is in US dollars,
  with no tax. Dates run from 2000 to 2099, and a move can't be after today. On a device whose date
  is outside those years, the board can be read and backed up, and takes no new changes.
- The day that a charge stops is always counted. Each charge says whether the day it starts is.
- A band may cost the same as the one before it, but not less.
- The Border stage lasts until the container reaches Kampala, so it includes the road from Malaba.
- Dragging past a stage asks for the dates on the way. Dragging back clears the later dates.
- Changing a contract prices all its containers again, past days and finished trips included, so
  that a mistyped rate can be put right. That can change the verdict on an invoice that's been paid.
- A day's booking is the trucks that are left, so "Send" lowers it. A container's wait counts from
  its arrival at the depot, ready or not. Correcting its dates within a stage keeps its expected day.
- If the device's clock is set back, no container is planned for a day before it arrived.
- A container that reaches Kampala isn't ready until it's marked as emptied. One that's moved back
  to the depot that it has just left has the mark that it left with.
- An invoice is for one charge on one container, and covers two years at most. A day that's billed
  too little isn't set against one that's billed too much. Delete an invoice that has been replaced,
  or its days count as already billed.
- A discount on an invoice's total comes off what's disputed, since it may be correcting that very
  mistake. Lines of $1,150 with $750 due and $150 off leave $750 to pay.
- An invoice says how much more may yet be invoiced for the days from its first to its last, unless
  that's $0. A later invoice lowers that figure, but not what's due, payable or disputed.
- A form isn't saved if another tab or Undo has changed the same thing since it was opened. It does
  bring back a contract or an invoice that was deleted meanwhile.
- Undo and Redo go back no further than another tab's last save. If the stored board is no longer the
  one that this tab last knew, they change nothing, say why, and show the stored board. A tab whose
  own save has failed keeps its unsaved board, which Undo changes without saving over the other's.
- Deleting a container asks first, with its number and how many invoices would go, and can be undone.
  It's refused if another tab changes that container before the answer.
- While a dialog is open, toasts show at the top left, where they don't cover a form's Save and Cancel
  or the sheet's buttons.
- Escape, a click outside and a reload ask before they discard a form's typing. Cancel doesn't.
- A trip takes up every day from its landing to its return, both included, and an open trip has no
  last day. A change that gives two trips of one number a new shared day is refused, with the other
  trip's dates. So a return that was recorded late has to be corrected before the next trip is
  added, and a finished trip can't be moved back once there's a later one. A trip is added as open,
  so one that came before another has to be entered under a spare number, and renamed when it's over.
- A saved board or a backup with overlapping trips still opens, and they can be moved on, corrected
  and deleted. While a trip overlaps another, its sheet and each of its invoices say so, and an
  invoice that would be "Fine to pay" is "May be billed twice", with the same figures.
- A container stays in the last column for a fortnight, and in Bills for good.

## Limits

- **Invoices slows with thousands of trips.** With two invoices a trip, it opens in about 1 s with
  2,000 trips, 3 s with 4,000 and 9 s with 8,000. Finished trips are kept for good.
- **An invoice follows its charge into a duplicate contract,** even if the charge is rewritten there.
  Once the container is put on the duplicate, the invoice is checked as the rewritten charge, with no
  warning, and its note names that one.
- **A card that's let go above the board still moves,** to the column below it. Moving back clears its
  later dates. A toast says so, and offers Undo.

## Stet's parts

The page uses the look, extra/sortable, extra/data_table, extra/undo, icons, uploads, and the dialog,
toasts, tabs, menus, tooltips, shortcuts and combobox widgets. It leaves out extra/panes, since its
side panels have nothing that gains from resizing, and they stack on a phone. The short lists of
events, contracts and charges are plain selects. There's no part for charts, so those are drawn here.
