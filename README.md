# Container Return Cost Board

A haulier's board for containers between Mombasa and Kampala. It shows the port storage, shipping
line fees and truck waiting that run on each one, projects the bills, says which container the next
truck should take, and checks invoices day by day.

It's a web page with no server, written in Stet, whose pages are experimental. It has been tried
only in Chromium. The board is kept in the browser, and the button at the top right backs it up.

    stet run --watch    # serves it at http://127.0.0.1:8080, and needs Node 22.15 or later
    stet test           # runs the tests, some of them in Chromium
    stet prove          # proves the claims
    stet release        # writes the site to site/dist

## Using it

A first visit shows a made-up board. "Start my own board" clears it.

- **Contracts.** Enter each charge's starting and stopping events, its free days and its rising rates.
- **Board.** Add a container, and drag it to the next stage on the day that it moves. Space and the
  arrow keys work on its handle too. Click its number to see its charges along the trip, correct its
  dates, or mark it as released or emptied. Ctrl+Z undoes a change.
- **Next truck.** Choose Mombasa or Kampala, say when trucks come free, and compare the choices.
- **Bills.** Search every trip, and download the figures.
- **Invoices.** Enter an invoice's lines as they're printed, and copy a note that disputes what's wrong.

## The rules, and what's proved

The rules are in site/src/rules, which has no page in it. A proof covers every call that returns.

**Each charge starts and stops only at the events named in its contract.** It's proved that nothing is
due before the starting event or after the stopping one, that the tariff applies on every day between
them whatever else happens, and that what's run up grows each day by just what's due on that day.

**A day falls in exactly one rate band, and free days cost nothing.** It's proved that a free day is
in no band and costs nothing, that any other is in exactly one and costs that band's rate, and that
pricing a stay band by band gives the same as adding up its days.

**Dispatch advice counts only costs that can still be avoided.** It's proved that the cost of a wait
is, for each charge, the difference between its final bills with and without the wait. It's never
negative, has nothing in it that was run up by the truck's day, and is zero for a charge that isn't
running. No way of giving the waiting containers to the coming trucks costs less than the advised
one: that's checked on every call, by a proved check. That the search always passes it is only tested.

It's also proved that:

- no truck is planned for a past day, or for a container that's held or isn't at its depot;
- a projection keeps the recorded dates, and is never less than what's been run up;
- an invoice's check covers each of its days, and never finds more payable for a day than the contract
  asks, less what earlier invoices billed. Finding those invoices, and adding up the lines that
  cover a day, are only tested;
- a container's events stay in order, and it always has a contract.

Everything else is only tested. That includes the projected dates, which ready containers are found,
the reason that's given for a wrong day, the forms, saving, Undo, and all that the page draws.

## Where the brief is silent

- Time is counted in calendar days, with weekends, by the device's date. Money is in US dollars,
  with no tax. Dates run from 2000 to 2099, and a move can't be after today.
- The day that a charge stops is always counted. Each charge says whether the day it starts is.
- A band may cost the same as the one before it, but not less.
- The Border stage lasts until the container reaches Kampala, so it includes the road from Malaba.
- Dragging past a stage asks for the dates on the way. Dragging back clears the later dates.
- Changing a contract prices all its containers again, past days included.
- The board's projection uses only the typical times, and takes a stage that has overrun to end
  today. The advice uses the trucks' days for leaving the depot, and the typical times after that.
- Each depot has one truck every so many days, so at most one a day. "Send" uses up today's truck,
  and dragging a card doesn't. A tie goes to the container that has waited longest.
- A container that reaches Kampala is left out of the advice until it's marked as emptied.
- An invoice is for one charge on one container, and covers two years at most. A day that's billed
  too little isn't set against one that's billed too much. Delete an invoice that has been replaced,
  or its days count as already billed.
- A container stays in the last column for a fortnight, and in Bills for good.

## Stet's parts

The page uses the look, extra/sortable, extra/data_table, extra/undo, icons, uploads, and the dialog,
toasts, tabs, menus, tooltips, shortcuts and combobox widgets. It leaves out extra/panes, since its
side panels have nothing that gains from resizing, and they stack on a phone. The short lists of
events, contracts and charges are plain selects. There's no part for charts, so those are drawn here.
