# Reviews

The owner has decided all nine questions below. Numbers 4, 6 and 8 are under Limits in README.md, and
the rest have been mended.

## 9 January 2027, after "Extra free days for one container" (0ab3841)

**No bug was found.** Four things could still hurt a dispatcher, and are listed for the owner.

### What was tried

All of it was in Chromium, on the program as it's committed.

- 400 random boards on the built page, against a separate model that adds up the days and tries every
  plan. They had extra free days, $0 bands, bookings, expected days, ties, both depots and invoices.
  Every card's projection, open trips' total, plan, choice, and payable and disputed sum agreed.
- Extra free days from two tabs at once, over unsaved dates, undone from the toast, and restored from
  backups: whole, cut short, with 91 days, on a missing charge and listed twice.
- Double clicks on "Mark ready" and on a contract's Delete, Enter held down on "Send", Ctrl+Z after
  "Send all", and 50 booked trucks with 60 in port.
- Amounts such as "1,150", "$400" and "4,00", a browser in four other languages, a formula in a cargo
  and then in the CSV, full storage, and another tab's save after a failed one.
- Up to 400 in port with 8,000 finished trips and 16,000 invoices.

### For the owner to decide

Dates are in December 2026. The contract has one charge, from landing to leaving the port, with 4 free
days and then $50 a day. The trip's events were on the 1st, 10th, 12th, 13th, 16th and 20th, so its
bill is $300.

1. **Should a slash or a dot in a number be ignored, as a space or a dash is?** With CSQU 305438 3 on
   the board, add "CSQU 305438/3", landed on the 1st. It's taken for another container, and one
   invoice for the 5th to the 10th, entered on each, is "Fine to pay" twice: $600 for a $300 bill.
   "CSQU.305438.3" and "CSQU305438", with no check digit, are added too. "csqu 305438-3" is refused.
2. **Should the dispute note accept days that may be billed twice?** Enter P1, for the 5th to the
   10th at $50, and put the container on another contract with the same terms, not a duplicate. Then
   enter P2, for the 5th to the 11th. The page warns of P1, but P2 has $300 payable, and its note ends
   "We accept $300 and dispute $50", with no word of P1, which billed that same $300. The note is the
   same if P1 is on an overlapping trip from an older backup.
3. **Should an invoice say which trip it's on?** Give the container a second trip, landed on the 25th.
   Edit the first trip's correct invoice, and click in Container. The list highlights the newer trip,
   not the invoice's own, and Enter picks it with no change to the field. Once it's saved, "Fine to
   pay" has become "Dispute $300", as "Before the charge started". Neither the shut list nor the
   check's heading gives the trip. A new invoice goes to the newer trip at Enter in the same way.
4. **Is Invoices quick enough for a very large board?** Finished trips are kept for good, and its time
   grows faster than they do. With two invoices a trip, it opened in 1 s with 2,000 trips, 3 s with
   4,000 and 9 s with 8,000. At 8,000, deleting an invoice took 8 s, and the first letter typed in
   Container took 10 s. The other screens stayed under a second. Each figure is from one run.

## 9 January 2027, a second look at the same program (2905e3e)

**No bug was found.** Five more things are listed for the owner, and the four above are still open.

### What was tried

All of it was on the released page in Chromium, in places that the first review didn't go.

- Dragging by mouse, keys and touch: from the foot of a long column, past a stage, off the board, and
  while Undo or another tab moves the held card. Swiping over a card on a phone moves nothing.
- Half-typed dates, years of two and five digits, and 31 November. Removing a contract's band or charge
  while a field has a mistake in it. Double clicks on five forms' Save, at three widths.
- A tab that was frozen, or left and brought back with Back, while another corrected a date.
- Four time zones, plain http, and opening the page as a file, which says that it needs a server.
- Bills with 130 trips, whose totals matched its download and a search. A 731-day invoice, shortened
  while its table was on a later page. Restoring one file twice, and a file with a byte order mark.
- About 3,500 random clicks, drags and entries, with no error. At 72 points, Undo and Redo went back
  and forth, and a new tab showed the same board.

### For the owner to decide

The contract has only Port storage, from landing to leaving the port, with 4 free days and then $50 a
day. CSQU 305438 3 landed on 28 December 2026 and left the port on 7 January 2027, so its bill is $350,
for 1 to 7 January.

5. **Should a corrected invoice warn that a later one has its days?** Enter P1 for 1 to 7 January at
   $50, with the year mistyped as 2026. It's disputed. Enter P2 for the right days, which is "Fine to
   pay", and so may get paid. Now correct P1's year. P1 is "Fine to pay" too, and its check says "The
   moves and the contract support all of it", with no word of P2. The only sign is that P2's badge in
   the list turns to "Dispute $350". That follows README.md, but it could get one bill paid twice.
6. **Should an invoice follow a charge that was rewritten in a duplicate?** With a correct invoice for
   the $350, duplicate the contract. In the copy, rename the charge "Shed rent", and have it run from
   leaving the port to the return. Put the container on the copy. With no warning, the Port storage
   invoice is now for "Shed rent", and its note names that charge and disputes all $350. An invoice
   whose charge has gone is otherwise "Not checked".
7. **Should a disputed day have its year?** With P1 mistyped as in 5, the objection and the note say
   "1 Jan to 7 Jan: Before the charge started", and the note also says that it landed on 28 Dec 2026.
   That reads as false, and hides the slip. Only the day-by-day table has the year.
8. **Should letting go of a card off the board give up the drag?** Once the container is at the border,
   drag it up to the page's title, above Port, and let go. It's put back in Port, and both later dates
   are cleared. A toast says so, and offers Undo.
9. **Should Bills find a number that's typed with a dash?** Searching for "CSQU 305438-3" gives "No
   results" and totals of $0. The invoice form finds the container by the same text.
