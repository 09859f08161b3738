# Reviews

## 9 January 2027, after "Extra free days for one container" (0ab3841)

**No bug was found.** Four things could still hurt a dispatcher, and are listed for the owner.

### What was tried

All of it was in Chromium, on the program as it's committed.

- 400 random boards on the built page, against a separate model that adds up the days and tries every
  plan. They had extra free days, $0 bands, bookings, expected days, ties, both depots and invoices.
  Every card's projection, open trips' total, plan, choice, and payable and disputed sum agreed.
- Extra free days from two tabs at once, over unsaved dates, undone from the toast, and restored from
  backups: whole, cut short, with 91 days, on a missing charge and listed twice.
- Double clicks on "Mark ready" and on a contract's Delete, Enter held down on "Send", Ctrl+Z after
  "Send all", and 50 booked trucks with 60 in port.
- Amounts such as "1,150", "$400" and "4,00", a browser in four other languages, a formula in a cargo
  and then in the CSV, full storage, and another tab's save after a failed one.
- Up to 400 in port with 8,000 finished trips and 16,000 invoices.

### For the owner to decide

Dates are in December 2026. The contract has one charge, from landing to leaving the port, with 4 free
days and then $50 a day. The trip's events were on the 1st, 10th, 12th, 13th, 16th and 20th, so its
bill is $300.

1. **Should a slash or a dot in a number be ignored, as a space or a dash is?** With CSQU 305438 3 on
   the board, add "CSQU 305438/3", landed on the 1st. It's taken for another container, and one
   invoice for the 5th to the 10th, entered on each, is "Fine to pay" twice: $600 for a $300 bill.
   "CSQU.305438.3" and "CSQU305438", with no check digit, are added too. "csqu 305438-3" is refused.
2. **Should the dispute note accept days that may be billed twice?** Enter P1, for the 5th to the
   10th at $50, and put the container on another contract with the same terms, not a duplicate. Then
   enter P2, for the 5th to the 11th. The page warns of P1, but P2 has $300 payable, and its note ends
   "We accept $300 and dispute $50", with no word of P1, which billed that same $300. The note is the
   same if P1 is on an overlapping trip from an older backup.
3. **Should an invoice say which trip it's on?** Give the container a second trip, landed on the 25th.
   Edit the first trip's correct invoice, and click in Container. The list highlights the newer trip,
   not the invoice's own, and Enter picks it with no change to the field. Once it's saved, "Fine to
   pay" has become "Dispute $300", as "Before the charge started". Neither the shut list nor the
   check's heading gives the trip. A new invoice goes to the newer trip at Enter in the same way.
4. **Is Invoices quick enough for a very large board?** Finished trips are kept for good, and its time
   grows faster than they do. With two invoices a trip, it opened in 1 s with 2,000 trips, 3 s with
   4,000 and 9 s with 8,000. At 8,000, deleting an invoice took 8 s, and the first letter typed in
   Container took 10 s. The other screens stayed under a second. Each figure is from one run.
