// Compares the verdicts on invoices that share their days with a slow model.
import ../testing/boards { board_with, invoice_for, trip }
import ../testing/dates { in_december, january }
import ./board { Board, unsaved }

type Few = Int where 0 <= it <= 5

// An invoice with one line, for one of a contract's two charges or for one that has left it.
type Billed = storage | second | gone

data Drawn { charge: Billed, from: Few, more: Few, tens: Few }

fn Drawn.dates(self) -> List<Int> { List.filled_by(1 + @more / 2, at => 4 + @from + at) }

fn Drawn.on(self, date: Int) -> Int {
  if @dates().has(date) { @tens * 10 } else { 0 }
}

// Both charges ask $50 a day from 5 to 10 December.
fn board_billed(drawn: [Drawn]) -> Board {
  var board = board_with([trip("A1", in_december([1, 10]))])
  var contract = copy board.contracts[0]
  contract.charges.push(Charge { ..contract.charges[0], id: unsaved })
  board.save_contract(contract)
  ids = board.contracts[0].charges.map(it => it.id) + [999]
  for at, it in drawn {
    invoice = invoice_for("P{at}", it.dates()[0], it.dates()[it.dates().size - 1], it.tens * 10)
    board.save_invoice(board.containers[0].id, Invoice {
      ..invoice,
      charge_id: ids[Int(it.charge)],
    })
  }

  board
}

fn is_overbilled(drawn: [Drawn], charge: Billed, date: Int) -> Bool {
  drawn.filter(it => it.charge == charge).sum(it => it.on(date))
    > (if 5 <= date <= 10 { 50 } else { 0 })
}

// Whether the other invoice casts doubt on one of this one's days.
fn casts_doubt(drawn: [Drawn], own: Drawn, other: Drawn) -> Bool {
  own.dates().any(date => {
    is_repeat = other.charge == own.charge and is_overbilled(drawn, own.charge, date)
    own.on(date) > 0 and other.on(date) > 0 and (is_repeat or other.charge == :gone)
  })
}

fn later_references(found: Review) -> List<Text> {
  found.doubts.filter_map(doubt => match doubt {
    :later_for_same_charge(other) | :later_unchecked(other) => some(other.reference)
    else => none
  })
}

test "an invoice is fine to pay just if no day that it bills is overbilled or in doubt" (
  drawn: [Drawn; 4],
) {
  for at, found in all(board_billed(drawn), january(9)).reversed() {
    own = drawn[at]
    is_right = own.charge != :gone and own.dates().all(date => {
      own.on(date) == 0 or not is_overbilled(drawn, own.charge, date)
    })

    is_in_doubt = drawn.any(other => casts_doubt(drawn, own, other))
      or drawn[..at].any(
        other => other.charge == :gone and other.dates().any(it => own.dates().has(it))
      )
    expect (found.verdict() == :fine_to_pay) == (is_right and not is_in_doubt)
    expect later_references(found)
      == [1, 2, 3].filter(it => it > at and casts_doubt(drawn, own, drawn[it])).map(it => "P{it}")
  }
}
