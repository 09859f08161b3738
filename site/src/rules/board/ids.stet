// Gives each contract, charge, container and invoice an id that nothing else has had.
part of board

// The id of something from a form, until the board gives it one of its own.
pub const unsaved = 0

fn Contract.ids(self) -> List<Int> { [@id] + @charges.map(charge => charge.id) }

fn Container.ids(self) -> List<Int> { [@id] + @invoices.map(invoice => invoice.id) }

// A form can outlive an Undo or another tab's clearing of the board, and then it brings ids that
// the board has no record of giving out. They mustn't be given out again.
fn Board.reserve(edit self, ids: [Int]) { @last_id = u32(max(@last_id, ids.max() else unsaved)) }

fn Board.id_for(edit self, id: Int) -> Int {
  if id != unsaved { return id }
  @last_id += 1
  @last_id
}
