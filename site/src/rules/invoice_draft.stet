// An invoice while it's being typed.
import time
import ./board { unsaved }
import ./entry { Dollars, mistake }
import ./invoice { Invoice, Line, Total, is_checkable }

pub data LineDraft { from: time.Date? = none, to: time.Date? = none, rate: Dollars? = none }

pub data InvoiceDraft {
  id: Int = unsaved,
  reference: Text = "",
  container_id: Int? = none,
  charge_id: Int? = none,
  lines: List<LineDraft> = [LineDraft {}],
  stated_total: Dollars? = none,
}

pub fn InvoiceDraft.of(invoice: Invoice, container_id: Int) -> InvoiceDraft {
  InvoiceDraft {
    id: invoice.id,
    reference: invoice.reference,
    container_id,
    charge_id: invoice.charge_id,
    lines: invoice.lines.map(line => LineDraft {
      from: time.Date.from_day_number(line.from),
      to: time.Date.from_day_number(line.to),
      rate: Dollars.units(line.rate),
    }),
    stated_total: invoice.stated_total.map(cents => Dollars.units(cents)),
  }
}

// A line usually begins on the day after the one above it ends.
pub fn InvoiceDraft.add_line(edit self) {
  @lines.push(LineDraft { from: @lines.last()?.to?.plus_days(1) })
}

pub fn InvoiceDraft.finished(self) -> Invoice {
  // What's checked is what was typed.
  claim if succeeds {
    result.id == @id
      and result.charge_id == @charge_id
      and result.stated_total == @stated_total?.units
  }

  claim if succeeds {
    result.lines.size == @lines.size and every at, typed in @lines {
      spec line = result.lines[at]
      typed.from?.day_number() == line.from
        and typed.to?.day_number() == line.to
        and typed.rate?.units == Int(line.rate)
    }
  }

  if @reference.is_blank() { mistake("Enter the invoice's number.") }
  charge_id = @charge_id else mistake("Choose the charge that's invoiced.")
  lines = List.filled_by(@lines.size, at => @lines[at].finished("Line {at + 1}"))
  if not is_checkable(lines) {
    mistake("These lines cover over two years, so check their dates.")
  }

  stated_total = if @stated_total is some(dollars) {
    Total.of(dollars.units) else mistake("The total has to be from $0 to $1,000,000,000.")
  } else {
    none
  }

  Invoice { id: @id, reference: @reference.trim(), charge_id, lines, stated_total }
}

pub fn LineDraft.finished(self, what: Str) -> Line {
  (from, to) = (entry.day(@from, what), entry.day(@to, what))
  if to < from { mistake("{what} ends before it begins.") }
  Line { from, to, rate: entry.rate(@rate, what) }
}
