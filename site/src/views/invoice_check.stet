// What the check of one invoice found: the totals, what to dispute, and every day.
import fields
import extra/data_table
import ../rules/charge { Charge }
import ../rules/invoice { Check, CheckedDay }
import ../rules/journey { Event, Journey }
import ../rules/review { Review }
import ../words
import ./dispute_note { CopyNoteButton, objections_to }

pub view InvoiceCheck(shown: Review, charge: Charge, check: Check) {
  live objections = objections_to(shown.invoice, check)

  <div class="findings">
    <div class="stack">
      <dl class="figures">
        <div><dt>"Invoiced"</dt><dd>{words.money(shown.invoice.total())}</dd></div>
        <div><dt>"Payable"</dt><dd>{words.money(check.payable)}</dd></div>
        <div>
          <dt>"To dispute"</dt>
          <dd class.danger={check.disputed > 0}>{words.money(check.disputed)}</dd>
        </div>
      </dl>
      if check.disputed > 0 {
        <ul class="objections">
          for objection in @objections { <li>{objection}</li> }
        </ul>
        <CopyNoteButton shown={shown} charge={charge} check={check}/>
      } else if shown.verdict() == :fine_to_pay {
        <p class="success">"The moves and the contract support all of it."</p>
      }
      if check.underbilled > 0 {
        <p class="note">
          "Some days were billed too little, so {words.money(check.underbilled)} more may yet be invoiced."
        </p>
      }
    </div>
    <DayBars days={check.days} charge={charge}/>
  </div>
  <DayTable days={check.days} charge={charge} journey={shown.container.journey}/>
}

// The table below has the same figures, so screen readers skip this.
view DayBars(days: [CheckedDay], charge: Charge) {
  tallest = F64(max(1, days.map(checked => checked.billed).max() else 1))

  <figure class="kind-{charge.kind.name}" aria-hidden="true">
    <div class="bars">
      for checked in days key checked.day {
        <span data-tip="{words.date(checked.day)}: {checked.finding.label}">
          <span class="excess" style.height="{F64(checked.excess()) * 100.0 / tallest}%"></span>
          <span class="payable" style.height="{F64(checked.payable()) * 100.0 / tallest}%"></span>
        </span>
      }
    </div>
    <figcaption>
      <span>{words.date(days[0].day)}</span>
      <span><i class="payable"></i>"Payable" <i class="excess"></i>"Too much"</span>
      <span>{words.date(days[days.size - 1].day)}</span>
    </figcaption>
  </figure>
}

data Row {
  date: Text,
  moves: Text,
  clock: Text,
  billed: Text,
  due: Text,
  finding: Text,
  is_wrong: Bool,
}

Row is fields.Fields

fn Row.of(checked: CheckedDay, charge: Charge, journey: Journey) -> Row {
  Row {
    date: words.weekday_full_date(checked.day),
    moves: Event.all
      .filter(step => journey.day_of(step) == checked.day)
      .map(step => step.label)
      .join(", "),
    clock: if charge.reading(journey, checked.day) is :running(number) {
      "Day {number}"
    } else {
      "Off"
    },
    billed: words.money(checked.billed),
    due: words.money(checked.due),
    finding: checked.finding.label,
    is_wrong: checked.excess() > 0,
  }
}

view DayTable(days: [CheckedDay], charge: Charge, journey: Journey) {
  live rows = days.map(checked => Row.of(checked, charge, journey))
  live columns = [
    data_table.column("date", "Date", sortable: false),
    data_table.column("moves", "Recorded move", sortable: false, cell_class: "wide-only"),
    data_table.column("clock", "Charge's clock", sortable: false),
    data_table.column("billed", "Billed", sortable: false, numeric: true),
    data_table.column("due", "Due", sortable: false, numeric: true),
    data_table.column("finding", "Finding", sortable: false),
  ]
  live table = data_table.table(@rows, row => row.date, @columns)

  <data_table.Table table={@table} label="Day by day">
    view cell(row, field) {
      <span data-field={field} class.danger={row.is_wrong and field == "finding"}>
        {@table.cell_text(row, field)}
      </span>
    }
  </data_table.Table>
  if @table.page_count > 1 { <data_table.Footer table={@table}/> }
}
