// What the check of one invoice found: the totals, what to dispute, and every day.
import fields
import icons { Icon }
import extra/data_table
import widgets/toasts
import ../rules/charge { Charge }
import ../rules/invoice { Check, CheckedDay, Invoice }
import ../rules/journey { Event, Journey }
import ../rules/review { Review }
import ../words

pub view InvoiceCheck(shown: Review, charge: Charge, check: Check) {
  live objections = objections_to(shown.invoice, check)

  action copy_note() {
    skip if running

    if await Clipboard.write(dispute_note(shown, charge, check)) {
      toasts.show("Copied. Paste it into your reply.", kind: :success)
    } else {
      toasts.show("This browser wouldn't copy it.", kind: :error)
    }
  }

  for earlier in shown.unmatched {
    <p class="alert warning">
      "Invoice {earlier.reference} has some of the same days, for a charge that's no longer on the "
      "contract, so it isn't counted here. Choose its charge before you pay this one."
    </p>
  }
  <div class="findings">
    <div class="stack">
      <dl class="figures">
        <div><dt>"Invoiced"</dt><dd>{words.money(shown.invoice.total())}</dd></div>
        <div><dt>"Payable"</dt><dd>{words.money(check.payable)}</dd></div>
        <div>
          <dt>"To dispute"</dt>
          <dd class.danger={check.disputed > 0}>{words.money(check.disputed)}</dd>
        </div>
      </dl>
      if check.disputed > 0 {
        <ul class="objections">
          for objection in @objections { <li>{objection}</li> }
        </ul>
        <button on.click={copy_note()}><Icon name={icons.copy_icon}/>"Copy a dispute note"</button>
      } else if shown.is_fine_to_pay() {
        <p class="success">"The moves and the contract support all of it."</p>
      }
      if check.underbilled > 0 {
        <p class="note">
          "Some days were billed too little, so {words.money(check.underbilled)} more may yet be invoiced."
        </p>
      }
    </div>
    <DayBars days={check.days} charge={charge}/>
  </div>
  <DayTable days={check.days} charge={charge} journey={shown.container.journey}/>
}

fn objections_to(invoice: Invoice, check: Check) -> List<Text> {
  var found = check.disputes().map(run => {
    "{words.full_date_range(run.first.day, run.days)}: {run.first.finding.label}, {words.money(run.excess())} too much."
  })

  gap = invoice.total() - invoice.lines_total()
  if gap > 0 {
    found.push("The total is {words.money(gap)} more than its lines add up to.")
  }

  if gap < 0 {
    found.push("The total already takes {words.money(-gap)} off its lines.")
  }

  found
}

fn dispute_note(shown: Review, charge: Charge, check: Check) -> Text {
  var lines: List<Text> = [
    "Invoice {shown.invoice.reference}: {charge.name} for {words.number(shown.container.number)}",
    "",
  ]
  for step in [charge.starts, charge.stops] {
    day = shown.container.journey.day_of(step)
    lines.push("{step.label}: {day.map(words.full_date) else "not yet"}")
  }

  lines += [""] + objections_to(shown.invoice, check) + [""]
  (lines + note_ending(shown, check)).join("\n")
}

fn note_ending(shown: Review, check: Check) -> List<Text> {
  (payable, disputed) = (words.money(check.payable), words.money(check.disputed))
  if check.payable == 0 or not shown.may_be_billed_twice() {
    return ["We accept {payable} and dispute {disputed}."]
  }

  var lines = (shown.unmatched + shown.repeats).map(
    other => "Invoice {other.reference} has some of the same days."
  )
  for other in shown.overlapping {
    lines.push("This trip overlaps another of the same container, {words.trip_dates(other)}.")
  }

  lines + [
    "",
    "We dispute {disputed}. The other {payable} may be billed twice, so we don't accept it yet.",
  ]
}

// The table below has the same figures, so screen readers skip this.
view DayBars(days: [CheckedDay], charge: Charge) {
  tallest = F64(max(1, days.map(checked => checked.billed).max() else 1))

  <figure class="kind-{charge.kind.name}" aria-hidden="true">
    <div class="bars">
      for checked in days key checked.day {
        <span data-tip="{words.date(checked.day)}: {checked.finding.label}">
          <span class="excess" style.height="{F64(checked.excess()) * 100.0 / tallest}%"></span>
          <span class="payable" style.height="{F64(checked.payable()) * 100.0 / tallest}%"></span>
        </span>
      }
    </div>
    <figcaption>
      <span>{words.date(days[0].day)}</span>
      <span><i class="payable"></i>"Payable" <i class="excess"></i>"Too much"</span>
      <span>{words.date(days[days.size - 1].day)}</span>
    </figcaption>
  </figure>
}

data Row {
  date: Text,
  moves: Text,
  clock: Text,
  billed: Text,
  due: Text,
  finding: Text,
  is_wrong: Bool,
}

Row is fields.Fields

fn Row.of(checked: CheckedDay, charge: Charge, journey: Journey) -> Row {
  Row {
    date: words.weekday_full_date(checked.day),
    moves: Event.all
      .filter(step => journey.day_of(step) == checked.day)
      .map(step => step.label)
      .join(", "),
    clock: if charge.reading(journey, checked.day) is :running(number) {
      "Day {number}"
    } else {
      "Off"
    },
    billed: words.money(checked.billed),
    due: words.money(checked.due),
    finding: checked.finding.label,
    is_wrong: checked.excess() > 0,
  }
}

view DayTable(days: [CheckedDay], charge: Charge, journey: Journey) {
  live rows = days.map(checked => Row.of(checked, charge, journey))
  live columns = [
    data_table.column("date", "Date", sortable: false),
    data_table.column("moves", "Recorded move", sortable: false, cell_class: "wide-only"),
    data_table.column("clock", "Charge's clock", sortable: false),
    data_table.column("billed", "Billed", sortable: false, numeric: true),
    data_table.column("due", "Due", sortable: false, numeric: true),
    data_table.column("finding", "Finding", sortable: false),
  ]
  live table = data_table.table(@rows, row => row.date, @columns)

  <data_table.Table table={@table} label="Day by day">
    view cell(row, field) {
      <span data-field={field} class.danger={row.is_wrong and field == "finding"}>
        {@table.cell_text(row, field)}
      </span>
    }
  </data_table.Table>
  if @table.page_count > 1 { <data_table.Footer table={@table}/> }
}
