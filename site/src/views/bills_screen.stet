// Every trip's bill in one table, however long ago it ended.
import browser
import csv
import fields
import icons { Icon }
import time
import extra/data_table
import ../desk
import ../rules/bill { Bill }
import ../rules/container_number { Number }
import ../rules/entry { Dollars }
import ../screen
import ../words

// The table looks for each word of a search just as it's typed. So `found_by` has those that are in
// the number once their signs are ignored.
data Row {
  id: Int,
  number: Text,
  found_by: Text,
  cargo: Text,
  contract: Text,
  stage: Text,
  landed: time.Date,
  storage: Dollars,
  line: Dollars,
  truck: Dollars,
  so_far: Dollars,
  projected: Dollars,
}

Row is fields.Fields

fn Row.of(bill: Bill, search: [Text]) -> Row {
  container = bill.container
  Row {
    id: container.id,
    number: container.number,
    found_by: Number(container.number).parts_among(search).join(" "),
    cargo: container.cargo,
    contract: bill.contract,
    stage: container.journey.latest().stage,
    landed: time.Date.from_day_number(container.journey.days[0]),
    storage: Dollars.units(bill.so_far_of(:storage)),
    line: Dollars.units(bill.so_far_of(:line)),
    truck: Dollars.units(bill.so_far_of(:truck)),
    so_far: Dollars.units(bill.so_far()),
    projected: Dollars.units(bill.projected()),
  }
}

table Amount | label: Str {
  storage    | "Port storage"
  line       | "Shipping line"
  truck      | "Truck waiting"
  so_far     | "Run up"
  projected  | "Projected"
}

table Amount.of(self, row: Row) -> Dollars {
  :storage   | _ => row.storage
  :line      | _ => row.line
  :truck     | _ => row.truck
  :so_far    | _ => row.so_far
  :projected | _ => row.projected
}

pub view BillsScreen() {
  var query = data_table.Query {}
  live search = @query.search_words()
  live rows = desk.bills.map(bill => Row.of(bill, @search))
  live columns = [
    data_table.column("number", "Container", also_shows: ["found_by", "cargo"]),
    data_table.column("contract", "Contract", filter: true),
    data_table.column("stage", "Stage", filter: true),
    data_table.column("landed", "Landed"),
  ] + Amount.all.map(amount => data_table.column(amount.name, amount.label, searchable: false))
  live table = data_table.table(
    @rows,
    row => "{row.id}",
    @columns,
    @query,
    default_sort: "-projected",
    on.query: @query = value,
  )
  live matching = @table.matching_rows()

  <header class="toolbar">
    <dl class="figures">
      for amount in Amount.all {
        <div>
          <dt>{amount.label}</dt>
          <dd>{words.money(@matching.sum(row => amount.of(row).units))}</dd>
        </div>
      }
    </dl>
    <div class="row">
      <button on.click={Files.download(File([spreadsheet(@matching)], "bills.csv"))}>
        <Icon name={icons.download}/>"Download CSV"
      </button>
    </div>
  </header>
  <div class="panel stack" style.margin-top="1rem">
    <data_table.Toolbar table={@table}/>
    <data_table.Table table={@table} label="Bills" empty="No containers yet. Add one on the board.">
      view cell(row, field) {
        if Amount.from_name(field) is some(amount) {
          {words.money(amount.of(row).units)}
        } else if field == "number" {
          <span>
            <button class="link stencil" on.click={screen.open_container(row.id)}>
              {words.number(row.number)}
            </button>
            " " <small>{row.cargo}</small>
          </span>
        } else if field == "landed" {
          {words.full_date(row.landed.day_number())}
        } else {
          {@table.cell_text(row, field)}
        }
      }
    </data_table.Table>
    <data_table.Footer table={@table}/>
  </div>
}

fn spreadsheet(rows: [Row]) -> Text {
  var out = csv.Writer.for_people(',')
  headings: List<Text> = ["Container", "Cargo", "Contract", "Stage", "Landed"]
  out.write_row(headings + Amount.all.map(amount => "{amount.label}"))
  for row in rows {
    details: List<Text> = [row.number, row.cargo, row.contract, row.stage, "{row.landed}"]
    out.write_row(details + Amount.all.map(amount => "{amount.of(row)}"))
  }

  out.take_text()
}
