// A row for each container that the next truck could take, with the cheapest first.
import fields
import extra/data_table
import ../desk
import ../rules/advice { Advice }
import ../rules/bill { Bill }
import ../rules/tariff { Cents }
import ../words

data Row { id: Int, number: Text, cargo: Text, run_up: Cents, avoidable: Cents }

Row is fields.Fields

fn rows_of(advice: Advice) -> List<Row> {
  advice.comparison.choices.map(choice => {
    container = advice.taken(choice)
    Row {
      id: container.id,
      number: words.number(container.number),
      cargo: container.cargo,
      run_up: Bill.of(desk.board, container, advice.plan, desk.today).so_far(),
      avoidable: choice.cost,
    }
  })
}

pub view ChoicesTable(advice: Advice, chosen: Int, on.choose: Int) {
  live rows = rows_of(advice)
  live dearest = max(1, @rows.map(row => row.avoidable).max() else 1)
  live columns = [
    data_table.column("number", "If the truck takes", sortable: false),
    data_table.column("run_up", "Already run up", sortable: false),
    data_table.column("avoidable", "Avoidable cost, whole queue", sortable: false),
  ]
  live table = data_table.table(@rows, row => "{row.id}", @columns, is_paged: false)

  <data_table.Table table={@table} label="Choices for the next truck" class="choices">
    view cell(row, field) {
      match field {
        "number" => <label>
          <input
            type="radio"
            name="choice"
            aria-label="Try {row.number}"
            checked={row.id == chosen}
            on.change={on.choose(row.id)}
          />
          <span><span class="stencil">{row.number}</span><small>{row.cargo}</small></span>
        </label>
        "run_up" => <span class="run-up muted">{words.money(row.run_up)}</span>
        else => <span class="avoidable">
          <span class="meter">
            <span
              class.is-best={row.avoidable == @rows[0].avoidable}
              style.width="{F64(row.avoidable) * 100.0 / F64(@dearest)}%"
            ></span>
          </span>
          <strong>{words.money(row.avoidable)}</strong>
        </span>
      }
    }
  </data_table.Table>
}
