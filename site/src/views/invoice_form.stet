// Enters an invoice's lines as they're printed, right or wrong.
import icons { Icon }
import text_search
import widgets/combobox
import ../desk
import ../rules/board { Container }
import ../rules/container_number { Number }
import ../rules/entry
import ../rules/invoice_draft { InvoiceDraft, LineDraft }
import ../words
import ./form { FormDialog, FormEnd, saver }
import ./parts { RemoveButton }

// `on.close` says whether the invoice was saved.
pub view InvoiceDialog(start: InvoiceDraft, on.close: Bool) {
  var draft = start
  live container = desk.board.containers.first_where(it => it.id == @draft.container_id)
  live charges = if @container is some(chosen) {
    desk.board.contract_of(chosen).charges
  } else {
    []
  }

  // A charge that was chosen for another container, or has left the contract, counts as blank.
  live charge_id = @charges.first_where(charge => charge.id == @draft.charge_id)?.id
  live saving = saver(:invoice(start.id), on.saved: on.close(true))

  fn save() {
    container_id = @container?.id else entry.mistake("Choose a container from the list.")
    @draft.charge_id = @charge_id
    invoice = @draft.finished()
    @saving.save("Checked invoice {invoice.reference}.", board => {
      board.save_invoice(container_id, invoice)
    })
  }

  <FormDialog class="wide-dialog" aria-label="Invoice" on.close={on.close(false)}>
    <h2>"Enter the invoice as it's printed"</h2>
    <form on.submit={@saving.submit(() => save())}>
      <div class="fields">
        <label>"Invoice number" <input value={edit @draft.reference} maxlength="40"/></label>
        <ContainerPicker
          key={start.id}
          chosen={@container}
          on.choose={@draft.container_id = value}
        />
        <label>
          "Charge"
          <select value={@charge_id} on.change={@draft.charge_id = value}>
            <option value="">"Choose…"</option>
            for charge in @charges { <option value="{charge.id}">{charge.name}</option> }
          </select>
        </label>
      </div>
      for at in 0..@draft.lines.size {
        <LineFields
          line={edit @draft.lines[at]}
          number={at + 1}
          is_only={@draft.lines.size == 1}
          on.remove={_ = @draft.lines.remove(at)}
        />
      }
      <div class="row">
        <button type="button" class="small" on.click={@draft.add_line()}>
          <Icon name={icons.plus}/>"Add a line"
        </button>
      </div>
      <label>
        "Total before tax, in $"
        <input
          inputmode="decimal"
          placeholder="Leave blank to add up the lines"
          value={edit @draft.stated_total}
        />
      </label>
      <FormEnd problem={@saving.problem} save="Check it" on.cancel={on.close(false)}/>
    </form>
  </FormDialog>
}

// The same container can have made several trips, so each is shown with the day that it landed.
view ContainerPicker(chosen: Container?, on.choose: Int?) {
  var typed = words.number(chosen?.number else "")
  var picked_id = chosen?.id
  live number = Number(@typed)

  // Enter picks the first in the list, so that's the chosen trip while there is one.
  live matches = desk.board.containers
    .filter(
      it => it.id == chosen?.id
        or Number(it.number).has_part(@number)
        or text_search.contains(it.cargo, @typed)
    )
    .sorted_by(it => (it.id != chosen?.id, -Int(it.journey.days[0])))

  // A number that's typed again still means the trip that was picked for it.
  fn search(text: Text) {
    @typed = text
    exact = desk.board.containers.filter(it => Number(it.number) == @number)
    on.choose(exact.first_where(it => exact.size == 1 or it.id == @picked_id)?.id)
  }

  fn pick(container: Container) {
    @typed = words.number(container.number)
    @picked_id = container.id
    on.choose(container.id)
  }

  <div>
    <label>
      "Container"
      <combobox.Combobox
        text={@typed}
        options={@matches}
        mode={:auto_highlight}
        no_options="No container matches."
        placeholder="Number or cargo"
        on.input={search(value)}
        on.pick={pick(value)}
      >
        view row(container) {
          <span class="option">
            <span class="stencil">{words.number(container.number)}</span>
            <small>"{container.cargo} · landed {words.landing(container.journey)}"</small>
          </span>
        }
      </combobox.Combobox>
    </label>
    <p class="note trip" role="status">
      if chosen is some(trip) { "Landed {words.landing(trip.journey)}" }
    </p>
  </div>
}

view LineFields(edit line: LineDraft, number: Int, is_only: Bool, on.remove) {
  <div class="line">
    <label>
      "From" <input type="date" aria-label="From, line {number}" value={edit @line.from}/>
    </label>
    <label>"To" <input type="date" aria-label="To, line {number}" value={edit @line.to}/></label>
    <label>
      "$ a day"
      <input inputmode="decimal" aria-label="$ a day, line {number}" value={edit @line.rate}/>
    </label>
    <output>{working(@line)}</output>
    <RemoveButton
      class="ghost icon"
      aria-label="Remove line {number}"
      disabled={is_only}
      on.remove={on.remove()}
    >
      <Icon name={icons.x}/>
    </RemoveButton>
  </div>
}

fn working(draft: LineDraft) -> Text {
  line = draft.finished("") catch _ { return "" }
  "{words.days(line.to - line.from + 1)}, {words.money(line.amount())}"
}
