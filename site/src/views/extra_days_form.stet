// The free days that one trip has been granted on top of its contract's.
import ../desk
import ../rules/board { Container }
import ../rules/entry { Grant }
import ../words
import ./form { FormDialog, FormEnd, saver }

pub view ExtraDaysDialog(container: Container, on.close) {
  var rows = desk.board.contract_of(container).charges.map(charge => Grant {
    charge,
    days: container.extra_days.get(charge.id).map(days => "{days}") else "",
  })

  live saving = saver(:extra_days(container.id), on.saved: on.close())

  fn save() {
    extra_days = entry.extra_days(@rows)
    id = container.id
    @saving.save("Saved the extra free days of {words.number(container.number)}.", board => {
      board.change_container(id, it => it.extra_days = extra_days)
    })
  }

  <FormDialog aria-label="Extra free days" on.close={on.close()}>
    <h2>"Extra free days for {words.number(container.number)}"</h2>
    <p class="muted">
      "They come straight after the contract's own free days, on this trip alone, and don't put off "
      "the higher rates. Blank or 0 removes them."
    </p>
    <form on.submit={@saving.submit(() => save())}>
      for at in 0..@rows.size {
        charge = @rows[at].charge
        <label>
          <span>
            "{charge.name} "
            <small class="muted">"after {words.free_days(charge.tariff.free_days())}"</small>
          </span>
          <input
            aria-label="Extra free days on {charge.name}"
            inputmode="numeric"
            autocomplete="off"
            value={edit @rows[at].days}
          />
        </label>
      }
      <FormEnd problem={@saving.problem} save="Save extra days" on.cancel={on.close()}/>
    </form>
  </FormDialog>
}
