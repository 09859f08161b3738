// The free days that one trip has been granted on top of its contract's.
import ../desk
import ../rules/board { Container, check_unchanged }
import ../rules/entry { Grant }
import ../words
import ./parts { FormDialog, FormEnd }

pub view ExtraDaysDialog(container: Container, on.close) {
  var opened_with = (container.contract_id, container.extra_days)
  var rows = desk.board.contract_of(container).charges.map(charge => Grant {
    charge,
    days: container.extra_days.get(charge.id).map(days => "{days}") else "",
  })

  var problem: Text? = none

  fn save() {
    extra_days = entry.extra_days(@rows) catch mistake {
      @problem = mistake.message
      return
    }

    (id, seen) = (container.id, @opened_with)
    done = "Saved the extra free days of {words.number(container.number)}."
    is_saved = desk.change(done, board => {
      board.change_container(id, it => {
        check_unchanged(it.contract_id, seen.0)
        check_unchanged(it.extra_days, seen.1)
        it.extra_days = extra_days
      })
    })

    if is_saved { on.close() }
  }

  <FormDialog aria-label="Extra free days" on.close={on.close()}>
    <h2>"Extra free days for {words.number(container.number)}"</h2>
    <p class="muted">
      "They come straight after the contract's own free days, on this trip alone, and don't put off "
      "the higher rates. Blank or 0 removes them."
    </p>
    <form on.submit={save()}>
      for at in 0..@rows.size {
        charge = @rows[at].charge
        <label>
          <span>
            "{charge.name} "
            <small class="muted">"after {words.free_days(charge.tariff.free_days())}"</small>
          </span>
          <input
            aria-label="Extra free days on {charge.name}"
            inputmode="numeric"
            autocomplete="off"
            value={edit @rows[at].days}
          />
        </label>
      }
      <FormEnd problem={@problem} save="Save extra days" on.cancel={on.close()}/>
    </form>
  </FormDialog>
}
