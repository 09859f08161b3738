// Adds a container, or changes the number, cargo or contract of one that's on the board.
import time
import ../desk
import ../rules/board { Container, unsaved }
import ../rules/container_number { Number }
import ../rules/entry
import ../words
import ./form { FormDialog, FormEnd, saver }

pub view ContainerDialog(existing: Container?, on.close) {
  var number = words.number(existing?.number else "")
  var cargo: Text = existing?.cargo else ""
  var contract_id: Int? = existing?.contract_id else desk.board.contracts.first()?.id
  var landed: time.Date? = time.Date.from_day_number(desk.today)
  var is_released = true
  live title = if existing is none { "Add a container" } else { "Edit container" }
  live saving =
    saver(if existing is some(it) { :details(it.id) } else { :nothing }, on.saved: on.close())

  fn save() {
    if existing is some(container) { update(container) } else { add() }
  }

  fn add() {
    container = Container {
      id: unsaved,
      number: entry.number_to_save(@number),
      cargo: @cargo.trim(),
      contract_id: @contract_id else entry.mistake("Choose a contract."),
      journey: entry.moves([@landed], desk.today),
      is_ready: @is_released,
    }

    check_days(container)
    @saving.save(
      "Added {words.number(container.number)}.",
      board => board.save_container(container),
    )
  }

  fn update(container: Container) {
    new_number = entry.number_to_save(@number)
    check_days(Container { ..container, number: new_number })
    new_contract = @contract_id else entry.mistake("Choose a contract.")
    new_cargo: Text = @cargo.trim()
    @saving.save("Saved {words.number(new_number)}.", board => {
      board.change_container(container.id, it => {
        (it.number, it.cargo) = (new_number, new_cargo)
        it.put_on(new_contract)
      })
    })
  }

  <FormDialog aria-label={@title} on.close={on.close()}>
    <h2>{@title}</h2>
    <form on.submit={@saving.submit(() => save())}>
      <label>
        "Container number"
        <input value={edit @number} maxlength="20" placeholder="ABCU 123456 0" autocomplete="off"/>
      </label>
      if Number(@number).is_mistyped() {
        <small class="warning" role="status">
          "The check digit doesn't match, so look for a slip."
        </small>
      } else if Number(@number).lacks_check_digit() {
        <small class="warning" role="status">"The check digit is missing from the end."</small>
      }
      <label>"Cargo or customer" <input value={edit @cargo} maxlength="60"/></label>
      <label>
        "Contract"
        <select value={edit @contract_id}>
          for contract in desk.board.contracts {
            <option value="{contract.id}">{contract.name}</option>
          }
        </select>
      </label>
      if existing is none {
        <label>"Landed at Mombasa" <input type="date" value={edit @landed}/></label>
        <label><input type="checkbox" checked={edit @is_released}/>"Released by customs"</label>
      }
      <FormEnd problem={@saving.problem} save="Save container" on.cancel={on.close()}/>
    </form>
  </FormDialog>
}

// The board would refuse it anyway, but this says so in the form.
fn check_days(trip: Container) {
  if desk.board.clash_with(trip) is some(other) {
    entry.mistake(words.refusal(:overlaps(other.journey)))
  }
}
