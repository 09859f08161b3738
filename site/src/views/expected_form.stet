// The day when a container is expected to be released or emptied.
import time
import ../desk
import ../rules/board { Container, ExpectedDay }
import ../rules/dispatch { Depot }
import ../rules/entry
import ../words
import ./form { FormDialog, FormEnd, saver }

pub view ExpectedDialog(container: Container, on.close) {
  var had_day = container.expected_day is not none
  var depot = Depot.last_reached(container.journey)
  var date = container.expected_day.map(day => time.Date.from_day_number(day))
  live saving = saver(:expected_day(container.id), on.saved: on.close())

  fn save() {
    desk.read_clock()
    set(entry.coming_day(@date, "The expected day", desk.today))
  }

  fn set(day: ExpectedDay?) {
    id = container.id
    @saving.save("", board => board.change_container(id, it => it.expect_on(day)))
  }

  <FormDialog aria-label="Expected day" on.close={on.close()}>
    <h2>"When will {words.number(container.number)} be {@depot.ready.lower_ascii()}?"</h2>
    <p class="muted">
      "It's planned for from that day, but never before tomorrow. It can only be sent once it's "
      "marked ready."
    </p>
    <form on.submit={@saving.submit(() => save())}>
      <label>"Expected on" <input type="date" value={edit @date}/></label>
      if @had_day {
        <p>
          <button type="button" class="link" on.click={set(none)}>"Remove the expected day"</button>
        </p>
      }
      <FormEnd problem={@saving.problem} save="Save day" on.cancel={on.close()}/>
    </form>
  </FormDialog>
}

pub view ExpectedLabel(container: Container) {
  day = container.expected_day else return

  <span class="expected" class.is-overdue={day < desk.today}>
    if day < desk.today {
      "Overdue, expected {words.date(day)}"
    } else {
      "Expected {words.date(day)}"
    }
  </span>
}

pub view ExpectedButton(container: Container, ...button) {
  label = if container.expected_day is none { "Set expected day" } else { "Change expected day" }

  <button aria-label="{label} of {words.number(container.number)}" ...>{label}</button>
}
