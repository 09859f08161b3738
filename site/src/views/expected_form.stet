// The day when a container is expected to be released or emptied.
import time
import ../desk
import ../rules/board { Container, ExpectedDay, check_unchanged }
import ../rules/dispatch { Depot }
import ../rules/entry
import ../words
import ./parts { FormDialog, FormEnd }

pub view ExpectedDialog(container: Container, on.close) {
  var opened_with = (container.journey.latest(), container.expected_day)
  var depot = Depot.last_reached(container.journey)
  var date = container.expected_day.map(day => time.Date.from_day_number(day))
  var problem: Text? = none

  fn save() {
    desk.read_clock()
    day = entry.coming_day(@date, "The expected day", desk.today) catch mistake {
      @problem = mistake.message
      return
    }

    set(day)
  }

  fn set(day: ExpectedDay?) {
    (id, seen) = (container.id, @opened_with)
    is_saved = desk.change("", board => {
      board.change_container(id, it => {
        check_unchanged((it.journey.latest(), it.expected_day), seen)
        it.expect_on(day)
      })
    })

    if is_saved { on.close() }
  }

  <FormDialog aria-label="Expected day" on.close={on.close()}>
    <h2>"When will {words.number(container.number)} be {@depot.ready.lower_ascii()}?"</h2>
    <p class="muted">
      "It's planned for from that day, but never before tomorrow. It can only be sent once it's "
      "marked ready."
    </p>
    <form on.submit={save()}>
      <label>"Expected on" <input type="date" value={edit @date}/></label>
      if @opened_with.1 is not none {
        <p>
          <button type="button" class="link" on.click={set(none)}>"Remove the expected day"</button>
        </p>
      }
      <FormEnd problem={@problem} save="Save day" on.cancel={on.close()}/>
    </form>
  </FormDialog>
}

pub view ExpectedLabel(container: Container) {
  day = container.expected_day else return

  <span class="expected" class.is-overdue={day < desk.today}>
    if day < desk.today {
      "Overdue, expected {words.date(day)}"
    } else {
      "Expected {words.date(day)}"
    }
  </span>
}

pub view ExpectedButton(container: Container, ...button) {
  label = if container.expected_day is none { "Set expected day" } else { "Change expected day" }

  <button aria-label="{label} of {words.number(container.number)}" ...>{label}</button>
}
