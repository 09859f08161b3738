// The dates of a container's events, to enter or correct.
import time
import ../desk
import ../rules/board { Container }
import ../rules/entry
import ../rules/journey { Day, Event }
import ../words
import ./form { FormEnd, saver }

// With `arrived`, the form asks how the container got as far as that event, which starts as today.
pub view MovesForm(container: Container, arrived: Event? = none, on.close) {
  var dates = first_dates(container, arrived, desk.today)
  live saving = saver(:moves(container.id), on.saved: on.close())

  fn save() {
    journey = entry.moves(@dates, desk.today)
    id = container.id
    @saving.save("Saved the moves of {words.number(container.number)}.", board => {
      board.change_container(id, it => it.record(journey))
    })
  }

  <form on.submit={@saving.submit(() => save())}>
    <div class="fields">
      for at in 0..@dates.size {
        <label>{Event.all[at].label} <input type="date" value={edit @dates[at]}/></label>
      }
    </div>
    <FormEnd problem={@saving.problem} save="Save moves" on.cancel={on.close()}/>
  </form>
}

// The events on the way are left blank, since a guess would end up being checked against invoices.
fn first_dates(container: Container, arrived: Event?, today: Day) -> List<time.Date?> {
  Event.all[..Int(arrived else :returned) + 1].map(step => {
    day = if step == arrived { some(today) } else { container.journey.day_of(step) }
    day.map(time.Date.from_day_number)
  })
}
