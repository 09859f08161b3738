// When a depot's regular truck comes free, and which others are booked.
import icons { Icon }
import time
import ../desk
import ../rules/board { check_unchanged }
import ../rules/dispatch { Depot }
import ../rules/entry
import ../rules/trucks { Gap, Trucks }
import ./parts { FormDialog, FormEnd, RemoveButton }

pub view TrucksDialog(depot: Depot, on.close) {
  var opened_with = desk.board.trucks[Int(depot)]
  var first_date: time.Date? = time.Date.from_day_number(max(@opened_with.first_day, desk.today))
  var gap: Gap? = @opened_with.gap
  var bookings = @opened_with.bookings(desk.today).map(((day, count)) => {
    entry.Booking { date: time.Date.from_day_number(day), trucks: "{count}" }
  })

  var problem: Text? = none

  fn entered() -> Trucks {
    Trucks {
      first_day: entry.coming_day(@first_date, "The next truck", desk.today),
      gap: @gap else entry.mistake("Enter the days between trucks."),
      booked: entry.bookings(@bookings, desk.today),
    }
  }

  fn save() {
    desk.read_clock()
    trucks = entered() catch mistake {
      @problem = mistake.message
      return
    }

    (at, seen) = (depot, @opened_with)
    is_saved = desk.change("", board => {
      check_unchanged(board.trucks[Int(at)], seen)
      board.set_trucks(at, trucks)
    })

    if is_saved { on.close() }
  }

  <FormDialog aria-label="Trucks" on.close={on.close()}>
    <h2>"Trucks from {depot.place}"</h2>
    <form on.submit={save()}>
      <h3>"The regular truck"</h3>
      <label>"Next truck is free on" <input type="date" value={edit @first_date}/></label>
      <label>"Days between trucks after that" <input inputmode="numeric" value={edit @gap}/></label>
      <h3>"Booked on top of that"</h3>
      for at in 0..@bookings.size {
        <BookingFields
          number={at + 1}
          booking={edit @bookings[at]}
          on.remove={_ = @bookings.remove(at)}
        />
      }
      <button type="button" class="link" on.click={@bookings.push(entry.Booking {})}>
        "Add a booking"
      </button>
      <FormEnd problem={@problem} save="Save trucks" on.cancel={on.close()}/>
    </form>
  </FormDialog>
}

view BookingFields(number: Int, edit booking: entry.Booking, on.remove) {
  <div class="booking">
    <span class="muted">"{number}."</span>
    <input type="date" aria-label="Day of booking {number}" value={edit @booking.date}/>
    <input
      inputmode="numeric"
      aria-label="Trucks in booking {number}"
      value={edit @booking.trucks}
    />
    <span>"trucks"</span>
    <RemoveButton class="ghost icon" aria-label="Remove booking {number}" on.remove={on.remove()}>
      <Icon name={icons.x}/>
    </RemoveButton>
  </div>
}
