// When a depot's regular truck comes free, and which others are booked.
import icons { Icon }
import time
import ../desk
import ../rules/dispatch { Depot }
import ../rules/entry
import ../rules/trucks { Gap, Trucks }
import ./form { FormDialog, FormEnd, saver }
import ./parts { RemoveButton }

pub view TrucksDialog(depot: Depot, on.close) {
  live saved = desk.board.trucks[Int(depot)]
  var first_date: time.Date? = time.Date.from_day_number(max(@saved.first_day, desk.today))
  var gap: Gap? = @saved.gap
  var bookings = @saved.bookings(desk.today).map(((day, count)) => {
    entry.Booking { date: time.Date.from_day_number(day), trucks: "{count}" }
  })

  live saving = saver(:trucks(depot), on.saved: on.close())

  fn save() {
    desk.read_clock()
    trucks = Trucks {
      first_day: entry.coming_day(@first_date, "The next truck", desk.today),
      gap: @gap else entry.mistake("Enter the days between trucks."),
      booked: entry.bookings(@bookings, desk.today),
    }

    at = depot
    @saving.save("", board => board.set_trucks(at, trucks))
  }

  <FormDialog aria-label="Trucks" on.close={on.close()}>
    <h2>"Trucks from {depot.place}"</h2>
    <form on.submit={@saving.submit(() => save())}>
      <h3>"The regular truck"</h3>
      <label>"Next truck is free on" <input type="date" value={edit @first_date}/></label>
      <label>"Days between trucks after that" <input inputmode="numeric" value={edit @gap}/></label>
      <h3>"Booked on top of that"</h3>
      for at in 0..@bookings.size {
        <BookingFields
          number={at + 1}
          booking={edit @bookings[at]}
          on.remove={_ = @bookings.remove(at)}
        />
      }
      <button type="button" class="link" on.click={@bookings.push(entry.Booking {})}>
        "Add a booking"
      </button>
      <FormEnd problem={@saving.problem} save="Save trucks" on.cancel={on.close()}/>
    </form>
  </FormDialog>
}

view BookingFields(number: Int, edit booking: entry.Booking, on.remove) {
  <div class="booking">
    <span class="muted">"{number}."</span>
    <input type="date" aria-label="Day of booking {number}" value={edit @booking.date}/>
    <input
      inputmode="numeric"
      aria-label="Trucks in booking {number}"
      value={edit @booking.trucks}
    />
    <span>"trucks"</span>
    <RemoveButton class="ghost icon" aria-label="Remove booking {number}" on.remove={on.remove()}>
      <Icon name={icons.x}/>
    </RemoveButton>
  </div>
}
