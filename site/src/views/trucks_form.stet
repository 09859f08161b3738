// When a depot's trucks come free.
import time
import ../desk
import ../rules/board { check_unchanged }
import ../rules/dispatch { Depot }
import ../rules/entry
import ../rules/trucks { Gap, Trucks }
import ./parts { FormDialog, FormEnd }

pub view TrucksDialog(depot: Depot, on.close) {
  var opened_with = desk.board.trucks[Int(depot)]
  var first_date: time.Date? = time.Date.from_day_number(max(@opened_with.first_day, desk.today))
  var gap: Gap? = @opened_with.gap
  var problem: Text? = none

  fn entered() -> Trucks {
    first_day = entry.day(@first_date, "The next truck")
    if first_day < desk.today { entry.mistake("The next truck can't be before today.") }
    Trucks { first_day, gap: @gap else entry.mistake("Enter the days between trucks.") }
  }

  fn save() {
    trucks = entered() catch mistake {
      @problem = mistake.message
      return
    }

    (at, seen) = (depot, @opened_with)
    is_saved = desk.change("", board => {
      check_unchanged(board.trucks[Int(at)], seen)
      board.set_trucks(at, trucks)
    })

    if is_saved { on.close() }
  }

  <FormDialog aria-label="Trucks" on.close={on.close()}>
    <h2>"Trucks from {depot.place}"</h2>
    <form on.submit={save()}>
      <label>"Next truck is free on" <input type="date" value={edit @first_date}/></label>
      <label>"Days between trucks after that" <input inputmode="numeric" value={edit @gap}/></label>
      <FormEnd problem={@problem} save="Save trucks" on.cancel={on.close()}/>
    </form>
  </FormDialog>
}
