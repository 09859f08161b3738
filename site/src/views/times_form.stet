// The typical number of days in each stage, from which the bills are projected.
import ../desk
import ../rules/board { check_unchanged }
import ../rules/journey { Event, StageDays, TravelTimes }
import ./parts { FormDialog, FormEnd }

pub view TimesDialog(on.close) {
  var opened_with = desk.board.times
  var typed: List<StageDays?> = desk.board.times.map(days => some(days))
  var problem: Text? = none

  fn save() {
    times = TravelTimes.of(@typed.filter_map(days => days)) else {
      @problem = "Enter the days for every stage."
      return
    }

    seen = @opened_with
    is_saved = desk.change("Saved the typical times.", board => {
      check_unchanged(board.times, seen)
      board.times = times
    })

    if is_saved { on.close() }
  }

  <FormDialog aria-label="Typical times" on.close={on.close()}>
    <h2>"Typical days in each stage"</h2>
    <p class="muted">
      "Bills are projected from these. A stage that has overrun is taken to end today. "
      "A container that's planned for a truck leaves its depot on that truck's day."
    </p>
    <form on.submit={save()}>
      <div class="fields">
        for at in 0..@typed.size {
          <label>{Event.all[at].stage} <input inputmode="numeric" value={edit @typed[at]}/></label>
        }
      </div>
      <FormEnd problem={@problem} save="Save times" on.cancel={on.close()}/>
    </form>
  </FormDialog>
}
