// The typical number of days in each stage, from which the bills are projected.
import ../desk
import ../rules/entry
import ../rules/journey { Event, StageDays, TravelTimes }
import ./form { FormDialog, FormEnd, saver }

pub view TimesDialog(on.close) {
  var typed: List<StageDays?> = desk.board.times.map(days => some(days))
  live saving = saver(:times, on.saved: on.close())

  fn save() {
    times = TravelTimes.of(@typed.filter_map(days => days))
      else entry.mistake("Enter the days for every stage.")
    @saving.save("Saved the typical times.", board => board.times = times)
  }

  <FormDialog aria-label="Typical times" on.close={on.close()}>
    <h2>"Typical days in each stage"</h2>
    <p class="muted">
      "Bills are projected from these. A stage that has overrun is taken to end today. "
      "A container that's planned for a truck leaves its depot on that truck's day."
    </p>
    <form on.submit={@saving.submit(() => save())}>
      <div class="fields">
        for at in 0..@typed.size {
          <label>{Event.all[at].stage} <input inputmode="numeric" value={edit @typed[at]}/></label>
        }
      </div>
      <FormEnd problem={@saving.problem} save="Save times" on.cancel={on.close()}/>
    </form>
  </FormDialog>
}
