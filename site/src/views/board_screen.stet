// The board: a column for each stage of the trip, with a card for each container in it.
import icons { Icon }
import extra/sortable
import ../desk
import ../rules/advice { Advice }
import ../rules/journey { Event }
import ../screen
import ../words
import ./card { Card }
import ./container_form { ContainerDialog }
import ./form { FormDialog }
import ./moves_form { MovesForm }
import ./parts { FirstTruckDay, Numbers }
import ./times_form { TimesDialog }

// A container leaves the last column after this long, or that would grow for ever.
const days_shown_after_return = 14

pub view BoardScreen() {
  var is_adding = false
  var is_setting_times = false
  live recent = desk.bills.filter(bill => {
    journey = bill.container.journey
    not journey.is_over() or desk.today - journey.latest_day() <= days_shown_after_return
  })

  live columns = Event.all.map(stage => {
    @recent.filter(bill => bill.container.journey.latest() == stage)
  })

  live cards = sortable.board(
    @columns,
    bill => bill.container.id,
    bill => words.number(bill.container.number),
    on.move: drop(value),
  )

  // A container that was dropped more than one stage ahead, while its dates are being asked for.
  var skipping: (Int, Event)? = none

  fn begin_adding() {
    desk.read_clock()
    @is_adding = true
  }

  fn drop(move: sortable.Move<Int>) {
    container = desk.board.container(move.id) else return
    stage = Event.all[move.to.list]
    if container.journey.moved_to(stage, desk.today) is none {
      desk.read_clock()
      @skipping = (move.id, stage)
    } else {
      desk.move_container(move.id, stage, position: move)
    }
  }

  <header class="toolbar">
    <Totals/>
    <div class="tips">
      for advice in desk.advice key advice.depot { <Tip advice={advice}/> }
    </div>
    <div class="row">
      <button on.click={@is_setting_times = true}><Icon name={icons.clock}/>"Typical times"</button>
      <button class="primary" disabled={desk.board.contracts.is_empty()} on.click={begin_adding()}>
        <Icon name={icons.plus}/>"Add container"
      </button>
    </div>
  </header>
  if desk.board.contracts.is_empty() {
    <p>
      "A container is priced by its contract, so that comes first. "
      <button class="link" on.click={screen.show(:contracts)}>"Enter a contract"</button>
    </p>
  }
  <div class="route">
    for at, stage in Event.all key stage {
      <section class="stage" data-stage={stage.name}>
        <StageHeading stage={stage} count={@columns[at].size}/>
        <sortable.Column board={@cards} index={at} label={stage.stage}>
          view row(bill) { <Card bill={bill}/> }
        </sortable.Column>
      </section>
    }
  </div>
  if @is_adding {
    <ContainerDialog key="new" existing={none} on.close={@is_adding = false}/>
  }
  if @is_setting_times { <TimesDialog on.close={@is_setting_times = false}/> }
  if @skipping is some((id, stage)) and desk.board.container(id) is some(container) {
    <FormDialog aria-label="Dates on the way" on.close={@skipping = none}>
      <h2>"When did {words.number(container.number)} get there?"</h2>
      <p class="muted">"It has skipped a stage. Charges start and stop on these dates."</p>
      <MovesForm key={id} container={container} arrived={stage} on.close={@skipping = none}/>
    </FormDialog>
  }
}

view Totals() {
  live open = desk.bills.filter(bill => not bill.container.journey.is_over())

  <dl class="figures">
    <div>
      <dt>"Charged for today"</dt>
      <dd>{words.money(desk.bills.sum(bill => bill.today()))}</dd>
    </div>
    <div>
      <dt>"Run up on open trips"</dt>
      <dd>{words.money(@open.sum(bill => bill.so_far()))}</dd>
    </div>
    <div>
      <dt>"Projected by their return"</dt>
      <dd>{words.money(@open.sum(bill => bill.projected()))}</dd>
    </div>
  </dl>
}

view Tip(advice: Advice) {
  if advice.plan.is_empty() { return }

  <button class="plain tip" on.click={screen.show_depot(advice.depot)}>
    <small>"Next truck from {advice.depot.place}"</small>
    <span>
      <span class="stencil"><Numbers containers={advice.advised()}/></span>
      <FirstTruckDay advice={advice}/>
      if advice.saving() is some(saving) and saving > 0 { " saves {words.money(saving)}" }
    </span>
  </button>
}

view StageHeading(stage: Event, count: Int) {
  <header>
    <span class="stop"><Icon name={stage_icon(stage)}/></span>
    <h2>"{stage.stage} " <span class="count">{count}</span></h2>
    <p>
      {stage_place(stage)}
      if desk.board.times.get(Int(stage)) is some(typical) { " · {words.days(typical)}" }
    </p>
  </header>
}

table stage_icon(stage: Event) -> icons.Drawing {
  :landed         => icons.anchor
  :left_port      => icons.truck
  :reached_border => icons.stamp
  :delivered      => icons.warehouse
  :left_empty     => icons.undo_2
  :returned       => icons.check
}

table stage_place(stage: Event) -> Str {
  :landed         => "Mombasa"
  :left_port      => "To Malaba"
  :reached_border => "Malaba"
  :delivered      => "Kampala"
  :left_empty     => "To Mombasa"
  :returned       => "In the last fortnight"
}
