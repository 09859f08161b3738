// Everything about one container: its bill, its moves, and what can be done with it.
import icons { Icon }
import widgets/dialog
import ../desk
import ../rules/bill { Bill }
import ../rules/board { Container, Refusal }
import ../rules/dispatch { Depot }
import ../rules/journey { Event }
import ../rules/warning { Warning }
import ../screen
import ../words
import ./container_form { ContainerDialog }
import ./expected_form { ExpectedButton, ExpectedDialog, ExpectedLabel }
import ./extra_days_form { ExtraDaysDialog }
import ./form { typing_guard }
import ./moves_form { MovesForm }
import ./parts { IconButton, SinglePressButton }
import ./timeline { Timeline }
import ./warnings { Warnings }

pub view ContainerSheet(bill: Bill) {
  var is_editing_moves = false
  var is_editing = false
  var is_setting_expected = false
  var is_granting = false
  live container = bill.container
  live number = words.number(@container.number)
  live guard = typing_guard()

  fn close() {
    if await @guard.may_close() { screen.close_container() }
  }

  fn stop_editing_moves() {
    @is_editing_moves = false
    @guard.reset()
  }

  fn delete() {
    asked_about = copy @container
    is_agreed = await dialog.confirm(
      "Delete {@number}?",
      detail: "{asked_about.invoices.size.with_noun("invoice", "invoices")} would go with it.",
      accept: "Delete",
      is_destructive: true,
    )

    if not is_agreed { return }
    desk.change("Deleted {@number}.", board => {
      // Another tab may have added an invoice, which the question didn't count.
      if board.container(asked_about.id) is some(now) and now != asked_about {
        fail Refusal.changed_meanwhile
      }

      board.remove_container(asked_about.id)
    })
  }

  <dialog.Sheet side={:right} class="container-sheet" aria-label={@number} on.close={await close()}>
    <header class="title">
      <hgroup>
        <h2>{@number}</h2>
        <p>{[@container.cargo, bill.contract].filter(it => not it.is_empty()).join(" · ")}</p>
      </hgroup>
      <IconButton
        icon={icons.pencil}
        label="Edit container"
        tip="Edit"
        on.click={@is_editing = true}
      />
      <IconButton
        icon={icons.trash_2}
        label="Delete container"
        tip="Delete"
        on.click={await delete()}
      />
      <button class="ghost icon" autofocus aria-label="Close" on.click={await close()}>
        <Icon name={icons.x}/>
      </button>
    </header>
    <Warnings warnings={desk.board.overlapping(@container).map(Warning.overlapping_trip)}/>
    <dl class="figures">
      if @container.journey.is_over() {
        <div><dt>"Final bill"</dt><dd>{words.money(bill.projected())}</dd></div>
      } else {
        <div><dt>"Run up so far"</dt><dd>{words.money(bill.so_far())}</dd></div>
        <div><dt>"Projected"</dt><dd>{words.money(bill.projected())}</dd></div>
      }
    </dl>
    <Timeline bill={bill}/>
    <div class="row granting">
      <button on.click={@is_granting = true}>"Extra free days"</button>
    </div>
    <h3>"Moves"</h3>
    if @is_editing_moves {
      <div on.input={@guard.note_typing()}>
        <MovesForm key={@container.id} container={@container} on.close={stop_editing_moves()}/>
      </div>
    } else {
      <Moves bill={bill}/>
      <div class="row">
        <NextMoveButton container={@container}/>
        <button on.click={@is_editing_moves = true}>"Edit dates"</button>
        if Depot.holding(@container.journey) is some(depot) {
          <label class="end">
            <input
              type="checkbox"
              role="switch"
              checked={@container.is_ready}
              on.change={desk.set_ready(@container.id, checked)}
            />
            {depot.ready}
          </label>
        }
      </div>
      if Depot.holding(@container.journey) is not none and not @container.is_ready {
        <div class="row expecting">
          <ExpectedLabel container={@container}/>
          <ExpectedButton container={@container} on.click={@is_setting_expected = true}/>
        </div>
      }
    }
  </dialog.Sheet>
  if @is_setting_expected {
    <ExpectedDialog
      key={@container.id}
      container={@container}
      on.close={@is_setting_expected = false}
    />
  }
  if @is_granting {
    <ExtraDaysDialog key={@container.id} container={@container} on.close={@is_granting = false}/>
  }
  if @is_editing {
    <ContainerDialog key={@container.id} existing={@container} on.close={@is_editing = false}/>
  }
}

view Moves(bill: Bill) {
  <ol class="moves">
    for at, day in bill.trip.days key at {
      is_recorded = at < bill.container.journey.days.size
      <li class.is-recorded={is_recorded}>
        <strong>{Event.all[at].label}</strong>
        <span>
          if is_recorded { {words.weekday_date(day)} } else { "expected {words.date(day)}" }
        </span>
      </li>
    }
  </ol>
}

view NextMoveButton(container: Container) {
  next = Event.all.get(container.journey.days.size) else return

  <SinglePressButton class="primary" on.press={desk.move_container(container.id, next)}>
    "{next.label} today"
  </SinglePressButton>
}
