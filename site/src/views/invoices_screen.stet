// The invoices that have been received, beside the check of the one that's chosen.
import icons { Icon }
import ../desk
import ../rules/board { unsaved }
import ../rules/invoice_draft { InvoiceDraft }
import ../rules/review { Review }
import ../words
import ./invoice_check { InvoiceCheck }
import ./invoice_form { InvoiceDialog }
import ./parts { IconButton, SinglePressButton }
import ./warnings { Warnings }

pub view InvoicesScreen() {
  var chosen_id: Int? = none
  var editing: InvoiceDraft? = none
  live reviews = review.all(desk.board, desk.today)
  live chosen = @reviews.first_where(it => it.invoice.id == @chosen_id) else @reviews.first()

  // A new invoice is first in the list, which is the one that shows when none is chosen.
  fn stop_editing(id: Int, is_saved: Bool) {
    if is_saved {
      @chosen_id = if id == unsaved { none } else { id }
    }

    @editing = none
  }

  <header class="toolbar">
    <p class="note">
      "Each day on an invoice is checked against the recorded moves and the contract."
    </p>
    <button
      class="primary"
      disabled={desk.board.containers.is_empty()}
      on.click={@editing = InvoiceDraft {}}
    >
      <Icon name={icons.plus}/>"Check an invoice"
    </button>
  </header>
  if @editing is some(draft) {
    <InvoiceDialog key={draft.id} start={draft} on.close={stop_editing(draft.id, value)}/>
  }
  if @chosen is some(shown) {
    <div class="invoices">
      <nav aria-label="Invoices">
        for listed in @reviews key listed.invoice.id {
          <Summary
            listed={listed}
            is_chosen={listed.invoice.id == shown.invoice.id}
            on.click={@chosen_id = listed.invoice.id}
          />
        }
      </nav>
      <Details
        shown={shown}
        on.open={@editing = InvoiceDraft.of(shown.invoice, shown.container.id)}
      />
    </div>
  } else {
    <p class="empty">
      "No invoices yet. When one comes, enter its lines to see which days are right."
    </p>
  }
}

view Details(shown: Review, on.open) {
  fn delete() {
    id = shown.invoice.id
    desk.change("Deleted invoice {shown.invoice.reference}.", board => board.remove_invoice(id))
  }

  <article class="panel stack">
    <header>
      <hgroup>
        <h2>"Invoice {shown.invoice.reference}"</h2>
        <p><Subject shown={shown}/></p>
      </hgroup>
      <IconButton icon={icons.pencil} tip="Edit" label="Edit invoice" on.click={on.open()}/>
      <SinglePressButton
        class="ghost icon"
        aria-label="Delete invoice"
        data-tip="Delete"
        on.press={delete()}
      >
        <Icon name={icons.trash_2}/>
      </SinglePressButton>
    </header>
    <Warnings warnings={shown.warnings(desk.board)}/>
    if shown.outcome is some((charge, check)) {
      <InvoiceCheck key={shown.invoice.id} shown={shown} charge={charge} check={check}/>
    } else {
      <p class="alert warning">
        "This container's contract no longer has the charge that was invoiced. "
        "Edit the invoice to choose another."
      </p>
    }
  </article>
}

view Subject(shown: Review) {
  if shown.outcome is some((charge, _)) { "{charge.name} · " }
  "{words.number(shown.container.number)} · "
  <span style.white-space="nowrap">"landed {words.landing(shown.container.journey)}"</span>
}

view Summary(listed: Review, is_chosen: Bool, ...button) {
  <button class="plain summary" aria-current={if is_chosen { "true" }} ...>
    <strong>{listed.invoice.reference}</strong>
    match listed.verdict() {
      :not_checked => <span class="badge warning">"Not checked"</span>
      :dispute(amount) => <span class="badge danger">"Dispute {words.money(amount)}"</span>
      :may_be_billed_twice => <span class="badge warning">"May be billed twice"</span>
      :fine_to_pay => <span class="badge success">"Fine to pay"</span>
    }
    <small><Subject shown={listed}/></small>
  </button>
}
