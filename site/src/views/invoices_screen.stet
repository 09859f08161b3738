// The invoices that have been received, beside the check of the one that's chosen.
import ../desk
import ../rules/review { Review }
import ../words
import ./invoice_check { InvoiceCheck }

pub view InvoicesScreen() {
  var chosen_id: Int? = none
  live reviews = review.all(desk.board, desk.today)
  live chosen = @reviews.first_where(it => it.invoice.id == @chosen_id) else @reviews.first()

  <header class="toolbar">
    <p class="note">
      "Each day on an invoice is checked against the recorded moves and the contract."
    </p>
  </header>
  if @chosen is some(shown) {
    <div class="invoices">
      <nav aria-label="Invoices">
        for listed in @reviews key listed.invoice.id {
          <Summary
            listed={listed}
            is_chosen={listed.invoice.id == shown.invoice.id}
            on.click={@chosen_id = listed.invoice.id}
          />
        }
      </nav>
      <article class="panel stack">
        <header>
          <hgroup>
            <h2>"Invoice {shown.invoice.reference}"</h2>
            <p>{subject(shown)}</p>
          </hgroup>
        </header>
        if shown.outcome is some((charge, check)) {
          <InvoiceCheck key={shown.invoice.id} shown={shown} charge={charge} check={check}/>
        } else {
          <p class="alert warning">
            "This container's contract no longer has the charge that was invoiced. "
            "Edit the invoice to choose another."
          </p>
        }
      </article>
    </div>
  } else {
    <p class="empty">
      "No invoices yet. When one comes, enter its lines to see which days are right."
    </p>
  }
}

fn subject(shown: Review) -> Text {
  number = words.number(shown.container.number)
  if shown.outcome is some((charge, _)) { "{charge.name} · {number}" } else { number }
}

view Summary(listed: Review, is_chosen: Bool, ...button) {
  <button class="plain summary" aria-current={if is_chosen { "true" }} ...>
    <strong>{listed.invoice.reference}</strong>
    match listed.outcome {
      none => <span class="badge warning">"Not checked"</span>
      some((_, check)) if check.disputed > 0 => <span class="badge danger">
        "Dispute {words.money(check.disputed)}"
      </span>
      some(_) => <span class="badge success">"Fine to pay"</span>
    }
    <small>{subject(listed)}</small>
  </button>
}
