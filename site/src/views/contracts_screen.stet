// Each contract's charges, with their events, free days and rates.
import ../desk
import ../rules/board { Contract }
import ../rules/charge { Charge }
import ../words

pub view ContractsScreen() {
  <header class="toolbar">
    <p class="note">"A charge runs from one event to another, and the day it stops is counted."</p>
  </header>
  if desk.board.contracts.is_empty() {
    <p class="empty">"Enter a contract's free days and rates, and then add containers to it."</p>
  }
  <div class="contracts">
    for contract in desk.board.contracts { <ContractCard contract={contract}/> }
  </div>
}

view ContractCard(contract: Contract) {
  live users = desk.board.users_of(contract.id)

  <article class="contract panel" aria-label={contract.name}>
    <header>
      <hgroup>
        <h2>{contract.name}</h2>
        <p>{@users.with_noun("container", "containers")}</p>
      </hgroup>
    </header>
    for charge in contract.charges { <Terms charge={charge}/> }
  </article>
}

view Terms(charge: Charge) {
  tariff = charge.tariff

  <section class="terms kind-{charge.kind.name}">
    <h3>{charge.name}</h3>
    <p class="note">
      if not charge.counts_start_day { "The day after " }
      "“{charge.starts.label}” to “{charge.stops.label}”"
    </p>
    <ol class="bands">
      if tariff.free_days() > 0 {
        <li class="is-free">
          <strong>"Free"</strong><small>{words.day_span(1, tariff.free_days())}</small>
        </li>
      }
      for at, band in tariff.bands key at {
        <li style.border-bottom-width="{3 + 3 * min(at + 1, 4)}px">
          <strong>{words.money(band.rate)}</strong>
          <small>{words.day_span(band.first_day, tariff.last_day_of(at))}</small>
        </li>
      }
    </ol>
  </section>
}
