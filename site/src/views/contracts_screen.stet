// Each contract's charges, with their events, free days and rates.
import icons { Icon }
import ../desk
import ../rules/board { Contract, unsaved }
import ../rules/charge { Charge }
import ../rules/contract_draft { ContractDraft }
import ../words
import ./contract_form { ContractDialog }
import ./parts { IconButton }

pub view ContractsScreen() {
  var editing: ContractDraft? = none

  <header class="toolbar">
    <p class="note">"A charge runs from one event to another, and the day it stops is counted."</p>
    <button class="primary" on.click={@editing = ContractDraft.blank()}>
      <Icon name={icons.plus}/>"New contract"
    </button>
  </header>
  if desk.board.contracts.is_empty() {
    <p class="empty">"Enter a contract's free days and rates, and then add containers to it."</p>
  }
  <div class="contracts">
    for contract in desk.board.contracts {
      <ContractCard contract={contract} on.open={@editing = value}/>
    }
  </div>
  if @editing is some(draft) {
    <ContractDialog key={draft.id} start={draft} on.close={@editing = none}/>
  }
}

view ContractCard(contract: Contract, on.open: ContractDraft) {
  live users = desk.board.users_of(contract.id)

  fn duplicate() {
    on.open(ContractDraft {
      ..ContractDraft.of(contract),
      id: unsaved,
      name: "{contract.name} (copy)",
    })
  }

  fn delete() {
    id = contract.id
    desk.change("Deleted {contract.name}.", board => board.remove_contract(id))
  }

  <article class="contract panel" aria-label={contract.name}>
    <header>
      <hgroup>
        <h2>{contract.name}</h2>
        <p>{@users.with_noun("container", "containers")}</p>
      </hgroup>
      <IconButton
        icon={icons.pencil}
        tip="Edit"
        label="Edit {contract.name}"
        on.click={on.open(ContractDraft.of(contract))}
      />
      <IconButton
        icon={icons.copy_icon}
        tip="Duplicate"
        label="Duplicate {contract.name}"
        on.click={duplicate()}
      />
      <IconButton
        icon={icons.trash_2}
        tip="Delete"
        label="Delete {contract.name}"
        on.click={delete()}
      />
    </header>
    for charge in contract.charges { <Terms charge={charge}/> }
  </article>
}

view Terms(charge: Charge) {
  tariff = charge.tariff

  <section class="terms kind-{charge.kind.name}">
    <h3>{charge.name}</h3>
    <p class="note">
      if not charge.counts_start_day { "The day after " }
      "“{charge.starts.label}” to “{charge.stops.label}”"
    </p>
    <ol class="bands">
      if tariff.free_days() > 0 {
        <li class="is-free">
          <strong>"Free"</strong><small>{words.day_span(1, tariff.free_days())}</small>
        </li>
      }
      for at, band in tariff.bands key at {
        <li style.border-bottom-width="{3 + 3 * min(at + 1, 4)}px">
          <strong>{words.money(band.rate)}</strong>
          <small>{words.day_span(band.first_day, tariff.last_day_of(at))}</small>
        </li>
      }
    </ol>
  </section>
}
