// Enters a new contract, or changes one.
import icons { Icon }
import ../desk
import ../rules/charge { Kind }
import ../rules/contract_draft { BandDraft, ChargeDraft, ContractDraft, max_bands }
import ../rules/journey { Event }
import ../words
import ./form { FormDialog, FormEnd, saver }
import ./parts { RemoveButton }

pub view ContractDialog(start: ContractDraft, on.close) {
  var draft = start
  live users = desk.board.users_of(start.id)
  live saving = saver(:contract(start.id), on.saved: on.close())

  fn save() {
    contract = @draft.finished()
    @saving.save("Saved {contract.name}.", board => board.save_contract(contract))
  }

  <FormDialog class="wide-dialog" aria-label="Contract terms" on.close={on.close()}>
    <h2>"Contract terms"</h2>
    <form on.submit={@saving.submit(() => save())}>
      <label>"Contract name" <input value={edit @draft.name} maxlength="60"/></label>
      for at in 0..@draft.charges.size {
        <ChargeFields charge={edit @draft.charges[at]} on.remove={_ = @draft.charges.remove(at)}/>
      }
      <div class="row">
        for kind in Kind.all {
          <button
            type="button"
            class="small"
            on.click={@draft.charges.push(ChargeDraft.usual(kind))}
          >
            <Icon name={icons.plus}/>"{kind.label} charge"
          </button>
        }
      </div>
      if @users > 0 {
        <p class="note">
          "Saving prices {@users.with_noun("container", "containers")} again, past days included. "
          "For new terms that apply only from now on, duplicate the contract."
        </p>
      }
      <FormEnd problem={@saving.problem} save="Save contract" on.cancel={on.close()}/>
    </form>
  </FormDialog>
}

view ChargeFields(edit charge: ChargeDraft, on.remove) {
  <div class="charge-fields kind-{@charge.kind.name}" role="group" aria-label={@charge.name}>
    <div class="events">
      <label>
        {@charge.kind.label} <input name="name" value={edit @charge.name} maxlength="30"/>
      </label>
      <label>"Starts at" <EventSelect name="starts" chosen={edit @charge.starts}/></label>
      <label>"Stops at" <EventSelect name="stops" chosen={edit @charge.stops}/></label>
      <RemoveButton class="ghost icon" aria-label="Remove {@charge.name}" on.remove={on.remove()}>
        <Icon name={icons.trash_2}/>
      </RemoveButton>
    </div>
    <label>
      <input type="checkbox" checked={edit @charge.counts_start_day}/>
      "The day it starts counts as day 1"
    </label>
    <BandFields charge={edit @charge}/>
  </div>
}

view EventSelect(edit chosen: Event, ...select) {
  <select value={edit @chosen} ...>
    for step in Event.all { <option value={step.name}>{step.label}</option> }
  </select>
}

view BandFields(edit charge: ChargeDraft) {
  <div class="band">
    <span>"First"</span>
    <input
      name="free"
      aria-label="Free days of {@charge.name}"
      inputmode="numeric"
      value={edit @charge.free_days}
    />
    <span>"days are free"</span>
  </div>
  for at in 0..@charge.bands.size {
    which = "band {at + 1} of {@charge.name}"
    <div class="band">
      if at < @charge.bands.size - 1 {
        <span>"Next"</span>
        <input
          aria-label="Days in {which}"
          inputmode="numeric"
          value={edit @charge.bands[at].days}
        />
        <span>"days at $"</span>
      } else {
        <span class="onward">"Each day after that at $"</span>
      }
      <input aria-label="Rate in {which}" inputmode="decimal" value={edit @charge.bands[at].rate}/>
      <small class="span muted">{span_of(@charge, at)}</small>
      if @charge.bands.size > 1 {
        <RemoveButton
          class="ghost icon small"
          aria-label="Remove {which}"
          on.remove={_ = @charge.bands.remove(at)}
        >
          <Icon name={icons.x}/>
        </RemoveButton>
      }
    </div>
  }
  if @charge.bands.size < max_bands {
    <button
      type="button"
      class="link"
      aria-label="Add a higher rate to {@charge.name}"
      on.click={@charge.bands.push(BandDraft {})}
    >
      "Add a higher rate"
    </button>
  }
}

fn span_of(charge: ChargeDraft, band: Size) -> Text {
  first = charge.first_day_of(band) else return ""
  if band == charge.bands.size - 1 { return words.day_span(first, none) }
  words.day_span(first, (charge.first_day_of(band + 1) else return "") - 1)
}
