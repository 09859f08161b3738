// The changes that can be made to one container's trip.
part of board

// A container keeps its mark after it leaves a depot, in case that move is taken back. The mark
// says nothing of the other depot, so it's cleared when the arrival at Kampala is recorded or taken
// back.
pub fn Container.record(edit self, take journey: Journey) {
  claim identical(self, Container {
    ..old self,
    journey: old journey,
    is_ready: @is_ready,
    expected_day: @expected_day,
  })

  // Only the dispatcher says that a container is ready. A move can only clear that.
  spec kampala = Int(Depot.kampala.arrival)
  spec is_same_depot = ((old journey).days.size > kampala) == ((old @journey).days.size > kampala)
  claim @is_ready == (old @is_ready and is_same_depot)

  // A corrected date keeps the expected day, and a move to another stage clears it.
  spec is_same_stage = (old journey).days.size == (old @journey).days.size
  claim @expected_day == (if is_same_stage { old @expected_day } else { none })

  if journey.latest() != @journey.latest() { @expected_day = none }
  if Depot.last_reached(journey) != Depot.last_reached(@journey) { @is_ready = false }
  @journey = journey
}

// Extra free days go with the old contract, even if the new one is a duplicate, whose charges have
// the same ids.
pub fn Container.put_on(edit self, contract_id: Int) {
  claim self == Container { ..old self, contract_id, extra_days: @extra_days }
  claim if contract_id == old @contract_id {
    @extra_days == old @extra_days
  } else {
    @extra_days.is_empty()
  }

  if contract_id != @contract_id { @extra_days.clear() }
  @contract_id = contract_id
}

pub fn Container.mark(edit self, is_ready: Bool) {
  spec expected_day = if is_ready { none } else { old @expected_day }
  claim self == Container { ..old self, is_ready, expected_day }

  if is_ready { @expected_day = none }
  @is_ready = is_ready
}

// Sets or removes the day when a container is expected to be released or emptied.
pub fn Container.expect_on(edit self, expected_day: ExpectedDay?) {
  claim fails == (old @is_ready or Depot.holding(old @journey) is none)
  claim self == (if fails { old self } else { Container { ..old self, expected_day } })

  if @is_ready or Depot.holding(@journey) is none { fail Refusal.not_held }
  @expected_day = expected_day
}

// Drops the extra free days of any charge that has left the container's contract.
fn Container.drop_lost_days(edit self, changed: Contract) {
  claim identical(self, Container { ..old self, extra_days: @extra_days })
  claim every charge_id: Int {
    spec is_kept = @contract_id != changed.id or changed.has_charge(charge_id)
    @extra_days.get(charge_id) == (if is_kept { (old @extra_days).get(charge_id) } else { none })
  }

  if @contract_id == changed.id {
    @extra_days.retain((charge_id, _) => changed.has_charge(charge_id))
  }
}
