// A depot's trucks, and the containers that are sent on them.
part of board

pub fn Board.set_trucks(edit self, depot: Depot, trucks: Trucks) {
  claim every other: Depot {
    @trucks[Int(other)] == (if other == depot { trucks } else { (old self).trucks[Int(other)] })
  }

  @trucks[Int(depot)] = trucks
}

// Puts a container on one of today's trucks, which uses that truck up.
pub fn Board.send(edit self, depot: Depot, id: Int, today: Day) {
  spec before = (old self).container(id)
  spec trucks_before = (old self).trucks[Int(depot)]
  claim succeeds
    == (before is some(it)
      and it.is_ready
      and it.journey.latest() == depot.arrival
      and (trucks_before.booked.has(today) or trucks_before.first_day <= today))
  claim if fails { identical(self, old self) }

  claim if succeeds { @trucks[Int(depot)].has_one_less_than(trucks_before, today) }
  claim every other: Depot {
    other == depot or @trucks[Int(other)] == (old self).trucks[Int(other)]
  }

  // The container leaves today, and nothing else on the board changes.
  claim if succeeds and before is some(it) {
    @container(id) is some(sent)
      and sent.journey.latest() == depot.departure
      and sent.journey == it.journey.moved_to(depot.departure, today)
      and identical(sent, Container { ..it, journey: sent.journey })
  }

  claim @containers.size == (old self).containers.size
    and every at, other in (old self).containers {
      other.id == id or identical(@containers[at], other)
    }

  claim identical(self, Board { ..old self, containers: @containers, trucks: @trucks })
  claim has_no_new_shared_day(@containers, old @containers)

  at = @containers.find_where(it => it.id == id) else fail Refusal.no_container
  journey = @containers[at].journey
  if not @containers[at].is_ready or journey.latest() != depot.arrival { fail Refusal.not_ready }
  if not @trucks[Int(depot)].has_one_on(today) { fail Refusal.no_truck }
  @containers[at].record(
    journey.moved_to(depot.departure, today) else panic("that's its next stage")
  )
  @trucks[Int(depot)].use_one(today)
}

spec fn Board.has_sent(self, before: Board, depot: Depot, id: Int, today: Day) -> Bool {
  before.container(id) is some(it)
    and it.is_ready
    and it.journey.latest() == depot.arrival
    and @container(id)?.journey == it.journey.moved_to(depot.departure, today)
}

// Sends each of these containers in turn, or none of them.
pub fn Board.send_all(edit self, depot: Depot, ids: [Int], today: Day) {
  claim if fails { identical(self, old self) }

  // Each was ready here and leaves today, and no other container changes.
  claim if succeeds {
    every id in ids { @has_sent(old self, depot, id, today) }
  }

  claim @containers.size == (old self).containers.size
    and every at, other in (old self).containers { ids.has(other.id) or @containers[at] == other }

  // Each uses up one of today's trucks.
  spec trucks_before = (old self).trucks[Int(depot)]
  claim if succeeds {
    ids.size + @trucks[Int(depot)].count_on(today) == trucks_before.count_on(today)
  }

  claim has_no_new_shared_day(@containers, old @containers)

  var sent = copy self
  for done, id in ids {
    invariant every gone in ids[..done] { sent.has_sent(self, depot, gone, today) }
    invariant sent.containers.size == @containers.size and every at, other in @containers {
      sent.containers[at].id == other.id
        and (ids[..done].has(other.id) or identical(sent.containers[at], other))
    }

    invariant done + sent.trucks[Int(depot)].count_on(today) == trucks_before.count_on(today)
    invariant has_no_new_shared_day(sent.containers, @containers)

    sent.send(depot, id, today)
  }

  self = sent
}
