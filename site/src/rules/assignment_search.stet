// Searches for the cheapest ways to share out containers among trucks, by the method of shortest
// augmenting paths. Nothing here is proved, since assignment.stet checks each answer.
//
// `costs[truck][container]` is what it costs for that truck to take that container, or none if it
// can't. There has to be a possible order, and a container that one truck can take has to be open
// to every later truck. Then any container can be freed for the first truck, by a swap with its
// load.

// `orders` has one for each container that the first truck could take, and lists each truck's
// container. `prices` is the evidence that each order is the cheapest that begins that way.
pub data Proposal { orders: List<List<Int>>, prices: List<Int> }

// Which truck, if any, has each container.
type Takers = List<Int?>

// For each container, the least that it would cost to free it, and which container its truck would
// then take instead. That one may have to be freed in turn.
type Swaps { extra: List<Int>, instead: List<Int> }

// Trucks are added from the last to the first, and the assignment is kept cheapest at every step.
// So when the first truck's turn comes, one set of swaps prices every choice that it has.
pub fn propose(costs: [List<Int?>], firsts: [Int]) -> Proposal {
  var takers: Takers = List.filled(costs.size, none), swaps = Swaps(costs.size)
  for truck in reverse 1..costs.size {
    give(edit takers, truck, best_choice(costs[truck], swaps), swaps)
    swaps = cheapest_swaps(costs, takers, swaps.extra)
  }

  Proposal { orders: firsts.map(first => order_from(first, takers, swaps)), prices: swaps.extra }
}

fn Swaps.new(count: Int) -> Swaps {
  Swaps { extra: List.filled(count, 0), instead: List.filled(count, 0) }
}

fn best_choice(costs: [Int?], swaps: Swaps) -> Int {
  offers = List.filled_by(costs.size, at => costs[at].map(cost => (cost + swaps.extra[at], at)))
  (offers.filter_map(offer => offer).min() else panic("there's a container for every truck")).1
}

// A truck's container, what that costs it, and the cheapest way to free it that's been found so
// far.
type Load { truck: Int, container: Int, cost: Int, extra: Int? = none, instead: Int = 0 }

// Tries giving the truck another container, which itself costs `to_free` to free.
fn Load.consider(edit self, row: [Int?], other: Int, to_free: Int) {
  extra = (row[other] else return) - @cost + to_free
  if @extra is some(least) and least <= extra { return }
  (@extra, @instead) = (extra, other)
}

// This is Dijkstra's method. A swap can save money, but never beyond the `prices` that the last
// step found, so the load whose price has risen least can't be freed any more cheaply.
fn cheapest_swaps(costs: [List<Int?>], takers: [Int?], prices: [Int]) -> Swaps {
  spares = List.filled_by(takers.size, at => Int(at)).filter(at => takers[at] is none)
  var loads = List<Load>()
  for container, taker in takers {
    truck = taker else continue
    row = costs[truck]
    var load = Load { truck, container, cost: row[container] else panic("its truck can take it") }
    for spare in spares { load.consider(row, spare, 0) }

    loads.push(load)
  }

  var swaps = Swaps(takers.size)
  while least_risen(loads, prices) is some((at, extra)) {
    freed = loads.swap_remove(at)
    (swaps.extra[freed.container], swaps.instead[freed.container]) = (extra, freed.instead)
    for edit load in loads { load.consider(costs[load.truck], freed.container, extra) }
  }

  swaps
}

// That load's place in the list, and what it costs to free.
fn least_risen(loads: [Load], prices: [Int]) -> (Int, Int)? {
  var found: (Int, Int)? = none, least = 0
  for at, load in loads {
    extra = load.extra else continue
    rise = extra - prices[load.container]
    if found is none or rise < least { (found, least) = ((at, extra), rise) }
  }

  found
}

// Gives a truck a container, and moves along the trucks that have to make way.
fn give(edit takers: Takers, truck: Int, container: Int, swaps: Swaps) {
  var moving: Int? = truck, wanted = container
  while moving is not none {
    moving = replace(edit takers[wanted], moving)
    wanted = swaps.instead[wanted]
  }
}

fn order_from(first: Int, take takers: Takers, swaps: Swaps) -> List<Int> {
  give(edit takers, 0, first, swaps)
  var order = List.filled(takers.size, 0)
  for container, taker in takers {
    order[taker else panic("every container has a truck by now")] = container
  }

  order
}

// Gives each truck after the first, in turn, the lowest container that it can have at no more cost.
// With the prices added, an order is as cheap as this one just if each truck pays what it pays now.
pub fn settle_ties(costs: [List<Int?>], take order: List<Int>, prices: [Int]) -> List<Int> {
  suits = List.filled_by(order.size, truck => {
    paid = List.filled_by(order.size, at => costs[truck][at].map(cost => cost + prices[at]))
    paid.map(amount => amount == paid[order[truck]])
  })

  for truck in 1..order.size { take_lowest(edit order, truck, suits) }

  order
}

fn take_lowest(edit order: List<Int>, truck: Int, suits: [List<Bool>]) {
  // These trucks could give up their containers. Each would take that of the one that it `follows`.
  var givers: List<Int> = [truck], follows = List.filled(order.size, truck)
  var others = List.filled_by(order.size - truck - 1, at => truck + 1 + at), done = 0
  while done < givers.size {
    giver = givers[done]
    for at in reverse 0..others.size {
      if not suits[others[at]][order[giver]] { continue }
      follows[others[at]] = giver
      givers.push(others.swap_remove(at))
    }

    done += 1
  }

  var moving = givers.filter(it => suits[truck][order[it]]).min_by(it => order[it])
    else panic("its own container suits it")
  while moving != truck {
    order.swap(moving, follows[moving])
    moving = follows[moving]
  }
}
