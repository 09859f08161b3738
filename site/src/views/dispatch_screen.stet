// Compares what the next truck could take from a depot, and shows what follows from each choice.
import icons { Icon }
import ../desk
import ../rules/advice { Advice, Pickup }
import ../rules/board { Container }
import ../rules/dispatch { Choice, Depot }
import ../rules/trucks { Trucks }
import ../screen
import ../words
import ./choices_table { ChoicesTable }
import ./expected_form { ExpectedButton, ExpectedDialog, ExpectedLabel }
import ./parts { FirstTruckDay, Numbers, SinglePressButton }
import ./trucks_form { TrucksDialog }

pub view DispatchScreen() {
  var is_changing_trucks = false

  // The container whose expected day is being set, as it was when that form was opened.
  var expecting: Container? = none
  live advice = desk.advice[Int(screen.depot)]
  live trucks = desk.board.trucks[Int(screen.depot)]

  <header class="toolbar">
    <div class="segmented" role="group" aria-label="Depot">
      for depot in Depot.all {
        <button aria-pressed={depot == screen.depot} on.click={screen.show_depot(depot)}>
          "From {depot.place}"
        </button>
      }
    </div>
    <div class="row">
      <span class="trucks">
        "A truck is free {words.when(max(@trucks.first_day, desk.today), desk.today)}, then one every "
        "{words.days(@trucks.gap)}."
      </span>
      <button on.click={@is_changing_trucks = true}>"Change trucks"</button>
    </div>
  </header>
  <Bookings trucks={@trucks}/>
  if @advice.queue.is_empty() {
    <p class="empty">"No container is ready for a truck in {@advice.depot.place}."</p>
  } else {
    <Comparison key={@advice.depot} advice={@advice}/>
  }
  <Held
    title="{@advice.depot.held}, but planned for"
    containers={@advice.queue.filter(it => not it.is_ready)}
    on.set_day={@expecting = value}
  />
  <Held
    title="{@advice.depot.held}, so left out"
    containers={@advice.held}
    on.set_day={@expecting = value}
  />
  if @expecting is some(container) {
    <ExpectedDialog key={container.id} container={container} on.close={@expecting = none}/>
  }
  if @is_changing_trucks {
    <TrucksDialog key={@advice.depot} depot={@advice.depot} on.close={@is_changing_trucks = false}/>
  }
}

view Bookings(trucks: Trucks) {
  bookings = trucks.bookings(desk.today)

  if bookings.is_empty() { return }

  <p class="booked">
    "Also booked:"
    for (day, count) in bookings key day {
      " "
      <span class="badge">
        "{count.with_noun("truck", "trucks")} {words.when(day, desk.today)}"
      </span>
    }
  </p>
}

view Comparison(advice: Advice) {
  // The id of a container that the dispatcher is trying in place of the advised one.
  var tried: Int? = none
  live choice = advice.comparison.choices.first_where(it => advice.taken(it).id == @tried)
    else advice.comparison.choices[0]

  <div class="comparison">
    <div class="stack">
      <Verdict advice={advice}/>
      <div class="panel">
        <ChoicesTable advice={advice} chosen={advice.taken(@choice).id} on.choose={@tried = value}/>
      </div>
      <p class="note">
        "The avoidable cost is what waiting for the later trucks adds to all the bills, in the "
        "cheapest order. What's already run up, or is due whichever goes first, plays no part."
      </p>
    </div>
    <Plan advice={advice} choice={@choice}/>
  </div>
}

view Verdict(advice: Advice) {
  <div class="verdict">
    <Icon name={icons.truck}/>
    <div>
      <h2>"Take " <Numbers containers={advice.advised()}/><FirstTruckDay advice={advice}/></h2>
      <p>{reason(advice)}</p>
    </div>
  </div>
}

fn reason(advice: Advice) -> Text {
  is_alone = advice.advised().size == 1
  match advice.saving() {
    none if is_alone and advice.plan[0].container.is_ready => "It's the only one that's ready."
    none => "That's all that can go {words.when(advice.plan[0].day, desk.today)}."
    some(0) if is_alone => "It ties with the next best, and has waited at least as long."
    some(0) => "That ties with the next best, and a tie goes to the longest wait."
    some(saving) => "That saves {words.money(saving)} over the next best."
  }
}

view Plan(advice: Advice, choice: Choice) {
  live pickups = advice.pickups(choice, desk.board.times)
  first = @pickups[0]
  number = words.number(first.container.number)

  <div class="plan">
    if first.day == desk.today {
      <SendButtons
        depot={advice.depot}
        leaving={@pickups.filter(it => it.day == desk.today).map(it => it.container)}
      />
    }
    <section class="panel">
      <h3>"If it takes {number}"</h3>
      if first.day != desk.today {
        <p class="note">
          "You can send it on {words.weekday_date(first.day)}, "
          if first.container.is_ready {
            "when the truck is free."
          } else {
            "if it's marked ready by then."
          }
        </p>
      }
      <ol>
        for pickup in @pickups key pickup.container.id {
          <PickupRow pickup={pickup} depot={advice.depot}/>
        }
      </ol>
      <p class="total"><span>"Avoidable cost"</span><strong>{words.money(choice.cost)}</strong></p>
    </section>
  </div>
}

view SendButtons(depot: Depot, leaving: [Container]) {
  <div class="send panel">
    <SinglePressButton class="primary" on.press={desk.send(depot, leaving[0].id)}>
      "Send {words.number(leaving[0].number)} today"
    </SinglePressButton>
    if leaving.size > 1 {
      <SinglePressButton on.press={desk.send_all(depot, leaving.map(it => it.id))}>
        "Send all"
      </SinglePressButton>
      <p class="note">"That sends the {leaving.size} that leave today in this plan."</p>
    }
  </div>
}

view PickupRow(pickup: Pickup, depot: Depot) {
  <li>
    <span class="day">{words.weekday_date(pickup.day)}</span>
    <span class="load">
      <span class="stencil">{words.number(pickup.container.number)}</span>
      if not pickup.container.is_ready { <small class="not-ready">"{depot.held} yet"</small> }
      for (charge, cost) in pickup.parts key charge.id {
        <small class="part kind-{charge.kind.name}">"{charge.name} +{words.money(cost)}"</small>
      }
    </span>
    <strong>{words.money(pickup.cost)}</strong>
  </li>
}

view Held(title: Str, containers: [Container], on.set_day: Container) {
  if containers.is_empty() { return }

  <section class="held">
    <h3>{title}</h3>
    <ul>
      for container in containers {
        number = words.number(container.number)
        <li class="panel">
          <span>
            <span class="stencil">{number}</span> " " <span class="muted">{container.cargo}</span>
          </span>
          <ExpectedLabel container={container}/>
          <ExpectedButton container={container} class="small" on.click={on.set_day(container)}/>
          <button
            class="small"
            aria-label="Mark {number} ready"
            on.click={desk.set_ready(container.id, true)}
          >
            "Mark ready"
          </button>
        </li>
      }
    </ul>
  </section>
}
