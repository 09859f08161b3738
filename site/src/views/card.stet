// One container on the board, with a line for each of its charges that has started or has extra
// free days.
import icons { Icon }
import ../desk
import ../rules/bill { Bill, Entry }
import ../rules/dispatch { Depot }
import ../rules/journey { Day }
import ../screen
import ../words
import ./expected_form { ExpectedLabel }

pub view Card(bill: Bill) {
  container = bill.container
  journey = container.journey
  is_advised = desk.advice.any(advice => advice.advised().any(it => it.id == container.id))

  <article class="box" data-number={container.number} class.is-empty={Int(journey.latest()) >= 4}>
    <h3>
      <button class="plain" on.click={screen.open_container(container.id)}>
        {words.number(container.number)}
      </button>
    </h3>
    if is_advised {
      <p class="flag advised"><Icon name={icons.truck}/>"Next truck"</p>
    }
    if Depot.holding(journey) is some(depot) and not container.is_ready {
      <p class="flag"><Icon name={icons.lock}/>{depot.held}</p>
    }
    if container.expected_day is not none {
      <p class="flag"><Icon name={icons.calendar}/><ExpectedLabel container={container}/></p>
    }
    <p class="about">
      <span class="cargo">
        {if container.cargo.is_empty() { bill.contract } else { container.cargo }}
      </span>
      <span class="stay">{stay(journey.latest_day(), desk.today, journey.is_over())}</span>
    </p>
    for entry in bill.entries key entry.charge.id {
      extra_days = container.extra_days_on(entry.charge.id)

      // A charge that stopped within its free days has nothing more to say.
      is_idle = entry.status == :not_started or (entry.status == :stopped and entry.so_far == 0)
      if is_idle and extra_days == 0 { continue }
      <ChargeLine entry={entry} extra_days={extra_days}/>
    }
    if bill.truck_day is some(day) {
      <p class="truck-day">"Truck {words.when(day, desk.today)}"</p>
    }
    <footer>
      if journey.is_over() {
        <span>"Final bill"</span>
      } else {
        <span>"Projected, {words.date(bill.trip.latest_day())}"</span>
      }
      <strong>{words.money(bill.projected())}</strong>
    </footer>
  </article>
}

fn stay(since: Day, today: Day, is_over: Bool) -> Text {
  if is_over {
    words.date(since)
  } else if since >= today {
    "new today"
  } else {
    words.days(today - since)
  }
}

view ChargeLine(entry: Entry, extra_days: Int) {
  <div class="charge-line kind-{entry.charge.kind.name}" data-status={status_name(entry)}>
    <span class="name">{entry.charge.name}</span>
    <span class="amount">{words.money(entry.so_far)}</span>
    <span class="pace">{pace(entry)}</span>
    if extra_days > 0 { <span class="extra">{words.extra_days(extra_days)}</span> }
  </div>
}

fn status_name(entry: Entry) -> Str {
  match entry.status {
    :running => "running"
    :free(0) | :starts_tomorrow => "soon"
    :free(_) => "free"
    :not_started | :stopped => "idle"
  }
}

pub fn pace(entry: Entry) -> Text {
  match entry.status {
    :not_started => "not started"
    :starts_tomorrow => "starts tomorrow"
    :free(0) => "last free day"
    :free(left) => "{words.free_days(left)} left"
    :running => "{words.money(entry.today)} a day"
    :stopped => "stopped"
  }
}
