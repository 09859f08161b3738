// A container's trip along a calendar, with each charge drawn under it as steps. A step's width is
// its days and its height is its rate, so its area is what it costs.
import ../desk
import ../rules/bill { Bill, Entry }
import ../rules/charge { Stretch }
import ../rules/journey { Event, Journey }
import ../words
import ./card { pace }

// The days that the drawing covers, and the rate that fills a row's height.
data Scale { first: Int, days: Int, top_rate: Int }

fn Scale.of(bill: Bill) -> Scale {
  first = bill.trip.days[0]
  rates = bill.entries.flat_map(entry => entry.charge.stretches(bill.trip).map(it => Int(it.rate)))
  Scale { first, days: bill.trip.latest_day() - first + 1, top_rate: max(1, rates.max() else 1) }
}

fn Scale.width(self, days: Int) -> F64 { F64(days) * 100.0 / F64(@days) }

fn Scale.left(self, day: Int) -> F64 { @width(day - @first) }

// An event is drawn in the middle of its day.
fn Scale.middle(self, day: Int) -> F64 { @left(day) + @width(1) / 2.0 }

pub view Timeline(bill: Bill) {
  live scale = Scale.of(bill)

  <figure class="timeline" aria-label="Charges along the trip">
    <div class="ends">
      <span>{words.weekday_date(bill.trip.days[0])}</span>
      <span>{words.weekday_date(bill.trip.latest_day())}</span>
    </div>
    <div class="track stages"><Stages trip={bill.trip} scale={@scale}/></div>
    for entry in bill.entries key entry.charge.id {
      <ChargeSteps
        entry={entry}
        extra_days={bill.container.extra_days_on(entry.charge.id)}
        trip={bill.trip}
        scale={@scale}
      />
    }
    <figcaption>
      "The taller a step, the higher its daily rate."
      if desk.today < bill.trip.latest_day() { " The striped days, after today, are projected." }
    </figcaption>
  </figure>
}

view Stages(trip: Journey, scale: Scale) {
  for at in 1..trip.days.size {
    (from, to) = (trip.days[at - 1], trip.days[at])
    stage = Event.all[at - 1].stage
    if from == to { continue }
    <span
      class="leg"
      style.left="{scale.middle(from)}%"
      style.width="{scale.width(to - from)}%"
      data-tip="{stage}, {words.date(from)} to {words.date(to)}"
    >
      <span>{stage}</span>
    </span>
  }
}

view Future(scale: Scale) {
  if desk.today + 1 < scale.first + scale.days {
    <span class="future" style.left="{max(0.0, scale.left(desk.today + 1))}%"></span>
  }
}

view ChargeSteps(entry: Entry, extra_days: Int, trip: Journey, scale: Scale) {
  live stretches = entry.charge.stretches(trip)

  <section class="charge kind-{entry.charge.kind.name}">
    <header>
      <h4>{entry.charge.name}</h4>
      <span class="muted">{pace(entry)}</span>
      if extra_days > 0 {
        <span class="extra badge">{words.extra_days(extra_days)}</span>
      }
      <span class="sums">
        <strong>{words.money(entry.so_far)}</strong>
        if entry.projected != entry.so_far { " so far, {words.money(entry.projected)} projected" }
      </span>
    </header>
    <div class="track steps" style.background-size="{scale.width(1)}% 100%" aria-hidden="true">
      for stretch in @stretches key stretch.first_day {
        <span
          class="step"
          class.is-free={stretch.rate == 0}
          style.left="{scale.left(stretch.first_day)}%"
          style.width="{scale.width(stretch.days)}%"
          style.height="{F64(stretch.rate) * 100.0 / F64(scale.top_rate)}%"
          data-tip="{dates(stretch)}: {describe(stretch)}"
        ></span>
      }
      <Future scale={scale}/>
    </div>
    <p class="working">
      if @stretches.is_empty() {
        "No days on the clock"
      } else {
        {@stretches.map(stretch => "{describe(stretch)} ({dates(stretch)})").join(" + ")}
      }
    </p>
  </section>
}

fn dates(stretch: Stretch) -> Text { words.date_range(stretch.first_day, stretch.days) }

fn describe(stretch: Stretch) -> Text {
  if stretch.rate == 0 { return words.free_days(stretch.days) }
  "{words.days(stretch.days)} at {words.money(stretch.rate)}"
}
