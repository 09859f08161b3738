// How each warning is worded, on the page and in a dispute note.
import ../rules/invoice { Invoice }
import ../rules/warning { Warning }
import ../words

pub view Warnings(warnings: [Warning]) {
  for at, it in warnings key at {
    <p class="alert warning" class.overlap={it is :overlapping_trip(_)}>{on_page(it)}</p>
  }
}

fn on_page(shown: Warning) -> Text {
  match shown {
    :likelier_trip(other) => "None of its billed days is in this trip, but some fall in the trip {words.trip_dates(other)}. "
      + "Edit the invoice if it's for that one."
    :overlapping_trip(other) =>
      "This trip overlaps another of the same container, {words.trip_dates(other)}, "
        + "so it may be billed twice. Correct the dates, or delete one."
    :later_for_same_charge(other) =>
      "Invoice {other.reference} was entered later and bills some of the same days, "
        + "so they may be billed twice. Check it before you pay this one."
    :later_unchecked(other) =>
      "Invoice {other.reference} was entered later and bills some of the same days, "
        + "for a charge that's no longer on the contract. Choose its charge before you pay this one."
    :earlier_unchecked(other) =>
      "Invoice {other.reference} has some of the same days, for a charge that's no longer on the "
        + "contract, so it isn't counted here. Choose its charge before you pay this one."
  }
}

// A note names the earlier invoices, then the later ones, and then the trips that overlap.
pub fn in_note(warnings: [Warning]) -> List<Text> {
  var earlier = List<Text>(), later = List<Text>(), trips = List<Text>()
  for it in warnings {
    match it {
      :earlier_unchecked(other) => earlier.push(has_same_days(other))
      :later_for_same_charge(other) | :later_unchecked(other) => later.push(has_same_days(other))
      :overlapping_trip(other) =>
        trips.push("This trip overlaps another of the same container, {words.trip_dates(other)}.")
      :likelier_trip(_) => {}
    }
  }

  earlier + later + trips
}

fn has_same_days(other: Invoice) -> Text { "Invoice {other.reference} has some of the same days." }
