// Words a charge for the rider.
import ./bill { Purchase }
import ./calendar { Calendar }
import ./fare { Price, Upgrade }
import ./taps { Ride }

type Money = Decimal(2)

// `is_first` says that this ride pays for the purchase.
pub fn explanation(
  local: Calendar,
  ride: Ride,
  purchase: Purchase,
  is_first: Bool,
  upgrade: Upgrade?,
) -> Text {
  reason = if is_first { buying(purchase, ride) } else { reusing(local, purchase) }
  var text = "{local.clock_time(ride.travel.start)} {route(ride)}: {reason}."
  if upgrade is some(added) {
    text.add(" Added the {added.name} for {money(added.price)}.")
  }

  text
}

fn route(ride: Ride) -> Text {
  facts = "{ride.travel.zones}, {if ride.travel.is_peak { "peak" } else { "off-peak" }}"
  match (ride.entry, ride.exit) {
    (some(entry), some(exit)) => "{entry.stop} to {exit.stop} ({facts})"
    (some(entry), none) => "from {entry.stop} with no exit tap (counted as {facts})"
    (none, some(exit)) => "to {exit.stop} with no entry tap (counted as {facts})"
    (none, none) => panic("a ride has at least one tap")
  }
}

fn buying(purchase: Purchase, ride: Ride) -> Text {
  bought = purchase.fare
  var text = "bought the {bought.name} for {money(bought.base_price)}"
  if bought.peak_surcharge > 0 {
    text.add(" plus a peak surcharge of {money(bought.peak_surcharge)}")
    if not ride.travel.is_peak { text.add(" for a later ride") }
  }

  if purchase.rides.size > 1 { text.add(", to cover {purchase.rides.size} rides") }
  text
}

fn reusing(local: Calendar, purchase: Purchase) -> Text {
  how = match purchase.fare.kind {
    :ticket(_) => "transfer on"
    :day_pass => "covered by"
  }

  "{how} the {purchase.fare.name} from {local.clock_time(purchase.first_used)}"
}

fn money(cents: Price) -> Money { Money.units(cents) }
