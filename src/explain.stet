// Words a charge for the rider.
import ./bill { Purchase }
import ./calendar { Calendar }
import ./fare { Price, Upgrade }
import ./taps { Ride }

type Money = Decimal(2)

// The text gives the ride's time, its stops, its zones and whether it's at peak. Then it names the
// fare, and quotes each price that the ride pays and no other, except to show how a credit was
// used.
pub spec fn explains(
  text: [u8],
  local: Calendar,
  ride: Ride,
  purchase: Purchase,
  pays_for_fare: Bool,
  upgrade: Upgrade?,
  entry_fee: Price,
) -> Bool {
  opaque

  heading = "{local.clock_time(ride.travel.start)} " + ride_words(ride) + ": "
  reason = if pays_for_fare { bought_words(purchase, ride) } else { held_words(local, purchase) }
  text == heading + reason + "." + upgrade_words(upgrade) + fee_words(ride, entry_fee)
}

spec fn ride_words(ride: Ride) -> [u8] {
  zones = ride.travel.zones
  hours = if ride.travel.is_peak { "peak" } else { "off-peak" }
  match (ride.entry, ride.exit) {
    (some(entry), some(exit)) => "{entry.stop} to {exit.stop} ({zones}, {hours})"
    (some(entry), none) => "from {entry.stop} with no exit tap (counted as {zones}, {hours})"
    (none, some(exit)) => "to {exit.stop} with no entry tap (counted as {zones}, {hours})"
    (none, none) => ""
  }
}

spec fn bought_words(purchase: Purchase, ride: Ride) -> [u8] {
  fare = purchase.fare
  why = if ride.travel.is_peak { "" } else { " for a later ride" }
  surcharge = " plus a peak surcharge of {Money.units(fare.peak_surcharge)}{why}"
  less = ", which is {Money.units(fare.base_price)} less a credit of {Money.units(purchase.credit)}"
  "bought the {fare.name} for {Money.units(fare.base_price - purchase.credit)}"
    + (if purchase.credit > 0 { less } else { "" })
    + (if fare.peak_surcharge > 0 { surcharge } else { "" })
    + (if purchase.rides.size > 1 { ", to cover {purchase.rides.size} rides" } else { "" })
}

spec fn held_words(local: Calendar, purchase: Purchase) -> [u8] {
  earlier = " on {local.clock_date(purchase.first_used)}, paid on an earlier bill"
  (if purchase.fare.kind is :ticket(_) { "transfer on" } else { "covered by" })
    + " the {purchase.fare.name} from {local.clock_time(purchase.first_used)}"
    + (if purchase.is_paid_earlier { earlier } else { "" })
}

spec fn upgrade_words(upgrade: Upgrade?) -> [u8] {
  added = upgrade else return ""
  " Added the {added.name} for {Money.units(added.price)}."
}

spec fn fee_words(ride: Ride, fee: Price) -> [u8] {
  entry = ride.entry else return ""
  if fee > 0 {
    " Added the entry fee at {entry.stop} for {Money.units(fee)}."
  } else {
    ""
  }
}

// A ride pays for its fare if it's the first to use that, and it wasn't paid for earlier.
pub fn explanation(
  local: Calendar,
  ride: Ride,
  purchase: Purchase,
  pays_for_fare: Bool,
  upgrade: Upgrade?,
  entry_fee: Price,
) -> Text {
  proved require ride.entry is not none or ride.exit is not none
  claim explains(result, local, ride, purchase, pays_for_fare, upgrade, entry_fee)

  reason = if pays_for_fare { buying(purchase, ride) } else { reusing(local, purchase) }
  var text = "{local.clock_time(ride.travel.start)} {route(ride)}: {reason}."
  if upgrade is some(added) {
    text.add(" Added the {added.name} for {money(added.price)}.")
  }

  if entry_fee > 0 and ride.entry is some(entry) {
    text.add(" Added the entry fee at {entry.stop} for {money(entry_fee)}.")
  }

  text
}

fn route(ride: Ride) -> Text {
  proved require ride.entry is not none or ride.exit is not none

  facts = "{ride.travel.zones}, {if ride.travel.is_peak { "peak" } else { "off-peak" }}"
  match (ride.entry, ride.exit) {
    (some(entry), some(exit)) => "{entry.stop} to {exit.stop} ({facts})"
    (some(entry), none) => "from {entry.stop} with no exit tap (counted as {facts})"
    (none, some(exit)) => "to {exit.stop} with no entry tap (counted as {facts})"
    (none, none) => panic("a ride has at least one tap")
  }
}

fn buying(purchase: Purchase, ride: Ride) -> Text {
  bought = purchase.fare
  var text = "bought the {bought.name} for {money(bought.base_price - purchase.credit)}"
  if purchase.credit > 0 {
    text.add(", which is {money(bought.base_price)} less a credit of {money(purchase.credit)}")
  }

  if bought.peak_surcharge > 0 {
    text.add(" plus a peak surcharge of {money(bought.peak_surcharge)}")
    if not ride.travel.is_peak { text.add(" for a later ride") }
  }

  if purchase.rides.size > 1 { text.add(", to cover {purchase.rides.size} rides") }
  text
}

fn reusing(local: Calendar, purchase: Purchase) -> Text {
  how = match purchase.fare.kind {
    :ticket(_) => "transfer on"
    :day_pass | :week_pass => "covered by"
  }

  var text = "{how} the {purchase.fare.name} from {local.clock_time(purchase.first_used)}"
  if purchase.is_paid_earlier {
    text.add(" on {local.clock_date(purchase.first_used)}, paid on an earlier bill")
  }

  text
}

fn money(cents: Int) -> Money { Money.units(cents) }
