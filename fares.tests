import ./src/samples { date, monday, sample_json, tap_in, tap_out }
import ./src/taps { TapKind }

fn bill_on(day: Str, taps: [Tap]) -> Bill {
  price_day(Tariff.compile(sample_json), date(day), taps)
}

fn bill_for(taps: [Tap]) -> Bill { bill_on("2027-01-04", taps) }

// A ride of ten minutes.
fn ride(clock: Str, from: Str, to: Str) -> List<Tap> {
  [tap_in(clock, from), Tap { at: monday(clock) + 10m, kind: :exit, stop: to }]
}

fn amounts(taps: [Tap]) -> List<Int> { bill_for(taps).charges.map(charge => charge.amount) }

expect bill_for([]) == Bill { total: 0, purchases: [], charges: [] }

test "rides within a transfer window are one journey" {
  day = bill_for(
    ride("10:00", "Central", "Museum")
      + ride("11:00", "Museum", "Central")
      + ride("13:00", "Central", "Harbor")
  )
  expect day.purchases.map(bought => (bought.fare.name, bought.rides))
    == [("Center ticket", [0, 1]), ("City ticket", [2])]
  expect day.charges.map(charge => (charge.purchase, charge.amount)) == [(0, 200), (0, 0), (1, 300)]
  expect day.total == 500
}

test "a transfer one second late needs a ticket with a longer window" {
  expect amounts(ride("10:00", "Central", "Museum") + ride("11:00:01", "Museum", "Central"))
    == [300, 0]
}

test "a journey pays the peak surcharge once, whichever of its rides are at peak" {
  first = each("06:10", "06:30")
  expect amounts(ride(first, "Central", "Museum") + ride("06:50", "Museum", "Harbor")) == [360, 0]
}

test "a missing exit costs the fare for all zones, and a pass still caps the day" {
  expect amounts([tap_in("10:00", "Central")]) == [450]
  expect amounts(["07:00", "10:00", "13:00", "17:00"].map(clock => tap_in(clock, "Central")))
    == [1200, 0, 0, 0]
}

test "a ride across the start of a day is charged on the day that it began" {
  taps = ride("03:55", "Central", "Museum")
  expect bill_on("2027-01-03", taps).total == 200
  expect bill_on("2027-01-04", taps).total == 0
}

test "taps that can't be priced are refused" {
  expect bill_for([tap_in("10:00", "Moon")]) fails :unknown_stop("Moon")
  expect bill_on("2027-01-05", [tap_in("10:00", "Central")]) fails :tap_outside_day(_)
  expect bill_on("9999-12-31", []) fails :date_out_of_range
  expect bill_on(each("0000-01-01", "9999-12-30"), []).total == 0
}

// Times within three hours of 04:00, with many that tie or are right at one of the tariff's limits.
type HalfHours = Int where -6 <= it <= 6
type HalfMinutes = Int where -3 <= it <= 3

test "two days' bills have each ride once" (drawn: [(HalfHours, HalfMinutes, TapKind, Bool)]) {
  sample = Tariff.compile(sample_json)
  taps = drawn.map(((coarse, fine, kind, is_central)) => Tap {
    at: monday("04:00") + 30m * coarse + 30s * fine,
    kind,
    stop: if is_central { "Central" } else { "Airport" },
  })

  billed = [date("2027-01-03"), date("2027-01-04")].flat_map(day => {
    window = tap_window(sample, day)
    price_day(sample, day, taps.filter(tap => window.has(tap.at))).charges
      .map(charge => charge.ride)
  })

  expect billed == rides_of(sample, in_order(taps))
}

test "a repeated entry just inside the window doesn't hide an exit from both days" {
  taps = [tap_in("01:29", "Central"), tap_in("01:30", "Central"), tap_out("04:00", "Harbor")]
  expect amounts(taps) == [450]
}

fn explanations(taps: [Tap]) -> Text {
  bill_for(taps).charges.map(charge => charge.explanation).join("\n")
}

test "a ticket, its surcharge and a transfer are explained" {
  taps = ride("06:10", "Central", "Museum")
    + ride("06:50", "Museum", "Harbor")
    + ride("17:00", "Museum", "Central")
  expect explanations(taps) == """
    06:10 Central to Museum (zone 1, off-peak): bought the City ticket for 3.00 plus a peak surcharge of 0.60 for a later ride, to cover 2 rides.
    06:50 Museum to Harbor (zones 1-2, peak): transfer on the City ticket from 06:10.
    17:00 Museum to Central (zone 1, peak): bought the Center ticket for 2.00 plus a peak surcharge of 0.50.
    """
}

test "a pass and its upgrade are explained" {
  taps = ride("10:00", "Harbor", "Central")
    + ride("13:00", "Central", "University")
    + ride("17:00", "University", "Museum")
  expect amounts(taps) == [600, 0, 150]
  expect explanations(taps) == """
    10:00 Harbor to Central (zones 1-2, off-peak): bought the Off-peak pass for 6.00, to cover 3 rides.
    13:00 Central to University (zones 1-2, off-peak): covered by the Off-peak pass from 10:00.
    17:00 University to Museum (zones 1-2, peak): covered by the Off-peak pass from 10:00. Added the Peak step-up for 1.50.
    """
}

test "missing taps are explained" {
  expect explanations([tap_in("10:00", "Central"), tap_out("20:00", "Harbor")]) == """
    10:00 from Central with no exit tap (counted as zones 1-3, off-peak): bought the Region ticket for 4.50.
    20:00 to Harbor with no entry tap (counted as zones 1-3, off-peak): bought the Region ticket for 4.50.
    """
}

test "taps that arrive backwards, or twice, give the same bill" {
  taps = ride("08:00", "Central", "Harbor")
    + ride("08:10", "Harbor", "Airport")
    + [tap_in("17:00", "Airport"), tap_in("17:00", "Harbor")]
  expect bill_for(taps.reversed()) == bill_for(taps)
  expect bill_for(taps.reversed() + taps) == bill_for(taps)
}
