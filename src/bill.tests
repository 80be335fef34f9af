// Entry fees. Unless a test says otherwise, the tariff is the sample with 2.50 at Airport.
import ./samples {
  bill_on, bills, commutes, mon, ride, sample_json, sat, tap_in, tap_out, thu, totals, trip, tue,
  week_json, with_fees,
}
import ./taps { Tap }

fn airport_json(json: Str = sample_json) -> Text { with_fees(`"Airport": 2.50`, json) }

fn fee_bill(taps: [Tap]) -> Bill { bill_on(mon, taps, airport_json()) }

// Each ride's amount, and how much of that is its entry fee.
fn amounts_and_fees(owed: Bill) -> List<(Int, Int)> {
  owed.charges.map(charge => (charge.amount, Int(charge.entry_fee)))
}

test "a ride on a ticket pays the fee where it taps in, and none where it taps out" {
  owed = fee_bill(ride("10:00", "Airport", "Central"))
  expect owed.total == 700 and amounts_and_fees(owed) == [(700, 250)]
  expect owed.charges[0].explanation == """
    10:00 Airport to Central (zones 1-3, off-peak): bought the Region ticket for 4.50. Added the entry fee at Airport for 2.50.
    """

  outward = ride("10:00", "Central", "Airport")
  expect amounts_and_fees(fee_bill(outward)) == [(450, 0)]
  expect fee_bill(outward) == bill_on(mon, outward)
}

test "a transfer pays the fee, each time that it taps in there" {
  taps = ride("10:00", "Harbor", "Airport") + ride("11:00", "Airport", "Harbor")
  expect amounts_and_fees(fee_bill(taps)) == [(240, 0), (250, 250)]
  expect fee_bill(taps).charges[1].explanation == """
    11:00 Airport to Harbor (zones 2-3, off-peak): transfer on the Outer ticket from 10:00. Added the entry fee at Airport for 2.50.
    """
  expect amounts_and_fees(fee_bill(taps + ride("10:30", "Airport", "Airport")))
    == [(240, 0), (250, 250), (250, 250)]
}

test "a day pass includes the fee" {
  owed = fee_bill(
    ride("08:00", "Airport", "Central")
      + ride("12:00", "Central", "Airport")
      + ride("17:00", "Airport", "Central")
  )
  expect amounts_and_fees(owed) == [(1200, 0), (0, 0), (0, 0)]
  expect owed.purchases.map(bought => bought.fare.name) == ["Region pass"]
}

test "a pass is bought if the fees would make tickets dearer" {
  taps = ride("10:00", "Airport", "Central") + ride("14:00", "Airport", "Central")
  expect amounts_and_fees(bill_on(mon, taps)) == [(450, 0), (450, 0)]
  expect amounts_and_fees(fee_bill(taps)) == [(1200, 0), (0, 0)]
}

test "a ride takes a pass's upgrade if that's less than the fee on a ticket that's held" {
  json = airport_json().replace("12.00", "20.00")
  city = ["07:00", "09:00", "17:00"].flat_map(clock => ride(clock, "Harbor", "Central"))
  outward = ride("12:00", "Harbor", "Airport") + ride("12:20", "Harbor", "Airport")
  owed = bill_on(mon, city + outward + ride("12:40", "Airport", "Harbor"), json)
  expect amounts_and_fees(owed) == [(850, 0), (0, 0), (240, 0), (0, 0), (180, 0), (0, 0)]
}

test "a ride pays the fee if it has its entry tap, and once however often that's repeated" {
  expect amounts_and_fees(fee_bill([tap_in("10:00", "Airport")])) == [(700, 250)]
  expect amounts_and_fees(fee_bill([tap_out("10:10", "Airport")])) == [(450, 0)]
  repeated = ride("10:00", "Airport", "Central") + [tap_in("10:00:30", "Airport")]
  expect amounts_and_fees(fee_bill(repeated)) == [(700, 250)]
}

test "a ride that takes no time pays the fee of its entry" {
  expect amounts_and_fees(fee_bill([tap_in("10:00", "Airport"), tap_out("10:00", "Harbor")]))
    == [(490, 250)]
  expect amounts_and_fees(fee_bill([tap_in("10:00", "Harbor"), tap_out("10:00", "Airport")]))
    == [(240, 0)]
}

test "the fee is explained after an upgrade" {
  extended = `"transfer_minutes": 60, "upgrades": [{"name": "Link", "zones": [1, 3], "price": 1}]`
  json = airport_json().replace(`"transfer_minutes": 60`, extended)
  owed = bill_on(mon, ride("10:00", "Airport", "Central"), json)
  expect amounts_and_fees(owed) == [(550, 250)] and owed.charges[0].explanation == """
    10:00 Airport to Central (zones 1-3, off-peak): bought the Center ticket for 2.00. Added the Link for 1.00. Added the entry fee at Airport for 2.50.
    """
}

test "a ride on a running ticket pays the fee of its own day" {
  monday = fee_bill(trip(tue, "03:45", "Harbor", "Airport"))
  expect monday.total == 240

  (written, fee) = each(("2.50", 250), ("3.00", 300), ("0.00", 0))
  json = with_fees(`"Airport": ` + written)
  tuesday = bill_on(tue, trip(tue, "04:15", "Airport", "Harbor"), json, monday.running)
  expect tuesday.total == fee and amounts_and_fees(tuesday) == [(fee, fee)]
}

test "a week pass includes the fee, even with an upgrade" {
  json = airport_json(week_json)
  priced = bills(commutes(thu), [json])
  expect totals(priced) == [720, 720, 720, 640]

  saturday = bill_on(sat, trip(sat, "12:00", "Airport", "Central"), json, week: priced[thu].week)
  expect amounts_and_fees(saturday) == [(180, 0)] and saturday.charges[0].explanation == """
    12:00 Airport to Central (zones 1-3, off-peak): covered by the City week from 08:00 on 2027-01-07, paid on an earlier bill. Added the Airport extension for 1.80.
    """
}

test "a fee counts toward the credit of each week pass that would have saved it" {
  owed = bill_on(mon, ride("10:00", "Airport", "Central"), airport_json(week_json))
  week = owed.week else panic("the week has started")
  expect week.total == 700 and week.passes.map(pass => pass.credit) == [0, 520, 700]
}

test "a fee of nothing is the same as none" {
  taps = ride("10:00", "Airport", "Central")
  expect bill_on(mon, taps, with_fees(`"Airport": 0.00`)) == bill_on(mon, taps)
}
