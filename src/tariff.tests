import ./samples { sample_json, scope, week_json, with_fees }

fn refusal(text: Str) -> Text {
  _ = Tariff.compile(text) catch problem { return problem.reason }
  "accepted"
}

fn refusal_with(before: Str, after: Str) -> Text { refusal(sample_json.replace(before, after)) }

test "a ticket with a peak surcharge becomes an off-peak fare and one for any time" {
  fares = Tariff.compile(sample_json).fares
  off_peak = Fare {
    name: "City ticket",
    kind: :ticket(90m),
    scope: scope(1, 2, allows_peak: false),
    base_price: 300,
  }

  expect fares.filter(each => each.name == "City ticket")
    == [off_peak, Fare { ..off_peak, scope: scope(1, 2), peak_surcharge: 60 }]
  expect fares.filter(each => each.name == "Outer ticket").map(each => each.scope) == [scope(2, 3)]
}

test "an upgrade keeps whatever it doesn't change about its fare" {
  passes = Tariff.compile(sample_json).fares.filter(each => each.kind is :day_pass)
  expect passes.map(pass => pass.scope)
    == [scope(1, 2, allows_peak: false), scope(1, 2), scope(1, 3)]
  expect passes.flat_map(pass => pass.upgrades) == [
    Upgrade { name: "Peak step-up", price: 150, scope: scope(1, 2) },
    Upgrade { name: "Airport extension", price: 180, scope: scope(1, 3) },
  ]
}

test "extending a ticket's zones doesn't get around its peak surcharge" {
  extended = `"transfer_minutes": 60, "upgrades": [{"name": "Out", "zones": [1, 2], "price": 0.2}]`
  fares = Tariff.compile(sample_json.replace(`"transfer_minutes": 60`, extended)).fares
  expect fares[..2].map(each => each.upgrades[0].scope)
    == [scope(1, 2, allows_peak: false), scope(1, 2)]
}

test "a bad value is refused with its path" {
  expect refusal_with("2.40", each("-2.40", "1000000000.01"))
    == `"tickets[2].price": must be from 0 to 1000000000`
  expect refusal_with("2.40", "2.405")
    == `"tickets[2].price": must have at most 2 digits after the point`
  expect refusal_with("[2, 3]", "[3, 2]") == `"tickets[2].zones": must give the lower zone first`
  expect refusal_with("Outer ticket", " ") == `"tickets[2].name": can't be blank`
  expect refusal_with("09:30", "06:30") == `"peaks[0]": must not end at the time that it begins`
  expect refusal_with("150", "0") == `"longest_ride_minutes": must be at least 1`
  expect refusal_with("off_peak_only", "offpeak_only").starts_with(`"passes[0]": `)
  expect refusal_with("Museum", "Central") == `"stops.*, line 6": appears twice`
}

test "a tariff whose parts don't fit together is refused" {
  expect refusal_with("Berlin", "Atlantis") == "there's no time zone named Europe/Atlantis"
  expect refusal_with("City pass", "City ticket") == "two fares are named City ticket"
  expect refusal_with(`"Airport": 3`, `"Airport": 4`) == "no fare covers zones 1-4 at all hours"
  expect refusal_with(`[1, 3], "price": 1.80`, `[3, 3], "price": 1.80`)
    == "the upgrade Airport extension has to include its fare's zones 1-2"
}

test "a tariff needs stops, and a fare for the peak if it has one" {
  start = `{"time_zone": "UTC", "day_starts": "00:00", "longest_ride_minutes": 60,`
    + `"repeat_tap_seconds": 0,`
    + `"passes": [{"name": "Pass", "zones": [1, 1], "price": 1, "off_peak_only": true}],`
  peaks = `"peaks": [{"days": ["mon"], "from": "07:00", "until": "09:00"}],`
  expect refusal(start + `"stops": {"A": 1}}`) == "accepted"
  expect refusal(start + `"stops": {}}`) == "there are no stops"
  expect refusal(start + peaks + `"stops": {"A": 1}}`) == "no fare covers zone 1 at all hours"
}

test "week passes are kept in order, and apart from the day's fares" {
  weekly = Tariff.compile(week_json)
  expect weekly.fares == Tariff.compile(sample_json).fares
  expect weekly.week_passes.map(pass => pass.name) == ["Center week", "City week", "Region week"]
  expect weekly.week_passes[1] == Fare {
    name: "City week",
    kind: :week_pass,
    scope: scope(1, 2),
    base_price: 2800,
    upgrades: [Upgrade { name: "Airport extension", price: 180, scope: scope(1, 3) }],
  }
}

test "week passes are checked like day passes" {
  expect refusal(week_json.replace("18.00", "-18.00"))
    == `"week_passes[0].price": must be from 0 to 1000000000`
  name = each("City ticket", "City pass", "City week")
  expect refusal(week_json.replace("Center week", name)) == "two fares are named {name}"
  expect refusal(week_json.replace(`[1, 2], "price": 28.00`, `[0, 2], "price": 28.00`))
    == "the upgrade Airport extension has to include its fare's zones 0-2"
}

test "a week pass doesn't count as the fare for all zones and hours" {
  wider = week_json.replace(`"Airport": 3`, `"Airport": 4`)
  expect refusal(wider.replace(`[1, 3], "price": 40.00`, `[1, 4], "price": 40.00`))
    == "no fare covers zones 1-4 at all hours"
}

test "entry fees are kept as they were written" {
  fees = Tariff.compile(with_fees(`"Airport": 2.50, "Harbor": 1000000000`)).entry_fees
  expect fees.map((stop, fee) => "{stop} {fee}") == ["Airport 2.50", "Harbor 1000000000.00"]
  expect Tariff.compile(each(copy sample_json, with_fees(""))).entry_fees.is_empty()
}

test "an entry fee has to be at one of the stops, even if it's nothing" {
  expect refusal(with_fees(`"Airport": 2.50, "Stadium": ` + each("2.50", "0.00")))
    == "there's an entry fee at Stadium, which isn't one of the stops"
}

test "an entry fee has the limits of any price" {
  expect refusal(with_fees(`"Airport": ` + each("-1.00", "1000000000.01")))
    == `"entry_fees.*, line 7": must be from 0 to 1000000000`
  expect refusal(with_fees(`"Airport": 2.505`))
    == `"entry_fees.*, line 7": must have at most 2 digits after the point`
  expect refusal(with_fees(`"Airport": 2.50, "Airport": 3`))
    == `"entry_fees.*, line 7": appears twice`
}
