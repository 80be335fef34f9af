import ./samples { monday, sample_json, tap_in, tap_out }

fn rides(taps: [Tap]) -> List<Ride> {
  day = Period { from: monday("04:00"), until: monday("04:00") + 24h }
  rides_of(Tariff.compile(sample_json), day, in_order(taps))
}

fn routes(taps: [Tap]) -> Text {
  rides(taps).map(ride => (ride.entry?.stop else "?") + ">" + (ride.exit?.stop else "?")).join(" ")
}

expect routes([]) == ""

test "a ride has the zones between its stops, and is at peak if its entry is" {
  [out, back] = rides([
    tap_in("06:20", "Harbor"),
    tap_out("06:50", "Airport"),
    tap_in("09:20", "Airport"),
    tap_out("09:50", "Central"),
  ]) else panic("there are two rides")
  expect out.travel
    == Travel { start: monday("06:20"), zones: Zones { low: 2, high: 3 }, is_peak: false }
  expect back.travel
    == Travel { start: monday("09:20"), zones: Zones { low: 1, high: 3 }, is_peak: true }
}

test "a ride with a missing tap has every zone, and the time of its one tap" {
  expect rides([each(tap_in("08:00", "Harbor"), tap_out("08:00", "Harbor"))])
      .map(ride => ride.travel)
    == [Travel { start: monday("08:00"), zones: Zones { low: 1, high: 3 }, is_peak: true }]
}

test "an exit belongs to the entry just before it" {
  expect routes([
    tap_in("08:00", "Central"),
    tap_in("08:30", "Harbor"),
    tap_out("08:50", "Airport"),
    tap_out("09:10", "Museum"),
  ]) == "Central>? Harbor>Airport ?>Museum"
}

test "an exit after the longest ride belongs to another ride" {
  expect routes([tap_in("08:00", "Central"), tap_out("10:30", "Harbor")]) == "Central>Harbor"
  expect routes([tap_in("08:00", "Central"), tap_out("10:30:01", "Harbor")]) == "Central>? ?>Harbor"
}

test "tapping again at the same gate counts once" {
  ride: List<Tap> = [tap_in("08:00", "Central"), tap_out("08:20", "Harbor")]
  expect rides(ride + [tap_in("08:01", "Central"), tap_out("08:20:05", "Harbor")]) == rides(ride)
  expect routes(ride + [tap_in("08:01:01", "Central")]) == "Central>? Central>Harbor"
  expect routes(ride + [tap_in("08:00:30", "Museum")]) == "Central>? Museum>Harbor"
}

test "an exit and an entry at the same instant are a change of trains" {
  expect routes([
    tap_in("08:00", "Central"),
    tap_in("08:20", "Harbor"),
    tap_out("08:20", "Harbor"),
    tap_out("08:50", "Airport"),
  ]) == "Central>Harbor Harbor>Airport"
}

test "an exit and an entry at the same instant are one ride if neither has another partner" {
  both: List<Tap> = [tap_in("08:20", "Harbor"), tap_out("08:20", "Harbor")]
  expect routes(both) == "Harbor>Harbor"
  expect routes(both + [tap_in("08:00", "Central")]) == "Central>Harbor Harbor>?"
  expect routes(both + [tap_out("08:50", "Airport")]) == "?>Harbor Harbor>Airport"
}

fn tie(clock: Str, stop: Str) -> List<Tap> { [tap_in(clock, stop), tap_out(clock, stop)] }

test "a run of ties is a ride each if neither of its ends has another partner" {
  run = tie("08:20", "Harbor") + tie("08:30", "Museum")
  expect routes(run) == "Harbor>Harbor Museum>Museum"
  expect routes(run + [tap_in("08:00", "Central")]) == "Central>Harbor Harbor>Museum Museum>?"
  expect routes(run + [tap_out("08:50", "Airport")]) == "?>Harbor Harbor>Museum Museum>Airport"
}

test "a tap isn't a repeat if the rider went in and straight out between the two" {
  arrival: List<Tap> = [tap_in("08:00", "Central"), tap_out("08:19", "Harbor")]
  departure: List<Tap> = [tap_in("08:21", "Harbor"), tap_out("08:50", "Airport")]
  both = tie("08:20", "Harbor")
  expect routes(arrival + both) == "Central>Harbor Harbor>Harbor"
  expect routes(both + departure) == "Harbor>Harbor Harbor>Airport"

  // Beside a change of trains, it is one.
  expect routes(arrival + both + departure[1..]) == "Central>Harbor Harbor>Airport"
  expect routes(arrival[..1] + both + departure) == "Central>Harbor Harbor>Airport"
  expect routes(arrival + both + departure + [tap_in("08:22", "Harbor")])
    == "Central>Harbor Harbor>Airport"
}
