// Turns a card's taps into rides.
import ./calendar { is_in_peak_hours }
import ./fare { Travel, Zones }
import ./pairing {
  counted, has_tap, is_just_before, is_paired_right, is_repeat, is_ride, is_sorted_set, is_taken,
  precedes, share_no_tap,
}
import ./tariff { Tariff }

part proofs/paired

pub type TapKind = entry | exit
pub data Tap { at: Moment, kind: TapKind, stop: Text }

// A ride has at least one of its two taps.
pub data Ride { entry: Tap?, exit: Tap?, travel: Travel }

// At the same instant an exit comes before an entry, as it does when a rider changes trains.
fn Tap.is_before(self, other: Tap) -> Bool {
  (@at, @kind is :entry, @stop[..]) < (other.at, other.kind is :entry, other.stop[..])
}

pub spec fn is_in_time_order(taps: [Tap]) -> Bool {
  every later, tap in taps {
    every earlier in 0..later { taps[earlier].at <= tap.at }
  }
}

pub spec fn start_in_order(rides: [Ride]) -> Bool {
  every later, ride in rides {
    every earlier in 0..later { rides[earlier].travel.start <= ride.travel.start }
  }
}

// The taps in order of time, with each one once.
pub fn in_order(taps: [Tap]) -> List<Tap> {
  claim result.strictly_sorted((a, b) => a.is_before(b)), is_in_time_order(result)
  claim is_sorted_set(result)
  claim every tap in taps { result.has(tap) }
  claim every tap in result { taps.has(tap) }

  var ordered = copy taps
  ordered.sort_with((a, b) => a.is_before(b))
  ordered.dedup()
  ordered
}

pub proof fn only_one_order(a: [Tap], b: [Tap]) {
  require every tap in a { b.has(tap) }, every tap in b { a.has(tap) }
  claim in_order(a) == in_order(b)

  same_members_sorted(in_order(a), in_order(b), (x, y) => x.is_before(y))
}

// The ride is made of some of these taps. It starts at its first one, and is at peak if that is. It
// has the zones between its stops, or all zones if a tap is missing.
pub spec fn is_tapped(tariff: Tariff, taps: [Tap], ride: Ride) -> Bool {
  first = (ride.entry else ride.exit) else return false
  if ride.entry is some(tap) and not (tap.kind is :entry and taps.has(tap)) { return false }
  if ride.exit is some(tap) and not (tap.kind is :exit and taps.has(tap)) { return false }
  if ride.travel.start != first.at { return false }
  if ride.travel.is_peak != is_in_peak_hours(tariff.calendar, first.at) { return false }

  zones = ride.travel.zones
  (some(entry), some(exit)) = (ride.entry, ride.exit) else return zones == tariff.all_zones
  from = tariff.stops.get(entry.stop) else return false
  to = tariff.stops.get(exit.stop) else return false
  (zones.low == from and zones.high == to) or (zones.low == to and zones.high == from)
}

pub fn rides_of(tariff: Tariff, ordered: [Tap]) -> List<Ride> {
  proved require every tap in ordered { tariff.stops.has(tap.stop) }
  proved require is_in_time_order(ordered), is_sorted_set(ordered)
  claim every ride in result { is_ride(tariff, ordered, ride) }
  claim every tap in counted(ordered, tariff.repeat_window) {
    any ride in result { has_tap(ride, tap) }
  }

  claim share_no_tap(result)
  claim start_in_order(result)

  taps = without_repeats(ordered, tariff.repeat_window)
  var rides = List<Ride>(), at: Size = 0
  while at < taps.size {
    invariant every ride in rides { is_tapped(tariff, ordered, ride) }
    invariant if at < taps.size {
      every ride in rides { ride.travel.start <= taps[at].at }
    }

    invariant at <= taps.size and is_boundary(taps, tariff.longest_ride, at)
    invariant every ride in rides {
      is_paired_right(taps, tariff.longest_ride, ride.entry, ride.exit)
    }

    invariant every done in 0..at {
      any ride in rides { has_tap(ride, taps[done]) }
    }

    invariant every ride in rides {
      every later in at..taps.size { not has_tap(ride, taps[later]) }
    }

    invariant share_no_tap(rides)

    proof ride_at(taps, tariff.longest_ride, at)
    if is_pair(taps, at, tariff.longest_ride) {
      rides.push(whole_ride(tariff, taps[at], taps[at + 1]))
      at += 2
    } else if is_instant_pair(taps, at) and not is_pair(taps, at + 1, tariff.longest_ride) {
      rides.push(whole_ride(tariff, taps[at + 1], taps[at]))
      at += 2
    } else {
      rides.push(partial_ride(tariff, taps[at]))
      at += 1
    }
  }

  rides
}

// A rider who taps twice at one gate would otherwise pay for a second ride, with a missing tap.
fn without_repeats(ordered: [Tap], window: Duration) -> List<Tap> {
  proved require is_in_time_order(ordered), is_sorted_set(ordered)
  claim is_in_time_order(result), is_sorted_set(result)
  claim result == counted(ordered, window)
  claim every tap in result { ordered.has(tap) }

  var kept = List<Tap>()
  for at, tap in ordered {
    invariant kept == ordered[..at].filter(each => not is_repeat(ordered, window, each))

    proof repeat_at(ordered, window, at)
    if at == 0 or not tap.repeats(ordered[at - 1], window) { kept.push(tap) }
  }

  kept
}

fn Tap.repeats(self, previous: Tap, window: Duration) -> Bool {
  @kind == previous.kind and @stop == previous.stop and @at - previous.at <= window
}

// Whether the tap at `at` is an entry, and the next is its exit.
fn is_pair(taps: [Tap], at: Size, longest_ride: Duration) -> Bool {
  require at <= taps.size

  taps[at..] is [first, second, ..]
    and first.kind is :entry
    and second.kind is :exit
    and second.at - first.at <= longest_ride
}

// A ride that ends within one tick of the readers' clock has its exit sorted before its entry.
fn is_instant_pair(taps: [Tap], at: Size) -> Bool {
  require at <= taps.size

  taps[at..] is [first, second, ..]
    and first.kind is :exit
    and second.kind is :entry
    and second.at == first.at
}

fn whole_ride(tariff: Tariff, entry: Tap, exit: Tap) -> Ride {
  proved require tariff.stops.has(entry.stop), tariff.stops.has(exit.stop)

  from = zone_of(tariff, entry)
  to = zone_of(tariff, exit)
  zones = Zones { low: min(from, to), high: max(from, to) }
  Ride { entry, exit, travel: travel_at(tariff, entry.at, zones) }
}

// The other end of the ride could be anywhere, so its fare has to be valid everywhere.
fn partial_ride(tariff: Tariff, tap: Tap) -> Ride {
  travel = travel_at(tariff, tap.at, tariff.all_zones)
  match tap.kind {
    :entry => Ride { entry: tap, exit: none, travel }
    :exit => Ride { entry: none, exit: tap, travel }
  }
}

fn travel_at(tariff: Tariff, start: Moment, zones: Zones) -> Travel {
  Travel { start, zones, is_peak: tariff.calendar.is_peak(start) }
}

fn zone_of(tariff: Tariff, tap: Tap) -> Int {
  proved require tariff.stops.has(tap.stop)

  tariff.stops.get(tap.stop) else panic("a tap at an unknown stop is refused before this")
}
