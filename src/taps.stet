// Turns a card's taps into rides.
import ./calendar { Period, is_in_peak_hours }
import ./fare { Price, Travel, Zones }
import ./pairing {
  across_pair, is_accounted_for, same_repeated_exit, across_tie, run_ends_at, counted,
  follows_instant, has_loose_end, has_loose_start, is_counted, is_instant, is_tied, has_tap,
  is_just_before, is_paired_right, is_repeat, is_ride, is_sorted_set, is_taken, share_no_tap,
}
import ./tariff { Tariff }

part proofs/paired

pub type TapKind = entry | exit
pub data Tap { at: Moment, kind: TapKind, stop: Text }

// A ride has at least one of its two taps.
pub data Ride { entry: Tap?, exit: Tap?, travel: Travel }

// At the same instant an exit comes before an entry, as it does when a rider changes trains.
fn Tap.is_before(self, other: Tap) -> Bool {
  (@at, @kind is :entry, @stop[..]) < (other.at, other.kind is :entry, other.stop[..])
}

pub spec fn is_in_time_order(taps: [Tap]) -> Bool {
  every later, tap in taps {
    every earlier in 0..later { taps[earlier].at <= tap.at }
  }
}

pub spec fn start_in_order(rides: [Ride]) -> Bool {
  every later, ride in rides {
    every earlier in 0..later { rides[earlier].travel.start <= ride.travel.start }
  }
}

// The taps in order of time, with each one once.
pub fn in_order(taps: [Tap]) -> List<Tap> {
  claim result.strictly_sorted((a, b) => a.is_before(b)), is_in_time_order(result)
  claim is_sorted_set(result)
  claim every tap in taps { result.has(tap) }
  claim every tap in result { taps.has(tap) }

  var ordered = copy taps
  ordered.sort_with((a, b) => a.is_before(b))
  ordered.dedup()
  ordered
}

pub proof fn only_one_order(a: [Tap], b: [Tap]) {
  require every tap in a { b.has(tap) }, every tap in b { a.has(tap) }
  claim in_order(a) == in_order(b)

  same_members_sorted(in_order(a), in_order(b), (x, y) => x.is_before(y))
}

// The ride is made of some of these taps. It starts at its first one, and is at peak if that is. It
// has the zones between its stops, or all zones if a tap is missing or a stop is unknown. Its entry
// fee is that of the stop where it tapped in.
pub spec fn is_tapped(tariff: Tariff, taps: [Tap], ride: Ride) -> Bool {
  first = (ride.entry else ride.exit) else return false
  if ride.entry is some(tap) and not (tap.kind is :entry and taps.has(tap)) { return false }
  if ride.exit is some(tap) and not (tap.kind is :exit and taps.has(tap)) { return false }
  if ride.travel.start != first.at { return false }
  if ride.travel.is_peak != is_in_peak_hours(tariff.calendar, first.at) { return false }
  if ride.travel.entry_fee != fee_to_enter(tariff, ride.entry) { return false }

  zones = ride.travel.zones
  (some(entry), some(exit)) = (ride.entry, ride.exit) else return zones == tariff.all_zones
  from = tariff.stops.get(entry.stop) else return zones == tariff.all_zones
  to = tariff.stops.get(exit.stop) else return zones == tariff.all_zones
  (zones.low == from and zones.high == to) or (zones.low == to and zones.high == from)
}

pub spec fn fee_to_enter(tariff: Tariff, entry: Tap?) -> Price {
  if entry is some(tap) and tariff.entry_fees.get(tap.stop) is some(fee) { fee.units } else { 0 }
}

pub spec fn has_known_stops(tariff: Tariff, ride: Ride) -> Bool {
  (if ride.entry is some(tap) { tariff.stops.has(tap.stop) })
    and (if ride.exit is some(tap) { tariff.stops.has(tap.stop) })
}

// Only the rides that start within `day` can be relied on.
pub fn rides_of(tariff: Tariff, day: Period, ordered: [Tap]) -> List<Ride> {
  proved require is_in_time_order(ordered), is_sorted_set(ordered)
  claim every ride in result { is_ride(tariff, day, ordered, ride) }
  claim every tap in counted(tariff, day, ordered) {
    is_accounted_for(tariff, ordered, result, tap)
  }

  claim share_no_tap(result)
  claim start_in_order(result)

  taps = without_repeated_entries(tariff, day, ordered)
  var rides = List<Ride>(), at: Size = 0
  while at < taps.size {
    invariant every ride in rides { is_tapped(tariff, ordered, ride) }
    invariant if at < taps.size {
      every ride in rides { ride.travel.start <= taps[at].at }
    }

    invariant at <= taps.size and is_boundary(taps, tariff.longest_ride, day, at)
    invariant every ride in rides {
      is_paired_right(taps, tariff.longest_ride, day, ride.entry, ride.exit)
    }

    invariant every done in 0..at { is_accounted_for(tariff, ordered, rides, taps[done]) }
    invariant every ride in rides {
      every later in at..taps.size { not has_tap(ride, taps[later]) }
    }

    invariant share_no_tap(rides)

    proof ride_at(taps, tariff.longest_ride, day, at)
    if is_pair(taps, at, tariff.longest_ride) {
      rides.push(whole_ride(tariff, taps[at], taps[at + 1]))
      at += 2
    } else if is_instant_ride(taps, at, tariff.longest_ride, day) {
      rides.push(whole_ride(tariff, taps[at + 1], taps[at]))
      at += 2
    } else {
      proof same_repeated_exit(tariff, day, ordered, taps[at])
      is_repeated_exit = taps[at].kind is :exit and looks_repeated(taps, at, tariff.repeat_window)
      if not is_repeated_exit { rides.push(partial_ride(tariff, taps[at])) }
      at += 1
    }
  }

  rides
}

// A rider who taps in twice at one gate would otherwise pay for a second ride, with a missing tap.
fn without_repeated_entries(tariff: Tariff, day: Period, ordered: [Tap]) -> List<Tap> {
  proved require is_in_time_order(ordered), is_sorted_set(ordered)
  claim is_in_time_order(result), is_sorted_set(result)
  claim result == counted(tariff, day, ordered)
  claim every tap in result { ordered.has(tap) }

  var kept = List<Tap>()
  for at, tap in ordered {
    invariant kept == ordered[..at].filter(each => is_counted(tariff, day, ordered, each))

    proof neighbors(ordered, at)
    if tap.kind is :exit
        or not looks_repeated(ordered, at, tariff.repeat_window)
        or follows_instant_ride(ordered, at, tariff.longest_ride, day) {
      kept.push(tap)
    }
  }

  kept
}

fn looks_repeated(taps: [Tap], at: Size, window: Duration) -> Bool {
  proved require is_sorted_set(taps), at < taps.size
  claim result == is_repeat(taps, window, taps[at])

  proof neighbors(taps, at)
  at > 0 and taps[at].repeats(taps[at - 1], window)
}

fn Tap.repeats(self, previous: Tap, window: Duration) -> Bool {
  @kind == previous.kind and @stop == previous.stop and @at - previous.at <= window
}

// Whether the tap at `at` is an entry, and the next is its exit.
fn is_pair(taps: [Tap], at: Size, longest_ride: Duration) -> Bool {
  require at <= taps.size

  taps[at..] is [first, second, ..]
    and first.kind is :entry
    and second.kind is :exit
    and second.at - first.at <= longest_ride
}

// Whether the tap at `at` is an exit, and the next is an entry at the same instant.
fn is_tie(taps: [Tap], at: Size) -> Bool {
  require at <= taps.size

  taps[at..] is [first, second, ..]
    and first.kind is :exit
    and second.kind is :entry
    and second.at == first.at
}

// A ride that ends within one tick of the readers' clock has its exit sorted before its entry. It's
// told from a change of trains by the ends of its run of ties, which have no taps to pair with.
fn is_instant_ride(taps: [Tap], at: Size, longest_ride: Duration, day: Period) -> Bool {
  proved require is_sorted_set(taps), at < taps.size
  claim result == starts_instant_ride(taps, longest_ride, day, at)

  if not is_tie(taps, at) { return false }

  var first = at, last = at
  while first > 0 and is_pair(taps, first - 1, longest_ride) {
    invariant starts_tie(taps, first) and first <= at
    invariant has_loose_start(taps, longest_ride, day, taps[first])
      == has_loose_start(taps, longest_ride, day, taps[at])

    proof step_back(taps, longest_ride, day, first)
    if first == 1 or not is_tie(taps, first - 2) { return false }
    first -= 2
  }

  while is_pair(taps, last + 1, longest_ride) {
    invariant starts_tie(taps, last) and at <= last
    invariant has_loose_end(taps, longest_ride, day, taps[last])
      == has_loose_end(taps, longest_ride, day, taps[at])
    decreases taps.size - last

    proof step_forward(taps, longest_ride, day, last)
    if not is_tie(taps, last + 2) { return false }
    last += 2
  }

  proof step_back(taps, longest_ride, day, first)
  proof step_forward(taps, longest_ride, day, last)
  day.has(taps[first].at) and day.has(taps[last].at)
}

// Whether the tap at `at` comes just after an instant ride, and starts a whole ride. That has to
// end on the same day, since the next day's bill may not see that the ride before was an instant
// one.
fn follows_instant_ride(taps: [Tap], at: Size, longest_ride: Duration, day: Period) -> Bool {
  proved require is_sorted_set(taps), at < taps.size
  claim if at > 0 and taps[at - 1].kind is :entry {
    result == follows_instant(taps, longest_ride, day, taps[at])
  }

  proof neighbors(taps, at)
  proof instant_at(taps, longest_ride, day, at - 1)
  at >= 2
    and is_instant_ride(taps, at - 2, longest_ride, day)
    and is_pair(taps, at, longest_ride)
    and taps[at + 1].at < day.until
}

// A stop that the tariff lacks could be in any zone. No such ride is billed, since its day is
// refused.
fn whole_ride(tariff: Tariff, entry: Tap, exit: Tap) -> Ride {
  zones = zones_between(tariff, entry, exit) else tariff.all_zones
  Ride { entry, exit, travel: travel_from(tariff, entry, zones) }
}

// The other end of the ride could be anywhere, so its fare has to be valid everywhere.
fn partial_ride(tariff: Tariff, tap: Tap) -> Ride {
  travel = travel_from(tariff, tap, tariff.all_zones)
  match tap.kind {
    :entry => Ride { entry: tap, exit: none, travel }
    :exit => Ride { entry: none, exit: tap, travel }
  }
}

fn travel_from(tariff: Tariff, first: Tap, zones: Zones) -> Travel {
  entry_fee = match first.kind {
    :entry => tariff.entry_fees.get(first.stop)?.units else 0
    :exit => 0
  }

  Travel { start: first.at, zones, is_peak: tariff.calendar.is_peak(first.at), entry_fee }
}

fn zones_between(tariff: Tariff, entry: Tap, exit: Tap) -> Zones? {
  from = try tariff.stops.get(entry.stop)
  to = try tariff.stops.get(exit.stop)
  Zones { low: min(from, to), high: max(from, to) }
}
