// Says which rides a card's taps stand for. It treats the taps as a set, with no sorting and no
// positions, so that the claims don't share a slip with the code in taps.stet.
import ./calendar { Period }
import ./taps { Ride, Tap, is_tapped }
import ./tariff { Tariff }

part proofs/nearby

// Taps go in order of time. At one instant, exits come first, and then the stops' names decide.
pub spec fn precedes(a: Tap, b: Tap) -> Bool {
  if a.at != b.at { return a.at < b.at }
  if a.kind != b.kind { a.kind is :exit } else { a.stop < b.stop }
}

// Both are among the taps, and no other comes between them.
pub spec fn is_just_before(taps: [Tap], a: Tap, b: Tap) -> Bool {
  opaque

  taps.has(a)
    and taps.has(b)
    and precedes(a, b)
    and every other in taps { not (precedes(a, other) and precedes(other, b)) }
}

pub spec fn is_repeat(taps: [Tap], window: Duration, tap: Tap) -> Bool {
  opaque

  any previous in taps {
    is_just_before(taps, previous, tap)
      and previous.kind == tap.kind
      and previous.stop == tap.stop
      and tap.at - previous.at <= window
  }
}

// The taps that have to be charged for. The next four functions are given just these.
pub spec fn counted(taps: [Tap], window: Duration) -> [Tap] {
  taps.filter(tap => not is_repeat(taps, window, tap))
}

// The next tap after this entry is this exit, and it's in time.
pub spec fn ends_in(taps: [Tap], longest: Duration, entry: Tap, exit: Tap) -> Bool {
  entry.kind is :entry
    and exit.kind is :exit
    and is_just_before(taps, entry, exit)
    and exit.at - entry.at <= longest
}

pub spec fn is_taken(taps: [Tap], longest: Duration, tap: Tap) -> Bool {
  opaque

  any other in taps {
    ends_in(taps, longest, tap, other) or ends_in(taps, longest, other, tap)
  }
}

// Two taps at one instant are a ride too, if neither has another to pair with.
pub spec fn are_partners(taps: [Tap], longest: Duration, entry: Tap, exit: Tap) -> Bool {
  ends_in(taps, longest, entry, exit)
    or (entry.kind is :entry
      and exit.kind is :exit
      and entry.at == exit.at
      and is_just_before(taps, exit, entry)
      and not is_taken(taps, longest, entry)
      and not is_taken(taps, longest, exit))
}

pub spec fn is_alone(taps: [Tap], longest: Duration, tap: Tap) -> Bool {
  opaque

  taps.has(tap) and every other in taps {
    not are_partners(taps, longest, tap, other) and not are_partners(taps, longest, other, tap)
  }
}

pub spec fn is_paired_right(taps: [Tap], longest: Duration, entry: Tap?, exit: Tap?) -> Bool {
  opaque

  match (entry, exit) {
    (some(first), some(second)) => are_partners(taps, longest, first, second)
    (some(tap), none) | (none, some(tap)) => is_alone(taps, longest, tap)
    (none, none) => false
  }
}

// The rider took this ride, going by these taps.
pub spec fn is_ride(tariff: Tariff, taps: [Tap], ride: Ride) -> Bool {
  is_tapped(tariff, taps, ride)
    and is_paired_right(
      counted(taps, tariff.repeat_window),
      tariff.longest_ride,
      ride.entry,
      ride.exit,
    )
}

pub spec fn has_tap(ride: Ride, tap: Tap) -> Bool { ride.entry == tap or ride.exit == tap }

// No tap is in two of the rides.
pub spec fn share_no_tap(rides: [Ride]) -> Bool {
  every later, ride in rides {
    every earlier in 0..later {
      (ride.entry is none or ride.entry != rides[earlier].entry)
        and (ride.exit is none or ride.exit != rides[earlier].exit)
    }
  }
}

pub spec fn is_sorted_set(taps: [Tap]) -> Bool {
  every later, tap in taps {
    every earlier in 0..later { precedes(taps[earlier], tap) }
  }
}

// The two sets have the same taps from `from` to just before `until`, which are in microseconds.
pub spec fn agree(a: [Tap], b: [Tap], from: Int, until: Int) -> Bool {
  every tap: Tap {
    if from <= tap.at.micros() < until { a.has(tap) == b.has(tap) }
  }
}

proof fn one_partner(taps: [Tap], longest: Duration, entry: Tap, exit: Tap, other: Tap) {
  require are_partners(taps, longest, entry, exit)
  claim if are_partners(taps, longest, entry, other) { other == exit }
  claim if are_partners(taps, longest, other, exit) { other == entry }
}

// Whatever the taps, the rules never put one of them in two rides.
pub proof fn one_ride_for_a_tap(tariff: Tariff, taps: [Tap], tap: Tap, a: Ride, b: Ride) {
  require is_ride(tariff, taps, a), is_ride(tariff, taps, b), has_tap(a, tap), has_tap(b, tap)
  claim a == b

  spec kept = counted(taps, tariff.repeat_window)
  if a.entry is some(entry) and a.exit is some(exit) {
    if b.entry is some(other) { one_partner(kept, tariff.longest_ride, entry, exit, other) }
    if b.exit is some(other) { one_partner(kept, tariff.longest_ride, entry, exit, other) }
  }

  prove a.entry == b.entry and a.exit == b.exit
}

// The rides that the taps stand for and that start within the period, each of them once.
pub spec fn are_rides_in(period: Period, tariff: Tariff, taps: [Tap], rides: [Ride]) -> Bool {
  share_no_tap(rides) and every ride: Ride {
    rides.has(ride)
      == (is_ride(tariff, taps, ride) and period.from <= ride.travel.start < period.until)
  }
}

// A list of rides that has every counted tap has every ride.
pub proof fn no_ride_is_missing(tariff: Tariff, taps: [Tap], rides: [Ride]) {
  require every ride in rides { is_ride(tariff, taps, ride) }
  require every tap in counted(taps, tariff.repeat_window) {
    any ride in rides { has_tap(ride, tap) }
  }

  claim every ride: Ride {
    if is_ride(tariff, taps, ride) { rides.has(ride) }
  } by {
    if (ride.entry else ride.exit) is some(tap) {
      prove counted(taps, tariff.repeat_window).has(tap)
      if rides.first_where(each => has_tap(each, tap)) is some(found) {
        one_ride_for_a_tap(tariff, taps, tap, ride, found)
      }
    }
  }
}
