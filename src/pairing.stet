// Says which rides a card's taps stand for. It treats the taps as a set, with no sorting and no
// positions, so that the claims don't share a slip with the code in taps.stet.
import ./calendar { Period, is_in_peak_hours }
import ./fare { Travel, Zones }
import ./taps { Ride, Tap, is_tapped }
import ./tariff { Tariff }

part proofs/nearby, proofs/one_ride

// Taps go in order of time. At one instant, exits come first, and then the stops' names decide.
pub spec fn precedes(a: Tap, b: Tap) -> Bool {
  if a.at != b.at { return a.at < b.at }
  if a.kind != b.kind { a.kind is :exit } else { a.stop < b.stop }
}

// Both are among the taps, and no other comes between them.
pub spec fn is_just_before(taps: [Tap], a: Tap, b: Tap) -> Bool {
  opaque

  taps.has(a)
    and taps.has(b)
    and precedes(a, b)
    and every other in taps { not (precedes(a, other) and precedes(other, b)) }
}

pub spec fn is_repeat(taps: [Tap], window: Duration, tap: Tap) -> Bool {
  opaque

  any previous in taps {
    is_just_before(taps, previous, tap)
      and previous.kind == tap.kind
      and previous.stop == tap.stop
      and tap.at - previous.at <= window
  }
}

// The taps that have to be charged for. The next four functions are given just these.
pub spec fn counted(taps: [Tap], window: Duration) -> [Tap] {
  taps.filter(tap => not is_repeat(taps, window, tap))
}

// The next tap after this entry is this exit, and it's in time.
pub spec fn ends_in(taps: [Tap], longest: Duration, entry: Tap, exit: Tap) -> Bool {
  entry.kind is :entry
    and exit.kind is :exit
    and is_just_before(taps, entry, exit)
    and exit.at - entry.at <= longest
}

pub spec fn is_taken(taps: [Tap], longest: Duration, tap: Tap) -> Bool {
  opaque

  any other in taps {
    ends_in(taps, longest, tap, other) or ends_in(taps, longest, other, tap)
  }
}

// Two taps at one instant are a ride too, if neither has another to pair with.
pub spec fn are_partners(taps: [Tap], longest: Duration, entry: Tap, exit: Tap) -> Bool {
  ends_in(taps, longest, entry, exit)
    or (entry.kind is :entry
      and exit.kind is :exit
      and entry.at == exit.at
      and is_just_before(taps, exit, entry)
      and not is_taken(taps, longest, entry)
      and not is_taken(taps, longest, exit))
}

pub spec fn is_alone(taps: [Tap], longest: Duration, tap: Tap) -> Bool {
  opaque

  taps.has(tap) and every other in taps {
    not are_partners(taps, longest, tap, other) and not are_partners(taps, longest, other, tap)
  }
}

pub spec fn is_paired_right(taps: [Tap], longest: Duration, entry: Tap?, exit: Tap?) -> Bool {
  opaque

  match (entry, exit) {
    (some(first), some(second)) => are_partners(taps, longest, first, second)
    (some(tap), none) | (none, some(tap)) => is_alone(taps, longest, tap)
    (none, none) => false
  }
}

// The rider took this ride, going by these taps.
pub spec fn is_ride(tariff: Tariff, taps: [Tap], ride: Ride) -> Bool {
  is_tapped(tariff, taps, ride)
    and is_paired_right(
      counted(taps, tariff.repeat_window),
      tariff.longest_ride,
      ride.entry,
      ride.exit,
    )
}

pub spec fn has_tap(ride: Ride, tap: Tap) -> Bool { ride.entry == tap or ride.exit == tap }

// No tap is in two of the rides.
pub spec fn share_no_tap(rides: [Ride]) -> Bool {
  every later, ride in rides {
    every earlier in 0..later {
      (ride.entry is none or ride.entry != rides[earlier].entry)
        and (ride.exit is none or ride.exit != rides[earlier].exit)
    }
  }
}

pub spec fn is_sorted_set(taps: [Tap]) -> Bool {
  every later, tap in taps {
    every earlier in 0..later { precedes(taps[earlier], tap) }
  }
}

// The two sets have the same taps from `from` to just before `until`, which are in microseconds.
pub spec fn agree(a: [Tap], b: [Tap], from: Int, until: Int) -> Bool {
  every tap: Tap {
    if from <= tap.at.micros() < until { a.has(tap) == b.has(tap) }
  }
}

// The rides that the taps stand for and that start within the period, each of them once.
pub spec fn are_rides_in(period: Period, tariff: Tariff, taps: [Tap], rides: [Ride]) -> Bool {
  share_no_tap(rides) and every ride: Ride {
    rides.has(ride)
      == (is_ride(tariff, taps, ride) and period.from <= ride.travel.start < period.until)
  }
}
