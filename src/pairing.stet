// Says which rides a card's taps stand for. It treats the taps as a set, with no sorting and no
// positions, so that the claims don't share a slip with the code in taps.stet.
import ./calendar { Period, is_in_peak_hours }
import ./fare { Travel, Zones }
import ./taps { Ride, Tap, fee_to_enter, is_tapped }
import ./tariff { Tariff }

part proofs/nearby, proofs/one_ride, proofs/overnight, proofs/repeats, proofs/ties

// Taps go in order of time. At one instant, exits come first, and then the stops' names decide.
pub spec fn precedes(a: Tap, b: Tap) -> Bool {
  if a.at != b.at { return a.at < b.at }
  if a.kind != b.kind { a.kind is :exit } else { a.stop < b.stop }
}

// Both are among the taps, and no other comes between them.
pub spec fn is_just_before(taps: [Tap], a: Tap, b: Tap) -> Bool {
  opaque

  taps.has(a)
    and taps.has(b)
    and precedes(a, b)
    and every other in taps { not (precedes(a, other) and precedes(other, b)) }
}

pub spec fn is_repeat(taps: [Tap], window: Duration, tap: Tap) -> Bool {
  opaque

  any previous in taps {
    is_just_before(taps, previous, tap)
      and previous.kind == tap.kind
      and previous.stop == tap.stop
      and tap.at - previous.at <= window
  }
}

// The next tap after this entry is this exit, and it's in time.
pub spec fn ends_in(taps: [Tap], longest: Duration, entry: Tap, exit: Tap) -> Bool {
  entry.kind is :entry
    and exit.kind is :exit
    and is_just_before(taps, entry, exit)
    and exit.at - entry.at <= longest
}

pub spec fn is_taken(taps: [Tap], longest: Duration, tap: Tap) -> Bool {
  opaque

  any other in taps {
    ends_in(taps, longest, tap, other) or ends_in(taps, longest, other, tap)
  }
}

// The taps are at one instant. They're a change of trains, or else an instant ride, which is one
// that ended within a tick of the readers' clock.
pub spec fn are_tied(taps: [Tap], entry: Tap, exit: Tap) -> Bool {
  entry.kind is :entry
    and exit.kind is :exit
    and entry.at == exit.at
    and is_just_before(taps, exit, entry)
}

pub spec fn is_tied(taps: [Tap], tap: Tap) -> Bool {
  opaque

  any other in taps { are_tied(taps, tap, other) or are_tied(taps, other, tap) }
}

spec fn is_run_of_ties(taps: [Tap], first: Tap, last: Tap) -> Bool {
  not precedes(last, first) and every tap in taps {
    precedes(tap, first) or precedes(last, tap) or is_tied(taps, tap)
  }
}

// If the day's ties up to this tap were changes of trains, the first would lack an entry.
pub spec fn has_loose_start(taps: [Tap], longest: Duration, day: Period, tap: Tap) -> Bool {
  opaque

  any first in taps {
    first.kind is :exit
      and day.from <= first.at
      and not is_taken(taps, longest, first)
      and is_run_of_ties(taps, first, tap)
  }
}

// If the day's ties from this tap on were changes of trains, the last would lack an exit.
pub spec fn has_loose_end(taps: [Tap], longest: Duration, day: Period, tap: Tap) -> Bool {
  opaque

  any last in taps {
    last.kind is :entry
      and last.at < day.until
      and not is_taken(taps, longest, last)
      and is_run_of_ties(taps, tap, last)
  }
}

// The tap belongs to an instant ride. Its run of ties has to lie within the service day, since no
// other day's bill could see all of it.
pub spec fn is_instant(taps: [Tap], longest: Duration, day: Period, tap: Tap) -> Bool {
  taps.has(tap)
    and has_loose_start(taps, longest, day, tap)
    and has_loose_end(taps, longest, day, tap)
}

// The tap comes just after an instant ride, and starts a ride that ends on the same day.
pub spec fn follows_instant(taps: [Tap], longest: Duration, day: Period, tap: Tap) -> Bool {
  opaque

  any previous in taps {
    is_just_before(taps, previous, tap) and is_instant(taps, longest, day, previous)
  } and any exit in taps { ends_in(taps, longest, tap, exit) and exit.at < day.until }
}

// The taps to pair up, which are all but the repeated entries. An instant ride's taps are in the
// wrong order, so its exit or the next entry can look like a repeat, and those have to stay.
pub spec fn is_counted(tariff: Tariff, day: Period, taps: [Tap], tap: Tap) -> Bool {
  tap.kind is :exit
    or not is_repeat(taps, tariff.repeat_window, tap)
    or follows_instant(taps, tariff.longest_ride, day, tap)
}

// The next three functions are given just these.
pub spec fn counted(tariff: Tariff, day: Period, taps: [Tap]) -> [Tap] {
  taps.filter(tap => is_counted(tariff, day, taps, tap))
}

pub spec fn are_partners(
  taps: [Tap],
  longest: Duration,
  day: Period,
  entry: Tap,
  exit: Tap,
) -> Bool {
  if is_instant(taps, longest, day, entry) {
    are_tied(taps, entry, exit)
  } else {
    ends_in(taps, longest, entry, exit)
  }
}

pub spec fn is_alone(taps: [Tap], longest: Duration, day: Period, tap: Tap) -> Bool {
  opaque

  taps.has(tap) and every other in taps {
    not are_partners(taps, longest, day, tap, other)
      and not are_partners(taps, longest, day, other, tap)
  }
}

pub spec fn is_paired_right(
  taps: [Tap],
  longest: Duration,
  day: Period,
  entry: Tap?,
  exit: Tap?,
) -> Bool {
  opaque

  match (entry, exit) {
    (some(first), some(second)) => are_partners(taps, longest, day, first, second)
    (some(tap), none) | (none, some(tap)) => is_alone(taps, longest, day, tap)
    (none, none) => false
  }
}

// The rider took this ride, going by these taps as that service day reads them. A repeated exit is
// never a ride by itself.
pub spec fn is_ride(tariff: Tariff, day: Period, taps: [Tap], ride: Ride) -> Bool {
  is_tapped(tariff, taps, ride)
    and not (ride.entry is none
      and ride.exit is some(exit)
      and is_repeat(taps, tariff.repeat_window, exit))
    and is_paired_right(counted(tariff, day, taps), tariff.longest_ride, day, ride.entry, ride.exit)
}

pub spec fn has_tap(ride: Ride, tap: Tap) -> Bool { ride.entry == tap or ride.exit == tap }

// No tap is in two of the rides.
pub spec fn share_no_tap(rides: [Ride]) -> Bool {
  every later, ride in rides {
    every earlier in 0..later {
      (ride.entry is none or ride.entry != rides[earlier].entry)
        and (ride.exit is none or ride.exit != rides[earlier].exit)
    }
  }
}

pub spec fn is_sorted_set(taps: [Tap]) -> Bool {
  every later, tap in taps {
    every earlier in 0..later { precedes(taps[earlier], tap) }
  }
}

// The two sets have the same taps from `from` to just before `until`, which are in microseconds.
pub spec fn agree(a: [Tap], b: [Tap], from: Int, until: Int) -> Bool {
  every tap: Tap {
    if from <= tap.at.micros() < until { a.has(tap) == b.has(tap) }
  }
}

// The rides that the taps stand for and that start within the day, each of them once.
pub spec fn are_rides_in(day: Period, tariff: Tariff, taps: [Tap], rides: [Ride]) -> Bool {
  share_no_tap(rides) and every ride: Ride {
    rides.has(ride)
      == (is_ride(tariff, day, taps, ride) and day.from <= ride.travel.start < day.until)
  }
}
