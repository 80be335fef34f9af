// Why a ride depends only on the taps near its day. Each lemma takes two sets of taps that agree
// over some time, and shows that one of pairing.stet's rules does too, over a little less.
part of pairing

proof fn same_neighbors(a: [Tap], b: [Tap], from: Int, until: Int, first: Tap, second: Tap) {
  require agree(a, b, from, until)
  claim if from <= first.at.micros() and second.at.micros() < until {
    is_just_before(a, first, second) == is_just_before(b, first, second)
  }
}

proof fn same_repeat(a: [Tap], b: [Tap], from: Int, until: Int, window: Duration, tap: Tap) {
  require agree(a, b, from, until), from + window.micros() <= tap.at.micros() < until
  claim is_repeat(a, window, tap) == is_repeat(b, window, tap)

  prove every previous: Tap {
    if tap.at - previous.at <= window {
      is_just_before(a, previous, tap) == is_just_before(b, previous, tap)
    }
  } by {
    same_neighbors(a, b, from, until, previous, tap)
  }
}

// The two sets have the same taps within the longest ride of this one.
spec fn agree_around(a: [Tap], b: [Tap], longest: Duration, tap: Tap) -> Bool {
  longest >= 0s
    and agree(a, b, tap.at.micros() - longest.micros(), tap.at.micros() + longest.micros() + 1)
}

proof fn same_ends(a: [Tap], b: [Tap], longest: Duration, tap: Tap) {
  require agree_around(a, b, longest, tap)
  claim every other: Tap {
    ends_in(a, longest, tap, other) == ends_in(b, longest, tap, other)
      and ends_in(a, longest, other, tap) == ends_in(b, longest, other, tap)
  } by {
    spec from = tap.at.micros() - longest.micros()
    spec until = tap.at.micros() + longest.micros() + 1
    same_neighbors(a, b, from, until, tap, other)
    same_neighbors(a, b, from, until, other, tap)
  }
}

proof fn same_taken(a: [Tap], b: [Tap], longest: Duration, tap: Tap) {
  require agree_around(a, b, longest, tap)
  claim is_taken(a, longest, tap) == is_taken(b, longest, tap)

  same_ends(a, b, longest, tap)
}

proof fn same_ties(a: [Tap], b: [Tap], longest: Duration, tap: Tap) {
  require agree_around(a, b, longest, tap)
  claim every other: Tap {
    are_tied(a, tap, other) == are_tied(b, tap, other)
      and are_tied(a, other, tap) == are_tied(b, other, tap)
  } by {
    same_neighbors(a, b, tap.at.micros(), tap.at.micros() + 1, tap, other)
    same_neighbors(a, b, tap.at.micros(), tap.at.micros() + 1, other, tap)
  }
}

proof fn same_tied(a: [Tap], b: [Tap], longest: Duration, tap: Tap) {
  require agree_around(a, b, longest, tap)
  claim is_tied(a, tap) == is_tied(b, tap)

  same_ties(a, b, longest, tap)
}

// The two sets have the same taps within the longest ride of this day.
spec fn agree_near(a: [Tap], b: [Tap], longest: Duration, day: Period) -> Bool {
  longest >= 0s
    and agree(a, b, day.from.micros() - longest.micros(), day.until.micros() + longest.micros())
}

proof fn stays_instant(a: [Tap], b: [Tap], longest: Duration, day: Period, tap: Tap) {
  require agree_near(a, b, longest, day)
  claim if is_instant(a, longest, day, tap) { is_instant(b, longest, day, tap) }

  instant_is_in_day(a, longest, day, tap)
  prove every other: Tap {
    if day.has(other.at) {
      a.has(other) == b.has(other)
        and is_tied(a, other) == is_tied(b, other)
        and is_taken(a, longest, other) == is_taken(b, longest, other)
    }
  } by {
    same_tied(a, b, longest, other)
    same_taken(a, b, longest, other)
  }
}

proof fn still_follows(a: [Tap], b: [Tap], longest: Duration, day: Period, tap: Tap) {
  require agree_near(a, b, longest, day)
  claim if follows_instant(a, longest, day, tap) { follows_instant(b, longest, day, tap) }

  if a.first_where(other => is_just_before(a, other, tap) and is_instant(a, longest, day, other))
        is some(previous)
      and a.first_where(other => ends_in(a, longest, tap, other) and other.at < day.until)
        is some(exit) {
    instant_is_in_day(a, longest, day, previous)
    stays_instant(a, b, longest, day, previous)
    same_neighbors(a, b, day.from.micros(), day.until.micros(), previous, tap)
    same_neighbors(a, b, day.from.micros(), day.until.micros(), tap, exit)
  }
}

// The two sets have the same taps in this day's tap window.
pub spec fn agree_in_window(tariff: Tariff, day: Period, a: [Tap], b: [Tap]) -> Bool {
  agree(
    a,
    b,
    day.from.micros() - tariff.longest_ride.micros() - tariff.repeat_window.micros(),
    day.until.micros() + tariff.longest_ride.micros(),
  )
}

proof fn same_counted(tariff: Tariff, day: Period, a: [Tap], b: [Tap]) {
  require agree_in_window(tariff, day, a, b)
  claim agree_near(counted(tariff, day, a), counted(tariff, day, b), tariff.longest_ride, day)

  spec window = tariff.repeat_window
  spec longest = tariff.longest_ride
  spec from = day.from.micros() - longest.micros()
  spec until = day.until.micros() + longest.micros()
  prove every tap: Tap {
    if from <= tap.at.micros() < until {
      is_counted(tariff, day, a, tap) == is_counted(tariff, day, b, tap)
    }
  } by {
    same_repeat(a, b, from - window.micros(), until, window, tap)
    stays_instant(a, b, longest, day, tap)
    stays_instant(b, a, longest, day, tap)
    still_follows(a, b, longest, day, tap)
    still_follows(b, a, longest, day, tap)
  }
}

proof fn same_partners(a: [Tap], b: [Tap], longest: Duration, day: Period, tap: Tap) {
  require agree_near(a, b, longest, day), day.has(tap.at)
  claim every other: Tap {
    are_partners(a, longest, day, tap, other) == are_partners(b, longest, day, tap, other)
      and are_partners(a, longest, day, other, tap) == are_partners(b, longest, day, other, tap)
  } by {
    same_ends(a, b, longest, tap)
    same_ties(a, b, longest, tap)
    stays_instant(a, b, longest, day, tap)
    stays_instant(b, a, longest, day, tap)
    stays_instant(a, b, longest, day, other)
    stays_instant(b, a, longest, day, other)
  }
}

proof fn same_alone(a: [Tap], b: [Tap], longest: Duration, day: Period, tap: Tap) {
  require agree_near(a, b, longest, day), day.has(tap.at)
  claim is_alone(a, longest, day, tap) == is_alone(b, longest, day, tap)

  same_partners(a, b, longest, day, tap)
}

pub proof fn same_ride(tariff: Tariff, day: Period, a: [Tap], b: [Tap], ride: Ride) {
  require agree_in_window(tariff, day, a, b), day.has(ride.travel.start)
  claim is_ride(tariff, day, a, ride) == is_ride(tariff, day, b, ride)

  same_counted(tariff, day, a, b)
  if (ride.entry else ride.exit) is some(first) and first.at == ride.travel.start {
    spec from = day.from.micros() - tariff.repeat_window.micros()
    same_repeat(a, b, from, day.until.micros(), tariff.repeat_window, first)
    same_partners(counted(tariff, day, a), counted(tariff, day, b), tariff.longest_ride, day, first)
    same_alone(counted(tariff, day, a), counted(tariff, day, b), tariff.longest_ride, day, first)
  }
}
