// Why a ride depends only on the taps near its start. Each lemma takes two sets of taps that agree
// over some time, and shows that one of pairing.stet's rules does too, over a little less.
part of pairing

proof fn same_neighbors(a: [Tap], b: [Tap], from: Int, until: Int, first: Tap, second: Tap) {
  require agree(a, b, from, until)
  claim if from <= first.at.micros() and second.at.micros() < until {
    is_just_before(a, first, second) == is_just_before(b, first, second)
  }
}

proof fn same_repeat(a: [Tap], b: [Tap], from: Int, until: Int, window: Duration, tap: Tap) {
  require agree(a, b, from, until), from + window.micros() <= tap.at.micros() < until
  claim is_repeat(a, window, tap) == is_repeat(b, window, tap)

  prove every previous: Tap {
    if tap.at - previous.at <= window {
      is_just_before(a, previous, tap) == is_just_before(b, previous, tap)
    }
  } by {
    same_neighbors(a, b, from, until, previous, tap)
  }
}

proof fn same_counted(a: [Tap], b: [Tap], from: Int, until: Int, window: Duration) {
  require agree(a, b, from, until), window >= 0s
  claim agree(counted(a, window), counted(b, window), from + window.micros(), until)

  prove every tap: Tap {
    if from + window.micros() <= tap.at.micros() < until {
      is_repeat(a, window, tap) == is_repeat(b, window, tap)
    }
  } by {
    same_repeat(a, b, from, until, window, tap)
  }
}

// The two sets have the same taps within the longest ride of this one.
spec fn agree_around(a: [Tap], b: [Tap], longest: Duration, tap: Tap) -> Bool {
  longest >= 0s
    and agree(a, b, tap.at.micros() - longest.micros(), tap.at.micros() + longest.micros() + 1)
}

proof fn same_ends(a: [Tap], b: [Tap], longest: Duration, tap: Tap) {
  require agree_around(a, b, longest, tap)
  claim every other: Tap {
    ends_in(a, longest, tap, other) == ends_in(b, longest, tap, other)
      and ends_in(a, longest, other, tap) == ends_in(b, longest, other, tap)
  } by {
    spec from = tap.at.micros() - longest.micros()
    spec until = tap.at.micros() + longest.micros() + 1
    same_neighbors(a, b, from, until, tap, other)
    same_neighbors(a, b, from, until, other, tap)
  }
}

proof fn same_taken(a: [Tap], b: [Tap], longest: Duration, tap: Tap) {
  require agree_around(a, b, longest, tap)
  claim is_taken(a, longest, tap) == is_taken(b, longest, tap)

  same_ends(a, b, longest, tap)
}

proof fn same_partners(a: [Tap], b: [Tap], longest: Duration, tap: Tap) {
  require agree_around(a, b, longest, tap)
  claim every other: Tap {
    are_partners(a, longest, tap, other) == are_partners(b, longest, tap, other)
      and are_partners(a, longest, other, tap) == are_partners(b, longest, other, tap)
  } by {
    same_ends(a, b, longest, tap)
    if other.at == tap.at {
      same_taken(a, b, longest, tap)
      same_taken(a, b, longest, other)
      same_neighbors(a, b, tap.at.micros(), tap.at.micros() + 1, tap, other)
      same_neighbors(a, b, tap.at.micros(), tap.at.micros() + 1, other, tap)
    }
  }
}

proof fn same_alone(a: [Tap], b: [Tap], longest: Duration, tap: Tap) {
  require agree_around(a, b, longest, tap)
  claim is_alone(a, longest, tap) == is_alone(b, longest, tap)

  same_partners(a, b, longest, tap)
}

pub proof fn same_ride(tariff: Tariff, a: [Tap], b: [Tap], ride: Ride) {
  require agree(
    a,
    b,
    ride.travel.start.micros() - tariff.longest_ride.micros() - tariff.repeat_window.micros(),
    ride.travel.start.micros() + tariff.longest_ride.micros() + 1,
  )
  claim is_ride(tariff, a, ride) == is_ride(tariff, b, ride)

  spec window = tariff.repeat_window
  spec longest = tariff.longest_ride
  spec start = ride.travel.start.micros()
  same_counted(
    a,
    b,
    start - longest.micros() - window.micros(),
    start + longest.micros() + 1,
    window,
  )
  if (ride.entry else ride.exit) is some(first) and first.at == ride.travel.start {
    same_partners(counted(a, window), counted(b, window), longest, first)
    same_alone(counted(a, window), counted(b, window), longest, first)
  }
}
