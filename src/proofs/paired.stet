// Why going through the sorted taps finds the rides that pairing.stet describes.
part of taps

proof fn neighbors(taps: [Tap], at: Int) {
  require is_sorted_set(taps), 0 <= at < taps.size
  claim every other in taps {
    is_just_before(taps, taps[at], other) == (at + 1 < taps.size and other == taps[at + 1])
  }

  claim every other in taps {
    is_just_before(taps, other, taps[at]) == (at > 0 and other == taps[at - 1])
  }
}

spec fn starts_pair(taps: [Tap], longest: Duration, at: Int) -> Bool {
  0 <= at < taps.size - 1
    and taps[at].kind is :entry
    and taps[at + 1].kind is :exit
    and taps[at + 1].at - taps[at].at <= longest
}

spec fn starts_tie(taps: [Tap], at: Int) -> Bool {
  0 <= at < taps.size - 1
    and taps[at].kind is :exit
    and taps[at + 1].kind is :entry
    and taps[at + 1].at == taps[at].at
}

spec fn starts_instant_ride(taps: [Tap], longest: Duration, day: Period, at: Int) -> Bool {
  starts_tie(taps, at) and is_instant(taps, longest, day, taps[at])
}

// The tap at `at` isn't the second of a ride's two.
spec fn is_boundary(taps: [Tap], longest: Duration, day: Period, at: Int) -> Bool {
  (not starts_pair(taps, longest, at - 1) or starts_instant_ride(taps, longest, day, at - 2))
    and not starts_instant_ride(taps, longest, day, at - 1)
}

proof fn taken_at(taps: [Tap], longest: Duration, at: Int) {
  require is_sorted_set(taps)
  claim if 0 <= at < taps.size {
    is_taken(taps, longest, taps[at])
      == (starts_pair(taps, longest, at) or starts_pair(taps, longest, at - 1))
  }

  if 0 <= at < taps.size { neighbors(taps, at) }
}

proof fn tied_at(taps: [Tap], at: Int) {
  require is_sorted_set(taps), 0 <= at < taps.size
  claim is_tied(taps, taps[at]) == (starts_tie(taps, at) or starts_tie(taps, at - 1))

  neighbors(taps, at)
}

proof fn step_back(taps: [Tap], longest: Duration, day: Period, at: Int) {
  require is_sorted_set(taps), starts_tie(taps, at)
  claim has_loose_start(taps, longest, day, taps[at])
    == if starts_pair(taps, longest, at - 1) {
      starts_tie(taps, at - 2) and has_loose_start(taps, longest, day, taps[at - 2])
    } else {
      day.from <= taps[at].at
    }

  tied_at(taps, at)
  taken_at(taps, longest, at)
  run_ends_at(taps, longest, day, taps[at])
  if starts_pair(taps, longest, at - 1) {
    neighbors(taps, at - 1)
    tied_at(taps, at - 1)
    run_ends_at(taps, longest, day, taps[at - 1])
    across_pair(taps, longest, day, taps[at - 1], taps[at])
    if starts_tie(taps, at - 2) { across_tie(taps, longest, day, taps[at - 1], taps[at - 2]) }
  }
}

proof fn step_forward(taps: [Tap], longest: Duration, day: Period, at: Int) {
  require is_sorted_set(taps), starts_tie(taps, at)
  claim has_loose_end(taps, longest, day, taps[at])
    == if starts_pair(taps, longest, at + 1) {
      starts_tie(taps, at + 2) and has_loose_end(taps, longest, day, taps[at + 2])
    } else {
      taps[at].at < day.until
    }

  neighbors(taps, at + 1)
  across_tie(taps, longest, day, taps[at + 1], taps[at])
  tied_at(taps, at + 1)
  taken_at(taps, longest, at + 1)
  run_ends_at(taps, longest, day, taps[at + 1])
  if starts_pair(taps, longest, at + 1) {
    tied_at(taps, at + 2)
    run_ends_at(taps, longest, day, taps[at + 2])
    across_pair(taps, longest, day, taps[at + 1], taps[at + 2])
  }
}

// If either of two taps that could make a ride is in an instant ride, both are.
proof fn read_alike(taps: [Tap], longest: Duration, day: Period, at: Int) {
  require is_sorted_set(taps)
  claim if starts_tie(taps, at) or starts_pair(taps, longest, at) {
    is_instant(taps, longest, day, taps[at]) == is_instant(taps, longest, day, taps[at + 1])
  }

  if 0 <= at < taps.size { neighbors(taps, at) }
  if starts_tie(taps, at) { across_tie(taps, longest, day, taps[at + 1], taps[at]) }
  if starts_pair(taps, longest, at) { across_pair(taps, longest, day, taps[at], taps[at + 1]) }
}

proof fn instant_at(taps: [Tap], longest: Duration, day: Period, at: Int) {
  require is_sorted_set(taps)
  claim if 0 <= at < taps.size {
    is_instant(taps, longest, day, taps[at])
      == (starts_instant_ride(taps, longest, day, at)
        or starts_instant_ride(taps, longest, day, at - 1))
  }

  if 0 <= at < taps.size {
    tied_at(taps, at)
    run_ends_at(taps, longest, day, taps[at])
    read_alike(taps, longest, day, at - 1)
  }
}

proof fn ride_at(taps: [Tap], longest: Duration, day: Period, at: Int) {
  require is_sorted_set(taps), 0 <= at < taps.size, is_boundary(taps, longest, day, at)
  claim if starts_pair(taps, longest, at) {
    is_paired_right(taps, longest, day, taps[at], taps[at + 1])
  } else if starts_instant_ride(taps, longest, day, at) {
    is_paired_right(taps, longest, day, taps[at + 1], taps[at])
  } else {
    is_paired_right(taps, longest, day, taps[at], none)
      and is_paired_right(taps, longest, day, none, taps[at])
  }

  claim if starts_pair(taps, longest, at) { not starts_instant_ride(taps, longest, day, at + 1) }

  neighbors(taps, at)
  instant_at(taps, longest, day, at - 1)
  instant_at(taps, longest, day, at)
  read_alike(taps, longest, day, at - 1)
  read_alike(taps, longest, day, at)
}
