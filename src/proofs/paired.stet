// Why going through the sorted taps finds the rides that pairing.stet describes.
part of taps

proof fn neighbors(taps: [Tap], at: Int) {
  require is_sorted_set(taps), 0 <= at < taps.size
  claim every other in taps {
    is_just_before(taps, taps[at], other) == (at + 1 < taps.size and other == taps[at + 1])
  }

  claim every other in taps {
    is_just_before(taps, other, taps[at]) == (at > 0 and other == taps[at - 1])
  }
}

spec fn starts_pair(taps: [Tap], longest: Duration, at: Int) -> Bool {
  0 <= at < taps.size - 1
    and taps[at].kind is :entry
    and taps[at + 1].kind is :exit
    and taps[at + 1].at - taps[at].at <= longest
}

spec fn starts_instant_pair(taps: [Tap], longest: Duration, at: Int) -> Bool {
  0 <= at < taps.size - 1
    and taps[at].kind is :exit
    and taps[at + 1].kind is :entry
    and taps[at + 1].at == taps[at].at
    and not starts_pair(taps, longest, at - 1)
    and not starts_pair(taps, longest, at + 1)
}

// The tap at `at` isn't the second of a ride's two.
spec fn is_boundary(taps: [Tap], longest: Duration, at: Int) -> Bool {
  not starts_pair(taps, longest, at - 1) and not starts_instant_pair(taps, longest, at - 1)
}

proof fn taken_at(taps: [Tap], longest: Duration, at: Int) {
  require is_sorted_set(taps)
  claim if 0 <= at < taps.size {
    is_taken(taps, longest, taps[at])
      == (starts_pair(taps, longest, at) or starts_pair(taps, longest, at - 1))
  }

  if 0 <= at < taps.size { neighbors(taps, at) }
}

proof fn ride_at(taps: [Tap], longest: Duration, at: Int) {
  require is_sorted_set(taps), 0 <= at < taps.size, is_boundary(taps, longest, at)
  claim if starts_pair(taps, longest, at) {
    is_paired_right(taps, longest, taps[at], taps[at + 1])
  } else if starts_instant_pair(taps, longest, at) {
    is_paired_right(taps, longest, taps[at + 1], taps[at])
  } else {
    is_paired_right(taps, longest, taps[at], none)
      and is_paired_right(taps, longest, none, taps[at])
  }

  neighbors(taps, at)
  taken_at(taps, longest, at - 1)
  taken_at(taps, longest, at)
  taken_at(taps, longest, at + 1)
}

proof fn repeat_at(taps: [Tap], window: Duration, at: Int) {
  require is_sorted_set(taps), 0 <= at < taps.size
  claim is_repeat(taps, window, taps[at]) == (at > 0 and taps[at].repeats(taps[at - 1], window))

  neighbors(taps, at)
}
