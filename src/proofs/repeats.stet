// Why leaving out the repeated entries doesn't change which exits are repeats.
part of pairing

// The first entry after an exit is never a repeat.
proof fn exits_stay_apart(tariff: Tariff, day: Period, taps: [Tap], a: Tap, b: Tap) {
  require a.kind is :exit, b.kind is :exit, taps.has(a), taps.has(b)
  claim is_just_before(counted(tariff, day, taps), a, b) == is_just_before(taps, a, b)

  spec between = taps.filter(tap => is_between(a, tap, b))
  if between.all(tap => tap.kind is :entry)
      and between.min_by(tap => tap.at.micros()) is some(first) {
    prove is_counted(tariff, day, taps, first)
    prove counted(tariff, day, taps).has(first)
  }
}

pub proof fn same_repeated_exit(tariff: Tariff, day: Period, taps: [Tap], tap: Tap) {
  require taps.has(tap)
  claim if tap.kind is :exit {
    is_repeat(counted(tariff, day, taps), tariff.repeat_window, tap)
      == is_repeat(taps, tariff.repeat_window, tap)
  }

  prove every previous in taps {
    if previous.kind is :exit and tap.kind is :exit {
      is_just_before(counted(tariff, day, taps), previous, tap)
        == is_just_before(taps, previous, tap)
    }
  } by {
    exits_stay_apart(tariff, day, taps, previous, tap)
  }
}
