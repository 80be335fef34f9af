// Why the taps in a run of ties are all read the same way.
part of pairing

proof fn instant_is_in_day(taps: [Tap], longest: Duration, day: Period, tap: Tap) {
  claim if is_instant(taps, longest, day, tap) { day.has(tap.at) }
}

pub proof fn run_ends_at(taps: [Tap], longest: Duration, day: Period, tap: Tap) {
  require taps.has(tap)
  claim if not is_tied(taps, tap) {
    not has_loose_start(taps, longest, day, tap) and not has_loose_end(taps, longest, day, tap)
  }

  claim if is_tied(taps, tap) and not is_taken(taps, longest, tap) {
    if tap.kind is :exit {
      has_loose_start(taps, longest, day, tap) == (day.from <= tap.at)
    } else {
      has_loose_end(taps, longest, day, tap) == (tap.at < day.until)
    }
  }

  prove is_run_of_ties(taps, tap, tap) == is_tied(taps, tap)
}

proof fn run_grows(taps: [Tap], a: Tap, b: Tap) {
  require is_just_before(taps, a, b)
  claim every first in taps {
    first == b
      or is_run_of_ties(taps, first, b) == (is_run_of_ties(taps, first, a) and is_tied(taps, b))
  }

  claim every last in taps {
    last == a
      or is_run_of_ties(taps, a, last) == (is_tied(taps, a) and is_run_of_ties(taps, b, last))
  }
}

pub proof fn across_tie(taps: [Tap], longest: Duration, day: Period, entry: Tap, exit: Tap) {
  require are_tied(taps, entry, exit)
  claim has_loose_start(taps, longest, day, entry) == has_loose_start(taps, longest, day, exit)
  claim has_loose_end(taps, longest, day, entry) == has_loose_end(taps, longest, day, exit)
  claim is_instant(taps, longest, day, entry) == is_instant(taps, longest, day, exit)

  run_grows(taps, exit, entry)
  prove is_tied(taps, entry) and is_tied(taps, exit)
}

pub proof fn across_pair(taps: [Tap], longest: Duration, day: Period, entry: Tap, exit: Tap) {
  require ends_in(taps, longest, entry, exit)
  claim has_loose_start(taps, longest, day, exit)
    == (has_loose_start(taps, longest, day, entry) and is_tied(taps, exit))
  claim has_loose_end(taps, longest, day, entry)
    == (has_loose_end(taps, longest, day, exit) and is_tied(taps, entry))
  claim is_instant(taps, longest, day, entry) == is_instant(taps, longest, day, exit)

  run_grows(taps, entry, exit)
  run_ends_at(taps, longest, day, entry)
  run_ends_at(taps, longest, day, exit)
  prove is_taken(taps, longest, entry) and is_taken(taps, longest, exit)
}

proof fn partners_agree(taps: [Tap], longest: Duration, day: Period, entry: Tap, exit: Tap) {
  claim if are_partners(taps, longest, day, entry, exit) {
    is_instant(taps, longest, day, entry) == is_instant(taps, longest, day, exit)
  }

  if are_tied(taps, entry, exit) { across_tie(taps, longest, day, entry, exit) }
  if ends_in(taps, longest, entry, exit) { across_pair(taps, longest, day, entry, exit) }
}
