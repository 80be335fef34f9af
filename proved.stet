// What riders are promised across calls, in terms of a card's whole history of taps and the tariff
// that the operator wrote. Nothing calls these laws, and `stet prove` proves them.
import time { Date }
import ./fares { price_day, tap_window }
import ./src/bill { Bill }
import ./src/pairing {
  are_rides_in, counted, has_tap, is_ride, one_ride_for_a_tap, same_ride, is_alone, are_partners,
  is_paired_right, is_repeat, ends_in, is_just_before,
}
import ./src/taps { Ride, Tap }
import ./src/tariff { Tariff }

// The taps are those that the README asks for: all of the card's in the date's tap window.
pub spec fn is_upload(tariff: Tariff, date: Date, history: [Tap], taps: [Tap]) -> Bool {
  tap_window(tariff, date) returns window and every tap: Tap {
    taps.has(tap) == (history.has(tap) and window.from <= tap.at < window.until)
  }
}

pub spec fn is_billed(bill: Bill, tap: Tap) -> Bool {
  any charge in bill.charges { has_tap(charge.ride, tap) }
}

// The window is wide enough: a day's bill has just the rides in the whole history that start on it.
pub proof fn rides_are_billed_on_their_day(
  tariff: Tariff,
  date: Date,
  history: [Tap],
  taps: [Tap],
) {
  require is_upload(tariff, date, history, taps)
  claim if price_day(tariff, date, taps) returns bill {
    tariff.calendar.service_day(date) is some(day)
      and are_rides_in(day, tariff, history, bill.charges.map(charge => charge.ride))
  }

  if tariff.calendar.service_day(date) is some(day) {
    prove every ride: Ride {
      if day.has(ride.travel.start) {
        is_ride(tariff, history, ride) == is_ride(tariff, taps, ride)
      }
    } by {
      same_ride(tariff, history, taps, ride)
    }
  }
}

// No moment falls between one service day and the next, or in both.
pub proof fn days_meet(tariff: Tariff, date: Date) {
  claim if tariff.calendar.service_day(date) is some(day)
      and date.plus_days(1) is some(tomorrow)
      and tariff.calendar.service_day(tomorrow) is some(next) {
    day.until == next.from
  }
}

// If one service day is over when another starts, no tap is on both bills.
pub proof fn no_tap_is_billed_twice(
  tariff: Tariff,
  history: [Tap],
  first: Date,
  first_taps: [Tap],
  second: Date,
  second_taps: [Tap],
  tap: Tap,
) {
  require is_upload(tariff, first, history, first_taps),
    is_upload(tariff, second, history, second_taps)
  require tariff.calendar.service_day(first) is some(earlier)
    and tariff.calendar.service_day(second) is some(later)
    and earlier.until <= later.from
  claim if price_day(tariff, first, first_taps) returns a
      and price_day(tariff, second, second_taps) returns b {
    not (is_billed(a, tap) and is_billed(b, tap))
  }

  rides_are_billed_on_their_day(tariff, first, history, first_taps)
  rides_are_billed_on_their_day(tariff, second, history, second_taps)
  prove every a: Ride {
    every b: Ride {
      if is_ride(tariff, history, a)
          and is_ride(tariff, history, b)
          and has_tap(a, tap)
          and has_tap(b, tap) {
        a == b
      }
    }
  } by {
    one_ride_for_a_tap(tariff, history, tap, a, b)
  }
}
