// Finds the cheapest valid way to charge a day of a rider's taps, and explains each charge.
import time { Date }
import ./src/bill { Bill, itemize }
import ./src/calendar { Period }
import ./src/search { cheapest_plan }
import ./src/taps { Tap, in_order, rides_of }
import ./src/tariff { Tariff }

// Why a day's taps can't be priced.
pub type Refusal = unknown_stop(Text) | tap_outside_day(Moment) | date_out_of_range

Refusal is Shown {
  fn text(self) -> Text { refusal_message(self) }
}

export fn refusal_message(refusal: Refusal) -> Text {
  match refusal {
    :unknown_stop(stop) => "the tariff has no stop named {stop}"
    :tap_outside_day(at) => "the tap at {at} is too far from the service day"
    :date_out_of_range => "the date is out of range"
  }
}

// The times of the taps that `price_day` accepts. They reach past both ends of the service day, so
// that a ride which crosses one isn't mistaken for a ride with a missing tap.
export fn tap_window(tariff: Tariff, date: Date) -> Period fails Refusal {
  day = service_day(tariff, date)
  Period {
    from: day.from - tariff.longest_ride - tariff.repeat_window,
    until: day.until + tariff.longest_ride,
  }
}

// Prices the rides that start on one service day. Pass all of one card's taps in `tap_window`, in
// any order.
export fn price_day(tariff: Tariff, date: Date, taps: [Tap]) -> Bill fails Refusal {
  price_in_order(tariff, date, in_order(taps))
}

fn price_in_order(tariff: Tariff, date: Date, taps: [Tap]) -> Bill fails Refusal {
  window = tap_window(tariff, date)
  for tap in taps {
    if not tariff.stops.has(tap.stop) { fail :unknown_stop(tap.stop) }

    // Skipping this tap would hide a wrong date from the caller, and let the rider go free.
    if not window.has(tap.at) { fail :tap_outside_day(tap.at) }
  }

  day = service_day(tariff, date)
  rides = rides_of(tariff, taps).filter(ride => day.has(ride.travel.start))
  itemize(tariff, rides, cheapest_plan(tariff.fares, rides.map(ride => ride.travel)))
}

fn service_day(tariff: Tariff, date: Date) -> Period fails Refusal {
  tariff.calendar.service_day(date) else fail :date_out_of_range
}
