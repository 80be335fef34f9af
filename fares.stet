// Finds the cheapest valid way to charge a day of a rider's taps, and explains each charge.
import time { Date }
import ./src/bill {
  Bill, is_available, is_covered, is_explained, is_shared_out, itemize, list_price, lists_its_rides,
}
import ./src/plan { can_cost, is_cheapest, is_in_scope, pass_is_a_rival }
import ./src/calendar { Period }
import ./src/capping { cheapest_payment }
import ./src/fare { RunningTicket }
import ./src/pairing { are_rides_in, is_ride, is_sorted_set, no_ride_is_missing, same_ride }
import ./src/running { accepts_ticket, are_handed_on, is_acceptable_ticket }
import ./src/search
import ./src/taps {
  Ride, Tap, fee_to_enter, has_known_stops, in_order, is_in_time_order, is_tapped, only_one_order,
  rides_of, start_in_order,
}
import ./src/tariff { Tariff }
import ./src/week { WeekSoFar, accepts_week, is_acceptable_week, is_possible_week, opening_week }
import ./src/week_rules { follows_week_rules, is_held_pass, week_before }

// Why a day can't be priced. `invalid_ticket` has a position in the running tickets.
pub type Refusal =
  | unknown_stop(Text)
  | tap_outside_day(Moment)
  | date_out_of_range
  | invalid_ticket(Size)
  | invalid_week

// The times of the taps that `price_day` accepts. They reach past both ends of the service day, so
// that a ride which crosses one isn't mistaken for a ride with a missing tap.
export fn tap_window(tariff: Tariff, date: Date) -> Period fails Refusal {
  claim never panics
  claim succeeds == (date.plus_days(1) is not none)

  // proved.stet shows that this is wide enough.
  claim if succeeds {
    tariff.calendar.service_day(date) is some(day)
      and day.from - result.from == tariff.longest_ride + tariff.repeat_window
      and result.until - day.until == tariff.longest_ride
  }

  day = service_day(tariff, date)
  Period {
    from: day.from - tariff.longest_ride - tariff.repeat_window,
    until: day.until + tariff.longest_ride,
  }
}

// Prices the rides that start on one service day. Pass all of one card's taps in `tap_window`, in
// any order, and the running tickets and the week so far from its bill for the day before.
export fn price_day(
  tariff: Tariff,
  date: Date,
  taps: [Tap],
  running: [RunningTicket],
  week: WeekSoFar? = none,
) -> Bill fails Refusal {
  claim succeeds
    == (is_acceptable(tariff, date, taps)
      and every ticket in running { takes_ticket(tariff, date, ticket) }
      and takes_week(tariff, date, week))

  // A day is refused for an unknown stop just when one of its own rides has one.
  claim (fails :unknown_stop(_)) == not knows_every_stop(tariff, date, taps)

  // A refusal names a real fault.
  claim if fails Refusal(refusal) { is_fault(tariff, date, taps, running, week, refusal) }

  // There's always a bill or a refusal, unless a sum of money overflows.
  claim terminates
  claim never panics except [search.plus, prelude.Slice.sum]

  // Only rides that were tapped for are charged, in order of time.
  claim if succeeds {
    every charge in result.charges { is_tapped(tariff, taps, charge.ride) }
  }

  // The bill has each ride that starts on this service day, once, and no other.
  claim if succeeds {
    tariff.calendar.service_day(date) is some(day)
      and are_rides_in(day, tariff, taps, result.charges.map(charge => charge.ride))
  }

  claim if succeeds { start_in_order(result.charges.map(charge => charge.ride)) }

  // The rides and their order don't depend on the running tickets or the week so far.
  claim if succeeds {
    tariff.calendar.service_day(date) is some(day)
      and rides_on(tariff, date, day, in_order(taps)) returns taken
      and result.charges.map(charge => charge.ride) == taken
  }

  // Every ride is covered by one of the tariff's fares, a running ticket or the week pass that's
  // held, which is valid for its zones and time.
  claim if succeeds {
    every charge in result.charges { is_covered(result.purchases, charge) }
  }

  claim if succeeds {
    every bought in result.purchases {
      is_available(tariff.fares, running, bought)
        or (week_before(tariff, week, date, result.charges.size > 0) is some(before)
          and result.week is some(after)
          and is_held_pass(bought, before, after))
    }
  }

  // The charges add up to the total, which pays for each fare, upgrade and entry fee once.
  claim if succeeds { result.total == result.charges.sum(charge => charge.amount) }
  claim if succeeds { result.total == list_price(result.purchases, result.charges) }
  claim if succeeds {
    every charge in result.charges { charge.amount >= 0 }
  }

  // A fare is charged to the first of its rides, and an upgrade or an entry fee to its own ride.
  claim if succeeds { is_shared_out(result.purchases, result.charges) }
  claim if succeeds {
    every index, bought in result.purchases { lists_its_rides(bought, index, result.charges) }
  }

  // A ride on a ticket pays the fee of the stop where it tapped in, and no other ride pays one.
  claim if succeeds {
    every charge in result.charges {
      charge.entry_fee
        == if result.purchases[charge.purchase].fare.kind is :ticket(_) {
          fee_to_enter(tariff, charge.ride.entry)
        } else {
          0
        }
    }
  }

  // The back office never passes on a fee that the ride wasn't charged.
  claim if succeeds {
    every charge in result.charges { charge.entry_fee <= charge.amount }
  }

  // An explanation quotes the prices that its ride pays.
  claim if succeeds {
    is_explained(tariff.calendar, result.purchases, result.charges)
  }

  // A ticket is handed on unchanged for as long as it lasts, used or not.
  claim if succeeds {
    tariff.calendar.service_day(date) is some(day)
      and are_handed_on(result.running, running, result.purchases, day.until)
  }

  // Without a week so far, some choice of fares and running tickets costs just the total.
  claim if succeeds and week_before(tariff, week, date, result.charges.size > 0) is none {
    result.week is none
      and can_cost(
        tariff.fares,
        running,
        result.charges.map(charge => charge.ride.travel),
        result.total,
      )
  }

  // With one, the total, the pass that's held and the credits are just what the rules say.
  claim if succeeds and week_before(tariff, week, date, result.charges.size > 0) is some(before) {
    result.week is some(after)
      and after.last_day == date
      and follows_week_rules(
        tariff.fares,
        running,
        result.charges.map(charge => charge.ride.travel),
        result.total,
        before,
        after,
      )
  }

  // No credit is above its pass's price or the week's total, and a pass was first used on this day
  // or before it.
  claim if succeeds and result.week is some(after) {
    is_possible_week(after)
      and (after.held is none
        or after.held == week?.held
        or any charge in result.charges { after.held?.first_used == charge.ride.travel.start })
  }

  // No choice of fares and running tickets costs less. So a week pass never makes the day dearer,
  // and no day pass that covers all the rides is cheaper.
  claim if succeeds {
    is_cheapest(
      tariff.fares,
      running,
      result.charges.map(charge => charge.ride.travel),
      result.total,
    )
  }

  claim if succeeds {
    every pass in tariff.fares {
      if pass.kind is :day_pass
          and every charge in result.charges { is_in_scope(pass.scope, charge.ride.travel) } {
        result.total <= pass.base_price + pass.peak_surcharge
      }
    }
  }

  ordered = in_order(taps)
  day = service_day(tariff, date)
  prove every ride: Ride {
    if day.has(ride.travel.start) {
      is_ride(tariff, day, ordered, ride) == is_ride(tariff, day, taps, ride)
    }
  } by {
    same_ride(tariff, day, ordered, taps, ride)
  }

  rides = rides_on(tariff, date, day, ordered)
  check_tickets(day, running)
  if week is some(so_far) and not accepts_week(so_far, date, day) { fail :invalid_week }
  travels = rides.map(ride => ride.travel)
  opening = opening_week(tariff, week, date, has_rides: not rides.is_empty())
  payment = cheapest_payment(tariff.fares, running, opening, date, travels, day.until)
  owed = itemize(tariff, day, running, opening, rides, payment)

  prove every index, pass in tariff.fares {
    if pass.kind is :day_pass and every travel in travels { is_in_scope(pass.scope, travel) } {
      owed.total <= pass.base_price + pass.peak_surcharge
    }
  } by {
    pass_is_a_rival(tariff.fares, running, travels, owed.total, index)
  }

  owed
}

// Two uploads with the same taps, in any order and any number of times, get the same bill.
pub proof fn upload_order_is_ignored(
  tariff: Tariff,
  date: Date,
  a: [Tap],
  b: [Tap],
  running: [RunningTicket],
  week: WeekSoFar?,
) {
  require every tap in a { b.has(tap) }, every tap in b { a.has(tap) }
  claim if price_day(tariff, date, a, running, week) returns owed {
    price_day(tariff, date, b, running, week) == owed
  }

  only_one_order(a, b)
}

spec fn is_acceptable(tariff: Tariff, date: Date, taps: [Tap]) -> Bool {
  tap_window(tariff, date) returns window
    and every tap in taps { window.from <= tap.at < window.until }
    and knows_every_stop(tariff, date, taps)
}

spec fn is_own_ride(tariff: Tariff, date: Date, taps: [Tap], ride: Ride) -> Bool {
  tariff.calendar.service_day(date) is some(day)
    and is_ride(tariff, day, taps, ride)
    and day.from <= ride.travel.start < day.until
}

spec fn knows_every_stop(tariff: Tariff, date: Date, taps: [Tap]) -> Bool {
  every ride: Ride {
    if is_own_ride(tariff, date, taps, ride) { has_known_stops(tariff, ride) }
  }
}

spec fn takes_ticket(tariff: Tariff, date: Date, ticket: RunningTicket) -> Bool {
  tariff.calendar.service_day(date) is some(day) and is_acceptable_ticket(ticket, day)
}

spec fn takes_week(tariff: Tariff, date: Date, week: WeekSoFar?) -> Bool {
  so_far = week else return true
  tariff.calendar.service_day(date) is some(day) and is_acceptable_week(so_far, date, day)
}

spec fn is_fault(
  tariff: Tariff,
  date: Date,
  taps: [Tap],
  running: [RunningTicket],
  week: WeekSoFar?,
  refusal: Refusal,
) -> Bool {
  match refusal {
    :unknown_stop(stop) => not tariff.stops.has(stop) and any ride: Ride {
      is_own_ride(tariff, date, taps, ride)
        and (ride.entry?.stop == stop or ride.exit?.stop == stop)
    }
    :tap_outside_day(at) => tap_window(tariff, date) returns window
      and not (window.from <= at < window.until)
      and any tap in taps { tap.at == at }
    :date_out_of_range => date.plus_days(1) is none
    :invalid_ticket(index) =>
      index < running.size and not takes_ticket(tariff, date, running[index])
    // This is looked for last.
    :invalid_week => not takes_week(tariff, date, week)
      and is_acceptable(tariff, date, taps)
      and every ticket in running { takes_ticket(tariff, date, ticket) }
  }
}

// The rides that start on this service day.
fn rides_on(tariff: Tariff, date: Date, day: Period, taps: [Tap]) -> List<Ride> fails Refusal {
  proved require tariff.calendar.service_day(date) == day
  proved require is_in_time_order(taps), is_sorted_set(taps)
  claim succeeds == is_acceptable(tariff, date, taps)
  claim (fails :unknown_stop(_)) == not knows_every_stop(tariff, date, taps)
  claim if fails Refusal(refusal) { is_fault(tariff, date, taps, [], none, refusal) }
  claim if succeeds {
    start_in_order(result) and every ride in result { is_tapped(tariff, taps, ride) }
  }

  claim if succeeds { are_rides_in(day, tariff, taps, result) }

  paired = rides_of(tariff, day, taps)
  proof no_ride_is_missing(tariff, day, taps, paired)
  rides = paired.filter(ride => day.has(ride.travel.start))
  for ride in rides {
    check_stop(tariff, ride.entry)
    check_stop(tariff, ride.exit)
  }

  window = tap_window(tariff, date)
  for tap in taps {
    // Skipping this tap would hide a wrong date from the caller, and let the rider go free.
    if not window.has(tap.at) { fail :tap_outside_day(tap.at) }
  }

  rides
}

fn check_stop(tariff: Tariff, end: Tap?) fails Refusal {
  if end is some(tap) and not tariff.stops.has(tap.stop) { fail :unknown_stop(tap.stop) }
}

fn check_tickets(day: Period, running: [RunningTicket]) fails Refusal {
  claim succeeds == every ticket in running { is_acceptable_ticket(ticket, day) }
  claim if fails Refusal(refusal) {
    refusal is :invalid_ticket(index)
      and index < running.size
      and not is_acceptable_ticket(running[index], day)
  }

  for index, ticket in running {
    if not accepts_ticket(ticket, day) { fail :invalid_ticket(index) }
  }
}

fn service_day(tariff: Tariff, date: Date) -> Period fails Refusal {
  tariff.calendar.service_day(date) else fail :date_out_of_range
}
