// What riders are promised across calls, in terms of a card's whole history of taps and the tariff
// that the operator wrote. Nothing calls these laws, and `stet prove` proves them.
import json
import time { Date }
import ./fares { price_day, tap_window }
import ./src/bill { Bill, Charge, is_available }
import ./src/calendar { Period }
import ./src/fare { Fare, RunningTicket, Travel }
import ./src/pairing {
  are_rides_in, counted, tap_has_a_ride, has_tap, is_just_before, is_repeat, is_ride,
  one_ride_for_a_tap, ride_with, same_overnight_ride, same_ride, is_tied,
}
import ./src/plan {
  can_be_used, come_after, differ_by_fractions, fewer_tickets_are_a_rival, is_in_time, same_plans,
  upgrade_needed,
}
import ./src/running { has_possible_terms, is_acceptable_ticket, is_listed }
import ./src/taps { Ride, Tap }
import ./src/tariff { Amount, PassSource, Source, Tariff }
import ./src/week { WeekSoFar, is_acceptable_week, is_possible_week }
import ./src/week_rules {
  credit_has_the_excess, fewer_tickets_in_a_week, follows_week_rules, is_same_week,
  same_total_in_a_week, week_before,
}
import ./src/written { is_pass }

part src/proofs/whole_week, src/proofs/written_prices

// The taps are those that the README asks for: all of the card's in the date's tap window.
pub spec fn is_upload(tariff: Tariff, date: Date, history: [Tap], taps: [Tap]) -> Bool {
  tap_window(tariff, date) returns window and every tap: Tap {
    taps.has(tap) == (history.has(tap) and window.from <= tap.at < window.until)
  }
}

pub spec fn is_billed(bill: Bill, tap: Tap) -> Bool {
  any charge in bill.charges { has_tap(charge.ride, tap) }
}

// The window is wide enough: a day's bill has just the rides in the whole history that start on it.
pub proof fn rides_are_billed_on_their_day(
  tariff: Tariff,
  date: Date,
  history: [Tap],
  taps: [Tap],
  running: [RunningTicket],
  week: WeekSoFar?,
) {
  require is_upload(tariff, date, history, taps)
  claim if price_day(tariff, date, taps, running, week) returns bill {
    tariff.calendar.service_day(date) is some(day)
      and are_rides_in(day, tariff, history, bill.charges.map(charge => charge.ride))
  }

  if tariff.calendar.service_day(date) is some(day) {
    prove every ride: Ride {
      if day.has(ride.travel.start) {
        is_ride(tariff, day, history, ride) == is_ride(tariff, day, taps, ride)
      }
    } by {
      same_ride(tariff, day, history, taps, ride)
    }
  }
}

// No moment falls between one service day and the next, or in both.
pub proof fn days_meet(tariff: Tariff, date: Date) {
  claim if tariff.calendar.service_day(date) is some(day)
      and date.plus_days(1) is some(tomorrow)
      and tariff.calendar.service_day(tomorrow) is some(next) {
    day.until == next.from
  }
}

// If one service day is over when another starts, no tap is on both bills.
pub proof fn no_tap_is_billed_twice(
  tariff: Tariff,
  history: [Tap],
  first: Date,
  first_taps: [Tap],
  first_running: [RunningTicket],
  first_week: WeekSoFar?,
  second: Date,
  second_taps: [Tap],
  second_running: [RunningTicket],
  second_week: WeekSoFar?,
  tap: Tap,
) {
  require is_upload(tariff, first, history, first_taps),
    is_upload(tariff, second, history, second_taps)
  require tariff.calendar.service_day(first) is some(earlier)
    and tariff.calendar.service_day(second) is some(later)
    and earlier.until <= later.from
  claim if price_day(tariff, first, first_taps, first_running, first_week) returns a
      and price_day(tariff, second, second_taps, second_running, second_week) returns b {
    not (is_billed(a, tap) and is_billed(b, tap))
  }

  rides_are_billed_on_their_day(tariff, first, history, first_taps, first_running, first_week)
  rides_are_billed_on_their_day(tariff, second, history, second_taps, second_running, second_week)
  if tariff.calendar.service_day(first) is some(earlier)
      and tariff.calendar.service_day(second) is some(later) {
    prove every a: Ride {
      every b: Ride {
        if is_ride(tariff, earlier, history, a)
            and is_ride(tariff, later, history, b)
            and has_tap(a, tap)
            and has_tap(b, tap)
            and a.travel.start < later.from <= b.travel.start {
          a == b
        }
      }
    } by {
      same_overnight_ride(tariff, earlier, later, history, later.from, a, tap)
      one_ride_for_a_tap(tariff, later, history, tap, a, b)
    }
  }
}

// The card made no tap of this kind at this stop just before.
pub spec fn is_fresh(tariff: Tariff, history: [Tap], tap: Tap) -> Bool {
  history.has(tap) and every other in history {
    other.kind != tap.kind
      or other.stop != tap.stop
      or other.at >= tap.at
      or tap.at - other.at > tariff.repeat_window
  }
}

// Nobody rides free. A fresh tap is in a ride, which is on the bill of the day that it starts.
// That's the tap's own day or an earlier one.
pub proof fn no_tap_is_left_off(tariff: Tariff, day: Period, history: [Tap], tap: Tap) {
  require is_fresh(tariff, history, tap), day.from <= tap.at < day.until
  claim any ride: Ride { is_ride(tariff, day, history, ride) and has_tap(ride, tap) }
  claim every ride: Ride {
    every earlier: Period {
      if is_ride(tariff, day, history, ride)
          and has_tap(ride, tap)
          and ride.travel.start < earlier.until <= day.from {
        is_ride(tariff, earlier, history, ride)
      }
    }
  } by {
    same_overnight_ride(tariff, day, earlier, history, day.from, ride, tap)
  }

  tap_has_a_ride(tariff, day, history, tap)
}

// A rider who taps in, and next taps out in time, is billed for one ride between those stops.
pub proof fn whole_ride_is_not_split(
  tariff: Tariff,
  date: Date,
  history: [Tap],
  taps: [Tap],
  running: [RunningTicket],
  week: WeekSoFar?,
  entry: Tap,
  exit: Tap,
) {
  require is_upload(tariff, date, history, taps),
    is_fresh(tariff, history, entry),
    history.has(exit)
  require entry.kind is :entry, exit.kind is :exit, 0s < exit.at - entry.at <= tariff.longest_ride
  require every other in history {
    other == entry or other == exit or other.at < entry.at or exit.at < other.at
  }

  require tariff.calendar.service_day(date) is some(day) and day.from <= entry.at < day.until
  claim if price_day(tariff, date, taps, running, week) returns bill {
    any charge in bill.charges { charge.ride.entry == entry and charge.ride.exit == exit }
  }

  rides_are_billed_on_their_day(tariff, date, history, taps, running, week)
  if tariff.calendar.service_day(date) is some(day) {
    spec kept = counted(tariff, day, history)
    prove not is_repeat(history, tariff.repeat_window, entry)
    prove is_just_before(kept, entry, exit)
    prove not is_tied(kept, entry)
    prove is_ride(tariff, day, history, ride_with(tariff, entry, exit))
  }
}

// A day never costs more than the price that the operator wrote for a pass that covers its rides.
pub proof fn written_pass_caps_the_day(
  text: [u8],
  date: Date,
  taps: [Tap],
  running: [RunningTicket],
  week: WeekSoFar?,
  pass: PassSource,
) {
  claim if json.decode_strict<Source>(text) returns source
      and source.passes.has(pass)
      and Tariff.compile(text) returns tariff
      and price_day(tariff, date, taps, running, week) returns bill
      and every charge in bill.charges { is_on_pass(pass, charge.ride.travel) } {
    bill.total <= pass.price.units
  }

  if Tariff.compile(text) returns tariff {
    pass_caps_the_day(tariff, date, taps, running, week, pass)
  }
}

spec fn is_on_pass(pass: PassSource, ride: Travel) -> Bool {
  pass.zones[0] <= ride.zones.low
    and ride.zones.high <= pass.zones[1]
    and not (ride.is_peak and pass.off_peak_only)
}

// A ride pays the fee that the operator wrote if it's on a ticket and tapped in at that stop, and
// its explanation ends by quoting it. Any other ride pays none.
pub proof fn written_fee_is_paid_and_quoted(
  text: [u8],
  date: Date,
  taps: [Tap],
  running: [RunningTicket],
  week: WeekSoFar?,
) {
  claim if json.decode_strict<Source>(text) returns source
      and Tariff.compile(text) returns tariff
      and price_day(tariff, date, taps, running, week) returns bill {
    every charge in bill.charges {
      has_written_fee(source.entry_fees, bill.purchases[charge.purchase].fare, charge)
    }
  }

  if Tariff.compile(text) returns tariff {
    fee_is_paid_and_quoted(tariff, date, taps, running, week)
  }
}

spec fn has_written_fee(fees: Map<Text, Amount>, fare: Fare, charge: Charge) -> Bool {
  if fare.kind is :ticket(_)
      and charge.ride.entry is some(entry)
      and fees.get(entry.stop) is some(fee)
      and fee.units > 0 {
    charge.entry_fee == fee.units
      and charge.explanation.ends_with(" Added the entry fee at {entry.stop} for {fee}.")
  } else {
    charge.entry_fee == 0
  }
}

// A fare is paid for just on the bill for the day of its first ride, whatever is handed in. So two
// days that don't overlap never both charge for it.
pub proof fn fare_is_paid_on_its_first_day(
  tariff: Tariff,
  date: Date,
  taps: [Tap],
  running: [RunningTicket],
  week: WeekSoFar?,
) {
  claim if price_day(tariff, date, taps, running, week) returns bill
      and tariff.calendar.service_day(date) is some(day) {
    every bought in bill.purchases {
      if bought.is_paid_earlier {
        bought.first_used < day.from
      } else {
        day.from <= bought.first_used < day.until
      }
    }
  }
}

// No later day refuses a bill's running tickets, on any tariff.
pub proof fn running_tickets_are_accepted(
  tariff: Tariff,
  date: Date,
  taps: [Tap],
  running: [RunningTicket],
  week: WeekSoFar?,
  later: Period,
) {
  require tariff.calendar.service_day(date) is some(day) and day.from <= day.until <= later.from
  claim if price_day(tariff, date, taps, running, week) returns bill {
    every ticket in bill.running { is_acceptable_ticket(ticket, later) }
  }

  fare_is_paid_on_its_first_day(tariff, date, taps, running, week)
  if price_day(tariff, date, taps, running, week) returns bill {
    prove every ticket in running { is_acceptable_ticket(ticket, later) }
    prove every bought in bill.purchases {
      is_available(tariff.fares, running, bought) or bought.fare.kind is :week_pass
    }

    prove every bought in bill.purchases {
      if bought.fare.kind is :ticket(_) { has_possible_terms(bought.fare) }
    }
  }
}

// Handing in more tickets never makes a day dearer.
pub proof fn running_ticket_never_costs_more(
  tariff: Tariff,
  date: Date,
  taps: [Tap],
  fewer: [RunningTicket],
  more: [RunningTicket],
  week: WeekSoFar?,
) {
  require every ticket in fewer { more.has(ticket) }
  claim if price_day(tariff, date, taps, fewer, week) returns before
      and price_day(tariff, date, taps, more, week) returns after {
    after.total <= before.total
  }

  if price_day(tariff, date, taps, fewer, week) returns before
      and price_day(tariff, date, taps, more, week) returns after {
    spec rides = before.charges.map(charge => charge.ride.travel)
    prove after.charges.map(charge => charge.ride.travel) == rides
    if week_before(tariff, week, date, rides.size > 0) is some(start)
        and before.week is some(dearer)
        and after.week is some(cheaper) {
      fewer_tickets_in_a_week(
        tariff.fares, fewer, more, rides, start, before.total, dearer, after.total, cheaper,
      )
    } else {
      fewer_tickets_are_a_rival(tariff.fares, fewer, more, rides, before.total, after.total)
    }
  }
}

// A ticket that was bought or handed in is still there for any later ride that it's in time for.
pub proof fn ticket_is_kept_for_its_last_transfer(
  tariff: Tariff,
  date: Date,
  taps: [Tap],
  running: [RunningTicket],
  week: WeekSoFar?,
  ticket: RunningTicket,
  later: Travel,
) {
  require tariff.calendar.service_day(date) is some(day) and day.until <= later.start
  require ticket.fare.kind is :ticket(_), is_in_time(ticket.fare, ticket.first_used, later)
  claim if price_day(tariff, date, taps, running, week) returns bill
      and (running.has(ticket) or is_listed(bill.purchases, ticket)) {
    bill.running.has(ticket)
  }
}

// Two uploads cost the same if their rides differ only in the fractions of a second in their
// starts.
pub proof fn fractions_never_change_the_total(
  tariff: Tariff,
  date: Date,
  a: [Tap],
  b: [Tap],
  running: [RunningTicket],
  week: WeekSoFar?,
) {
  claim if price_day(tariff, date, a, running, week) returns first
      and price_day(tariff, date, b, running, week) returns second
      and differ_by_fractions(
        first.charges.map(charge => charge.ride.travel),
        second.charges.map(charge => charge.ride.travel),
      ) {
    first.total == second.total
  }

  if price_day(tariff, date, a, running, week) returns first
      and price_day(tariff, date, b, running, week) returns second {
    spec these = first.charges.map(charge => charge.ride.travel)
    spec those = second.charges.map(charge => charge.ride.travel)
    if differ_by_fractions(these, those) {
      prove come_after(running, these) and come_after(running, those)
      if week_before(tariff, week, date, these.size > 0) is some(start)
          and first.week is some(one)
          and second.week is some(other) {
        same_total_in_a_week(
          tariff.fares, running, these, those, start, first.total, one, second.total, other,
        )
      } else {
        same_plans(tariff.fares, running, these, those)
      }
    }
  }
}

// One call of `price_day`, apart from the week that's handed in, and the bill that it gave.
pub data PricedDay {
  tariff: Tariff,
  date: Date,
  taps: List<Tap>,
  running: List<RunningTicket>,
  bill: Bill,
}

// The days are in one week, and the first starts the week so far. Each may have any tariff and any
// running tickets.
pub spec fn is_week_so_far(days: [PricedDay]) -> Bool {
  days.size > 0
    and days[0].bill.week is not none
    and every day in days { is_same_week(day.date, days[0].date) }
}

pub spec fn handed_to(days: [PricedDay], at: Int) -> WeekSoFar? { days.get(at - 1)?.bill.week }

pub spec fn paid_on(days: [PricedDay]) -> Int { days.sum(day => day.bill.total) }

pub spec fn covers_day(pass: Fare, day: PricedDay) -> Bool {
  every charge in day.bill.charges { can_be_used(pass, charge.ride.travel) }
}

pub spec fn upgrades_on(pass: Fare, day: PricedDay) -> Int {
  day.bill.charges.map(charge => charge.ride.travel).sum(ride => upgrade_needed(pass, ride))
}

// A week so far never costs more than a week pass that was on sale on its first day and covers all
// of its rides, plus the upgrades that they'd need. Each day is handed the week of the bill before.
pub proof fn week_pass_caps_the_week(days: [PricedDay], index: Size) {
  require every at, day in days {
    price_day(day.tariff, day.date, day.taps, day.running, handed_to(days, at)) returns _
  }

  require every at, day in days {
    price_day(day.tariff, day.date, day.taps, day.running, handed_to(days, at)) == day.bill
  }

  require is_week_so_far(days), index < days[0].tariff.week_passes.size

  spec pass = days[0].tariff.week_passes[index]

  require every day in days { covers_day(pass, day) }

  claim paid_on(days) <= pass.base_price + days.sum(day => upgrades_on(pass, day))

  week_adds_up(days, index, days.size)
}

// The week's total is what its bills came to, and no credit is more than that.
pub proof fn credit_was_paid_this_week(days: [PricedDay]) {
  require every at, day in days {
    price_day(day.tariff, day.date, day.taps, day.running, handed_to(days, at)) returns _
  }

  require every at, day in days {
    price_day(day.tariff, day.date, day.taps, day.running, handed_to(days, at)) == day.bill
  }

  require is_week_so_far(days)
  claim days[days.size - 1].bill.week is some(week)
    and week.total == paid_on(days)
    and every pass in week.passes { pass.credit <= paid_on(days) }

  week_adds_up(days, 0, days.size)
}

// No credit or week pass outlasts its week: an earlier week's is the same as none.
pub proof fn earlier_week_is_ignored(
  tariff: Tariff,
  date: Date,
  taps: [Tap],
  running: [RunningTicket],
  week: WeekSoFar,
) {
  require not is_same_week(week.last_day, date)
  claim if price_day(tariff, date, taps, running, week) returns bill {
    price_day(tariff, date, taps, running, none) == bill
  }
}

// No later day refuses a bill's week so far, on any tariff.
pub proof fn week_so_far_is_accepted(
  tariff: Tariff,
  date: Date,
  taps: [Tap],
  running: [RunningTicket],
  week: WeekSoFar?,
  later_date: Date,
  later: Period,
) {
  require tariff.calendar.service_day(date) is some(day) and day.from <= day.until <= later.from
  require date.day_number() < later_date.day_number()
  claim if price_day(tariff, date, taps, running, week) returns bill and bill.week is some(next) {
    is_acceptable_week(next, later_date, later)
  }
}
