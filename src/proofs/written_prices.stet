// What the laws about written prices say of a compiled tariff. Proving that apart from the JSON
// saves a long search.
part of proved

proof fn fee_is_paid_and_quoted(
  tariff: Tariff,
  date: Date,
  taps: [Tap],
  running: [RunningTicket],
  week: WeekSoFar?,
) {
  claim if price_day(tariff, date, taps, running, week) returns bill {
    every charge in bill.charges {
      has_written_fee(tariff.entry_fees, bill.purchases[charge.purchase].fare, charge)
    }
  }
}

proof fn pass_caps_the_day(
  tariff: Tariff,
  date: Date,
  taps: [Tap],
  running: [RunningTicket],
  week: WeekSoFar?,
  pass: PassSource,
) {
  claim if any fare in tariff.fares { is_pass(fare, pass, :day_pass) }
      and price_day(tariff, date, taps, running, week) returns bill
      and every charge in bill.charges { is_on_pass(pass, charge.ride.travel) } {
    bill.total <= pass.price.units
  }
}
