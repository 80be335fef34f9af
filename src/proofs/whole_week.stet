// Why a week never costs more than a pass.
//
// After each day, a pass that covers all the rides has a credit of at least what the week has cost
// beyond their upgrades. And no credit is above its pass's price.
part of proved

// The week after `day` has the pass at `index`, with its terms unchanged.
spec fn keeps_pass(day: PricedDay, index: Size, pass: Fare) -> Bool {
  day.bill.week is some(week)
    and week.last_day == day.date
    and is_possible_week(week)
    and week.passes.get(index)?.fare == pass
}

spec fn total_after(day: PricedDay) -> Int { day.bill.week?.total else 0 }

spec fn credit_after(day: PricedDay, index: Size) -> Int {
  week = day.bill.week else return 0
  week.passes.get(index)?.credit else 0
}

// What `price_day` claims about the week, for a day that was handed this one.
spec fn follows_on(day: PricedDay, handed_in: WeekSoFar?) -> Bool {
  before = week_before(day.tariff, handed_in, day.date, day.bill.charges.size > 0)
    else return day.bill.week is none
  rides = day.bill.charges.map(charge => charge.ride.travel)
  day.bill.week is some(after)
    and after.last_day == day.date
    and is_possible_week(after)
    and follows_week_rules(day.tariff.fares, day.running, rides, day.bill.total, before, after)
}

proof fn day_adds_up(day: PricedDay, handed_in: WeekSoFar?, before: WeekSoFar, index: Size) {
  require follows_on(day, handed_in), index < before.passes.size
  require week_before(day.tariff, handed_in, day.date, day.bill.charges.size > 0) == before

  spec pass = before.passes[index]
  claim keeps_pass(day, index, pass.fare) and total_after(day) == before.total + day.bill.total
  claim if covers_day(pass.fare, day) {
    credit_after(day, index) >= pass.credit + day.bill.total - upgrades_on(pass.fare, day)
  }

  if day.bill.week is some(after) and covers_day(pass.fare, day) {
    spec rides = day.bill.charges.map(charge => charge.ride.travel)
    credit_has_the_excess(
      day.tariff.fares, day.running, rides, day.bill.total, before, after, index,
    )
  }
}

proof fn week_adds_up(days: [PricedDay], index: Size, count: Int) {
  require every at, day in days { follows_on(day, handed_to(days, at)) }
  require is_week_so_far(days), 0 < count <= days.size, index < days[0].tariff.week_passes.size

  spec pass = days[0].tariff.week_passes[index]
  spec last = days[count - 1]
  claim keeps_pass(last, index, pass) and total_after(last) == paid_on(days[..count])
  claim if every day in days { covers_day(pass, day) } {
    paid_on(days[..count])
      <= credit_after(last, index) + days[..count].sum(day => upgrades_on(pass, day))
  }

  if count > 1 { week_adds_up(days, index, count - 1) }
  spec handed_in = handed_to(days, count - 1)
  if week_before(last.tariff, handed_in, last.date, last.bill.charges.size > 0) is some(before) {
    day_adds_up(last, handed_in, before, index)
  }
}
