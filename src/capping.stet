// Prices a day within its week, buys a week pass if that's cheaper, and works out the credits.
//
// To the search, a week pass that's free is one more running ticket, which lasts all day. So the
// day is searched once with each pass, and those costs decide everything else.
import time { Date }
import ./bill { Purchase }
import ./fare { Cents, Fare, RunningTicket, Travel }
import ./plan { Cover, earlier_day }
import ./search { cheapest_plan, plus }
import ./week { HeldPass, WeekPass, WeekSoFar }

// How a day is paid for, and the week so far that it leaves. `pass` is the week pass that the
// covers may use, with its rides not yet listed. Its price isn't in the covers' amounts.
pub data Payment { covers: List<Cover>, pass: Purchase? = none, week: WeekSoFar? = none }

// The rides have to be in order of time. `turn` is when the next day starts.
pub fn cheapest_payment(
  fares: [Fare],
  running: [RunningTicket],
  opening: WeekSoFar?,
  date: Date,
  rides: [Travel],
  turn: Moment,
) -> Payment {
  week = opening else return Payment { covers: cheapest_plan(fares, running, rides, turn) }
  plans = week.passes.map(pass => cheapest_plan(fares, with_pass(running, pass.fare), rides, turn))
  if_free = plans.map(plan => cost(plan))
  unchanged = match week.held {
    some(held) => plans[held.pass]
    none => cheapest_plan(fares, running, rides, turn)
  }

  if best_buy(week.passes, if_free, cost(unchanged)) is some(index) {
    pass = week.passes[index]
    first = plans[index].find_where(cover => is_on_week_pass(cover, running))
      else panic("a pass can't make the day cheaper unless a ride uses it")
    first_used = rides[first].start
    total = pass.price_left() + if_free[index]
    return Payment {
      covers: plans[index],
      pass: Purchase {
        fare: pass.fare,
        first_used,
        is_paid_earlier: false,
        credit: pass.credit,
        rides: [],
      },
      week: after_day(week, date, total, if_free, HeldPass { pass: index, first_used }),
    }
  }

  Payment {
    covers: unchanged,
    pass: week.held.map(held => Purchase {
      fare: week.passes[held.pass].fare,
      first_used: held.first_used,
      is_paid_earlier: true,
      rides: [],
    }),
    week: after_day(week, date, cost(unchanged), if_free, week.held),
  }
}

// The first of the passes that make the day cheapest, if that's less than `unchanged`. `if_free`
// has what the day would cost with each pass for free.
fn best_buy(passes: [WeekPass], if_free: [Cents], unchanged: Cents) -> Size? {
  var best: Size? = none, least = unchanged
  for index, pass in passes {
    total = plus(pass.price_left(), if_free[index])
    if total < least {
      best = index
      least = total
    }
  }

  best
}

// The pass comes after the running tickets. It has no window, so its time is never looked at.
fn with_pass(running: [RunningTicket], pass: Fare) -> List<RunningTicket> {
  running + [RunningTicket { first_used: Moment.epoch(), fare: pass }]
}

pub fn is_on_week_pass(cover: Cover, running: [RunningTicket]) -> Bool {
  cover.bought_on == earlier_day and cover.fare == running.size
}

fn cost(plan: [Cover]) -> Cents { plan.sum(cover => cover.amount) }

fn after_day(
  week: WeekSoFar,
  date: Date,
  total: Cents,
  if_free: [Cents],
  held: HeldPass?,
) -> WeekSoFar {
  passes = List.filled_by(week.passes.size, index => {
    pass = week.passes[index]
    WeekPass { ..pass, credit: max(pass.credit + (total - if_free[index]), 0) }
  })

  WeekSoFar { last_day: date, total: plus(week.total, total), passes, held }
}
