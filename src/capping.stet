// Prices a day within its week, and counts it toward each week pass.
//
// To the search, a week pass that's free is one more running ticket, which lasts all day. So the
// day is searched once with each pass, and those costs decide everything else.
import time { Date }
import ./fare { Cents, Fare, RunningTicket, Travel }
import ./plan { Cover }
import ./search { cheapest_plan, plus }
import ./week { WeekPass, WeekSoFar }

// How a day is paid for, and the week so far that it leaves.
pub data Payment { covers: List<Cover>, week: WeekSoFar? = none }

// The rides have to be in order of time. `turn` is when the next day starts.
pub fn cheapest_payment(
  fares: [Fare],
  running: [RunningTicket],
  opening: WeekSoFar?,
  date: Date,
  rides: [Travel],
  turn: Moment,
) -> Payment {
  covers = cheapest_plan(fares, running, rides, turn)
  week = opening else return Payment { covers }
  plans = week.passes.map(pass => cheapest_plan(fares, with_pass(running, pass.fare), rides, turn))
  Payment { covers, week: after_day(week, date, cost(covers), plans.map(plan => cost(plan))) }
}

// The pass comes after the running tickets. It has no window, so its time is never looked at.
fn with_pass(running: [RunningTicket], pass: Fare) -> List<RunningTicket> {
  running + [RunningTicket { first_used: Moment.epoch(), fare: pass }]
}

fn cost(plan: [Cover]) -> Cents { plan.sum(cover => cover.amount) }

// `if_free` has what the day would have cost with each pass for free.
fn after_day(week: WeekSoFar, date: Date, total: Cents, if_free: [Cents]) -> WeekSoFar {
  passes = List.filled_by(week.passes.size, index => {
    pass = week.passes[index]
    WeekPass { ..pass, credit: max(pass.credit + (total - if_free[index]), 0) }
  })

  WeekSoFar { last_day: date, total: plus(week.total, total), passes }
}
