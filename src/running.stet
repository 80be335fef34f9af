// Checks the tickets that are handed in from earlier days, and hands on those that still last.
import ./bill { Purchase }
import ./calendar { Period }
import ./fare { Fare, RunningTicket }
import ./plan { last_second }

// A tariff could sell this as a ticket. The types already limit its prices and order its zones.
pub spec fn has_possible_terms(fare: Fare) -> Bool {
  opaque

  fare.kind is :ticket(window)
    and window.micros() % 60_000_000 == 0
    and window.micros() <= 65_535 * 60_000_000
    and not fare.name.is_blank()
    and (if fare.peak_surcharge > 0 { fare.scope.allows_peak })
    and has_possible_upgrades(fare)
}

pub spec fn has_possible_upgrades(fare: Fare) -> Bool {
  every upgrade in fare.upgrades {
    not upgrade.name.is_blank()
      and upgrade.scope.zones.low <= fare.scope.zones.low
      and fare.scope.zones.high <= upgrade.scope.zones.high
      and (if fare.scope.allows_peak { upgrade.scope.allows_peak })
  }
}

pub spec fn is_acceptable_ticket(ticket: RunningTicket, day: Period) -> Bool {
  ticket.first_used < day.from and has_possible_terms(ticket.fare)
}

// Whether the day takes this ticket, which has to date from before it and have possible terms.
pub fn accepts_ticket(ticket: RunningTicket, day: Period) -> Bool {
  claim result == is_acceptable_ticket(ticket, day)

  fare = ticket.fare
  :ticket(window) = fare.kind else return false
  minutes = u16.of(window / 1m) else return false
  ticket.first_used < day.from
    and window == 1m * minutes
    and not fare.name.is_blank()
    and (fare.scope.allows_peak or fare.peak_surcharge == 0)
    and fare.has_sound_upgrades()
}

// It's a ticket, and a ride that starts at `turn` wouldn't be too late for it.
pub spec fn reaches(ticket: RunningTicket, turn: Moment) -> Bool {
  ticket.fare.kind is :ticket(window) and turn.seconds() <= last_second(ticket.first_used, window)
}

// `next` has just the tickets that reach `turn`, of those that were handed in or bought.
pub spec fn are_handed_on(
  next: [RunningTicket],
  running: [RunningTicket],
  purchases: [Purchase],
  turn: Moment,
) -> Bool {
  every ticket: RunningTicket {
    next.has(ticket)
      == (reaches(ticket, turn) and (running.has(ticket) or is_listed(purchases, ticket)))
  }
}

pub spec fn is_listed(purchases: [Purchase], ticket: RunningTicket) -> Bool {
  any bought in purchases {
    bought.first_used == ticket.first_used and bought.fare == ticket.fare
  }
}

// The tickets for the service day that starts at `turn`, each of them once.
pub fn still_running(
  running: [RunningTicket],
  purchases: [Purchase],
  turn: Moment,
) -> List<RunningTicket> {
  claim are_handed_on(result, running, purchases, turn)

  var next = List<RunningTicket>()
  for index, ticket in running {
    invariant are_handed_on(next, running[..index], [], turn)

    if ticket.fare.runs_on(ticket.first_used, turn) { next.push_unique(ticket) }
  }

  for index, bought in purchases {
    invariant are_handed_on(next, running, purchases[..index], turn)

    if bought.fare.runs_on(bought.first_used, turn) {
      next.push_unique(RunningTicket { first_used: bought.first_used, fare: bought.fare })
    }
  }

  next
}
