// Checks the tickets that are handed in from earlier days.
import ./calendar { Period }
import ./fare { Fare, RunningTicket }

// A tariff could sell this as a ticket. The types already limit its prices and order its zones.
pub spec fn has_possible_terms(fare: Fare) -> Bool {
  opaque

  fare.kind is :ticket(window)
    and window.micros() % 60_000_000 == 0
    and window.micros() <= 65_535 * 60_000_000
    and not fare.name.is_blank()
    and (if fare.peak_surcharge > 0 { fare.scope.allows_peak })
    and every upgrade in fare.upgrades {
      not upgrade.name.is_blank()
        and upgrade.scope.zones.low <= fare.scope.zones.low
        and fare.scope.zones.high <= upgrade.scope.zones.high
        and (if fare.scope.allows_peak { upgrade.scope.allows_peak })
    }
}

pub spec fn can_be_handed_in(ticket: RunningTicket, day: Period) -> Bool {
  ticket.first_used < day.from and has_possible_terms(ticket.fare)
}

// Whether a bill from before this day could have given the ticket, on any tariff.
pub fn could_be_earlier(ticket: RunningTicket, day: Period) -> Bool {
  claim result == can_be_handed_in(ticket, day)

  fare = ticket.fare
  :ticket(window) = fare.kind else return false
  minutes = u16.of(window / 1m) else return false
  ticket.first_used < day.from
    and window == 1m * minutes
    and not fare.name.is_blank()
    and (fare.scope.allows_peak or fare.peak_surcharge == 0)
    and fare.upgrades.all(
      upgrade => not upgrade.name.is_blank() and upgrade.scope.includes(fare.scope)
    )
}
