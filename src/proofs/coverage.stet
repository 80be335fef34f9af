// Why trying one ride on the compiled fares shows whether the written ones cover every ride.
part of tariff

spec fn is_hardest(ride: Travel, source: Source) -> Bool {
  ride.is_peak == (source.peaks.size > 0) and every pair: ZonePair {
    has_every_stop(pair, source) == (pair[0] <= ride.zones.low and ride.zones.high <= pair[1])
  }
}

proof fn ticket_is_tried(source: Source, ticket: TicketSource, fare: Fare, hardest: Travel) {
  about is_hardest(hardest, source), is_ticket(fare, ticket)
  claim if is_hardest(hardest, source) and is_ticket(fare, ticket) {
    if ticket_goes_anywhere(ticket, source) {
      can_be_used(fare, hardest) or not fare.scope.allows_peak
    } else {
      not can_be_used(fare, hardest)
    }
  }
}

proof fn pass_is_tried(source: Source, pass: PassSource, fare: Fare, hardest: Travel) {
  about is_hardest(hardest, source), is_pass(fare, pass, :day_pass)
  claim if is_hardest(hardest, source) and is_pass(fare, pass, :day_pass) {
    can_be_used(fare, hardest) == pass_goes_anywhere(pass, source)
  }
}

proof fn hardest_ride_decides(source: Source, fares: [Fare], hardest: Travel) {
  require is_hardest(hardest, source), are_written_fares(fares, source)
  claim has_fare_for(fares, hardest) == covers_every_ride(source)
}
