// A plan is one way to pay for a day: a list with a Cover for each ride.

// How one ride is paid for. `fare`, `bought_on` and `upgrade` are positions in the tariff's fares,
// the day's rides and that fare's upgrades. A fare is bought on the first ride that uses it.
pub data Cover { fare: Size, bought_on: Size, upgrade: Size?, amount: Int }
