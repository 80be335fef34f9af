{
  "time_zone": "Europe/Berlin",
  "day_starts": "04:00",
  "longest_ride_minutes": 150,
  "repeat_tap_seconds": 60,
  "stops": {"Central": 1, "Museum": 1, "Harbor": 2, "University": 2, "Airport": 3},
  "entry_fees": {"Airport": 2.50},
  "peaks": [
    {"days": ["mon", "tue", "wed", "thu", "fri"], "from": "06:30", "until": "09:30"},
    {"days": ["mon", "tue", "wed", "thu", "fri"], "from": "16:00", "until": "19:00"}
  ],
  "tickets": [
    {"name": "Center ticket", "zones": [1, 1], "price": 2.00, "peak_surcharge": 0.50, "transfer_minutes": 60},
    {"name": "City ticket", "zones": [1, 2], "price": 3.00, "peak_surcharge": 0.60, "transfer_minutes": 90},
    {"name": "Outer ticket", "zones": [2, 3], "price": 2.40, "transfer_minutes": 90},
    {"name": "Region ticket", "zones": [1, 3], "price": 4.50, "peak_surcharge": 1.00, "transfer_minutes": 120}
  ],
  "passes": [
    {
      "name": "Off-peak pass", "zones": [1, 2], "price": 6.00, "off_peak_only": true,
      "upgrades": [{"name": "Peak step-up", "adds_peak": true, "price": 1.50}]
    },
    {
      "name": "City pass", "zones": [1, 2], "price": 8.50,
      "upgrades": [{"name": "Airport extension", "zones": [1, 3], "price": 1.80}]
    },
    {"name": "Region pass", "zones": [1, 3], "price": 12.00}
  ]
}
