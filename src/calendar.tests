import tzdata
import ./samples { date, moment }

fn clock(text: Str) -> TimeOfDay { TimeOfDay.parse(text) else panic("that's a time") }

fn berlin(day_starts: Str = "04:00") -> Calendar {
  Calendar {
    time_zone: tzdata.load("Europe/Berlin") else panic("that's a time zone"),
    day_starts: clock(day_starts),
    peaks: [
      Peak { days: [:mon, :fri], from: clock("07:00"), until: clock("09:00") },
      Peak { days: [:sun], from: clock("23:00"), until: clock("01:00") },
    ],
  }
}

fn length_of(day: Str, day_starts: Str) -> Duration? {
  berlin(day_starts).service_day(date(day)).map(period => period.until - period.from)
}

test "a service day runs from one local start to the next" {
  expect berlin().service_day(date("2027-01-04"))
    == Period { from: moment("2027-01-04T03:00:00Z"), until: moment("2027-01-05T03:00:00Z") }
  expect berlin().service_day(date("9999-12-31")) is none
}

test "a day is shorter or longer when the clocks change" {
  expect length_of("2027-03-27", "04:00") == 23h
  expect length_of("2027-10-30", "04:00") == 25h
}

test "a start that the clocks skip is put off, and one that they repeat counts the first time" {
  expect length_of("2027-03-27", "02:30") == 24h and length_of("2027-03-28", "02:30") == 23h
  expect length_of("2027-10-30", "02:30") == 24h and length_of("2027-10-31", "02:30") == 25h
}

test "a peak includes its start and not its end" {
  expect not berlin().is_peak(moment("2027-01-04T06:59:59.999999+01:00"))
  expect berlin().is_peak(moment("2027-01-04T07:00:00+01:00"))
  expect berlin().is_peak(moment("2027-01-04T08:59:59.999999+01:00"))
  expect not berlin().is_peak(moment("2027-01-04T09:00:00+01:00"))
}

test "a peak keeps to its weekdays, and follows summer time" {
  expect not berlin().is_peak(moment("2027-01-05T08:00:00+01:00"))
  expect berlin().is_peak(moment("2027-07-02T07:00:00+02:00"))
}

test "Sunday's late peak runs into Monday" {
  expect not berlin().is_peak(moment("2027-01-03T00:30:00+01:00"))
  expect berlin().is_peak(moment("2027-01-03T23:00:00+01:00"))
  expect berlin().is_peak(moment("2027-01-04T00:30:00+01:00"))
  expect not berlin().is_peak(moment("2027-01-04T01:00:00+01:00"))
  expect not berlin().is_peak(moment("2027-01-04T23:30:00+01:00"))
}

// The claims and the code both go by the order of Weekday's cases, so only this checks that.
test "each weekday's name means that day" {
  named = each(0..7)
  day = Weekday.from_name(["mon", "tue", "wed", "thu", "fri", "sat", "sun"][named])
    else panic("that's a weekday")
  calendar = Calendar {
    ..berlin(),
    peaks: [Peak { days: [day], from: clock("07:00"), until: clock("09:00") }],
  }

  for later in 0..7 {
    expect calendar.is_peak(moment("2027-01-04T08:00:00+01:00") + 24h * later) == (later == named)
  }
}

// Each day is proved to end where the next begins, so only one that ran backwards could make two
// overlap. Samoa and others have skipped a whole date, which leaves an empty day.
test "no service day ends before it begins, in any time zone" {
  var changes = 0
  end = moment("2040-01-01T00:00:00Z")
  for name in tzdata.names() {
    time_zone = tzdata.load(name) else panic("that's a time zone")
    var after = moment("1800-01-01T00:00:00Z")
    while time_zone.next_change(after) is some(change) and change < end {
      // A day's length depends on which side of the change its start is, so try both edges.
      for local in [change - 1ms, change].map(at => time_zone.to_local(at)) {
        for shift in [0ms, 1ms] {
          calendar = Calendar { time_zone, day_starts: local.time.plus(shift), peaks: [] }
          for days in -1..=1 {
            day = local.date.plus_days(days) else panic("that's a date")
            expect calendar.service_day(day) is some(period) and period.from <= period.until
          }
        }
      }

      after = change
      changes += 1
    }
  }

  expect changes > 30_000
}

test "a date that the clocks skip has an empty service day" {
  apia = Calendar { ..berlin(), time_zone: tzdata.load("Pacific/Apia") else panic("that's a zone") }
  turn = moment("2011-12-31T04:00:00+14:00")
  expect apia.service_day(date("2011-12-30")) == Period { from: turn, until: turn }
}
