// Service days and peak hours, which go by the local clock.
import json { Json }
import time { Date, TimeOfDay }
import zone

pub type Weekday = mon | tue | wed | thu | fri | sat | sun

// Peak hours, from `from` to just before `until`. If `until` is the earlier time, they run past
// midnight, and `days` are the days on which they begin.
pub data Peak { days: List<Weekday>, from: TimeOfDay, until: TimeOfDay }
  where from != until, "must not end at the time that it begins"

pub Peak is Json

// The time from `from` to just before `until`.
pub data Period { from: Moment, until: Moment }

pub fn Period.has(self, at: Moment) -> Bool { @from <= at < @until }

pub data Calendar { time_zone: zone.Zone, day_starts: TimeOfDay, peaks: List<Peak> }

// At this moment the local clock shows `day_starts` on this date.
spec fn shows_start(calendar: Calendar, date: Date, at: Moment) -> Bool {
  at.micros() + calendar.time_zone.offset_at(at).seconds * 1_000_000
    == date.at(calendar.day_starts).micros()
}

// Returns none for the last date that there is, whose service day has no end.
pub fn Calendar.service_day(self, date: Date) -> Period? {
  claim (result is none) == (date.plus_days(1) is none)

  // A day starts the first time that the clock shows its start, unless the clock skips that.
  claim if result is some(day) and 0 < date.year < 9999 {
    every at: Moment {
      if shows_start(self, date, at) { shows_start(self, date, day.from) and day.from <= at }
    }
  }

  Period { from: @start_of(date), until: @start_of(try date.plus_days(1)) }
}

fn Calendar.start_of(self, date: Date) -> Moment {
  match @time_zone.to_moment(zone.LocalTime { date, time: @day_starts }) {
    :unique(start) | :ambiguous(start, _) | :skipped(_, start) => start
  }
}

pub fn Calendar.clock_time(self, at: Moment) -> Text { @time_zone.format("%H:%M", at) }
pub fn Calendar.clock_date(self, at: Moment) -> Text { @time_zone.format("%Y-%m-%d", at) }

const day_ms = 24 * 60 * 60 * 1000

// On one of its days the peak began, and less than its length has passed since. This counts around
// the week, so that midnight is no special case.
spec fn is_during(peak: Peak, local: zone.LocalTime) -> Bool {
  now = (local.date.weekday() - 1) * day_ms + local.time.ms_since_midnight()
  length = (peak.until.ms_since_midnight() - peak.from.ms_since_midnight()).floor_mod(day_ms)
  any day in peak.days {
    began = Int(day) * day_ms + peak.from.ms_since_midnight()
    (now - began).floor_mod(7 * day_ms) < length
  }
}

// The local clock shows a time within one of the calendar's peaks.
pub spec fn is_in_peak_hours(calendar: Calendar, at: Moment) -> Bool {
  opaque

  any peak in calendar.peaks { is_during(peak, calendar.time_zone.to_local(at)) }
}

pub fn Calendar.is_peak(self, at: Moment) -> Bool {
  claim result == is_in_peak_hours(self, at)

  local = @time_zone.to_local(at)
  @peaks.any(peak => peak.has(local))
}

fn Peak.has(self, local: zone.LocalTime) -> Bool {
  claim result == is_during(self, local)

  today = local.date.weekday() - 1
  began_today = @days.has(Weekday.all[today]) and @from <= local.time
  if @from < @until { return began_today and local.time < @until }

  yesterday = (today + 6) % 7
  began_today or (@days.has(Weekday.all[yesterday]) and local.time < @until)
}
