// The part of the day that the chart shows.
import ../rules/plan { Plan }
import ../rules/service { Service, longest_nudge }

pub const shortest = 30.0

pub data Span { from: F64, minutes: F64 }

// From a little before the first train of either timetable to a little after the last.
pub fn whole_day(plan: Plan) -> Span {
  trains = plan.services.flat_map(it => [it.before, it.after].filter_map(train => copy train))
  first = max((trains.map(it => it.starts()).min() else 0) - longest_nudge, 0)
  last = (trains.map(it => it.ends()).max() else 0) + longest_nudge
  Span { from: F64(first), minutes: F64(last - first) }
}

pub fn Span.to(self) -> F64 { @from + @minutes }

// The nearest span that's inside another.
pub fn Span.within(self, day: Span) -> Span {
  minutes = min(max(@minutes, shortest), day.minutes)
  Span { from: max(min(@from, day.to() - minutes), day.from), minutes }
}

pub fn Span.centered_on(self, time: F64) -> Span { Span { ..self, from: time - @minutes / 2.0 } }

// Zooms in by `scale`, and keeps the time that's `share` of the way across where it is.
pub fn Span.zoomed(self, scale: F64, share: F64, day: Span) -> Span {
  minutes = min(max(@minutes / scale, shortest), day.minutes)
  Span { from: @from + (@minutes - minutes) * share, minutes }
}

// How far across a time is, from 0 to 100.
pub fn Span.percent(self, time: Int) -> F64 { (F64(time) - @from) * 100.0 / @minutes }

pub fn Span.overlaps(self, first: Int, last: Int) -> Bool {
  F64(first) <= @to() and F64(last) >= @from
}

// Whether any of a service's lines may be in it.
pub fn Span.touches(self, service: Service) -> Bool {
  nudge = service.standing_choice().nudge.abs()
  [service.before, service.after].any(version => {
    version is some(train) and @overlaps(train.starts() - nudge, train.ends() + nudge)
  })
}

// Round times, with no more than `most` of them across the span.
pub fn Span.ticks(self, most: Int) -> List<Int> {
  step = [1, 2, 5, 10, 15, 30, 60, 120, 240].first_where(it => @minutes <= F64(it * most)) else 480
  var times = List<Int>()
  for time in whole_minutes(@from).ceil_div(step) * step..=whole_minutes(@to()) by step {
    times.push(time)
  }

  times
}

pub fn whole_minutes(time: F64) -> Int { time.round().to_int_clamped(-100_000, 100_000) }
