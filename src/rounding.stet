// Turns the servers' times into the forecast's whole seconds, which count from `now`.
import ./cluster { Period, Reserved, Time }
import ./windows { Reservation, Window }

const micros_per_second = 1_000_000

pub fn seconds_rounded_down(length: Duration) -> Int {
  length.micros().floor_div(micros_per_second)
}

pub fn seconds_rounded_up(length: Duration) -> Int { length.micros().ceil_div(micros_per_second) }

// The forecast starts here. A job that fits a gap of whole seconds at `moment` still fits it then.
pub fn first_whole_second(moment: Moment) -> Moment {
  Moment.from_seconds(moment.micros().ceil_div(micros_per_second))
}

// Returns the part of the window that's still to come, rounded outward.
pub fn closed_period(window: Window, now: Moment) -> Period {
  proved require window.start < window.end and now < window.end
  claim micros_at(now, result.start) <= max(window.start, now).micros()
    and micros_at(now, result.end) >= window.end.micros()
  claim every time: Time { result.covers(time) == touches(window, now, time) }

  Period {
    start: seconds_rounded_down(max(window.start, now) - now),
    end: seconds_rounded_up(window.end - now),
  }
}

// Returns the start and end that a reservation has for its own jobs, if it overruns no other. To
// round both inward would refuse a job that exactly fills it, so it keeps its length, and may close
// a fraction of a second late.
fn own_period(window: Window, now: Moment) -> (Time, Time) {
  proved require window.start < window.end and now < window.end

  opening = max(window.start, now)
  start = seconds_rounded_up(opening - now)
  (start, start + seconds_rounded_down(window.end - opening))
}

// Returns the reservations that this one would run into by closing late, on a machine with both.
pub fn overrun_by(window: Window, others: [Reservation], now: Moment) -> List<Reservation> {
  proved require window.start < window.end and now < window.end

  (_, end) = own_period(window, now)
  closing = now + 1s * end
  others.filter(other => max(window.end, other.window.start) < min(closing, other.window.end))
}

// Returns the reservation as one of its machines sees it. `is_followed` says whether that machine
// has one of the reservations that `overrun_by` found.
pub fn reserved(entry: Reservation, is_followed: Bool, now: Moment) -> Reserved {
  proved require entry.window.start < entry.window.end and now < entry.window.end
  claim if not is_followed { is_reserved_as(result, entry, [], now) }

  (start, end) = own_period(entry.window, now)
  Reserved {
    name: entry.name,
    closed: closed_period(entry.window, now),
    start,
    end: if is_followed { seconds_rounded_down(entry.window.end - now) } else { end },
  }
}

// ## The same rules for the claims, which share no code with the above

// The instant that's so many seconds after a moment, in microseconds since 1970.
pub spec fn micros_at(moment: Moment, seconds: Int) -> Int { moment.micros() + seconds * 1_000_000 }

pub spec fn is_whole_second(moment: Moment) -> Bool { moment.micros() % 1s.micros() == 0 }

pub spec fn touches(window: Window, now: Moment, time: Int) -> Bool {
  window.start.micros() < micros_at(now, time + 1) and micros_at(now, time) < window.end.micros()
}

// Other jobs keep out of just those seconds that the reservation touches. Its own jobs have the
// whole seconds that are left of it, from the first second in which it has begun. They lose the
// last of those if it would overrun into one of the `others`.
pub spec fn is_reserved_as(
  held: Reserved,
  entry: Reservation,
  others: [Reservation],
  now: Moment,
) -> Bool {
  window = entry.window
  opening = max(window.start, now).micros()
  full_end = held.start + (window.end.micros() - opening).floor_div(1s.micros())
  is_followed = others.any(other => {
    max(window.end, other.window.start).micros()
      < min(micros_at(now, full_end), other.window.end.micros())
  })

  held.name == entry.name
    and micros_at(now, held.start - 1) < opening <= micros_at(now, held.start)
    and held.end == (if is_followed { full_end - 1 } else { full_end })
    and every time: Time { held.closed.covers(time) == touches(window, now, time) }
}

// Each second that a reservation's own jobs get begins within it, and is closed to other jobs. If
// the reservation has begun, the second ends within it too.
pub proof fn own_seconds_are_reserved(
  held: Reserved,
  entry: Reservation,
  others: [Reservation],
  now: Moment,
  time: Time,
) {
  require is_reserved_as(held, entry, others, now) and held.start <= time < held.end

  spec window = entry.window
  claim window.start.micros() <= micros_at(now, time) < window.end.micros()
    and held.closed.covers(time)
  claim if window.start <= now { micros_at(now, time + 1) <= window.end.micros() }
}

// If a reservation's times are whole seconds, its own jobs get all that's left of it, and no more.
pub proof fn whole_reservation_is_exact(
  held: Reserved,
  entry: Reservation,
  others: [Reservation],
  now: Moment,
) {
  spec window = entry.window

  require is_whole_second(now) and is_whole_second(window.start) and is_whole_second(window.end)
  require is_reserved_as(held, entry, others, now)

  claim micros_at(now, held.start) == max(window.start, now).micros()
  claim micros_at(now, held.end) == window.end.micros()
}

// If a window's times are whole seconds, it closes only the seconds that are wholly within it.
pub proof fn whole_period_is_exact(window: Window, now: Moment, time: Time) {
  require is_whole_second(now) and is_whole_second(window.start) and is_whole_second(window.end)
  claim touches(window, now, time)
    == (window.start.micros() <= micros_at(now, time)
      and micros_at(now, time + 1) <= window.end.micros())
}
