// Gives each machine the reservations that it's in.
part of snapshot

// A reservation that names no machines is for the whole cluster.
pub data Reservation { name: Text, start: Moment, end: Moment, machines: List<Text> = [] }

pub Reservation is Json

// To any job that isn't in it, a reservation is the same as maintenance.
fn Reservation.as_maintenance(self) -> Maintenance {
  Maintenance { start: @start, end: @end, machines: @machines }
}

// The reservations that aren't past are refused for the same mistakes as maintenance, and for a
// name that's used twice.
spec fn are_accepted(reservations: [Reservation], listed: [ListedMachine]) -> Bool {
  every at, entry in reservations {
    entry.start < entry.end
      and are_listed(entry.machines, listed)
      and every earlier in reservations[..at] { earlier.name != entry.name }
  }
}

fn check_reservations(current: [Reservation], listed: [ListedMachine]) {
  claim succeeds == are_accepted(current, listed)

  known = Set.of(listed.map(machine => machine.name))
  var names = Set<Text>()
  for entry in current {
    if entry.end <= entry.start { fail Mismatch.reservation_without_length(entry.name) }
    if not names.add(entry.name) { fail Mismatch.repeated_reservation(entry.name) }
    if entry.machines.first_where(name => not known.has(name)) is some(name) {
      fail Mismatch.reservation_on_unknown_machine(entry.name, name)
    }
  }
}

// The machine has each reservation that's for it, and no other.
spec fn follows_reservations(
  held: [Reserved],
  name: Text,
  current: [Reservation],
  now: Moment,
) -> Bool {
  own = those_for(name, current)
  are_reserved_as(held, own, own, now)
}

spec fn those_for(name: Text, reservations: [Reservation]) -> [Reservation] {
  reservations.filter(entry => entry.machines.is_empty() or entry.machines.has(name))
}

spec fn are_reserved_as(
  held: [Reserved],
  entries: [Reservation],
  others: [Reservation],
  now: Moment,
) -> Bool {
  held.size == entries.size
    and every at, each in held { is_reserved_as(each, entries[at], others, now) }
}

// Other jobs keep out of just those seconds that the reservation touches. Its own jobs have the
// whole seconds that are left of it, from the first second in which it has begun. They lose the
// last of those if it would overrun into one of the `others`.
spec fn is_reserved_as(
  held: Reserved,
  entry: Reservation,
  others: [Reservation],
  now: Moment,
) -> Bool {
  opening = max(entry.start, now).micros()
  full_end = held.start + (entry.end.micros() - opening).floor_div(1_000_000)
  is_followed = others.any(other => {
    max(entry.end, other.start).micros()
      < min(now.micros() + full_end * 1_000_000, other.end.micros())
  })

  held.name == entry.name
    and 0 <= now.micros() + held.start * 1_000_000 - opening < 1_000_000
    and held.end == (if is_followed { full_end - 1 } else { full_end })
    and every time: Time {
      held.closed.covers(time) == entry.as_maintenance().touches(now, time)
    }
}

// Each second that a reservation's own jobs get begins within it, and is closed to other jobs. If
// the reservation has begun, the second ends within it too.
pub proof fn own_seconds_are_reserved(
  held: Reserved,
  entry: Reservation,
  others: [Reservation],
  now: Moment,
  time: Time,
) {
  require is_reserved_as(held, entry, others, now) and held.start <= time < held.end

  spec second = now.micros() + time * 1_000_000
  claim entry.start.micros() <= second < entry.end.micros() and held.closed.covers(time)
  claim if entry.start <= now { second + 1_000_000 <= entry.end.micros() }
}

// If its times are whole seconds, its own jobs get all that's left of it, and no more.
pub proof fn whole_reservation_is_exact(
  held: Reserved,
  entry: Reservation,
  others: [Reservation],
  now: Moment,
) {
  require is_whole_second(now) and is_whole_second(entry.start) and is_whole_second(entry.end)
  require is_reserved_as(held, entry, others, now)
  claim now.micros() + held.start * 1_000_000 == max(entry.start, now).micros()
  claim now.micros() + held.end * 1_000_000 == entry.end.micros()
}

// Whatever the rounding, a reservation's own jobs get no instant after its end that another of the
// machine's reservations has.
spec fn overruns_none(held: [Reserved], name: Text, current: [Reservation], now: Moment) -> Bool {
  own = those_for(name, current)
  held.size == own.size and every at, each in held {
    every other in own {
      each.end <= each.start
        or min(now.micros() + each.end * 1_000_000, other.end.micros())
          <= max(own[at].end, other.start).micros()
    }
  }
}

// Returns a list for each of the machines, in their order.
fn reservations_by_machine(
  machines: [ListedMachine],
  current: [Reservation],
  now: Moment,
) -> List<List<Reserved>> {
  proved require every entry in current { entry.start < entry.end and now < entry.end }
  claim result.size == machines.size and every index, held in result {
    follows_reservations(held, machines[index].name, current, now)
  }

  var lists = List.filled(machines.size, List<Reserved>())
  for at, entry in current {
    invariant lists.size == machines.size and every index, list in lists {
      name = machines[index].name
      are_reserved_as(list, those_for(name, current[..at]), those_for(name, current), now)
    }

    held = reserved(entry, now)
    names = Set.of(entry.machines)

    // Rounding may have it close a fraction of a second late, which mustn't be in another's time.
    closing = now + 1s * held.end
    overrun = current.filter(other => max(entry.end, other.start) < min(closing, other.end))
    for index, machine in machines {
      invariant lists.size == machines.size and every each, list in lists {
        name = machines[each].name
        done = if each < index { at + 1 } else { at }
        are_reserved_as(list, those_for(name, current[..done]), those_for(name, current), now)
      }

      if not names.is_empty() and not names.has(machine.name) { continue }

      is_followed =
        overrun.any(other => other.machines.is_empty() or other.machines.has(machine.name))
      lists[index].push(if is_followed { Reserved { ..held, end: held.end - 1 } } else { held })
    }
  }

  lists
}

fn reserved(entry: Reservation, now: Moment) -> Reserved {
  proved require entry.start < entry.end and now < entry.end
  claim is_reserved_as(result, entry, [], now)

  closed = remaining_period(entry.as_maintenance(), now) else panic("the reservation isn't past")

  // To round both ends inward would lose a second, and refuse a job that exactly fills the period.
  opening = max(entry.start, now)
  start = (opening - now).micros().ceil_div(1_000_000)
  Reserved {
    name: entry.name,
    closed,
    start,
    end: start + (entry.end - opening).micros() / 1_000_000,
  }
}
