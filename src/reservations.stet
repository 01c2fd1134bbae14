// Gives each machine the reservations that it's in.
part of snapshot

// The reservations that aren't past are refused for the same mistakes as maintenance, and for a
// name that's used twice.
spec fn are_accepted(reservations: [Reservation], listed: [ListedMachine]) -> Bool {
  every at, entry in reservations {
    is_accepted(entry.window, listed)
      and every earlier in reservations[..at] { earlier.name != entry.name }
  }
}

fn check_reservations(current: [Reservation], listed: [ListedMachine]) {
  claim succeeds == are_accepted(current, listed)

  known = Set.of(listed.map(machine => machine.name))
  var names = Set<Text>()
  for entry in current {
    if entry.window.end <= entry.window.start {
      fail Mismatch.reservation_without_length(entry.name)
    }

    if not names.add(entry.name) { fail Mismatch.repeated_reservation(entry.name) }
    if entry.window.machines.first_where(name => not known.has(name)) is some(name) {
      fail Mismatch.reservation_on_unknown_machine(entry.name, name)
    }
  }
}

// The machine has each reservation that's for it, and no other.
spec fn follows_reservations(
  held: [Reserved],
  name: Text,
  current: [Reservation],
  now: Moment,
) -> Bool {
  own = those_for(name, current)
  are_reserved_as(held, own, own, now)
}

spec fn those_for(name: Text, reservations: [Reservation]) -> [Reservation] {
  reservations.filter(entry => entry.window.machines.is_empty() or entry.window.machines.has(name))
}

spec fn are_reserved_as(
  held: [Reserved],
  entries: [Reservation],
  others: [Reservation],
  now: Moment,
) -> Bool {
  held.size == entries.size
    and every at, each in held { is_reserved_as(each, entries[at], others, now) }
}

// Other jobs keep out of just those seconds that the reservation touches. Its own jobs have the
// whole seconds that are left of it, from the first second in which it has begun. They lose the
// last of those if it would overrun into one of the `others`.
spec fn is_reserved_as(
  held: Reserved,
  entry: Reservation,
  others: [Reservation],
  now: Moment,
) -> Bool {
  opening = max(entry.window.start, now).micros()
  full_end = held.start + (entry.window.end.micros() - opening).floor_div(1_000_000)
  is_followed = others.any(other => {
    max(entry.window.end, other.window.start).micros()
      < min(now.micros() + full_end * 1_000_000, other.window.end.micros())
  })

  held.name == entry.name
    and 0 <= now.micros() + held.start * 1_000_000 - opening < 1_000_000
    and held.end == (if is_followed { full_end - 1 } else { full_end })
    and every time: Time { held.closed.covers(time) == entry.window.touches(now, time) }
}

// Each second that a reservation's own jobs get begins within it, and is closed to other jobs. If
// the reservation has begun, the second ends within it too.
pub proof fn own_seconds_are_reserved(
  held: Reserved,
  entry: Reservation,
  others: [Reservation],
  now: Moment,
  time: Time,
) {
  require is_reserved_as(held, entry, others, now) and held.start <= time < held.end

  spec second = now.micros() + time * 1_000_000
  claim entry.window.start.micros() <= second < entry.window.end.micros()
    and held.closed.covers(time)
  claim if entry.window.start <= now { second + 1_000_000 <= entry.window.end.micros() }
}

// If its times are whole seconds, its own jobs get all that's left of it, and no more.
pub proof fn whole_reservation_is_exact(
  held: Reserved,
  entry: Reservation,
  others: [Reservation],
  now: Moment,
) {
  require is_whole_second(now)
    and is_whole_second(entry.window.start)
    and is_whole_second(entry.window.end)
  require is_reserved_as(held, entry, others, now)
  claim now.micros() + held.start * 1_000_000 == max(entry.window.start, now).micros()
  claim now.micros() + held.end * 1_000_000 == entry.window.end.micros()
}

// Whatever the rounding, a reservation's own jobs get no instant after its end that another of the
// machine's reservations has.
spec fn overruns_none(held: [Reserved], name: Text, current: [Reservation], now: Moment) -> Bool {
  own = those_for(name, current)
  held.size == own.size and every at, each in held {
    every other in own {
      each.end <= each.start
        or min(now.micros() + each.end * 1_000_000, other.window.end.micros())
          <= max(own[at].window.end, other.window.start).micros()
    }
  }
}

// Returns a list for each of the machines, in their order.
fn reservations_by_machine(
  machines: [ListedMachine],
  current: [Reservation],
  now: Moment,
) -> List<List<Reserved>> {
  proved require every entry in current {
    entry.window.start < entry.window.end and now < entry.window.end
  }

  claim result.size == machines.size and every index, held in result {
    follows_reservations(held, machines[index].name, current, now)
  }

  var lists = List.filled(machines.size, List<Reserved>())
  for at, entry in current {
    invariant lists.size == machines.size and every index, list in lists {
      name = machines[index].name
      are_reserved_as(list, those_for(name, current[..at]), those_for(name, current), now)
    }

    held = reserved(entry, now)
    names = Set.of(entry.window.machines)

    // Rounding may have it close a fraction of a second late, which mustn't be in another's time.
    closing = now + 1s * held.end
    overrun = current.filter(
      other => max(entry.window.end, other.window.start) < min(closing, other.window.end)
    )
    for index, machine in machines {
      invariant lists.size == machines.size and every each, list in lists {
        name = machines[each].name
        done = if each < index { at + 1 } else { at }
        are_reserved_as(list, those_for(name, current[..done]), those_for(name, current), now)
      }

      if not names.is_empty() and not names.has(machine.name) { continue }

      is_followed = overrun.any(
        other => other.window.machines.is_empty() or other.window.machines.has(machine.name)
      )
      lists[index].push(if is_followed { Reserved { ..held, end: held.end - 1 } } else { held })
    }
  }

  lists
}

fn reserved(entry: Reservation, now: Moment) -> Reserved {
  proved require entry.window.start < entry.window.end and now < entry.window.end
  claim is_reserved_as(result, entry, [], now)

  closed = remaining_period(entry.window, now)

  // To round both ends inward would lose a second, and refuse a job that exactly fills the period.
  opening = max(entry.window.start, now)
  start = (opening - now).micros().ceil_div(1_000_000)
  Reserved {
    name: entry.name,
    closed,
    start,
    end: start + (entry.window.end - opening).micros() / 1_000_000,
  }
}
